// Joins the three sides of a cut with the least new tray, and then the fewest fittings. That takes
// either two links to one side from the others, or three legs that meet at a new junction.
// improve.stet explains the terms.
import ./arms { Arms }
import ./branches { Cut }
import ./cost { Cost }
import ./ends { End, cost_of }
import ./grid { Grid, Node }
import ./network { Network }
import ./remains { Contact, Remains, Side, other_sides }
import ./routes { Route, trace_route }
import ./search { Search }
import ./survey { Survey }

// A route from a side.
type Leg { from: Side, end: End }

// A leg that ends on another side.
type Link { leg: Leg, cost: Cost }

// Legs that connect all three sides.
type Joining { legs: List<Leg>, cost: Cost }

fn Joining.of(take legs: List<Leg>, arms: Arms) -> Joining {
  Joining { cost: cost_of(legs.map(leg => leg.end), arms), legs }
}

// Each is as large as the grid, so they're kept from one cut to the next.
pub type Searches {
  survey: Survey,
  by_side: List<Search> = [],  // Made when they're first needed.
}

pub fn Searches.new(grid: Grid) -> Searches { Searches { survey: Survey.new(grid) } }

fn Searches.of_side(self, side: Side) -> edit Search { @by_side[Int(side)] }

// Returns none unless the routes need less new tray than the cut removes. The arms are those of the
// existing tray and the whole network, and are left as they were.
pub fn Searches.rejoin(
  edit self,
  grid: Grid,
  edit arms: Arms,
  network: Network,
  cut: Cut,
) -> List<Route>? {
  limit = cut.new_length(network) - 1
  if limit < 0 { return none }
  removed = network.new_pieces(cut.pieces.map(piece => network.stops[piece]))
  for piece in removed { arms.take_up(grid, piece) }
  routes = @join_sides(Remains.of(grid, arms, network, cut), limit)
  for piece in removed { arms.lay(grid, piece) }
  routes
}

fn Searches.join_sides(edit self, remains: Remains, limit: Int) -> List<Route>? {
  landings = try @survey.landings(remains, limit)
  best = @best_joining(remains, landings, limit) else panic("the survey found a way")
  best.legs.map(leg => trace_route(@of_side(leg.from), remains.grid, remains.arms, leg.end))
}

// The leg from the largest side starts at one of the landings.
fn Searches.best_joining(edit self, remains: Remains, landings: [Size], limit: Int) -> Joining? {
  if @by_side.is_empty() { @by_side = Side.all.map(_ => Search.new(remains.grid)) }

  // No side's leg needs more new tray than its nearest link, since that could take its place.
  var contacts = List<Contact>()
  for side in Side.all {
    stops = if side == :largest { landings } else { remains.stops_on(side) }
    contacts += search_from_side(edit @of_side(side), remains, side, stops, limit)
  }

  joinings = @joinings_by_links(remains, contacts) + @joinings_at_junctions(remains.arms)
  best = try joinings.min_by(joining => joining.cost)
  if best.cost.new_length <= limit { best } else { none }
}

// Searches from some stops on a side. Returns all the nearest on other sides, if they're within the
// limit.
fn search_from_side(
  edit search: Search,
  remains: Remains,
  from: Side,
  stops: [Size],
  limit: Int,
) -> List<Contact> {
  search.clear()
  for stop in stops {
    search.start_at(remains.node_of(stop), remains.cable_to(from, stop))
  }

  var contacts = List<Contact>()
  while search.next_visit(contacts.first()?.new_length else limit) is some(node) {
    new_length = search.new_length_to(node) else panic("the search has reached it")
    if remains.contact_at(node, from, new_length) is some(contact) {
      contacts.push(contact)
    } else {
      search.expand(remains.grid, remains.arms, node)
    }
  }

  contacts
}

fn Searches.legs_to(self, node: Node, from: Side) -> List<Leg> {
  @of_side(from).ends_at(node).map(end => Leg { from, end })
}

// The best ways to link two sides to different stops on the third.
fn Searches.joinings_by_links(self, remains: Remains, contacts: [Contact]) -> List<Joining> {
  var joinings = List<Joining>()
  for hub in Side.all {
    [one, other] = other_sides(hub)
    seconds = @links_to(remains, contacts, hub, from: other)
    for first in @links_to(remains, contacts, hub, from: one) {
      second = seconds.first_where(link => link.leg.end.node != first.leg.end.node) else continue
      joinings.push(Joining { legs: [first.leg, second.leg], cost: first.cost.plus(second.cost) })
    }
  }

  joinings
}

// Returns the cheapest first.
fn Searches.links_to(
  self,
  remains: Remains,
  contacts: [Contact],
  hub: Side,
  from: Side,
) -> List<Link> {
  var links = List<Link>()
  for contact in contacts.filter(contact => contact.from == from and contact.to == hub) {
    for leg in @legs_to(remains.node_of(contact.stop), from) {
      var link = Link { leg, cost: cost_of([leg.end], remains.arms) }
      link.cost.cable += remains.cable_to(hub, contact.stop)
      links.push(link)
    }
  }

  links.sorted_by(link => link.cost)
}

// The shortest ways for a leg from each side to meet at one node, which may be on one of them.
fn Searches.joinings_at_junctions(self, arms: Arms) -> List<Joining> {
  least =
    @of_side(:smallest).reached.filter_map(node => @new_length_through(node)).min() else return []
  var joinings = List<Joining>()
  for node in @of_side(:smallest).reached
      .filter(node => @new_length_through(node) == least)
      .sorted() {
    for first in @legs_to(node, from: :smallest) {
      for second in @legs_to(node, from: :middle) {
        for third in @legs_to(node, from: :largest) {
          joinings.push(Joining.of([first, second, third], arms))
        }
      }
    }
  }

  joinings
}

fn Searches.new_length_through(self, junction: Node) -> Int? {
  var total = 0
  for search in @by_side { total += try search.new_length_to(junction) }
  total
}
