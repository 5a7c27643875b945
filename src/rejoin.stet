// Joins the three sides of a cut with the least new tray, and then the fewest fittings. That takes
// either two links to one side from the others, or three routes that meet at a new junction.
import ./arms { Arms }
import ./branches { Cut }
import ./grid { Grid, Node }
import ./network { Network }
import ./search { Cost, End, Route, Search, cost_of }

// The sides of a cut are numbered from the smallest.
type Side = Int where 0 <= it <= 2

const all_sides: [Side; 3] = [0, 1, 2]

// What's left of a network once a cut has been taken up.
type Remains {
  grid: read Grid,
  arms: read Arms,
  network: read Network,
  sides: List<List<Size>>,  // The stops on each, in ascending order.
}

fn Remains.node_of(self, stop: Size) -> Node { @grid.node_at(@network.stops[stop].spot) }

fn Remains.stop_at(self, node: Node) -> Size? { @network.find(@grid.spot(node)) }

// Returns none for a stop that was cut out.
fn Remains.side_of(self, stop: Size) -> Side? {
  all_sides.first_where(side => {
    stops = @sides[side]
    stops.get(stops.partition_point(other => other < stop)) == stop
  })
}

// The cable from the panel to a stop, if it's on the panel's side. The others' will be pulled
// again.
fn Remains.cable_to(self, side: Side, stop: Size) -> Int {
  if @sides[side][0] == 0 { @network.stops[stop].cable } else { 0 }
}

// A stop at which the search from one side met another side.
type Contact { from: Side, to: Side, stop: Size, new_length: Int }

// A route from a side.
type Leg { from: Side, end: End }

type Joining { legs: List<Leg>, cost: Cost }

fn Joining.of(take legs: List<Leg>, arms: Arms) -> Joining {
  Joining { cost: cost_of(legs.map(leg => leg.end), arms), legs }
}

// One for each side. Each is as large as the grid, so they're kept from one cut to the next.
pub type Searches { from: List<Search> }

pub fn Searches.new(grid: Grid) -> Searches {
  Searches { from: all_sides.map(_ => Search.new(grid)) }
}

// Returns none unless the routes need less new tray than the cut removes. The arms are those of the
// existing tray and the whole network, and are left as they were.
pub fn Searches.rejoin(
  edit self,
  grid: Grid,
  edit arms: Arms,
  network: Network,
  cut: Cut,
) -> List<Route>? {
  limit = cut.new_length(network) - 1
  if limit < 0 { return none }
  removed = network.new_pieces(cut.pieces.map(piece => network.stops[piece]))
  for piece in removed { arms.take_up(grid, piece) }
  routes = @join_sides(Remains { grid, arms, network, sides: cut.sides(network) }, limit)
  for piece in removed { arms.lay(grid, piece) }
  routes
}

fn Searches.join_sides(edit self, remains: Remains, limit: Int) -> List<Route>? {
  // No side's route needs more new tray than its nearest link, since that could take its place.
  var contacts = List<Contact>()
  for side in all_sides {
    @start(remains, side, remains.sides[side])
    contacts += @spread_to_nearest(remains, side, limit)
  }

  best = try (@links(remains, contacts) + @junctions(remains.arms)).min_by(joining => joining.cost)
  if best.cost.new_length > limit { return none }
  best.legs.map(leg => @from[leg.from].route_to(remains.grid, remains.arms, leg.end))
}

fn Searches.start(edit self, remains: Remains, side: Side, stops: [Size]) {
  @from[side].clear()
  for stop in stops {
    @from[side].start_at(remains.node_of(stop), remains.cable_to(side, stop))
  }
}

// Returns all the nearest stops on other sides, if they're within the limit.
fn Searches.spread_to_nearest(
  edit self,
  remains: Remains,
  from: Side,
  limit: Int,
) -> List<Contact> {
  edit search = @from[from]
  var contacts = List<Contact>()
  while search.next_visit(contacts.first()?.new_length else limit) is some(node) {
    if remains.stop_at(node) is some(stop) and remains.side_of(stop) is some(to) and to != from {
      new_length = search.new_length_to(node) else panic("the search has reached it")
      contacts.push(Contact { from, to, stop, new_length })
    } else {
      search.spread(remains.grid, remains.arms, node)
    }
  }

  contacts
}

fn Searches.legs_to(self, node: Node, from: Side) -> List<Leg> {
  @from[from].ends_at(node).map(end => Leg { from, end })
}

// The best ways to link two sides to different stops on the third.
fn Searches.links(self, remains: Remains, contacts: [Contact]) -> List<Joining> {
  var joinings = List<Joining>()
  for hub in all_sides {
    seconds = @links_to(remains, contacts, hub, from: (hub + 2) % 3)
    for first in @links_to(remains, contacts, hub, from: (hub + 1) % 3) {
      second =
        seconds.first_where(link => link.legs[0].end.node != first.legs[0].end.node) else continue
      joinings.push(Joining { legs: first.legs + second.legs, cost: first.cost.plus(second.cost) })
    }
  }

  joinings
}

// Returns the cheapest first.
fn Searches.links_to(
  self,
  remains: Remains,
  contacts: [Contact],
  hub: Side,
  from: Side,
) -> List<Joining> {
  var links = List<Joining>()
  for contact in contacts.filter(contact => contact.from == from and contact.to == hub) {
    for leg in @legs_to(remains.node_of(contact.stop), from) {
      var link = Joining.of([leg], remains.arms)
      link.cost.cable += remains.cable_to(hub, contact.stop)
      links.push(link)
    }
  }

  links.sorted_by(link => link.cost)
}

// The shortest ways for a route from each side to meet at one node, which may be on one of them.
fn Searches.junctions(self, arms: Arms) -> List<Joining> {
  least = @from[0].reached.filter_map(node => @new_length_through(node)).min() else return []
  var joinings = List<Joining>()
  for node in @from[0].reached.filter(node => @new_length_through(node) == least).sorted() {
    for first in @legs_to(node, from: 0) {
      for second in @legs_to(node, from: 1) {
        for third in @legs_to(node, from: 2) {
          joinings.push(Joining.of([first, second, third], arms))
        }
      }
    }
  }

  joinings
}

fn Searches.new_length_through(self, junction: Node) -> Int? {
  var total = 0
  for search in @from { total += try search.new_length_to(junction) }
  total
}
