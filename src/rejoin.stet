// Joins the three sides of a cut with the least new tray. That takes either two links from one side
// to another, or three routes that meet at a new junction.
import ./arms { Arms }
import ./branches { Cut }
import ./grid { Grid }
import ./network { Network }
import ./search { Route, Search, Visit, node_of }

// Each is as large as the grid, so they're kept from one cut to the next. None spreads from the
// largest side, which is usually most of the network.
pub type Searches { from_smallest: Search, from_middle: Search, from_junctions: Search }

pub fn Searches.new(grid: Grid) -> Searches {
  Searches {
    from_smallest: Search.new(grid),
    from_middle: Search.new(grid),
    from_junctions: Search.new(grid),
  }
}

// The stops on one side of a cut, in ascending order.
type Side { grid: read Grid, network: read Network, stops: [Size] }

fn Side.is_reached_by(self, visit: Visit) -> Bool {
  stop = @network.find(@grid.spot(node_of(visit.state))) else return false
  @stops.get(@stops.partition_point(other => other < stop)) == stop
}

fn Side.start(self, arms: Arms, edit search: Search) {
  search.clear()
  for stop in @stops {
    search.start_at(arms, @grid.node_at(@network.stops[stop].spot))
  }
}

// Returns none unless the routes need less new tray than the cut removes. The arms are those of the
// existing tray and the whole network, and are left as they were.
pub fn Searches.rejoin(
  edit self,
  grid: Grid,
  edit arms: Arms,
  network: Network,
  cut: Cut,
) -> List<Route>? {
  removed = network.new_pieces(cut.pieces.map(piece => network.stops[piece]))
  for piece in removed { arms.take_up(grid, piece) }
  routes = @join_sides(grid, arms, network, cut)
  for piece in removed { arms.lay(grid, piece) }
  routes
}

fn Searches.join_sides(
  edit self,
  grid: Grid,
  arms: Arms,
  network: Network,
  cut: Cut,
) -> List<Route>? {
  budget = cut.new_length(network)
  if budget == 0 { return none }
  sides = cut.sides(network)
  smallest = Side { grid, network, stops: sides[0] }
  middle = Side { grid, network, stops: sides[1] }
  largest = Side { grid, network, stops: sides[2] }

  var links = @spread_from_smallest(grid, arms, smallest, [middle, largest], budget)
  nearest = try links.first()
  if @spread_from_middle(grid, arms, middle, largest, nearest.new_length, budget) is some(link) {
    links.push(link)
  }

  links.sort_by(link => link.new_length)
  if links is [first, second, ..] and first.new_length + second.new_length < budget {
    // If the links meet, neither has counted the bend between them. The search for a junction does,
    // so then it wins a tie.
    slack = Int(first.ends().any(end => second.ends().has(end)))
    return @best_junction(grid, arms, largest, first.new_length + second.new_length + slack)
      else [first, second]
  }

  @best_junction(grid, arms, largest, budget)
}

// Returns the shortest link to each other side that's within the budget, nearest first.
fn Searches.spread_from_smallest(
  edit self,
  grid: Grid,
  arms: Arms,
  smallest: Side,
  others: [Side],
  budget: Int,
) -> List<Route> {
  smallest.start(arms, edit @from_smallest)
  var links = List<Route>(), is_linked = List.filled(others.size, false)
  while @from_smallest.next_visit() is some(visit) and visit.cost.new_length < budget {
    @from_smallest.spread(grid, arms, visit)
    for at, side in others {
      if not is_linked[at] and side.is_reached_by(visit) {
        is_linked[at] = true
        links.push(@from_smallest.route_to(visit.state))
      }
    }
  }

  links
}

// Returns the shortest link to the largest side, if that could fit in the budget beside the
// smallest side's nearest link. On the way, it notes each junction at which it could meet the
// smallest side.
fn Searches.spread_from_middle(
  edit self,
  grid: Grid,
  arms: Arms,
  middle: Side,
  largest: Side,
  nearest_link: Int,
  budget: Int,
) -> Route? {
  middle.start(arms, edit @from_middle)
  @from_junctions.clear()
  var link: Route? = none
  while @from_middle.next_visit() is some(visit) {
    // The way to a junction that's within the budget passes only through others that are.
    both = @from_smallest.cost_of(visit.state).map(cost => cost.plus(visit.cost))
    if both is some(cost) and cost.new_length < budget {
      @from_junctions.start_with(Visit { state: visit.state, cost })
    } else if visit.cost.new_length + nearest_link >= budget {
      continue
    }

    @from_middle.spread(grid, arms, visit)
    if link is none and largest.is_reached_by(visit) { link = @from_middle.route_to(visit.state) }
  }

  link
}

// Goes on from all the junctions at once, and returns the three routes of the first to meet the
// largest side.
fn Searches.best_junction(
  edit self,
  grid: Grid,
  arms: Arms,
  largest: Side,
  budget: Int,
) -> List<Route>? {
  while @from_junctions.next_visit() is some(visit) and visit.cost.new_length < budget {
    if largest.is_reached_by(visit) {
      last = @from_junctions.route_to(visit.state)
      return [@from_smallest.route_to(last.start), @from_middle.route_to(last.start), last]
    }

    @from_junctions.spread(grid, arms, visit)
  }

  none
}
