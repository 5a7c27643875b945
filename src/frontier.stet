// Finds which point a growing network should join next, and by which route. One search serves many
// points, since a new branch changes costs only near itself.
import ./arms { Arms }
import ./ends { End, cheapest, cost_of }
import ./grid { Grid, Node }
import ./routes { Route, trace_route }
import ./search { Search }

// A node on the network, with the cable from the panel to there.
pub data Start { node: Node, cable: Int }

pub type Frontier {
  pub readonly grid: read Grid,
  pub readonly starts: List<Start>,
  pub readonly unjoined: Set<Node>,  // The points that are still to be joined.
  search: Search,
  found: List<Node> = [],  // The unjoined points that the search has visited.
}
  // The search goes from all of the network, and from nowhere else.
  claim every start in @starts { @search.has_reached(start.node) }
  claim every node: Node {
    if @search.starts_at(node) { is_start(node, @starts) }
  }

  claim has_missed_nothing(@search, @grid, @unjoined, @found)

spec fn is_start(node: Node, starts: [Start]) -> Bool {
  any start in starts { start.node == node }
}

// The search has gone on from each node that it visited, and noted any unjoined point there.
spec fn has_missed_nothing(search: Search, grid: Grid, unjoined: Set<Node>, found: [Node]) -> Bool {
  every node: Node {
    if search.has_visited(node) {
      search.has_expanded(grid, node) and (found.has(node) or not unjoined.has(node))
    }
  }
}

pub spec fn Frontier.has_reached(self, node: Int) -> Bool { @search.has_reached(node) }

// The search has been everywhere that it can go, and met no unjoined point.
spec fn Frontier.is_exhausted(self) -> Bool {
  every node: Node {
    if @search.has_reached(node) {
      @search.has_expanded(@grid, node) and not @unjoined.has(node)
    }
  }
}

pub fn Frontier.new(grid: Grid, panel: Node, points: [Node]) -> Frontier {
  var search = Search.new(grid)
  search.start_at(panel, cable: 0)
  Frontier { grid, starts: [Start { node: panel, cable: 0 }], unjoined: Set.of(points), search }
}

// Returns the best route from the network to an unjoined point, or none if tray can't reach any.
pub fn Frontier.next_branch(edit self, arms: Arms) -> (End, Route)? {
  claim identical(@grid, old @grid) and @starts == old @starts
  claim identical(@unjoined, old @unjoined)
  claim if result is none { @unjoined.is_empty() or @is_exhausted() }
  claim if result is some((end, route)) {
    route.nodes.first() == end.node
      and @grid.leads_back(route.nodes)
      and route.nodes.last() is some(node)
      and is_start(node, @starts)
  }

  if @unjoined.is_empty() { return none }
  (end, route) = try @cheapest_branch(arms)
  if route.fittings <= cost_of([end], arms).fittings { return (end, route) }

  // A search can only lower its costs. But an earlier branch has raised this one's, as by making a
  // tee of the elbow that it starts from. A fresh search has no such stale costs.
  @restart()
  @cheapest_branch(arms)
}

// Notes that a point has been joined, by a branch through these nodes.
pub fn Frontier.join(edit self, point: Node, branch: [Start]) {
  claim identical(@grid, old @grid) and @starts == old @starts + branch
  claim every node: Node {
    @unjoined.has(node) == ((old @unjoined).has(node) and node != point)
  }

  start_all(edit @search, branch)
  @starts.extend(branch)
  _ = @unjoined.swap_remove(point)
  @found.retain(node => node != point)
}

fn Frontier.cheapest_branch(edit self, arms: Arms) -> (End, Route)? {
  @find_nearest(arms)
  if @found.is_empty() { return none }
  end = cheapest(@found.flat_map(node => @search.ends_at(node)), @grid, arms)
  (end, trace_route(@search, @grid, arms, end))
}

// Searches until `found` has one of the unjoined points that need the least new tray, if tray can
// reach any. It goes on to find all that tie with it, unless they need no new tray at all. `found`
// may have some farther points too.
fn Frontier.find_nearest(edit self, arms: Arms) {
  claim identical(@grid, old @grid) and @starts == old @starts
  claim identical(@unjoined, old @unjoined)
  claim if @found.is_empty() { @is_exhausted() }

  var limit = @found.filter_map(node => @search.new_length_to(node)).min()
  while @search.next_visit(limit) is some(node) {
    invariant if @found.is_empty() { limit is none }

    @search.expand(@grid, arms, node)
    if @unjoined.has(node) {
      _ = @found.push_unique(node)
      limit = @search.new_length_to(node)
      if limit == 0 { return }  // It needs no new tray, so it can go before any that tie with it.
    }
  }
}

fn Frontier.restart(edit self) {
  @search.clear()
  @found.clear()
  start_all(edit @search, @starts)
}

fn start_all(edit search: Search, starts: [Start]) {
  claim search.has_only_grown(old search)
  claim every start in starts { search.has_reached(start.node) }
  claim every node: Node {
    if search.starts_at(node) { (old search).starts_at(node) or is_start(node, starts) }
  }

  for start in starts { search.start_at(start.node, start.cable) }
}
