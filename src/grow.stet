// The first network, which grows from the panel a branch at a time.
import ./arms { Arms }
import ./cables { Proposal, is_laid_on }
import ./ends { cheapest, cost_of }
import ./geometry { Rect, Spot }
import ./grid { Grid, Node, misses_no_way }
import ./network { Network }
import ./routes { trace_route }
import ./rules { is_way }
import ./search { Search }
import ./site { Site }

// Each point that has a way from the panel is on the network.
spec fn reaches_all_it_can(network: Network, site: Site) -> Bool {
  every point in site.points {
    every way: List<Spot> {
      if is_way(site, way, site.panel, point.spot) { network.reaches(point.spot) }
    }
  }
}

// Keeps joining the point that needs the least new tray to reach from anywhere on the network.
pub fn grow(site: Site, grid: Grid) -> Network {
  proved require grid.fits(site)
  claim is_laid_on(result, site, grid)
  claim reaches_all_it_can(result, site)

  var waiting = Set.of(site.points.map(point => grid.node_at(point.spot)))
  var proposal = Proposal.new(), search = Search.new(grid), arms = Arms.new(grid, site.trays)
  var starts: List<Start> = [Start { node: grid.node_at(site.panel), cable: 0 }]
  var found = List<Node>()
  start_all(edit search, starts)
  spec panel = grid.node_for(site.panel)

  // One search serves many points, since a new branch changes costs only near itself.
  while not waiting.is_empty() {
    invariant search.has_reached(panel) and starts.size > 0 and starts[0].node == panel
    invariant every start in starts { proposal.joins(grid, panel, start.node) }
    invariant every node: Node {
      if search.starts_at(node) { proposal.joins(grid, panel, node) }
    }

    invariant has_missed_nothing(search, grid, waiting, found)
    invariant every point in site.points {
      node = grid.node_for(point.spot)
      proposal.joins(grid, panel, node) or any other in waiting { other == node }
    }

    find_nearest(edit search, grid, arms, waiting, edit found)
    if found.is_empty() { break }
    end = cheapest(found.flat_map(node => search.ends_at(node)), grid, arms)
    branch = trace_route(search, grid, arms, end)

    // A search can only lower its costs. But an earlier branch may have raised this one's, as by
    // making a tee of the elbow that it starts from.
    if branch.fittings > cost_of([end], arms).fittings {
      search.clear()
      start_all(edit search, starts)
      found.clear()
      continue
    }

    spec before = proposal
    proposal.add_route(branch.nodes)
    proof cables.route_joins(before, proposal, grid, panel, branch.nodes)
    laid = lay(edit arms, grid, branch.nodes, end.cost().cable)
    start_all(edit search, laid)
    starts += laid
    _ = waiting.swap_remove(end.node)
    found.retain(node => node != end.node)
  }

  // If a point is still waiting, the search has been everywhere that it can go.
  prove every point in site.points {
    every way: List<Spot> {
      if not waiting.is_empty() and is_way(site, way, site.panel, point.spot) {
        search.has_reached(grid.node_for(point.spot))
      }
    }
  } by {
    misses_no_way(grid, site, way, site.panel, point.spot, node => search.has_reached(node))
  }

  cables.pull(site, grid, proposal)
}

// A node on the network, with the cable from the panel to there.
type Start { node: Node, cable: Int }

fn start_all(edit search: Search, starts: [Start]) {
  claim search.has_only_grown(old search)
  claim every start in starts { search.has_reached(start.node) }
  claim every node: Node {
    if search.starts_at(node) {
      (old search).starts_at(node) or any start in starts { start.node == node }
    }
  }

  for start in starts { search.start_at(start.node, start.cable) }
}

// The search has gone on from each node that it visited, and noted any point that's waiting there.
spec fn has_missed_nothing(search: Search, grid: Grid, waiting: Set<Node>, found: [Node]) -> Bool {
  every node: Node {
    if search.has_visited(node) {
      search.has_expanded(grid, node) and (found.has(node) or not waiting.has(node))
    }
  }
}

// Searches until `found` has all the nearest of the waiting points. It may have some others too.
fn find_nearest(
  edit search: Search,
  grid: Grid,
  arms: Arms,
  waiting: Set<Node>,
  edit found: List<Node>,
) {
  proved require has_missed_nothing(search, grid, waiting, found)
  claim has_missed_nothing(search, grid, waiting, found)
  claim every node: Node {
    if (old search).has_reached(node) { search.has_reached(node) }
  }

  claim every node: Node {
    if search.starts_at(node) { (old search).starts_at(node) }
  }

  claim if found.is_empty() {
    every node: Node { search.has_visited(node) == search.has_reached(node) }
  }

  var limit = found.filter_map(node => search.new_length_to(node)).min()
  while search.next_visit(limit) is some(node) {
    search.expand(grid, arms, node)
    if waiting.has(node) {
      _ = found.push_unique(node)
      limit = search.new_length_to(node)
      if limit == 0 { return }  // It needs no new tray, so it can go before any that tie with it.
    }
  }
}

// Takes a branch from its point back to the network, and the point's cable.
fn lay(edit arms: Arms, grid: Grid, branch: [Node], cable: Int) -> List<Start> {
  claim every start in result { branch.has(start.node) }

  var starts: List<Start> = [Start { node: branch[0], cable }]
  for at in 1..branch.size {
    piece = Rect.between(grid.spot(branch[at - 1]), grid.spot(branch[at]))
    arms.lay(grid, piece)
    starts.push(Start { node: branch[at], cable: starts[at - 1].cable - piece.length() })
  }

  starts
}
