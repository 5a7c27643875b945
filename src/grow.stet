// The first network, which grows from the panel a branch at a time.
import ./arms { Arms }
import ./cables { Proposal, is_laid_on }
import ./geometry { Rect, Spot }
import ./grid { Grid, Node, misses_no_way }
import ./network { Network }
import ./rules { is_way }
import ./search { Search, cost_of }
import ./site { Site }

// Each point that has a way from the panel is on the network.
spec fn reaches_all_it_can(network: Network, site: Site) -> Bool {
  every point in site.points {
    every way: List<Spot> {
      if is_way(site, way, site.panel, point.spot) { network.reaches(point.spot) }
    }
  }
}

// Keeps joining the point that needs the least new tray to reach from anywhere on the network.
pub fn grow(site: Site, grid: Grid) -> Network {
  proved require grid.fits(site)
  claim is_laid_on(result, site, grid)
  claim reaches_all_it_can(result, site)

  var waiting = Set.of(site.points.map(point => grid.node_at(point.spot)))
  var proposal = Proposal.new(), search = Search.new(grid), arms = Arms.new(grid, site.trays)
  var starts: List<Start> = [Start { node: grid.node_at(site.panel), cable: 0 }]
  var found = List<Node>()
  start_all(edit search, starts)

  // One search serves many points, since a new branch changes costs only near itself.
  while not waiting.is_empty() {
    find_nearest(edit search, grid, arms, waiting, edit found)
    ends = found.flat_map(node => search.ends_at(node))
    end = ends.min_by(end => (cost_of([end], arms), end.tie_rank(grid))) else break
    branch = search.route_to(grid, arms, end)

    // A search can only lower its costs. But an earlier branch may have raised this one's, as by
    // making a tee of the elbow that it starts from.
    if branch.fittings > cost_of([end], arms).fittings {
      search.clear()
      start_all(edit search, starts)
      found.clear()
      continue
    }

    proposal.add_route(branch.nodes)
    laid = lay(edit arms, grid, branch.nodes, end.cost().cable)
    start_all(edit search, laid)
    starts += laid
    _ = waiting.swap_remove(end.node)
    found.retain(node => node != end.node)
  }

  cables.pull(site, grid, proposal)
}

// A node on the network, with the cable from the panel to there.
type Start { node: Node, cable: Int }

fn start_all(edit search: Search, starts: [Start]) {
  for start in starts { search.start_at(start.node, start.cable) }
}

// Searches until `found` has all the nearest of the waiting points. It may have some others too.
fn find_nearest(
  edit search: Search,
  grid: Grid,
  arms: Arms,
  waiting: Set<Node>,
  edit found: List<Node>,
) {
  var limit = found.filter_map(node => search.new_length_to(node)).min()
  while search.next_visit(limit else Int.max_value()) is some(node) {
    search.spread(grid, arms, node)
    if waiting.has(node) {
      _ = found.push_unique(node)
      limit = search.new_length_to(node)
      if limit == 0 { return }  // It needs no new tray, so it can go before any that tie with it.
    }
  }
}

// Takes a branch from its point back to the network, and the point's cable.
fn lay(edit arms: Arms, grid: Grid, branch: [Node], cable: Int) -> List<Start> {
  var starts: List<Start> = [Start { node: branch[0], cable }]
  for at in 1..branch.size {
    piece = Rect.between(grid.spot(branch[at - 1]), grid.spot(branch[at]))
    arms.lay(grid, piece)
    starts.push(Start { node: branch[at], cable: starts[at - 1].cable - piece.length() })
  }

  starts
}
