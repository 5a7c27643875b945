// The first network, which grows from the panel a branch at a time.
import ./arms { Arms }
import ./cables { Proposal, is_laid_on }
import ./geometry { Rect, Spot }
import ./grid { Grid, misses_no_way }
import ./network { Network }
import ./rules { is_way }
import ./search { Search, State, node_of }
import ./site { Site }

// Each point that has a way from the panel is on the network.
spec fn reaches_all_it_can(network: Network, site: Site) -> Bool {
  every point in site.points {
    every way: List<Spot> {
      if is_way(site, way, site.panel, point.spot) { network.reaches(point.spot) }
    }
  }
}

// Keeps joining the point that needs the least new tray to reach from anywhere on the network.
pub fn grow(site: Site, grid: Grid) -> Network {
  proved require grid.fits(site)
  claim is_laid_on(result, site, grid)
  claim reaches_all_it_can(result, site)

  var waiting = Set.of(site.points.map(point => grid.node_at(point.spot)))
  var proposal = Proposal.new(), search = Search.new(grid), arms = Arms.new(grid, site.trays)
  search.start_at(arms, grid.node_at(site.panel))
  spec panel = grid.node_for(site.panel)

  // One search serves all the points. A new branch only lowers costs, and only near itself.
  while not waiting.is_empty() and search.next_visit() is some(visit) {
    invariant search.keeps_to(grid) and search.has_reached(2 * panel)
    invariant every state: State {
      if search.starts_at(state) { proposal.joins(grid, panel, state / 2) }
    }

    invariant every state: State {
      if search.has_visited(state) {
        search.has_spread(grid, state) and not waiting.has(node_of(state))
      }
    }

    invariant every point in site.points {
      node = grid.node_for(point.spot)
      proposal.joins(grid, panel, node) or any other in waiting { other == node }
    }

    search.spread(grid, arms, visit)
    if waiting.swap_remove(node_of(visit.state)) {
      branch = search.route_to(visit.state).nodes
      spec before = proposal
      proposal.add_route(branch)
      proof cables.route_joins(before, proposal, grid, panel, branch)
      for at in 1..branch.size {
        arms.lay(grid, Rect.between(grid.spot(branch[at - 1]), grid.spot(branch[at])))
      }

      spec spread = search
      for node in branch {
        invariant search.keeps_to(grid) and search.has_only_grown(spread)
        invariant every state: State {
          if search.starts_at(state) { proposal.joins(grid, panel, state / 2) }
        }

        search.start_at(arms, node)
      }
    }
  }

  // If a point is still waiting, the search has been everywhere that it can go.
  prove every point in site.points {
    every way: List<Spot> {
      if not waiting.is_empty() and is_way(site, way, site.panel, point.spot) {
        search.has_reached(2 * grid.node_for(point.spot))
      }
    }
  } by {
    misses_no_way(grid, site, way, site.panel, point.spot, node => search.has_reached(2 * node))
  }

  cables.pull(site, grid, proposal)
}
