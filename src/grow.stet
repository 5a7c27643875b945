// The first network, which grows from the panel a branch at a time.
import ./arms { Arms }
import ./cables { Proposal, is_laid_on }
import ./frontier { Frontier, Start }
import ./geometry { Rect, Spot }
import ./grid { Grid, Node, misses_no_way }
import ./network { Network }
import ./rules { is_way }
import ./site { Site }

// Each point that has a way from the panel is on the network.
spec fn reaches_all_it_can(network: Network, site: Site) -> Bool {
  every point in site.points {
    every way: List<Spot> {
      if is_way(site, way, site.panel, point.spot) { network.reaches(point.spot) }
    }
  }
}

// Keeps joining the point that needs the least new tray to reach from anywhere on the network.
pub fn grow(site: Site, grid: Grid) -> Network {
  proved require grid.fits(site)
  claim is_laid_on(result, site, grid)
  claim reaches_all_it_can(result, site)

  panel = grid.node_at(site.panel)
  var frontier = Frontier.new(grid, panel, site.points.map(point => grid.node_at(point.spot)))
  var proposal = Proposal.new(), arms = Arms.existing_only(grid, site.trays)
  while frontier.next_branch(arms) is some((end, branch)) {
    invariant identical(frontier.grid, grid)
    invariant frontier.starts.size > 0 and frontier.starts[0].node == panel
    invariant every start in frontier.starts { proposal.joins(grid, panel, start.node) }
    invariant every point in site.points {
      node = grid.node_for(point.spot)
      proposal.joins(grid, panel, node) or any other in frontier.unjoined { other == node }
    }

    spec before = proposal
    proposal.add_route(branch.nodes)
    proof cables.route_joins(before, proposal, grid, panel, branch.nodes)
    frontier.join(end.node, lay(edit arms, grid, branch.nodes, end.cost().cable))
  }

  // If a point is still unjoined, the search has been everywhere that it can go.
  prove every point in site.points {
    every way: List<Spot> {
      if not frontier.unjoined.is_empty() and is_way(site, way, site.panel, point.spot) {
        frontier.has_reached(grid.node_for(point.spot))
      }
    }
  } by {
    misses_no_way(grid, site, way, site.panel, point.spot, node => frontier.has_reached(node))
  }

  cables.pull(site, grid, proposal)
}

// Takes a branch from its point back to the network, and the point's cable. Adds its tray to the
// arms, and returns its nodes with the cable to each.
fn lay(edit arms: Arms, grid: Grid, branch: [Node], cable: Int) -> List<Start> {
  claim every start in result { branch.has(start.node) }

  var starts: List<Start> = [Start { node: branch[0], cable }]
  for at in 1..branch.size {
    piece = Rect.between(grid.spot(branch[at - 1]), grid.spot(branch[at]))
    arms.lay(grid, piece)
    starts.push(Start { node: branch[at], cable: starts[at - 1].cable - piece.length() })
  }

  starts
}
