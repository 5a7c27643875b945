// The first network, which grows from the panel a branch at a time.
import ./cables { Proposal, is_laid_on }
import ./grid { Grid }
import ./network { Network }
import ./search { Search, node_of }
import ./site { Site }

// Keeps joining the point that needs the least new tray to reach from anywhere on the network.
pub fn grow(site: Site, grid: Grid) -> Network {
  proved require grid.fits(site)
  claim is_laid_on(result, site, grid)

  var waiting = Set.of(site.points.map(point => grid.node_at(point.spot)))
  var proposal = Proposal.new(), search = Search.new(grid)
  search.start_at(grid.node_at(site.panel))

  // One search serves all the points. A new branch only lowers costs, and only near itself.
  while not waiting.is_empty() and search.next_visit() is some(visit) {
    search.spread(grid, visit)
    if waiting.swap_remove(node_of(visit.state)) {
      branch = search.route_to(visit.state).nodes
      proposal.add_route(branch)
      for node in branch { search.start_at(node) }
    }
  }

  cables.pull(site, grid, proposal)
}
