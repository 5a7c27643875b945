// What follows from how a network is laid on the grid.
part of cables

proof fn hop_is_allowed(hop: Hop, site: Site, grid: Grid) {
  require grid.fits(site) and is_step(hop, grid)
  claim hop.from == hop.to
    or grid.allows(site, run_between(grid.spot_of(hop.to), grid.spot_of(hop.from)), hop.is_new)

  prove every direction: Direction {
    passage = grid.passage(hop.from, direction)
    if hop.to == grid.neighbor(hop.from, direction) and passage is not :blocked {
      grid.allows(site, run_between(grid.spot_of(hop.to), grid.spot_of(hop.from)), passage is :open)
    }
  } by {
    step_is_allowed(grid, site, hop.from, direction)
  }
}

pub proof fn pieces_do_not_cross(network: Network, site: Site, grid: Grid) {
  require is_laid_on(network, site, grid)
  claim every at in 1..network.stops.size { is_straight(network.piece(network.stops[at])) }
  claim every later in 1..network.stops.size {
    every at in 1..later {
      meet_only_at_ends(network.piece(network.stops[at]), network.piece(network.stops[later]))
    }
  } by {
    pieces_meet_at_ends(grid, network.piece(network.stops[at]), network.piece(network.stops[later]))
  }
}

pub proof fn tray_is_allowed(network: Network, site: Site, grid: Grid) {
  require grid.fits(site) and is_laid_on(network, site, grid)
  claim every tray: Centimeter { is_allowed(tray, network, site) } by {
    centimeter_is_allowed(tray, network, site, grid)
  }
}

// The centimeter is laid at most once: as new tray only where that may go, and as existing tray
// only where there is some.
spec fn is_allowed(tray: Rect, network: Network, site: Site) -> Bool {
  network.times_laid(tray, is_new: true)
      <= Int(is_clear(site, tray) and not is_existing(site, tray))
    and network.times_laid(tray, is_new: false) <= Int(is_existing(site, tray))
}

proof fn centimeter_is_allowed(tray: Centimeter, network: Network, site: Site, grid: Grid) {
  require grid.fits(site) and is_laid_on(network, site, grid)
  claim is_allowed(tray, network, site)

  if network.stops.find_where(stop => lies_within(tray, network.piece(stop))) is some(at) {
    allowed_throughout(grid, site, network.piece(network.stops[at]), network.stops[at].is_new, tray)
    prove every other, stop in network.stops {
      if lies_within(tray, network.piece(stop)) { other == at }
    } by {
      pieces_meet_at_ends(grid, network.piece(stop), network.piece(network.stops[at]))
    }
  }
}

// A route that starts where tray already leads takes it to each of its nodes.
pub proof fn route_joins(before: Proposal, after: Proposal, grid: Grid, panel: Int, route: [Node]) {
  require after.includes(before) and after.has_route(route) and grid.leads_back(route)
  require route.last() is some(start) and before.joins(grid, panel, start)
  claim every node: Node {
    if before.joins(grid, panel, node) { after.joins(grid, panel, node) }
  }

  claim every node in route { after.joins(grid, panel, node) }
  decreases route.size

  if route.size > 1 {
    route_joins(before, after, grid, panel, route[1..])
    prove after.joins(grid, panel, route[1])
    prove after.joins(grid, panel, route[0])
  }
}
