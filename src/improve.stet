// Shortens a network by replacing its branches.
//
// Replacing one branch at a time gets stuck as soon as a run has turned the wrong corner for its
// neighbor to share it. So the branches that meet at a fork are cut out together, and what remains
// is joined again in the best way there is. That covers replacing just one of them, too.
//
// Each cut goes through these steps:
// 1. branches.stet lists the cuts at a fork. A cut is two or three branches, without which the
//    network falls into three sides.
// 2. rejoin.stet takes up the cut's new tray, and runs the next two steps. remains.stet tells both
//    of them which side each stop is on.
// 3. survey.stet asks whether less new tray could join the sides, and most cuts end here. It uses
//    flood.stet, which is quick because it finds only lengths.
// 4. rejoin.stet finds the best joining. It uses search.stet, which also counts fittings and cable,
//    and keeps the routes.
// 5. This module pulls the cables again, and accepts the network if it has less new tray.
//
// Those modules share these terms:
// - A contact is a stop at which a flood or a search from one side meets another. It says where,
//   and for how much new tray, but not by which route.
// - A landing is the stop of a contact that the survey made with the largest side. The search from
//   that side starts only at the landings, which spares it most of the network.
// - A leg is one route from a side. It ends on another side, or at a junction with other legs.
// - A link is a leg that ends at a contact, and so joins two sides by itself.
// - A joining connects all three sides, by two links or by three legs that meet at a junction.
import ./arms { Arms }
import ./branches { Branches, Cut }
import ./cables { Proposal, is_laid_on }
import ./grid { Grid }
import ./network { Network }
import ./rejoin { Searches }
import ./site { Site }

// Replaces branches until no replacement saves any new tray.
pub fn improve(site: Site, grid: Grid, take network: Network) -> Network {
  proved require grid.fits(site) and is_laid_on(network, site, grid)
  claim result.new_length < (old network).new_length or identical(result, old network)
  claim is_laid_on(result, site, grid)
  claim every point in site.points {
    if (old network).reaches(point.spot) { result.reaches(point.spot) }
  }

  var searches = Searches.new(grid)
  var branches = Branches.of(network, site), arms = Arms.with_new_tray(site, grid, network)
  loop {
    invariant network.new_length < (old network).new_length or identical(network, old network)

    length_before = network.new_length
    for spot in branches.forks(network) {
      fork = network.find(spot) else continue  // An earlier replacement may have moved it.
      for cut in branches.cuts_at(fork) {
        if replace_branches(site, grid, edit network, cut, edit arms, edit searches) {
          branches = Branches.of(network, site)
          arms = Arms.with_new_tray(site, grid, network)
          break
        }
      }
    }

    if network.new_length == length_before { return network }
  }
}

// Returns whether the cut's branches were replaced.
fn replace_branches(
  site: Site,
  grid: Grid,
  edit network: Network,
  cut: Cut,
  edit arms: Arms,
  edit searches: Searches,
) -> Bool {
  proved require grid.fits(site) and is_laid_on(network, site, grid)
  claim is_laid_on(network, site, grid)

  // A replacement is accepted only if it uses less new tray.
  claim if result {
    network.new_length < (old network).new_length
  } else {
    identical(network, old network)
  }

  // Nobody's equipment loses its power to save tray.
  claim every point in site.points {
    if (old network).reaches(point.spot) { network.reaches(point.spot) }
  }

  routes = searches.rejoin(grid, edit arms, network, cut) else return false
  var proposal = without(grid, network, cut)
  for route in routes { proposal.add_route(route.nodes) }
  candidate = cables.pull(site, grid, proposal)
  if candidate.new_length >= network.new_length { return false }
  if site.points.any(
    point => network.find(point.spot) is not none and candidate.find(point.spot) is none
  ) {
    panic("a replacement dropped a point")
  }

  network = candidate
  true
}

// The network's tray, apart from the cut.
fn without(grid: Grid, network: Network, cut: Cut) -> Proposal {
  nodes = network.stops.map(stop => grid.node_at(stop.spot))
  removed = Set.of(cut.pieces)
  var proposal = Proposal.new()
  for at, stop in network.stops {
    if stop.is_new and not removed.has(at) { proposal.add(nodes[at], nodes[stop.parent]) }
  }

  proposal
}
