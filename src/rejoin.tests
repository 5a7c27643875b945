import ./branches { Branches }
import ./geometry { Rect }
import ./grow
import ./model {
  Tray, Unit, costs_from, existing_units, grid_units, open_units, random_site, units_in,
}
import ./site { Site }

fn units_left_by(cut: Cut, network: Network) -> List<Unit> {
  kept = network.stops.filter(stop => not cut.pieces.any(at => network.stops[at] == stop))
  units_in(kept.map(stop => Rect.between(stop.spot, network.stops[stop.parent].spot)))
}

fn units_along(route: Route, grid: Grid) -> List<Unit> {
  spots = route.nodes.map(node => grid.spot(node))
  units_in(List.filled_by(spots.size - 1, at => Rect.between(spots[at], spots[at + 1])))
}

// Whether nothing else that would join its ends, with the rest of the tray in place, takes less new
// tray, or takes as little on the grid with fewer fittings.
fn is_best(route: Route, station: Site, grid: Grid, laid: [Unit]) -> Bool {
  tray = Tray { existing: existing_units(station), laid: Set.of(laid) }
  added = units_along(route, grid).filter(unit => not tray.existing.has(unit))
  (from, to) = (grid.spot(route.nodes[route.nodes.size - 1]), grid.spot(route.nodes[0]))
  costs_from(from, open_units(station), tray.existing.union(tray.laid)).get(to) == added.size
    and tray.best_route(from, to, grid_units(station)) is some((_, fittings, _))
    and fittings == tray.fittings_added(added)
}

// Returns a site's grid, its first network, and every cut that could be made in that.
fn grown_with_cuts(station: Site) -> (Grid, Network, List<Cut>) {
  grid = Grid.new(station)
  network = grow.grow(station, grid)
  branches = Branches.of(network, station)
  var cuts = List<Cut>()
  for fork in 0..network.stops.size { cuts += branches.cuts_at(fork) }
  (grid, network, cuts)
}

test "each replacement route takes the least new tray, and then the fewest fittings" (seed: u64) {
  station = random_site(seed, max_points: 25)
  (grid, network, cuts) = grown_with_cuts(station)
  var searches = Searches.new(grid)
  var arms = Arms.with_new_tray(station, grid, network)
  for cut in cuts {
    routes = searches.rejoin(grid, edit arms, network, cut) else continue
    kept = units_left_by(cut, network)
    all_laid = routes.flat_map(route => units_along(route, grid))
    for route in routes {
      others = Set.of(all_laid).difference(Set.of(units_along(route, grid))).keys()
      expect is_best(route, station, grid, kept + others)
    }
  }
}

test "the survey misses nothing that a search from all of each side finds" (seed: u64) {
  station = each(random_site(seed, max_points: 25), model.wide_site(seed, max_points: 25))
  (grid, network, cuts) = grown_with_cuts(station)
  var searches = Searches.new(grid)
  for cut in cuts {
    var arms = Arms.with_new_tray(station, grid, network)
    for piece in network.new_pieces(cut.pieces.map(at => network.stops[at])) {
      arms.take_up(grid, piece)
    }

    remains = Remains.of(grid, arms, network, cut)

    // The cut's own branches are within the second limit, so there's always something to find.
    for limit in [cut.new_length(network) - 1, cut.new_length(network)] {
      best = searches.best_joining(remains, remains.stops_on(:largest), limit)
      landings = searches.survey.landings(remains, limit)
      expect (landings is none) == (best is none)
      expect searches.best_joining(remains, landings else [], limit)?.cost == best?.cost
      expect best is not none or limit < cut.new_length(network)
    }
  }
}
