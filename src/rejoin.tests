import ./branches { Branches }
import ./geometry { Rect }
import ./grow
import ./model { Unit, bends_made, best_route, existing_units, open_units, random_site, units_in }
import ./site { Site }

fn units_left_by(cut: Cut, network: Network) -> List<Unit> {
  kept = network.stops.filter(stop => not cut.pieces.any(at => network.stops[at] == stop))
  units_in(kept.map(stop => Rect.between(stop.spot, network.stops[stop.parent].spot)))
}

fn units_along(route: Route, grid: Grid) -> List<Unit> {
  spots = route.nodes.map(node => grid.spot(node))
  units_in(List.filled_by(spots.size - 1, at => Rect.between(spots[at], spots[at + 1])))
}

// Whether no route between the same ends takes less new tray, or as little with fewer bends.
fn is_best(route: Route, station: Site, grid: Grid, laid: [Unit]) -> Bool {
  existing = existing_units(station)
  tray = existing.union(Set.of(laid))
  added = units_along(route, grid).filter(unit => not existing.has(unit))
  (from, to) = (grid.spot(node_of(route.start)), grid.spot(route.nodes[0]))
  best_route(from, to, paid: open_units(station), free: existing, tray)
    == (added.size, bends_made(tray, added))
}

test "each replacement route takes the least new tray, and then makes the fewest bends" (
  seed: u64,
) {
  station = random_site(seed, max_points: 25)
  grid = Grid.new(station)
  network = grow.grow(station, grid)
  branches = Branches.of(network, station)
  var searches = Searches.new(grid)
  var arms = Arms.of(station, grid, network)
  for fork in 0..network.stops.size {
    for cut in branches.cuts_at(fork) {
      routes = searches.rejoin(grid, edit arms, network, cut) else continue
      kept = units_left_by(cut, network)
      all_laid = routes.flat_map(route => units_along(route, grid))
      for route in routes {
        // Routes that meet at a junction are chosen together, and the others each on its own.
        others = Set.of(all_laid).difference(Set.of(units_along(route, grid))).keys()
        expect is_best(route, station, grid, kept) or is_best(route, station, grid, kept + others)
      }
    }
  }
}
