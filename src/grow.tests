import ./model {
  Tray, Unit, costs_from, existing_units, grid_units, open_units, random_site, units_in,
}
import ./parts { Parts }
import ./site

// Returns the length of new tray, and of each cable.
fn lengths(plan: Str) -> (Int, List<Int?>) {
  station = site.parse("floor 0 0 100 100\npanel 0 0\n{plan}")
  network = grow(station, Grid.new(station))
  (network.new_length, station.points.map(point => network.cable_length(point.spot)))
}

expect lengths("") == (0, [])

test "a branch leaves from the middle of a run" {
  expect lengths("point 60 0 a\npoint 40 30 b") == (90, [60, 70])
}

test "points may share a spot, even with the panel" {
  expect lengths("point 0 0 a\npoint 10 20 b\npoint 10 20 c") == (30, [0, 30, 30])
}

test "a point that's walled off doesn't hold up the others" {
  expect lengths("forbid 50 0 50 100 wall\npoint 51 0 a\npoint 0 90 b") == (90, [none, 90])
}

test "tray can't slip between areas that touch at an edge or a corner" {
  second = each("40 50 60 100", "60 50 80 100", "61 51 80 100")
  expect lengths("forbid 40 0 60 50 a\nforbid {second} b\npoint 100 0 a") == (0, [none])
}

test "existing tray leads through a forbidden area, and off the floor" {
  plan = "forbid 40 0 60 100 fuel\ntray 30 10 150 10\npoint 50 10 pump\npoint 150 10 mast"
  expect lengths(plan) == (40, [60, 160])
}

test "cables take the shorter way around a ring of existing tray" {
  ring = "tray 0 0 100 0\ntray 100 0 100 100\ntray 100 100 0 100\ntray 0 100 0 0"
  expect lengths("{ring}\npoint 100 90 a\npoint 90 100 b") == (0, [190, 190])
}

fn new_units(station: Site, grid: Grid) -> Set<Unit> {
  Set.of(units_in(Parts.of(grow(station, grid), station.trays).straights))
}

// Whether the points can be put in an order in which each took the best route there was. No route
// at all may need less new tray, and none on the grid's lines may beat it on the rest.
fn took_best_routes(station: Site, grid: Grid, lines: Set<Unit>) -> Bool {
  (open, existing, laid) = (open_units(station), existing_units(station), new_units(station, grid))
  station.points.is_empty() or station.points.any(last => {
    earlier = Site { ..station, points: station.points.filter(point => point != last) }
    tray = Tray { existing, laid: new_units(earlier, grid) }
    added = laid.difference(tray.laid).keys()
    score = grow(station, grid)
      .cable_length(last.spot)
      .map(cable => (Int(added.size), tray.fittings_added(added), cable))
    laid.has_all(tray.laid)
      and added.size
        == (costs_from(station.panel, open, existing.union(tray.laid)).get(last.spot) else 0)
      and score == tray.best_route(station.panel, last.spot, lines)
      and took_best_routes(earlier, grid, lines)
  })
}

test "each branch takes the least new tray, then the fewest fittings, then the least cable" (
  seed: u64,
) {
  station = random_site(seed, max_points: each(1, 4, 8))
  expect took_best_routes(station, Grid.new(station), grid_units(station))
}
