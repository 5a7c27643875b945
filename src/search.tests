import ./ends { cost_of }
import ./routes { trace_route }
import ./site

// Returns a search that has been everywhere that it can go.
pub fn searched_from(start: Node, grid: Grid, arms: Arms) -> Search {
  var search = Search.new(grid)
  search.start_at(start, cable: 0)
  while search.next_visit() is some(node) { search.expand(grid, arms, node) }
  search
}

// Searches from the panel to the plan's first point. Returns the cost, and the route from the
// point.
fn best_route(plan: Str) -> (Cost, Text)? {
  station = site.parse(plan)
  grid = Grid.new(station)
  arms = Arms.existing_only(grid, station.trays)
  search = searched_from(grid.node_at(station.panel), grid, arms)
  ends = search.ends_at(grid.node_at(station.points[0].spot))
  best = try ends.min_by(end => cost_of([end], arms))
  spots = trace_route(search, grid, arms, best).nodes.map(node => "{grid.spot(node)}")
  (cost_of([best], arms), spots.join(" "))
}

const hall = "floor 0 0 100 100\npanel 0 50\npoint 100 50 heater\n"

test "a route takes the shorter way around a forbidden area, with the fewest fittings" {
  (cost, _) = best_route("{hall}forbid 40 10 60 59 fuel") else panic("no route")
  expect cost == Cost { new_length: 120, fittings: 2, cable: 120 }
}

test "a route goes out of its way to reuse existing tray" {
  expect best_route("{hall}tray 0 80 100 80")
    == (Cost { new_length: 60, fittings: 2, cable: 160 }, "(100, 50) (100, 80) (0, 80) (0, 50)")
}

expect best_route("{hall}forbid 50 0 50 100 firewall") is none

test "a search that's cleared has reached nothing" {
  grid = Grid.new(site.parse(hall))
  var search = searched_from(0, grid, Arms.existing_only(grid, []))
  expect search.new_length_to(1) == 100
  search.clear()
  node = each(0..grid.node_count())
  expect search.new_length_to(node) is none and search.ends_at(node).is_empty()
}
