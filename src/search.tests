import ./site

// Searches from the panel to the plan's first point. Returns the cost, and the route from the
// point. Setting off from a panel that has no tray counts as a bend.
fn best_route(plan: Str) -> (Cost, Text)? {
  station = site.parse(plan)
  grid = Grid.new(station)
  var search = Search.new(grid)
  arms = Arms.new(grid, station.trays)
  search.start_at(arms, grid.node_at(station.panel))
  while search.next_visit() is some(visit) {
    if grid.spot(node_of(visit.state)) == station.points[0].spot {
      spots = search.route_to(visit.state).nodes.map(node => "{grid.spot(node)}")
      return (visit.cost, spots.join(" "))
    }

    search.spread(grid, arms, visit)
  }

  none
}

const hall = "floor 0 0 100 100\npanel 0 50\npoint 100 50 heater\n"

test "a route takes the shorter way around a forbidden area, with the fewest bends" {
  (cost, _) = best_route("{hall}forbid 40 10 60 59 fuel") else panic("no route")
  expect cost == Cost { new_length: 120, bends: 3 }
}

test "a route goes out of its way to reuse existing tray" {
  expect best_route("{hall}tray 0 80 100 80")
    == (Cost { new_length: 60, bends: 3 }, "(100, 50) (100, 80) (0, 80) (0, 50)")
}

expect best_route("{hall}forbid 50 0 50 100 firewall") is none

test "a search that's cleared has reached nothing" {
  grid = Grid.new(site.parse(hall))
  var search = Search.new(grid)
  arms = Arms.new(grid, [])
  search.start_at(arms, 0)
  while search.next_visit() is some(visit) { search.spread(grid, arms, visit) }
  expect search.cost_of(2) == Cost { new_length: 100, bends: 1 }
  search.clear()
  expect search.cost_of(each(0..2 * grid.node_count())) is none
}
