import ./search { searched_from }
import ./site

// The last step of the route that's chosen from a panel at (0, 0) to any of some points.
fn last_step(points: Str) -> Text {
  station = site.parse("floor -200 -200 200 200\npanel 0 0\n{points}")
  grid = Grid.new(station)
  arms = Arms.existing_only(grid, [])
  search = searched_from(grid.node_at(station.panel), grid, arms)
  ends = station.points.flat_map(point => search.ends_at(grid.node_at(point.spot)))
  end = cheapest(ends, grid, arms)
  back = end.arrival.back else panic("no point is at the panel")
  step = grid.step(end.node, back) else panic("the route came that way")
  "{grid.spot(step.to)} to {grid.spot(end.node)}"
}

test "of points that cost the same, the one that's farthest south and then west is chosen" {
  points = "point 0 100 a\npoint 100 0 b\npoint -100 0 c"
  expect last_step(points) == "(0, 0) to (-100, 0)"
  expect last_step("{points}\npoint 0 -100 d") == "(0, 0) to (0, -100)"
}

test "of routes to a point that cost the same, the one with the longest last step is chosen" {
  expect last_step("point 100 50 a") == "(0, 50) to (100, 50)"
  expect last_step("point 50 100 a") == "(50, 0) to (50, 100)"
}

test "of last steps that are as long, one from the south is first, and one from the north last" {
  x = each(100, -100)
  expect last_step("point {x} 100 a") == "({x}, 0) to ({x}, 100)"
  expect last_step("point {x} -100 a") == "(0, -100) to ({x}, -100)"
}
