import ./site

const yard = """
  floor 0 0 100 50
  panel 0 20
  point 90 20 heater
  forbid 40 10 60 50 fuel
  tray 39 30 120 30
  """

// Describes the step from a spot, as where it ends, its length and whether it's new.
fn Grid.step_from(self, x: Coordinate, y: Coordinate, direction: Direction) -> Text {
  step = @step(@node_at(Spot { x, y }), direction) else return "blocked"
  "{@spot(step.to)} {step.length} {if step.is_new { "new" } else { "existing" }}"
}

test "the lines pass through everything, and just outside forbidden areas" {
  grid = Grid.new(site.parse(yard))
  expect grid.xs == [0, 39, 61, 90, 100, 120]
  expect grid.ys == [0, 9, 20, 30, 50, 51]
}

test "new tray stays on the floor and out of forbidden areas" {
  grid = Grid.new(site.parse(yard))
  expect grid.step_from(0, 20, :east) == "(39, 20) 39 new"
  expect grid.step_from(39, 20, :south) == "(39, 9) 11 new"
  expect grid.step_from(61, 9, :west) == "(39, 9) 22 new"
  expect grid.step_from(39, 20, :east) == "blocked"
  expect grid.step_from(39, 50, :east) == "blocked"  // Between the area and the wall.
  expect grid.step_from(39, 50, :north) == "blocked"
  expect grid.step_from(0, each(0, 30), :west) == "blocked"
  expect grid.step_from(0, 0, :south) == "blocked"
}

test "existing tray can be followed anywhere" {
  grid = Grid.new(site.parse(yard))
  expect grid.step_from(39, 30, :east) == "(61, 30) 22 existing"
  expect grid.step_from(120, 30, :west) == "(100, 30) 20 existing"
  expect grid.step_from(120, 30, each(Direction.east, Direction.north)) == "blocked"
}
