import ./site

// Returns the length of new tray, and of each cable.
fn lengths(plan: Str) -> (Int, List<Int?>) {
  station = site.parse("floor 0 0 100 100\npanel 0 0\n{plan}")
  network = grow(station, Grid.new(station))
  (network.new_length, station.points.map(point => network.cable_length(point.spot)))
}

expect lengths("") == (0, [])

test "a branch leaves from the middle of a run" {
  expect lengths("point 60 0 a\npoint 40 30 b") == (90, [60, 70])
}

test "points may share a spot, even with the panel" {
  expect lengths("point 0 0 a\npoint 10 20 b\npoint 10 20 c") == (30, [0, 30, 30])
}

test "a point that's walled off doesn't hold up the others" {
  expect lengths("forbid 50 0 50 100 wall\npoint 51 0 a\npoint 0 90 b") == (90, [none, 90])
}

test "tray can't slip between areas that touch at an edge or a corner" {
  second = each("40 50 60 100", "60 50 80 100", "61 51 80 100")
  expect lengths("forbid 40 0 60 50 a\nforbid {second} b\npoint 100 0 a") == (0, [none])
}

test "existing tray leads through a forbidden area, and off the floor" {
  plan = "forbid 40 0 60 100 fuel\ntray 30 10 150 10\npoint 50 10 pump\npoint 150 10 mast"
  expect lengths(plan) == (40, [60, 160])
}

test "cables take the shorter way around a ring of existing tray" {
  ring = "tray 0 0 100 0\ntray 100 0 100 100\ntray 100 100 0 100\ntray 0 100 0 0"
  expect lengths("{ring}\npoint 100 90 a\npoint 90 100 b") == (0, [190, 190])
}
