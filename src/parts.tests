import ./grid { Grid }
import ./grow
import ./site

// Returns the straight lengths, the fittings and the reused lengths for a panel at (0, 0).
fn parts_for(plan: Str) -> (List<Int>, Text, List<Int>) {
  station = site.parse("floor -100 -100 100 100\npanel 0 0\n{plan}")
  parts = Parts.of(grow.grow(station, Grid.new(station)), station.trays)
  (
    parts.straights.map(straight => straight.length()).sorted(),
    parts.fittings.map(fitting => "{fitting.kind.name} {fitting.spot}").join(", "),
    parts.reused.map(run => run.length()).sorted(),
  )
}

test "a straight length goes on past points and the panel" {
  expect parts_for("point 20 0 a\npoint 50 0 b\npoint -10 0 c") == ([60], "", [])
}

test "a bend takes an elbow, even at a point" {
  expect parts_for("point 20 0 a\npoint 20 30 b") == ([20, 30], "elbow (20, 0)", [])
}

test "a tee divides the run that it's in" {
  expect parts_for("point 60 0 a\npoint 45 30 b") == ([15, 30, 45], "tee (45, 0)", [])
}

test "a four-way junction takes two tees" {
  expect parts_for("point 1 0 a\npoint -2 0 b\npoint 0 3 c\npoint 0 -4 d")
    == ([1, 2, 3, 4], "tee (0, 0), tee (0, 0)", [])
}

test "new tray meets the end of an existing one in line, or by an elbow" {
  expect parts_for("tray 0 0 50 0\npoint 70 0 a") == ([20], "", [50])
  expect parts_for("tray 0 0 50 0\npoint 50 20 a") == ([20], "elbow (50, 0)", [50])
}

test "leaving the middle of an existing tray takes a tee, though the rest of it is empty" {
  expect parts_for("tray 0 0 90 0\npoint 50 20 a") == ([20], "tee (50, 0)", [50])
}

test "an existing tee needs only one more to go four ways" {
  expect parts_for("tray 0 0 90 0\ntray 50 0 50 -40\npoint 50 20 a") == ([20], "tee (50, 0)", [50])
}

test "existing trays need no parts, and count once where they overlap" {
  expect parts_for("tray 0 0 60 0\ntray 30 0 90 0\ntray 80 -9 80 40\npoint 80 40 a")
    == ([], "", [40, 80])
}
