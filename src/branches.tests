import ./grid { Grid }
import ./grow
import ./site

// A run from the panel east to c, past a, with a tee at (30, 0) that leads north to b.
const plan = """
  floor 0 0 100 100
  panel 0 0
  point 10 0 a
  point 30 50 b
  point 45 0 c
  """

// Returns the new tray that each cut at a spot removes, and the x of the stops on each side.
fn cuts(spot: Spot) -> List<(Int, Text)> {
  station = site.parse(plan)
  network = grow.grow(station, Grid.new(station))
  fork = network.find(spot) else panic("not on the network")
  Branches.of(network, station).cuts_at(fork).map(cut => {
    sides = cut.sides(network).map(side => side.map(at => network.stops[at].spot.x).sorted())
    (cut.new_length(network), "{sides.sorted()}")
  })
}

test "a tee is cut out with its three branches" {
  expect cuts(Spot { x: 30, y: 0 }) == [(85, "[[0, 10], [30], [45]]")]
}

test "a point stays as a side of its own" {
  expect cuts(Spot { x: 10, y: 0 }) == [(30, "[[0], [10], [30, 30, 45]]")]
}

test "there's nothing to cut at the end of a single branch" {
  expect cuts(Spot { x: 30, y: 50 }) == []
}
