import ./grow
import ./model { costs_from, existing_units, open_units, random_site, units_in }
import ./parts { Parts }
import ./site

// Returns the network as it was grown, and as it was improved.
fn both_networks(station: Site) -> (Network, Network) {
  grid = Grid.new(station)
  grown = grow.grow(station, grid)
  (grown, improve(station, grid, grown))
}

test "a run that turned the wrong corner is laid again" {
  points = "point 100 100 a\npoint {each("200 50", "50 200")} b"
  (grown, improved) = both_networks(site.parse("floor 0 0 200 200\npanel 0 0\n{points}"))
  expect grown.new_length == 350 and improved.new_length == 300
}

test "two sides may join the third at different places" {
  // Point a first joins the long tray, though the run to b later passes closer.
  plan = """
    floor 0 0 14 14
    panel 2 12
    point 7 8 a
    point 9 13 b
    point 9 4 c
    point 2 2 d
    point 4 12 e
    tray 2 12 4 12
    tray 2 1 2 13
    tray 3 2 10 2
    """
  expect both_networks(site.parse(plan)).1.new_length == 13
}

test "a branch that's only as short isn't replaced" {
  square = "floor 0 0 9 9\npanel 0 0\npoint 9 0 a\npoint 9 9 b\npoint 0 9 c"
  (grown, improved) = both_networks(site.parse(square))
  expect improved.stops == grown.stops
}

test "with one or two points, no layout needs less new tray" (seed: u64) {
  station = random_site(seed, max_points: 2)
  (open, existing) = (open_units(station), existing_units(station))
  from_panel = costs_from(station.panel, open, existing)
  from_points = station.points
    .filter(point => from_panel.has(point.spot))
    .map(point => costs_from(point.spot, open, existing))

  // Three things are best joined by the shortest routes from some junction.
  totals = from_panel.map((junction, cost) => {
    cost + from_points.sum(costs => costs.get(junction) else panic("they're all connected"))
  })

  expect both_networks(station).1.new_length == totals.min()
}

test "no straight length could be swapped for less new tray" (seed: u64) {
  station = random_site(seed, max_points: 9)
  straights = Parts.of(both_networks(station).1, station.trays).straights
  (open, existing) = (open_units(station), existing_units(station))
  laid = existing.union(Set.of(units_in(straights)))
  is_equipment = Set.of(station.points.map(point => point.spot) + [station.panel])
  for straight in straights {
    // Equipment along the way divides a straight length among several branches.
    var start = straight.start(), removed = Set<model.Unit>()
    for unit in units_in([straight]) {
      _ = removed.add(unit)
      if unit.1 == straight.end() or is_equipment.has(unit.1) {
        expect costs_from(start, open, laid.difference(removed)).get(unit.1) == removed.size
        start = unit.1
        removed.clear()
      }
    }
  }
}
