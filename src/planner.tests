// Checks each of the rules in NOTES.md against the model, on random sites.
import ./model {
  Tray, costs_from, existing_units, grid_units, open_units, random_site, units_at, units_in,
}
import ./site { parse }

fn planned(seed: u64, max_points: Int = 9) -> (Site, Layout) {
  site = random_site(seed, max_points)
  (site, plan(site, Grid.new(site)))
}

test "just the points that tray can reach get a cable" (seed: u64) {
  (site, layout) = planned(seed)
  reachable = costs_from(site.panel, open_units(site), existing_units(site))
  expect layout.cables.map(cable => cable.point) == site.points
  for cable in layout.cables {
    expect (cable.length() is not none) == reachable.has(cable.point.spot)
    expect cable.status != :waiting_for_stock
  }
}

test "the network is a tree, with no piece listed twice and no dead end" (seed: u64) {
  (site, layout) = planned(seed)
  units = units_in(layout.parts.straights + layout.parts.reused)
  network = Set.of(units)
  spots = costs_from(site.panel, network).keys()
  expect units.size == spots.size - 1
  for spot in spots {
    if units_at(spot).count(unit => network.has(unit)) < 2 {
      expect spot == site.panel or site.points.any(point => point.spot == spot)
    }
  }
}

test "new tray is only where it may be laid, and reused tray exists" (seed: u64) {
  (site, layout) = planned(seed)
  new_units = Set.of(units_in(layout.parts.straights))
  expect open_units(site).has_all(new_units)
  expect existing_units(site).has_all(Set.of(units_in(layout.parts.reused)))
  expect layout.new_length() == new_units.size
}

test "each cable is as long as its route, and no tray offers a shorter one" (seed: u64) {
  (site, layout) = planned(seed)
  along_network =
    costs_from(site.panel, Set.of(units_in(layout.parts.straights + layout.parts.reused)))
  along_any_tray = costs_from(site.panel, Set.of(units_in(layout.parts.straights + site.trays)))
  for cable in layout.cables {
    expect cable.length() == along_network.get(cable.point.spot)
    expect cable.length() == along_any_tray.get(cable.point.spot)
  }
}

test "the fittings are those that the tray's shape needs" (seed: u64) {
  (site, layout) = planned(seed)
  existing = existing_units(site)
  all_tray = Set.of(units_in(layout.parts.straights + site.trays))
  var spots = Set.of(layout.parts.fittings.map(fitting => fitting.spot))
  for (start, end) in all_tray { spots.extend([start, end]) }
  for spot in spots {
    before = units_at(spot).count(unit => existing.has(unit))
    after = units_at(spot).count(unit => all_tray.has(unit))
    is_bent = after == 2 and all_tray.has(units_at(spot)[0]) != all_tray.has(units_at(spot)[2])
    here = layout.parts.fittings.filter(fitting => fitting.spot == spot)
    expect here.count(fitting => fitting.kind == :elbow) == Int(is_bent and before < 2)
    expect here.count(fitting => fitting.kind == :tee) == max(after, 2) - max(before, 2)

    // A straight length ends at each fitting, and two of them meet nowhere else.
    straights = layout.parts.straights.filter(straight => straight.has(spot))
    if here.is_empty() {
      expect straights.size <= 1
    } else {
      expect straights.size == after - before
    }
  }
}

test "with one point, no route on the grid beats the layout on tray, fittings and then cable" (
  seed: u64,
) {
  // Few sites have a tie that matters, so each of a site's points is tried alone.
  drawn = random_site(seed, max_points: 20)
  tray = Tray { existing: existing_units(drawn) }
  for point in drawn.points {
    site = Site { ..drawn, points: [point] }
    layout = plan(site, Grid.new(site))
    (new_tray, fittings) = (layout.new_length(), Int(layout.parts.fittings.size))
    expect layout.cables[0].length().map(cable => (new_tray, fittings, cable))
      == tray.best_route(site.panel, point.spot, grid_units(site))
  }
}

test "the tray for some points gives a cable to just the others that it leads to" (seed: u64) {
  site = random_site(seed, max_points: 30)
  fewer = Site { ..site, points: site.points[..site.points.size / 4] }
  partial = plan(fewer, Grid.new(fewer))
  grid = Grid.new(site)
  layout = connect_others(site, grid, partial, whole: plan(site, grid))
  expect layout.parts == Parts { ..partial.parts, reused: layout.parts.reused }
  expect layout.saved == partial.saved
  expect Set.of(units_in(layout.parts.reused)).has_all(Set.of(units_in(partial.parts.reused)))

  along_any_tray = costs_from(site.panel, Set.of(units_in(partial.parts.straights + site.trays)))
  expect layout.cables.map(cable => (cable.point, cable.length()))
    == site.points.map(point => (point, along_any_tray.get(point.spot)))
}

test "the last check refuses tray that crosses or grazes a forbidden area" {
  areas = [ForbiddenArea { name: "fuel", rect: Rect { west: 10, south: 10, east: 20, north: 20 } }]
  y = each(9, 10, 15, 20, 21)
  expect keeps_out([Rect { west: 0, south: y, east: 30, north: y }], areas) == (y is 9 | 21)
}

// Returns the new tray, the elbows and the tees. The model in ration.tests relies on this, so it
// doesn't call `Layout.new_length` or `Parts.count`, as the code that it checks does.
pub fn needs_of(layout: Layout) -> (Int, Int, Int) {
  elbows = layout.parts.fittings.count(fitting => fitting.kind == :elbow)
  (layout.network.new_length, elbows, layout.parts.fittings.size - elbows)
}

// The layout for a panel at (0, 0).
fn layout_for(items: Str) -> Layout {
  station = parse("floor -200 -200 200 200\npanel 0 0\n{items}")
  plan(station, Grid.new(station))
}

test "a run goes straight on past a point, if turning there would take another elbow" {
  expect needs_of(layout_for("point 100 0 a\npoint 200 {each(100, -100)} b")) == (300, 1, 0)
}

test "new tray meets the end of an existing one in line, if that saves an elbow" {
  tray = each("0 0 -50 0", "0 0 0 -50", "100 100 150 100", "100 100 100 150")
  expect needs_of(layout_for("tray {tray}\npoint 100 100 a")) == (200, 1, 0)
}

test "no tee is added just to avoid the corners of an existing tray" {
  hook = "tray 0 0 0 100\ntray 0 100 100 100\ntray 100 100 100 80"
  expect needs_of(layout_for("{hook}\ntray 0 0 200 0\npoint 100 40 a")) == (40, 0, 0)
}

test "two replacement branches meet in line, if that saves an elbow" {
  expect needs_of(layout_for("point 50 10 a\npoint -80 -60 b\npoint 50 -20 c")) == (220, 1, 1)
}

test "a fourth arm counts as a tee, though the third only made a tee of an elbow" {
  hook = "tray 0 0 -50 0\ntray -50 0 -50 -50\ntray -50 -50 -40 -50"
  points = "point 10 0 a\npoint 10 20 b\npoint 40 0 c\npoint 10 -50 d"
  expect needs_of(layout_for("{hook}\n{points}")) == (110, 0, 1)
}

test "a replacement branch adds no needless tee at an existing corner" {
  corner = "tray 10 20 -20 20\ntray 10 20 10 10"
  expect needs_of(layout_for("{corner}\npoint 40 0 a\npoint 20 20 b")) == (60, 0, 1)
}

test "of two replacements with the same parts, the one that's nearer the panel is taken" {
  hook = "tray 0 0 5000 0\ntray 5000 0 5000 -80\ntray 70 -80 5000 -80"
  points = "point -30 -50 a\npoint 40 -40 b\npoint 0 -80 c"
  layout = layout_for("{hook}\n{points}")
  expect layout.saved > 0 and layout.cables.all(cable => cable.length() == 80)
}
