import random
import ./cutting { missing_by_hand }
import ./model { costs_from, existing_units, open_units, random_site, units_in }
import ./planner { needs_of }
import ./site { parse }
import ./stock { Batch, Rack, SawWidth }

// The layout that a plan gets if it has only these point lines, and no stock.
fn layout_with(site: Site, points: [Point]) -> Layout {
  fewer = Site { ..site, points: site.points.filter(point => points.has(point)), stock: none }
  planner.plan(fewer, Grid.new(fewer))
}

// Often just enough, and often too little.
fn amount_near(need: Int, edit rng: random.Rng) -> Int {
  if rng.chance(0.6) { need + rng.below(2) } else { rng.between(0, need) }
}

// Gives a site about as much stock as it needs.
pub fn stocked(site: Site, seed: u64, saw: SawWidth? = none) -> Site {
  (tray, elbows, tees) = needs_of(layout_with(site, site.points))
  var rng = random.new(seed), batches = List<Batch>()
  var rest = amount_near(tray, edit rng)
  while rest > 0 {
    length = rng.between(1, min(rest, 1_000_000))
    count = rng.between(1, rest / length)
    batches.push(Batch { length, count })
    rest -= length * count
  }

  stock = Stock {
    rack: Rack.of(batches),
    elbows: amount_near(elbows, edit rng),
    tees: amount_near(tees, edit rng),
    saw,
  }

  Site { ..site, stock }
}

fn has_enough_for(site: Site, points: [Point]) -> Bool {
  stock = site.stock else panic("the site has stock")
  layout = layout_with(site, points)
  (tray, elbows, tees) = needs_of(layout)
  tray <= stock.rack.batches.sum(batch => batch.length * batch.count)
    and missing_by_hand(layout.parts.straights, stock.rack.batches, stock.saw else 0) == 0
    and elbows <= stock.elbows
    and tees <= stock.tees
}

// All the points are kept if their layout fits. Otherwise each reachable one, in order, is kept if
// the layout of it and those already kept fits, round after round until a round keeps none.
fn kept_by_hand(site: Site, reachable: [Point]) -> List<Point> {
  if has_enough_for(site, site.points) { return site.points }
  var kept = List<Point>()
  for _ in reachable {
    size_before = kept.size
    for point in reachable {
      if not kept.has(point) and has_enough_for(site, kept + [point]) { kept.push(point) }
    }

    if kept.size == size_before { break }
  }

  kept
}

fn waiting_in(layout: Layout) -> List<Point> {
  layout.cables.filter(cable => cable.status == :waiting_for_stock).map(cable => cable.point)
}

type FewCores = Int where 1 <= it <= 5

fn expect_rationed_by_hand(site: Site, cores: FewCores) {
  ways = costs_from(site.panel, open_units(site), existing_units(site))
  reachable = site.points.filter(point => ways.has(point.spot))
  expected = layout_with(site, kept_by_hand(site, reachable))
  joined = costs_from(site.panel, Set.of(units_in(expected.parts.straights + site.trays)))

  (layout, some(account)) =
    plan_within_stock(site, Grid.new(site), cores) else panic("the site has stock")
  expect layout.parts.straights == expected.parts.straights
  expect layout.parts.fittings == expected.parts.fittings and layout.saved == expected.saved
  expect layout.cables.map(cable => cable.length())
    == site.points.map(point => joined.get(point.spot))
  expect waiting_in(layout) == reachable.filter(point => not joined.has(point.spot))

  stock = site.stock else panic("the site has stock")
  straights = layout_with(site, site.points).parts.straights
  expect account.shortage.tray == missing_by_hand(straights, stock.rack.batches, stock.saw else 0)
}

test "the points that get a cable are those kept by hand, and those that their tray joins" (
  seed: u64,
  cores: FewCores,
) {
  expect_rationed_by_hand(stocked(random_site(seed, max_points: 9), seed), cores)
}

type NarrowSaw = Int where 0 <= it <= 4

test "with a saw, a point is kept only if the straights can then be cut by hand" (
  seed: u64,
  cores: FewCores,
  saw: NarrowSaw,
) {
  expect_rationed_by_hand(stocked(random_site(seed, max_points: 9), seed, saw), cores)
}

// The names of the points that wait, for a panel at (0, 0).
fn waiting_for(items: Str) -> List<Text> {
  site = parse("floor -400 -400 400 400\npanel 0 0\n{items}")
  (layout, some(_)) = plan_within_stock(site, Grid.new(site)) else panic("the site has stock")
  waiting_in(layout).map(point => point.name)
}

test "an earlier point is kept, even if two later ones could have had its tray" {
  expect waiting_for("point 300 0 a\npoint -1 0 b\npoint -2 0 c\nstock straight 300 1")
    == ["b", "c"]
}

test "a point that needs an elbow is kept in a later round, once a tee will do" {
  points = "point 150 50 a\npoint 100 -200 b\npoint 300 0 c\npoint -400 -400 d"
  expect waiting_for("{points}\nstock straight 600 1\nstock tee 2") == ["d"]
}

test "no point waits for a loss that the saw doesn't cause" {
  stock = each("300 1", "301 1", "100 3")
  expect waiting_for("point 300 0 a\nstock straight {stock}\nsaw 100").is_empty()
}

test "a tee doesn't stand in for an elbow" {
  expect waiting_for("point 100 100 a\nstock straight 200 1\nstock tee 9") == ["a"]
}

test "a point that isn't kept gets a cable if the tray passes it" {
  spots = ["6 1", "4 1", "3 5", "4 4", "2 6", "4 6", "3 6", "1 4"]
  points = spots.map(spot => "point {spot} {spot}\n").join("")
  site = parse("floor 0 0 6 6\npanel 0 6\n{points}stock straight 16 1\nstock elbow 2\nstock tee 2")
  (layout, _) = plan_within_stock(site, Grid.new(site))
  expect layout.cables.count(cable => cable.length() is not none)
    == kept_by_hand(site, site.points).size + 1
}
