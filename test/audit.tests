import random
import /src/grid { Grid }
import /src/model
import /src/ration { plan_within_stock, stocked }
import /src/report { describe }
import /src/site { parse }
import /src/stock { Batch }

fn report_for(station: Site) -> Text {
  (layout, account) = plan_within_stock(station, Grid.new(station))
  describe(station, layout, account)
}

test "the report on a site of any size keeps the rules" (seed: u64) {
  station = model.wide_site(seed, max_points: 9)
  expect check(station, report_for(station)) succeeds
}

test "the report on a site of any size keeps within its stock" (seed: u64) {
  station = stocked(model.wide_site(seed, max_points: 9), seed)
  expect check(station, report_for(station)) succeeds
}

test "the report on a site of any size allows for the saw" (seed: u64, saw: SawWidth) {
  station = stocked(model.wide_site(seed, max_points: 9), seed, saw)
  expect check(station, report_for(station)) succeeds
}

// The number in a row of what's short, if there's such a row.
fn short_of(item: Str, report: Str) -> Int? {
  rows_under("Short for the whole plan", report)
    .filter_map(
      row => (try row.strip_prefix("{item} ")).trim_suffix(" cm").replace(",", "").to_int()
    )
    .first()
}

test "once what's short has come, in pieces of any lengths, no point waits" (
  seed: u64,
  saw: SawWidth?,
) {
  drawn = each(model.random_site(seed, max_points: 9), model.wide_site(seed, max_points: 9))
  station = stocked(drawn, seed, saw)
  report = report_for(station)
  var more = station.stock else panic("the site has stock")
  more.elbows += short_of("elbow", report) else 0
  more.tees += short_of("tee", report) else 0

  var rng = random.new(seed)
  var rest = short_of("tray with sawing", report) else short_of("tray", report) else 0
  while rest > 0 {
    length = rng.between(1, min(rest, 1_000_000))
    more.rack.add(Batch { length, count: 1 })
    rest -= length
  }

  expect not report_for(Site { ..station, stock: more }).contains("not enough stock")
}

const hut = """
  floor 0 0 100 100
  panel 0 0
  tray 0 0 10 0
  point 60 0 pump
  point 45 30 lamp

  """

test "the audit finds each kind of mistake in a report" {
  cases: List<(Str, Str, Fault)> = [
    ("to (45, 30)", "to (45)", :unreadable),
    ("to (45, 30)", "to (45, 2147483647)", :unreadable),
    ("to (45, 30)", "to (46, 29)", :slanted_run),
    ("to (45, 30)", "to (45, 31)", :wrong_length),
    ("New tray\n", "New tray\n  (20, 0) to (21, 0) 1 cm\n", :listed_twice),
    ("New tray\n", "New tray\n  (20, 0) to (20, 1) 1 cm\n", :dead_end),
    ("New tray\n", "New tray\n  (20, 5) to (20, 6) 1 cm\n", :not_a_tree),
    ("New tray\n", "New tray\n  (44, 0) to (44, 1) 1 cm\n  (44, 1) to (45, 1) 1 cm\n", :not_a_tree),
    ("75 cm", "30 cm", :wrong_cables),
    ("tee at", "elbow at", :wrong_fittings),
    ("80 cm", "90 cm", :wrong_parts),
  ]
  station = parse(hut)
  for (right, wrong, fault) in cases {
    expect check(station, report_for(station).replace(right, wrong)) fails fault
  }
}

test "the audit finds each kind of mistake about stock" {
  cases: List<(Str, Str, Fault)> = [
    ("35 from 50", "34 from 50", :wrong_cutting),
    ("splices: 0", "splices: 1", :wrong_cutting),
    ("1 x 15", "15 from 50", :not_in_stock),
    ("straight, 20 cm", "straight, 21 cm", :wrong_stock_left),
    ("it is outside the floor", "not enough stock", :wrong_reason),
  ]
  station = parse(hut + "point 200 0 mast\nstock straight 50 2\nstock tee 1")
  for (right, wrong, fault) in cases {
    expect check(station, report_for(station).replace(right, wrong)) fails fault
  }
}

test "the audit finds each kind of mistake about the saw" {
  cases: List<(Str, Str, Fault)> = [
    ("saw: 3 cm", "saw: 2 cm", :wrong_cutting),
    ("  lost to the saw: 3 cm\n", "", :wrong_cutting),
    ("15 from 19", "15 from 20", :not_in_stock),
    ("straight, 14 cm", "straight, 15 cm", :wrong_stock_left),
  ]
  station = parse(hut + "stock straight 50 2\nstock tee 1\nsaw 1")
  for (right, wrong, fault) in cases {
    expect check(station, report_for(station).replace(right, wrong)) fails fault
  }
}

test "the audit refuses the report on a slightly different site" {
  cases: List<(Str, Str, Fault)> = [
    ("100 100", "100 29", :not_clear),
    ("panel", "forbid 45 10 50 10 vent\npanel", :not_clear),
    ("0 0 10 0", "0 0 11 0", :laid_over_existing),
    ("0 0 10 0", "0 0 9 0", :not_existing),
  ]
  for (planned, real, fault) in cases {
    expect check(parse(hut.replace(planned, real)), report_for(parse(hut))) fails fault
  }
}

test "the audit finds a way that's only 1 cm wide" {
  (wall, wall_with_gap) = ("forbid 0 20 100 20 wall", "forbid 0 20 6 20 a\nforbid 8 20 100 20 b")
  expect check(parse(hut + wall_with_gap), report_for(parse(hut + wall))) fails Fault.point_left_out
}
