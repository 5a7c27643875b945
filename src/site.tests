import random
import ./model

test "every kind of line is read, in any order" {
  text = """
    # A hut
    point 30 -5  pump   #2

    tray 9 4 2 4
    forbid 8 8 6 7 fuel store
    floor 40 20 0 -10
    panel 0 1
    """
  expect parse(text) == Site {
    floors: [Rect { west: 0, south: -10, east: 40, north: 20 }],
    panel: Spot { x: 0, y: 1 },
    points: [Point { name: "pump #2", spot: Spot { x: 30, y: -5 } }],
    forbidden: [
      ForbiddenArea { name: "fuel store", rect: Rect { west: 6, south: 7, east: 8, north: 8 } },
    ],
    trays: [Rect { west: 2, south: 4, east: 9, north: 4 }],
  }
}

test "a mistake is reported with its line" {
  cases: List<(Str, Mistake)> = [
    ("door 1 2", :unknown_word),
    ("floor 0 0 5", :bad_floor),
    ("panel 1 2 3", :bad_panel),
    ("point 1 2", :bad_point),
    ("forbid 1 2 3 4", :bad_forbid),
    ("tray 0 0 0 5 5 5", :bad_tray),
    ("point 1.5 2 lamp", :bad_number),
    ("point 1000000001 2 lamp", :bad_number),
    ("point 1 -9223372036854775808 lamp", :bad_number),
    ("tray 0 0 1 1", :slanted_tray),
    ("tray 1 1 1 1", :empty_tray),
    ("panel 1 1", :second_panel),
    ("point 2 2 radio", :repeated_name),
    ("stock", :bad_stock),
    ("stock splice 4", :bad_stock),
    ("stock straight 300", :bad_stock),
    ("stock straight 300 2 spare", :bad_stock),
    ("stock elbow", :bad_stock),
    ("stock tee 1 2", :bad_stock),
    ("stock straight 0 4", :bad_length),
    ("stock straight 1000001 4", :bad_length),
    ("stock straight 2.5 4", :bad_length),
    ("stock straight 300 -1", :bad_count),
    ("stock elbow 1000001", :bad_count),
    ("stock tee 1,000", :bad_count),
    ("saw", :bad_saw),
    ("saw 1 cm", :bad_saw),
    ("saw -1", :bad_width),
    ("saw 101", :bad_width),
    ("saw 0.3", :bad_width),
  ]
  for (line, mistake) in cases {
    expect parse("floor 0 0 9 9\r\npanel 0 0\n\npoint 1 1 radio\n{line}") fails ParseError.on_line(
      5,
      mistake,
    )
  }
}

expect parse("panel 0 0") fails ParseError.no_floor
expect parse("floor 0 0 1 1") fails ParseError.no_panel

test "stock lines go anywhere, and add up past the limit for one line" {
  text = """
    stock straight 1000000 1000000
    stock elbow 2
    floor 0 0 9 9
    stock straight 50 0
    stock tee 1000000
    stock straight 1 3
    panel 0 0
    stock straight 1000000 1
    stock elbow 5
    stock tee 1
    """
  stock = parse(text).stock else panic("the plan has stock")
  expect stock.rack.batches
    == [Batch { length: 1, count: 3 }, Batch { length: 1_000_000, count: 1_000_001 }]
  expect (stock.elbows, stock.tees) == (7, 1_000_001)
}

test "a stock of nothing is still a stock" {
  line = each("stock tee 0", "stock elbow 0", "stock straight 300 0")
  expect parse("floor 0 0 9 9\npanel 0 0\n{line}").stock
    == Stock { rack: Rack.of([]), elbows: 0, tees: 0 }
}

test "a saw line goes before or after the stock" {
  width = each(0, 1, 100)
  lines = each("saw {width}\nstock tee 1", "stock tee 1\nsaw {width}")
  expect parse("floor 0 0 9 9\npanel 0 0\n{lines}").stock
    == Stock { rack: Rack.of([]), elbows: 0, tees: 1, saw: width }
}

expect parse("floor 0 0 9 9\nsaw 1\npanel 0 0") == parse("floor 0 0 9 9\npanel 0 0")
expect parse("floor 0 0 9 9\nsaw 0\npanel 0 0\nsaw 0") fails ParseError.on_line(4, :second_saw)

test "a name can't hold a control character" {
  expect parse("floor 0 0 1 1\npanel 0 0\npoint 1 1 a\u{1b}b").points[0].name == "a\u{fffd}b"
}

test "a carriage return on its own doesn't hide the line after it" {
  before = each("point 9 0 lamp", "# The stores")
  station = parse("floor 0 0 9 9\npanel 0 0\n{before}\rforbid 4 0 5 5 fuel\n")
  expect station.forbidden.map(area => area.name) == ["fuel"]
}

fn corners_of(rect: Rect) -> Text { "{rect.west} {rect.north} {rect.east} {rect.south}" }

fn lines_for(site: Site) -> List<Text> {
  site.points.map(point => "point {point.spot.x} {point.spot.y} {point.name}")
    + site.forbidden.map(area => "forbid {corners_of(area.rect)} {area.name}")
    + site.trays.map(tray => "tray {corners_of(tray)}")
    + site.floors.map(floor => "floor {corners_of(floor)}")
    + ["panel {site.panel.x} {site.panel.y}"]
}

// Everything after which Unicode says that a new line has to begin.
const line_endings: List<Text> = [
  "\n",
  "\r\n",
  "\r",
  "\u{b}",
  "\u{c}",
  "\u{85}",
  "\u{2028}",
  "\u{2029}",
]

test "a site that's written out is read back whole, however its lines end" (seed: u64) {
  site = model.random_site(seed, max_points: 9)
  var rng = random.new(seed), text = if seed % 2 == 0 { "" } else { "\u{feff}" }
  for item in lines_for(site) {
    for line in [["", "# A comment", " \t"][rng.below(3)], item] {
      text.add("{line}{line_endings[rng.below(line_endings.size)]}")
    }
  }

  expect parse(text) == site
}
