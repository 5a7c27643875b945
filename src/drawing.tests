import ./model
import ./planner
import ./site

fn map_of(station: Site) -> Text {
  grid = Grid.new(station)
  draw(station, grid, planner.plan(station, grid).parts)
}

test "the map shows each kind of tray, the forbidden areas and the points' names" {
  plan = """
    floor 0 0 480 100
    panel 0 40
    forbid 200 0 300 59 fuel
    tray 0 40 140 40
    tray 0 0 60 0
    point 400 100 lamp
    point 100 100 radio
    point 400 0 pump
    """
  expect map_of(site.parse(plan)) == """
    Layout, in cm (crowded places are stretched)
      100 ··········●···························●········  radio, lamp
          ··········┃···························┃········
       60 ··········┃···┏━━━━━━━━━━━━━━━━━━━━━━━┫········
          ··········┃···┃·····▒▒▒▒▒▒▒▒▒·········┃········
       40 P─────────┸───┚·····▒▒▒▒▒▒▒▒▒·········┃········
          ····················▒▒▒▒▒▒▒▒▒·········┃········
        0 ╶┄┄┄┄┄╴·············▒▒▒▒▒▒▒▒▒·········●········  pump
          |     |   |   |    |         |        |       |
          0     60  100 140  199       301      400     480
      P panel  ● point  ━━ new  ── reused  ┄┄ unused  ▒ forbidden  · floor

    """
}

test "a site that's a single spot can be drawn" {
  expect map_of(site.parse("floor 0 0 0 0\npanel 0 0\npoint 0 0 lamp")).lines()[1] == "  0 P  lamp"
}

test "no point hides another that's somewhere else" (seed: u64) {
  station = model.random_site(seed, max_points: 9)
  spots = Set.of(station.points.map(point => point.spot).filter(spot => spot != station.panel))
  expect map_of(station).count("●") == spots.size + 1  // The legend has one too.
}

// The characters that have an arm to the east, north, west and south, by their names in Unicode.
const light_arms: List<Text> = [
  "─┌┎└┖├┞┟┠┬┭┰┱┴┵┸┹┼┽╀╁╂╃╅╉╶╾",
  "│└┕┘┙├┝┟┢┤┥┧┪┴┵┶┷┼┽┾┿╁╅╆╈╵╽",
  "─┐┒┘┚┤┦┧┨┬┮┰┲┴┶┸┺┼┾╀╁╂╄╆╊╴╼",
  "│┌┍┐┑├┝┞┡┤┥┦┩┬┭┮┯┼┽┾┿╀╃╄╇╷╿",
]

const heavy_arms: List<Text> = [
  "━┍┏┕┗┝┡┢┣┮┯┲┳┶┷┺┻┾┿╄╆╇╈╊╋╺╼",
  "┃┖┗┚┛┞┠┡┣┦┨┩┫┸┹┺┻╀╂╃╄╇╉╊╋╹╿",
  "━┑┓┙┛┥┩┪┫┭┯┱┳┵┷┹┻┽┿╃╅╇╈╉╋╸╾",
  "┃┎┏┒┓┟┠┢┣┧┨┪┫┰┱┲┳╁╂╅╆╈╉╊╋╻╽",
]

type Stroke = no_line | light | heavy

fn stroke_of(symbol: Char, direction: Direction) -> Stroke {
  dashed = if direction is :east | :west { '┄' } else { '┆' }
  if heavy_arms[Int(direction)].contains("{symbol}") { return :heavy }
  if symbol == dashed or light_arms[Int(direction)].contains("{symbol}") {
    :light
  } else {
    :no_line
  }
}

// What each cell along one side stands for, in half centimeters: one of the grid's lines, or the
// half centimeter past it if the cell lies between two.
fn Scale.positions(self) -> List<Int> {
  var positions: List<Int> = [2 * @coordinates[0]]
  for at in 1..@coordinates.size {
    expect @cells[at] > positions.size
    positions.grow_to(@cells[at], 2 * @coordinates[at - 1] + 1)
    positions.push(2 * @coordinates[at])
  }

  positions
}

// Whether a place, in half centimeters, is in one of the rectangles or within `slack` of one.
fn is_on(rects: [Rect], x: Int, y: Int, slack: Int = 0) -> Bool {
  rects.any(rect => {
    2 * rect.west - slack <= x <= 2 * rect.east + slack
      and 2 * rect.south - slack <= y <= 2 * rect.north + slack
  })
}

// Checks the character that's printed for a place, in half centimeters.
fn check_symbol(symbol: Char, x: Int, y: Int, station: Site, parts: Parts) {
  if (2 * station.panel.x, 2 * station.panel.y) == (x, y) {
    expect symbol == 'P'
  } else if station.points.any(point => (2 * point.spot.x, 2 * point.spot.y) == (x, y)) {
    expect symbol == '●'
  } else if is_on(parts.straights, x, y) or is_on(station.trays, x, y) {
    check_tray(symbol, x, y, station, parts)
  } else if not is_on(station.floors, x, y) {
    expect symbol == ' '
  } else {
    is_forbidden = station.forbidden.any(area => is_on([area.rect], x, y, slack: 1))
    expect symbol == if is_forbidden { '▒' } else { '·' }
  }
}

fn check_tray(symbol: Char, x: Int, y: Int, station: Site, parts: Parts) {
  strokes = Direction.all.map(direction => {
    if goes_on(parts.straights, x, y, direction) { return Stroke.heavy }
    if goes_on(station.trays, x, y, direction) { Stroke.light } else { Stroke.no_line }
  })

  expect Direction.all.map(direction => stroke_of(symbol, direction)) == strokes

  // Only a straight line has a dashed character.
  is_light_line =
    strokes is [:light, :no_line, :light, :no_line] | [:no_line, :light, :no_line, :light]
  expect (symbol is '┄' | '┆') == (is_light_line and not is_on(parts.reused, x, y))
}

fn goes_on(runs: [Rect], x: Int, y: Int, direction: Direction) -> Bool {
  runs.any(run => is_on([run], x, y) and is_on([run], x + direction.dx, y + direction.dy))
}

// Each tick stands under the column that its label names.
fn check_x_axis(ticks: Str, labels: Str, xs: [Int]) {
  expect ticks.starts_with("|") and ticks.count("|") == labels.words().count()
  for column, tick in ticks.bytes {
    if tick == '|' {
      expect labels[column..].cut(' ').0.to_int().map(x => 2 * x) == xs[column]
    }
  }
}

test "each character of the map shows what the plan and the lists have there" (
  seed: u64,
  is_wide: Bool,
) {
  station = if is_wide {
    model.wide_site(seed, max_points: 9)
  } else {
    model.random_site(seed, max_points: 9)
  }

  grid = Grid.new(station)
  parts = planner.plan(station, grid).parts
  map = draw(station, grid, parts)
  lines = map.lines()
  (rows, ticks, labels) = (lines[1..lines.size - 3], lines[lines.size - 3], lines[lines.size - 2])

  // Only the spacing comes from the code, and the printed labels have to agree with it.
  canvas = Canvas.new(grid)
  (xs, ys) = (canvas.across.positions(), canvas.up.positions().reversed())
  margin = ticks.find('|') else panic("the map has no ticks")
  check_x_axis(ticks[margin..], labels[margin..], xs)

  // Blank rows at the top and the bottom aren't printed, so rows are counted from the panel's.
  printed_at = rows.find_where(row => row.has('P')) else panic("the map has no panel")
  skipped = (ys.find(2 * station.panel.y) else panic("the panel has no row")) - printed_at
  for at, y in ys {
    row = (rows.get(at - skipped) else "").char_list()
    for column, x in xs {
      check_symbol(row.get(margin + column) else ' ', x, y, station, parts)
    }

    names = station.points
      .filter(point => 2 * point.spot.y == y)
      .sorted_by(point => point.spot.x)
      .map(point => point.name)
    expect row[min(margin + xs.size + 2, row.size)..] == names.join(", ").char_list()
    if rows.get(at - skipped) is some(line) {
      expect line.first_bytes(margin).trim() == if y % 2 == 0 { "{y / 2}" } else { "" }
    }
  }
}
