// The layout and its parts, as text for the electrician.
import unicode
import ./account { Account }
import ./cutting { Cutting }
import ./geometry { Rect, Spot }
import ./parts { FittingKind, Parts }
import ./planner { Cable, Layout }
import ./shortage { Shortage }
import ./site { Site }
import ./stock { Stock }

pub fn describe(site: Site, layout: Layout, account: Account? = none) -> Text {
  sections = [
    section("New tray", layout.parts.straights.map(run => run_row(run))),
    section("Existing tray reused", layout.parts.reused.map(run => run_row(run))),
    section("Fittings", layout.parts.fittings.map(fitting => [
      "{fitting.kind.name} at {fitting.spot}",
    ])),
    section("Parts needed", part_rows(layout)),
    if layout.saved > 0 {
      "Replacing branches saved {centimeters(layout.saved)} of new tray.\n"
    } else {
      ""
    },
    section("Cables", cable_rows(layout.cables)),
    if account is some(given) { describe_stock(given, layout) } else { "" },
    section("NOT CONNECTED", unconnected_rows(site, layout.cables)),
  ]
  join(sections)
}

fn describe_stock(account: Account, layout: Layout) -> Text {
  join([
    section("Cutting list", cutting_rows(account)),
    section("Stock left", stock_rows(account.left)),
    if layout.has_any(:waiting_for_stock) {
      section("Short for the whole plan", shortage_rows(account.shortage))
    } else {
      ""
    },
  ])
}

fn join(sections: [Text]) -> Text { sections.filter(text => not text.is_empty()).join("\n") }

// Returns nothing if there are no rows. A second column holds numbers, so it's aligned right.
fn section(title: Str, rows: [List<Text>]) -> Text {
  if rows.is_empty() { return "" }
  var text = "{title}\n"
  for line in unicode.format_table(rows, [:left, :right]).lines() { text.add("  {line}\n") }
  text
}

fn centimeters(length: i128) -> Text { "{length.text().with_commas()} cm" }

fn run_row(run: Rect) -> List<Text> { ["{run.start()} to {run.end()}", centimeters(run.length())] }

fn part_rows(layout: Layout) -> List<List<Text>> {
  var counts = Map<Int, Int>()
  for length in layout.parts.straights.map(straight => straight.length()).sorted().reversed() {
    counts.increment(length)
  }

  var rows = List<List<Text>>()
  for length, count in counts { rows.push(["straight, {centimeters(length)}", "{count}"]) }
  for kind in FittingKind.all { rows.push([kind.name, "{layout.parts.count(kind)}"]) }

  rows.push(["new tray in all", centimeters(layout.new_length())])
  rows
}

fn cable_rows(cables: [Cable]) -> List<List<Text>> {
  var rows = List<List<Text>>(), total = 0
  for cable in cables {
    length = cable.length() else continue
    rows.push(["{cable.point.name} at {cable.point.spot}", centimeters(length)])
    total += length
  }

  rows.push(["cable in all", centimeters(total)])
  rows
}

fn cutting_rows(account: Account) -> List<List<Text>> {
  cuttings = account.cuttings
  if cuttings.is_empty() { return [] }
  var rows = cuttings.map(cutting => cutting_row(cutting))
  rows.push(["splices: {cuttings.sum(cutting => cutting.splices())}"])
  if account.left.saw is not none { rows.push(["lost to the saw: {centimeters(account.lost)}"]) }
  rows
}

fn cutting_row(cutting: Cutting) -> List<Text> {
  var pieces = cutting.whole.map(batch => "{batch.count} x {batch.length.with_commas()}")
  if cutting.sawn is some(piece) {
    pieces.push("{piece.length.with_commas()} from {piece.from.with_commas()}")
  }

  ["{cutting.straight.start()} to {cutting.straight.end()}: {pieces.join(" + ")}"]
}

fn stock_rows(stock: Stock) -> List<List<Text>> {
  var rows = List<List<Text>>()
  for batch in reverse stock.rack.batches {
    rows.push(["straight, {centimeters(batch.length)}", "{batch.count}"])
  }

  rows.push(["elbow", "{stock.elbows}"])
  rows.push(["tee", "{stock.tees}"])
  rows.push(["tray in all", centimeters(stock.rack.length)])
  rows
}

fn shortage_rows(shortage: Shortage) -> List<List<Text>> {
  var rows = List<List<Text>>()
  if shortage.tray > 0 { rows.push(["tray", centimeters(shortage.tray)]) }
  if shortage.tray_with_sawing is some(length) {
    rows.push(["tray with sawing", centimeters(length)])
  }

  if shortage.elbows > 0 { rows.push(["elbow", "{shortage.elbows}"]) }
  if shortage.tees > 0 { rows.push(["tee", "{shortage.tees}"]) }
  rows
}

fn unconnected_rows(site: Site, cables: [Cable]) -> List<List<Text>> {
  var rows = List<List<Text>>()
  for cable in cables {
    reason = match cable.status {
      :pulled(_) => continue
      :out_of_reach => why_unreached(site, cable.point.spot)
      :waiting_for_stock => "not enough stock"
    }

    rows.push(["{cable.point.name} at {cable.point.spot}: {reason}"])
  }

  rows
}

fn why_unreached(site: Site, spot: Spot) -> Text {
  if obstacle_at(site, spot) is some(obstacle) { return "it is {obstacle}" }
  if obstacle_at(site, site.panel) is some(obstacle) { return "the panel is {obstacle}" }
  "walls or forbidden areas cut it off from the panel"
}

// Says what keeps all tray away from a spot, if anything does.
fn obstacle_at(site: Site, spot: Spot) -> Text? {
  if site.trays.any(tray => tray.has(spot)) { return none }
  if site.forbidden.first_where(area => area.rect.has(spot)) is some(area) {
    return "in the forbidden area \"{area.name}\""
  }

  if site.floors.any(floor => floor.has(spot)) { none } else { "outside the floor" }
}
