// Checks a printed report against its site, by the rules in NOTES.md. It calls none of the
// planner's functions, and unlike the model in src/, it can take a site of any size.
part audit_stock

import /src/geometry { Coordinate, Rect, Spot }
import /src/site { Site }
import /src/stock { SawWidth, Stock }

pub type Fault =
  | unreadable
  | slanted_run
  | listed_twice
  | not_clear
  | laid_over_existing
  | not_existing
  | not_a_tree
  | dead_end
  | point_left_out
  | wrong_length
  | wrong_cables
  | wrong_fittings
  | wrong_parts
  | wrong_cutting
  | not_in_stock
  | wrong_stock_left
  | wrong_reason

pub fn check(site: Site, report: Str) {
  new_runs = rows_under("New tray", report).map(row => read_run(row))
  reused_runs = rows_under("Existing tray reused", report).map(row => read_run(row))
  mesh = Mesh.new(site, new_runs + reused_runs)
  for link in mesh.links_in(new_runs) {
    if not is_clear(link, site) { fail Fault.not_clear }
    if is_on(link, site.trays) { fail Fault.laid_over_existing }
  }

  if not mesh.links_in(reused_runs).all(link => is_on(link, site.trays)) { fail Fault.not_existing }
  distances = measure_tree(mesh.links_in(new_runs + reused_runs), site)
  check_cables(site, distances, report)
  check_unconnected(site, mesh, distances, report)
  check_parts(site, mesh, new_runs, report)
  if site.stock is some(stock) { check_stock(stock, new_runs, report) }
}

// The rows of a section, without their padding.
fn rows_under(title: Str, report: Str) -> List<Text> {
  var rows = List<Text>(), is_inside = false
  for line in report.lines() {
    if not line.starts_with("  ") {
      is_inside = line == title
    } else if is_inside {
      rows.push(line.words().list().join(" "))
    }
  }

  rows
}

// Reads a row such as "(0, 40) to (1400, 40) 1,400 cm".
fn read_run(row: Str) -> Rect {
  numbers =
    row.words().filter_map(word => word.trim_prefix("(").trim_suffix(")").replace(",", "").to_int())
  [west, south, east, north, length] = numbers else fail Fault.unreadable
  if numbers[..4].any(number => Coordinate.of(number) is none) { fail Fault.unreadable }
  if west > east or south > north { fail Fault.unreadable }
  if (west == east) == (south == north) { fail Fault.slanted_run }
  run = Rect { west, south, east, north }
  if length != length_of(run) { fail Fault.wrong_length }
  run
}

fn length_of(run: Rect) -> Int { run.east - run.west + run.north - run.south }

// Lines through every coordinate in the plan or the report, and 1 cm to either side of each.
type Mesh { xs: List<Int>, ys: List<Int> }

// Two neighboring crossings of the mesh, with the western or southern one first.
type Link = (Spot, Spot)

fn Mesh.new(site: Site, runs: [Rect]) -> Mesh {
  var spots = site.points.map(point => point.spot) + [site.panel]
  for rect in runs + site.floors + site.trays + site.forbidden.map(area => area.rect) {
    spots.extend(ends_of(rect))
  }

  Mesh {
    xs: lines_near(spots.map(spot => Int(spot.x))),
    ys: lines_near(spots.map(spot => Int(spot.y))),
  }
}

fn ends_of(rect: Rect) -> [Spot; 2] {
  [Spot { x: rect.west, y: rect.south }, Spot { x: rect.east, y: rect.north }]
}

fn lines_near(coordinates: [Int]) -> List<Int> {
  var lines = Set<Int>()
  for coordinate in coordinates { lines.extend([coordinate - 1, coordinate, coordinate + 1]) }
  lines.keys().filter(line => Coordinate.of(line) is not none).sorted()
}

// Every link in each rectangle. One that's in two of them is listed twice.
fn Mesh.links_in(self, rects: [Rect]) -> List<Link> {
  var links = List<Link>()
  for rect in rects {
    xs = @xs.filter(x => rect.west <= x <= rect.east)
    ys = @ys.filter(y => rect.south <= y <= rect.north)
    for column, x in xs {
      for row, y in ys {
        if xs.get(column + 1) is some(east) { links.push((Spot { x, y }, Spot { x: east, y })) }
        if ys.get(row + 1) is some(north) { links.push((Spot { x, y }, Spot { x, y: north })) }
      }
    }
  }

  links
}

fn is_in(spot: Spot, rect: Rect) -> Bool {
  rect.west <= spot.x <= rect.east and rect.south <= spot.y <= rect.north
}

fn is_on(link: Link, rects: [Rect]) -> Bool {
  rects.any(rect => is_in(link.0, rect) and is_in(link.1, rect))
}

fn is_clear(link: Link, site: Site) -> Bool {
  is_on(link, site.floors)
    and not site.forbidden.any(area => is_in(link.0, area.rect) or is_in(link.1, area.rect))
}

fn neighbors_by(links: [Link]) -> Map<Spot, List<Spot>> {
  var neighbors = Map<Spot, List<Spot>>()
  for (start, end) in links {
    _ = neighbors.get_or_insert(start, []).push_unique(end)
    _ = neighbors.get_or_insert(end, []).push_unique(start)
  }

  neighbors
}

// The length of some route to each spot that the links lead to. In a tree, it's the only one.
fn distances_from(start: Spot, links: [Link]) -> Map<Spot, Int> {
  neighbors = neighbors_by(links)
  var distances = Map<Spot, Int>(), waiting: List<(Spot, Int)> = [(start, 0)]
  while waiting.pop() is some((spot, distance)) {
    if distances.has(spot) { continue }
    distances[spot] = distance
    around = neighbors.get(spot) else continue
    for next in around {
      waiting.push((next, distance + (next.x - spot.x).abs() + (next.y - spot.y).abs()))
    }
  }

  distances
}

// Returns how far each spot on the network is from the panel.
fn measure_tree(links: [Link], site: Site) -> Map<Spot, Int> {
  if Set.of(links).size < links.size { fail Fault.listed_twice }
  distances = distances_from(site.panel, links)
  if links.size != distances.size - 1 { fail Fault.not_a_tree }
  equipment = Set.of(site.points.map(point => point.spot) + [site.panel])
  if neighbors_by(links).any((spot, around) => around.size == 1 and not equipment.has(spot)) {
    fail Fault.dead_end
  }

  distances
}

fn check_cables(site: Site, distances: Map<Spot, Int>, report: Str) {
  var rows = List<Text>(), total = 0
  for point in site.points {
    length = distances.get(point.spot) else continue
    rows.push("{point.name} at {point.spot} {length.with_commas()} cm")
    total += length
  }

  rows.push("cable in all {total.with_commas()} cm")
  if rows_under("Cables", report) != rows { fail Fault.wrong_cables }
}

fn check_unconnected(site: Site, mesh: Mesh, distances: Map<Spot, Int>, report: Str) {
  points = site.points.filter(point => not distances.has(point.spot))
  rows = rows_under("NOT CONNECTED", report)
  listed = rows.map(row => "{row.cut(':').0}")
  if listed != points.map(point => "{point.name} at {point.spot}") { fail Fault.wrong_cables }
  if points.is_empty() { return }

  ways = mesh.links_in(site.floors).filter(link => is_clear(link, site)) + mesh.links_in(site.trays)
  reachable = distances_from(site.panel, ways)
  for at, point in points {
    is_waiting = rows[at].ends_with(": not enough stock")
    if reachable.has(point.spot) {
      if site.stock is none or not is_waiting { fail Fault.point_left_out }
    } else if is_waiting {
      fail Fault.wrong_reason
    }
  }
}

// Returns where elbows and tees are needed. A spot that needs two tees is listed twice.
fn needed_fittings(site: Site, mesh: Mesh, new_runs: [Rect]) -> (List<Spot>, List<Spot>) {
  existing = neighbors_by(mesh.links_in(site.trays))
  var elbows = List<Spot>(), tees = List<Spot>()
  for spot, arms in neighbors_by(mesh.links_in(new_runs + site.trays)) {
    arms_before = existing.get(spot)?.size else 0
    if arms is [a, b] and a.x != b.x and a.y != b.y and arms_before < 2 { elbows.push(spot) }
    for _ in max(arms_before, 2)..max(arms.size, 2) { tees.push(spot) }
  }

  (elbows, tees)
}

fn check_parts(site: Site, mesh: Mesh, new_runs: [Rect], report: Str) {
  (elbows, tees) = needed_fittings(site, mesh, new_runs)
  fittings = elbows.map(spot => "elbow at {spot}") + tees.map(spot => "tee at {spot}")
  if rows_under("Fittings", report).sorted() != fittings.sorted() { fail Fault.wrong_fittings }

  // A straight length ends at each fitting, and two of them meet nowhere else.
  fitted = Set.of(elbows + tees)
  for run in new_runs {
    if fitted.any(spot => is_in(spot, run) and not ends_of(run).has(spot)) {
      fail Fault.wrong_parts
    }

    for end in ends_of(run) {
      if not fitted.has(end) and new_runs.count(other => is_in(end, other)) > 1 {
        fail Fault.wrong_parts
      }
    }
  }

  lengths = new_runs.map(run => length_of(run))
  var rows = Set.of(lengths).keys().sorted().reversed().map(length => {
    "straight, {length.with_commas()} cm {lengths.count(other => other == length)}"
  })

  rows.push("elbow {elbows.size}")
  rows.push("tee {tees.size}")
  rows.push("new tray in all {lengths.sum().with_commas()} cm")
  if rows_under("Parts needed", report) != rows { fail Fault.wrong_parts }
}
