// A slow model of a small site, a centimeter at a time. It calls none of the planner's functions.
import random
import ./geometry { Rect, Spot, max_coordinate }
import ./site { ForbiddenArea, Point, Site }

const site_size = 14

// One centimeter of tray, with its western or southern end first.
pub type Unit = (Spot, Spot)

// The units that end at a spot, in the order east, north, west and south.
pub fn units_at(spot: Spot) -> [Unit; 4] {
  [
    (spot, Spot { ..spot, x: spot.x + 1 }),
    (spot, Spot { ..spot, y: spot.y + 1 }),
    (Spot { ..spot, x: spot.x - 1 }, spot),
    (Spot { ..spot, y: spot.y - 1 }, spot),
  ]
}

// Every unit in each rectangle. One that's in two of them is listed twice.
pub fn units_in(rects: [Rect]) -> List<Unit> {
  var units = List<Unit>()
  for rect in rects {
    for x in rect.west..=rect.east {
      for y in rect.south..=rect.north {
        if x < rect.east { units.push((Spot { x, y }, Spot { x: x + 1, y })) }
        if y < rect.north { units.push((Spot { x, y }, Spot { x, y: y + 1 })) }
      }
    }
  }

  units
}

fn is_forbidden(site: Site, spot: Spot) -> Bool {
  site.forbidden.any(area => {
    area.rect.west <= spot.x <= area.rect.east and area.rect.south <= spot.y <= area.rect.north
  })
}

pub fn existing_units(site: Site) -> Set<Unit> { Set.of(units_in(site.trays)) }

// Where new tray may be laid.
pub fn open_units(site: Site) -> Set<Unit> {
  on_floor = Set.of(units_in(site.floors)
    .filter(((a, b)) => { not is_forbidden(site, a) and not is_forbidden(site, b) }))
  on_floor.difference(existing_units(site))
}

// For each spot that the units lead to, the fewest paid ones that it takes to get there.
pub fn costs_from(start: Spot, paid: Set<Unit>, free: Set<Unit> = Set()) -> Map<Spot, Int> {
  var costs = Map<Spot, Int>(), waiting = Deque<(Spot, Int)>()
  waiting.push_back((start, 0))
  while waiting.pop_front() is some((spot, cost)) {
    if costs.has(spot) { continue }
    costs[spot] = cost
    for unit in units_at(spot) {
      other = if unit.0 == spot { unit.1 } else { unit.0 }
      if free.has(unit) {
        waiting.push_front((other, cost))
      } else if paid.has(unit) {
        waiting.push_back((other, cost + 1))
      }
    }
  }

  costs
}

// The open units on the lines through the site's important coordinates.
pub fn grid_units(site: Site) -> Set<Unit> {
  spots = site.points.map(point => point.spot) + [site.panel]
  var xs = spots.map(spot => Int(spot.x)), ys = spots.map(spot => Int(spot.y))
  for rect in site.floors + site.trays {
    xs.extend([rect.west, rect.east])
    ys.extend([rect.south, rect.north])
  }

  for area in site.forbidden {
    xs.extend([area.rect.west - 1, area.rect.east + 1])
    ys.extend([area.rect.south - 1, area.rect.north + 1])
  }

  Set.of(open_units(site)
    .keys()
    .filter(((a, b)) => if a.x == b.x { xs.has(a.x) } else { ys.has(a.y) }))
}

// The tray that's in place before a route is added.
pub data Tray { existing: Set<Unit>, laid: Set<Unit> = Set() }

pub fn Tray.has(self, unit: Unit) -> Bool { @existing.has(unit) or @laid.has(unit) }

// The elbows and tees that the parts list would have at a spot, with some units added.
fn Tray.fittings_at(self, spot: Spot, added: [Unit]) -> Int {
  arms = units_at(spot).map(unit => @has(unit) or added.has(unit))
  before = units_at(spot).count(unit => @existing.has(unit))
  after = arms.count(has_arm => has_arm)
  is_elbow = before < 2 and after == 2 and arms[0] != arms[2]
  Int(is_elbow) + max(after, 2) - max(before, 2)
}

fn Tray.fittings_added_at(self, spot: Spot, added: [Unit]) -> Int {
  @fittings_at(spot, added) - @fittings_at(spot, [])
}

pub fn Tray.fittings_added(self, added: [Unit]) -> Int {
  Set.of(added.flat_map(unit => [unit.0, unit.1]))
    .keys()
    .sum(spot => @fittings_added_at(spot, added))
}

// A route's new tray, the fittings that it adds, and its whole length.
pub type Score = (Int, Int, Int)

// The start of a route. Its score leaves out the fittings at its end.
type Walk { score: Score, end: Spot, last_unit: List<Unit> }

fn is_better(a: Walk, b: Walk) -> Bool { a.score < b.score }

// The least score of any route between two spots, along the tray and the open units.
pub fn Tray.best_route(self, from: Spot, to: Spot, open: Set<Unit>) -> Score? {
  var seen = Set<(Spot, List<Unit>)>(), waiting = Heap<Walk>(), scores = List<Score>()
  waiting.push(Walk { score: (0, 0, 0), end: from, last_unit: [] }, is_better)
  while waiting.pop(is_better) is some(walk) {
    if not seen.add((walk.end, walk.last_unit)) { continue }
    (new_tray, fittings, cable) = walk.score
    if walk.end == to {
      scores.push((new_tray, fittings + @fittings_added_at(to, walk.last_unit), cable))
    }

    for unit in units_at(walk.end).filter(unit => @has(unit) or open.has(unit)) {
      more_fittings = @fittings_added_at(walk.end, walk.last_unit + [unit])
      score = (new_tray + Int(not @has(unit)), fittings + more_fittings, cable + 1)
      end = if unit.0 == walk.end { unit.1 } else { unit.0 }
      waiting.push(Walk { score, end, last_unit: [unit] }, is_better)
    }
  }

  scores.min()
}

fn random_spot(edit rng: random.Rng) -> Spot {
  Spot { x: rng.below(site_size), y: rng.below(site_size) }
}

fn random_rect(edit rng: random.Rng, max_width: Int, max_height: Int) -> Rect {
  corner = random_spot(edit rng)
  Rect {
    west: corner.x,
    south: corner.y,
    east: min(corner.x + rng.between(0, max_width), site_size),
    north: min(corner.y + rng.between(0, max_height), site_size),
  }
}

// Narrow floors with gaps between them, so that the shortest way often leaves the floor.
fn corridors(edit rng: random.Rng, panel: Spot) -> List<Rect> {
  var floors = List<Rect>()
  for spot in [panel, random_spot(edit rng), random_spot(edit rng)] {
    (east, north) = (spot.x + rng.below(2), spot.y + rng.below(2))
    floors.push(Rect { west: rng.below(4), south: spot.y, east: site_size - rng.below(4), north })
    floors.push(Rect { west: spot.x, south: rng.below(4), east, north: site_size - rng.below(4) })
  }

  floors
}

// A crowded site, where things often touch, overlap or are cut off. It's north and east of (0, 0).
fn crowded_site(edit rng: random.Rng, max_points: Int) -> Site {
  var site = Site { floors: [], panel: random_spot(edit rng) }
  if rng.chance(0.3) {
    site.floors = corridors(edit rng, site.panel)
  } else {
    site.floors.push(Rect { west: 0, south: 0, east: rng.between(8, site_size), north: site_size })
  }

  for _ in 0..rng.below(4) { site.floors.push(random_rect(edit rng, 8, 5)) }
  for number in 0..rng.between(1, max_points) {
    site.points.push(Point { name: "point {number}", spot: random_spot(edit rng) })
  }

  for number in 0..rng.below(6) {
    site.forbidden.push(ForbiddenArea { name: "area {number}", rect: random_rect(edit rng, 3, 4) })
  }

  for _ in 0..rng.below(9) {
    tray = if rng.chance(0.5) { random_rect(edit rng, 12, 0) } else { random_rect(edit rng, 0, 12) }
    if tray.west < tray.east or tray.south < tray.north { site.trays.push(tray) }
  }

  site
}

// Moves whatever is at (x, y) to (xs[x], ys[y]).
fn moved(site: Site, xs: [Int], ys: [Int]) -> Site {
  Site {
    floors: site.floors.map(floor => moved_rect(floor, xs, ys)),
    panel: moved_spot(site.panel, xs, ys),
    points: site.points.map(point => Point { ..point, spot: moved_spot(point.spot, xs, ys) }),
    forbidden: site.forbidden.map(area => ForbiddenArea {
      ..area,
      rect: moved_rect(area.rect, xs, ys),
    }),
    trays: site.trays.map(tray => moved_rect(tray, xs, ys)),
  }
}

fn moved_spot(spot: Spot, xs: [Int], ys: [Int]) -> Spot { Spot { x: xs[spot.x], y: ys[spot.y] } }

fn moved_rect(rect: Rect, xs: [Int], ys: [Int]) -> Rect {
  Rect { west: xs[rect.west], south: ys[rect.south], east: xs[rect.east], north: ys[rect.north] }
}

// Neighboring coordinates: above 0, around it, below it, or at either limit.
fn close_coordinates(edit rng: random.Rng) -> List<Int> {
  firsts = [0, -site_size / 2, -1000, -max_coordinate, max_coordinate - site_size]
  first = firsts[rng.below(firsts.size)]
  List.filled_by(site_size + 1, at => first + at)
}

// A site that's small enough for the model.
pub fn random_site(seed: u64, max_points: Int) -> Site {
  var rng = random.new(seed)
  site = crowded_site(edit rng, max_points)
  moved(site, close_coordinates(edit rng), close_coordinates(edit rng))
}

// Coordinates that are 1 or 2 cm apart in places, and up to a thousand kilometers in others.
fn scattered_coordinates(edit rng: random.Rng) -> List<Int> {
  widest_gap = 10.pow(rng.between(1, 8))
  var coordinates: List<Int> = [-rng.below(4 * widest_gap)]
  for at in 0..site_size {
    limit = if rng.chance(0.5) { 2 } else { widest_gap }
    coordinates.push(coordinates[at] + rng.between(1, limit))
  }

  coordinates
}

// A site of any size, which is usually too wide for the model.
pub fn wide_site(seed: u64, max_points: Int) -> Site {
  var rng = random.new(seed)
  site = crowded_site(edit rng, max_points)
  moved(site, scattered_coordinates(edit rng), scattered_coordinates(edit rng))
}
