// A slow model of a small site, a centimeter at a time. It has no grid, and calls none of the
// planner's functions.
import random
import ./geometry { Rect, Spot }
import ./site { ForbiddenArea, Point, Site }

pub const site_size = 14

// One centimeter of tray, with its western or southern end first.
pub type Unit = (Spot, Spot)

// The units that end at a spot, in the order east, north, west and south.
pub fn units_at(spot: Spot) -> [Unit; 4] {
  [
    (spot, Spot { ..spot, x: spot.x + 1 }),
    (spot, Spot { ..spot, y: spot.y + 1 }),
    (Spot { ..spot, x: spot.x - 1 }, spot),
    (Spot { ..spot, y: spot.y - 1 }, spot),
  ]
}

// Every unit in each rectangle. One that's in two of them is listed twice.
pub fn units_in(rects: [Rect]) -> List<Unit> {
  var units = List<Unit>()
  for rect in rects {
    for x in rect.west..=rect.east {
      for y in rect.south..=rect.north {
        if x < rect.east { units.push((Spot { x, y }, Spot { x: x + 1, y })) }
        if y < rect.north { units.push((Spot { x, y }, Spot { x, y: y + 1 })) }
      }
    }
  }

  units
}

fn is_forbidden(site: Site, spot: Spot) -> Bool {
  site.forbidden.any(area => {
    area.rect.west <= spot.x <= area.rect.east and area.rect.south <= spot.y <= area.rect.north
  })
}

pub fn existing_units(site: Site) -> Set<Unit> { Set.of(units_in(site.trays)) }

// Where new tray may be laid.
pub fn open_units(site: Site) -> Set<Unit> {
  on_floor = Set.of(units_in(site.floors)
    .filter(((a, b)) => { not is_forbidden(site, a) and not is_forbidden(site, b) }))
  on_floor.difference(existing_units(site))
}

// For each spot that the units lead to, the fewest paid ones that it takes to get there.
pub fn costs_from(start: Spot, paid: Set<Unit>, free: Set<Unit> = Set()) -> Map<Spot, Int> {
  var costs = Map<Spot, Int>(), waiting = Deque<(Spot, Int)>()
  waiting.push_back((start, 0))
  while waiting.pop_front() is some((spot, cost)) {
    if costs.has(spot) { continue }
    costs[spot] = cost
    for unit in units_at(spot) {
      other = if unit.0 == spot { unit.1 } else { unit.0 }
      if free.has(unit) {
        waiting.push_front((other, cost))
      } else if paid.has(unit) {
        waiting.push_back((other, cost + 1))
      }
    }
  }

  costs
}

fn random_spot(edit rng: random.Rng) -> Spot {
  Spot { x: rng.below(site_size), y: rng.below(site_size) }
}

fn random_rect(edit rng: random.Rng, max_width: Int, max_height: Int) -> Rect {
  corner = random_spot(edit rng)
  Rect {
    west: corner.x,
    south: corner.y,
    east: min(corner.x + rng.between(0, max_width), site_size),
    north: min(corner.y + rng.between(0, max_height), site_size),
  }
}

// A crowded site, where things often touch, overlap or are cut off.
pub fn random_site(seed: u64, max_points: Int) -> Site {
  var rng = random.new(seed)
  var site = Site { floors: [], panel: random_spot(edit rng) }
  site.floors.push(Rect { west: 0, south: 0, east: rng.between(8, site_size), north: site_size })
  for _ in 0..rng.below(4) { site.floors.push(random_rect(edit rng, 8, 5)) }
  for number in 0..rng.between(1, max_points) {
    site.points.push(Point { name: "point {number}", spot: random_spot(edit rng) })
  }

  for number in 0..rng.below(6) {
    site.forbidden.push(ForbiddenArea { name: "area {number}", rect: random_rect(edit rng, 3, 4) })
  }

  for _ in 0..rng.below(9) {
    tray = if rng.chance(0.5) { random_rect(edit rng, 12, 0) } else { random_rect(edit rng, 0, 12) }
    if tray.west < tray.east or tray.south < tray.north { site.trays.push(tray) }
  }

  site
}
