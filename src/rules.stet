// Where tray may run, in the terms that the claims use. Nothing here knows of the grid, or calls
// the code that it judges.
import ./geometry { Rect, Spot }
import ./site { Site }

// One centimeter of tray.
pub type Centimeter = Rect where (it.east - it.west) + (it.north - it.south) == 1

pub spec fn lies_in(spot: Spot, rect: Rect) -> Bool {
  rect.west <= spot.x <= rect.east and rect.south <= spot.y <= rect.north
}

pub spec fn lies_within(run: Rect, rect: Rect) -> Bool {
  rect.west <= run.west
    and run.east <= rect.east
    and rect.south <= run.south
    and run.north <= rect.north
}

// How many of the runs include this centimeter.
pub spec fn times_listed(tray: Rect, runs: [Rect]) -> Int {
  runs.count(run => lies_within(tray, run))
}

pub spec fn are_apart(a: Rect, b: Rect) -> Bool {
  a.east < b.west or b.east < a.west or a.north < b.south or b.north < a.south
}

// The tray that has these two ends.
pub spec fn run_between(a: Spot, b: Spot) -> Rect {
  Rect { west: min(a.x, b.x), south: min(a.y, b.y), east: max(a.x, b.x), north: max(a.y, b.y) }
}

// It has some length, and runs east to west or north to south.
pub spec fn is_straight(run: Rect) -> Bool { (run.west == run.east) != (run.south == run.north) }

// Two straight runs neither overlap nor cross, and neither ends in the middle of the other.
pub spec fn meet_only_at_ends(a: Rect, b: Rect) -> Bool {
  a != b and every spot: Spot {
    if lies_in(spot, a) and lies_in(spot, b) { is_end(spot, a) and is_end(spot, b) }
  }
}

spec fn is_end(spot: Spot, run: Rect) -> Bool {
  (spot.x == run.west and spot.y == run.south) or (spot.x == run.east and spot.y == run.north)
}

pub spec fn is_existing(site: Site, run: Rect) -> Bool {
  any tray in site.trays { lies_within(run, tray) }
}

// It's on the floor, and touches no forbidden area.
pub spec fn is_clear(site: Site, run: Rect) -> Bool {
  (any floor in site.floors { lies_within(run, floor) })
    and every area in site.forbidden { are_apart(run, area.rect) }
}

// A way for a cable, a centimeter at a time, where there's tray or tray may be laid.
pub spec fn is_way(site: Site, spots: [Spot], from: Spot, to: Spot) -> Bool {
  spots.size > 0
    and spots[0] == from
    and spots[spots.size - 1] == to
    and every at in 1..spots.size { can_pass(site, spots[at - 1], spots[at]) }
}

pub spec fn can_pass(site: Site, from: Spot, to: Spot) -> Bool {
  opaque

  (from.x - to.x).abs() + (from.y - to.y).abs() == 1
    and (is_existing(site, run_between(from, to)) or is_clear(site, run_between(from, to)))
}

pub proof fn apart_by_centimeters(run: Rect, area: Rect) {
  require is_straight(run)
  require every tray: Centimeter {
    if lies_within(tray, run) { are_apart(tray, area) }
  }

  claim are_apart(run, area)

  // If any centimeter of the run touches the area, this one does.
  west = max(run.west, min(area.west, run.east - 1))
  south = max(run.south, min(area.south, run.north - 1))
  nearest = Rect { west, south, east: min(west + 1, run.east), north: min(south + 1, run.north) }
  prove lies_within(nearest, run) and are_apart(nearest, area)
}
