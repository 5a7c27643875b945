// The tray that carries cables, as a tree whose root is the panel.
import ./geometry { Rect, Spot, distance }
import ./rules { lies_within, run_between }

// A spot on the network, with the piece of tray that leads from it toward the panel.
pub data Stop {
  spot: Spot,
  parent: Size,  // The stop at the piece's other end. The panel is its own, with a length of 0.
  length: Size,
  is_new: Bool,
  cable: Size,  // The length of the whole route from here to the panel.
}

pub fn Stop.new_length(self) -> Size {
  if @is_new { @length } else { 0 }
}

pub type Network {
  pub readonly stops: List<Stop>,  // The panel is the first.
  pub readonly new_length: Int,
  positions: Map<Spot, Size>,
}
  // There's exactly one route from a spot to the panel: no spot has two stops, and each stop leads
  // to just one, which comes earlier in the list.
  claim @stops.size > 0 and @stops[0].cable == 0 and @stops[0].length == 0 and @stops[0].parent == 0
  claim every at in 1..@stops.size { @stops[at].parent < at }
  claim every at, stop in @stops { @positions.get(stop.spot) == at }
  claim every spot, at in @positions { at < @stops.size and @stops[at].spot == spot }
  // Each stop is measured from the one that it leads to.
  claim every at in 1..@stops.size { is_measured(@stops[at], @stops[@stops[at].parent]) }
  // Each piece of new tray is counted once, however many cables share it.
  claim @new_length == @stops.sum(stop => if stop.is_new { stop.length } else { 0 })

spec fn is_measured(stop: Stop, parent: Stop) -> Bool {
  stop.length == (stop.spot.x - parent.spot.x).abs() + (stop.spot.y - parent.spot.y).abs()
    and stop.cable == parent.cable + stop.length
}

pub fn Network.new(panel: Spot) -> Network {
  Network {
    stops: [Stop { spot: panel, parent: 0, length: 0, is_new: false, cable: 0 }],
    new_length: 0,
    positions: Map.of_pairs([(panel, 0)]),
  }
}

pub spec fn Network.panel(self) -> Spot { @stops[0].spot }

pub spec fn Network.reaches(self, spot: Spot) -> Bool {
  any stop in @stops { stop.spot == spot }
}

// The piece of tray from a stop to its parent.
pub spec fn Network.piece(self, stop: Stop) -> Rect {
  run_between(stop.spot, (@stops.get(stop.parent) else stop).spot)
}

// The new ones among the pieces that lead from these stops to their parents.
pub fn Network.new_pieces(self, stops: [Stop]) -> List<Rect> {
  stops.filter(stop => stop.is_new).map(stop => Rect.between(stop.spot, @stops[stop.parent].spot))
}

// How many of the new pieces, or of the existing ones, include this centimeter of tray.
pub spec fn Network.times_laid(self, tray: Rect, is_new: Bool) -> Int {
  @stops.count(stop => stop.is_new == is_new and lies_within(tray, @piece(stop)))
}

// Returns the position in `stops` of the stop at this spot.
pub fn Network.find(self, spot: Spot) -> Size? {
  claim if result is some(at) { at < @stops.size and @stops[at].spot == spot }
  claim if result is none {
    every stop in @stops { stop.spot != spot }
  }

  @positions.get(spot)
}

// Adds a piece of tray from a stop to a spot, and returns the stop there. A spot that's on the
// network already keeps the route that it has.
pub fn Network.extend(edit self, parent: Size, spot: Spot, is_new: Bool) -> Size {
  require parent < @stops.size
  claim result < @stops.size and @stops[result].spot == spot
  claim (old @stops).is_prefix_of(@stops)
  claim every stop in @stops[old @stops.size..] {
    stop.parent == parent and stop.spot == spot and stop.is_new == is_new
  }

  if @positions.get(spot) is some(at) { return at }
  length = distance(@stops[parent].spot, spot)
  stop = Stop { spot, parent, length, is_new, cable: @stops[parent].cable + length }
  @positions[spot] = @stops.size
  @new_length += stop.new_length()
  @stops.push(stop)
  @stops.size - 1
}

// The length of all the tray between a stop and the panel, whether it's new, existing or shared.
pub spec fn route_length(stops: [Stop], at: Int) -> Int {
  decreases max(at, 0)

  if not (0 < at < stops.size and stops[at].parent < at) { return 0 }
  stops[at].length + route_length(stops, stops[at].parent)
}

// Returns none if the network doesn't reach the spot.
pub fn Network.cable_length(self, spot: Spot) -> Int? {
  claim (result is not none) == @reaches(spot)

  // A cable is counted in full.
  claim every at, stop in @stops {
    if stop.spot == spot { result is some(cable) and cable == route_length(@stops, at) }
  }

  // No cable is too short to reach the panel.
  claim if result is some(cable) { cable >= distance(@stops[0].spot, spot) }

  at = try @find(spot)
  proof cable_spans_route(self, at)
  @stops[at].cable
}

proof fn cable_spans_route(network: Network, at: Size) {
  require at < network.stops.size
  claim network.stops[at].cable == route_length(network.stops, at)
  claim network.stops[at].cable >= distance(network.stops[0].spot, network.stops[at].spot)
  decreases at

  if at > 0 { cable_spans_route(network, network.stops[at].parent) }
}

test "shared tray is counted once, and each cable in full" {
  var network = Network.new(Spot { x: 0, y: 0 })
  old_run = network.extend(0, Spot { x: 100, y: 0 }, is_new: false)
  fork = network.extend(old_run, Spot { x: 300, y: 0 }, is_new: true)
  _ = network.extend(fork, Spot { x: 300, y: 40 }, is_new: true)
  _ = network.extend(fork, Spot { x: 300, y: -50 }, is_new: true)
  expect network.new_length == 290
  expect network.cable_length(Spot { x: 300, y: 40 }) == 340
  expect network.cable_length(Spot { x: 300, y: -50 }) == 350
  expect network.cable_length(Spot { x: 1, y: 1 }) is none
}

test "a second route to a spot is left out" {
  var network = Network.new(Spot { x: 0, y: 0 })
  east = network.extend(0, Spot { x: 10, y: 0 }, is_new: true)
  expect network.extend(east, Spot { x: 0, y: 0 }, is_new: true) == 0
  expect network.stops.size == 2 and network.new_length == 10
}
