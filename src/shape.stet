// The arms of tray at a spot, which are the directions in which tray leaves it.
import ./geometry { Direction, Rect, Spot }

pub const shape_count = 16  // Each of the four arms is there or isn't.

// A set of arms. It has a bit for each direction, since there are shapes for every node of the
// grid, and a search combines them at every step.
pub type Shape = u8 where it < shape_count

pub fn arm(direction: Direction) -> Shape { u8(1) << Int(direction) }

pub fn directions_in(shape: Shape) -> List<Direction> {
  Direction.all.filter(direction => (shape & arm(direction)) != 0)
}

pub fn shape_at(spot: Spot, trays: [Rect]) -> Shape {
  var shape: Shape = 0
  for direction in Direction.all {
    if trays.any(tray => tray.leaves(spot, direction)) { shape |= arm(direction) }
  }

  shape
}
