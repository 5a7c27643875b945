// Positions and shapes on the floor plan, in whole centimeters. x grows to the east, and y to the
// north.

// A plan's numbers stay within this distance of 0, so that no length can overflow.
pub const max_coordinate = 1_000_000_000

// One more than a plan may give, since tray passes 1 cm outside a forbidden area.
pub type Coordinate = Int where -max_coordinate - 1 <= it <= max_coordinate + 1

pub data Spot { x: Coordinate, y: Coordinate }

pub Spot is Shown {
  fn text(self) -> Text { "({@x}, {@y})" }
}

// The distance along right-angled tray, with nothing in the way.
pub fn distance(a: Spot, b: Spot) -> Int { (a.x - b.x).abs() + (a.y - b.y).abs() }

pub type Axis = horizontal | vertical

pub table Direction | axis: Axis  | dx: Int | dy: Int {
  east              | :horizontal | 1       | 0
  north             | :vertical   | 0       | 1
  west              | :horizontal | -1      | 0
  south             | :vertical   | 0       | -1
}

pub fn Direction.opposite(self) -> Direction {
  match self {
    :east => :west
    :north => :south
    :west => :east
    :south => :north
  }
}

// A rectangle, including its edges. A straight piece of tray is one with no width or no height.
pub data Rect { west: Coordinate, south: Coordinate, east: Coordinate, north: Coordinate }
  where west <= east and south <= north

// The rectangle that has these opposite corners.
pub fn Rect.between(a: Spot, b: Spot) -> Rect {
  Rect { west: min(a.x, b.x), south: min(a.y, b.y), east: max(a.x, b.x), north: max(a.y, b.y) }
}

// The rectangle that's 1 cm larger on every side.
pub fn Rect.with_margin(self) -> Rect {
  Rect { west: @west - 1, south: @south - 1, east: @east + 1, north: @north + 1 }
}

pub fn Rect.has(self, spot: Spot) -> Bool {
  @west <= spot.x <= @east and @south <= spot.y <= @north
}

pub fn Rect.covers(self, other: Rect) -> Bool {
  @west <= other.west and other.east <= @east and @south <= other.south and other.north <= @north
}

pub fn Rect.touches(self, other: Rect) -> Bool {
  // Rectangles that don't touch have no spot in common.
  claim every spot: Spot {
    if @has(spot) and other.has(spot) { result }
  }

  @west <= other.east and other.west <= @east and @south <= other.north and other.south <= @north
}

// The ends of a straight piece of tray: first the western or southern one, and then the other.
pub fn Rect.start(self) -> Spot { Spot { x: @west, y: @south } }
pub fn Rect.end(self) -> Spot { Spot { x: @east, y: @north } }

// The length and the axis of a straight piece of tray.
pub fn Rect.length(self) -> Int { (@east - @west) + (@north - @south) }

pub fn Rect.axis(self) -> Axis {
  if @south == @north { :horizontal } else { :vertical }
}

// Whether a straight piece of tray passes through a spot, or ends there, and goes on in a
// direction.
pub fn Rect.leaves(self, spot: Spot, direction: Direction) -> Bool {
  @has(spot) and match direction {
    :east => spot.x < @east
    :north => spot.y < @north
    :west => spot.x > @west
    :south => spot.y > @south
  }
}

test "a rectangle includes its edges and corners" {
  room = Rect.between(Spot { x: 5, y: 0 }, Spot { x: 0, y: 5 })
  expect room.has(Spot { x: 5, y: 5 }) and not room.has(Spot { x: 5, y: 6 })
  expect room.touches(Rect { west: 5, south: 5, east: 9, north: 5 })
  expect not room.touches(Rect { west: 6, south: 5, east: 9, north: 5 })
  expect room.covers(room) and not room.covers(Rect { ..room, east: 6 })
}
