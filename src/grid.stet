// The grid through a site's important coordinates. Its lines pass through the panel, the points,
// the walls and the ends of existing trays, and 1 cm outside each forbidden area. Nothing changes
// between two neighboring lines, so keeping to the grid never makes a route longer.
import ./geometry { Axis, Coordinate, Direction, Rect, Spot }
import ./site { Site }

// A crossing of two lines. They're numbered from 0, row by row.
pub type Node = Int

// What lies between two neighboring nodes.
pub type Passage = blocked | open | existing_tray

// A move to a neighboring node.
pub data Step { to: Node, length: Int, is_new: Bool }

pub type Grid {
  pub readonly xs: List<Coordinate>,
  pub readonly ys: List<Coordinate>,
  // For each node, the passage that leaves it in that direction.
  eastward: List<Passage>,
  northward: List<Passage>,
}

pub fn Grid.new(site: Site) -> Grid {
  (xs, ys) = important_coordinates(site)
  var eastward = List.filled(xs.size * ys.size, Passage.blocked)
  var northward = List.filled(xs.size * ys.size, Passage.blocked)
  for row, y in ys {
    line = Line.new(site, Rect { west: xs[0], south: y, east: xs[xs.size - 1], north: y })
    for column in 0..xs.size - 1 {
      piece = Rect { west: xs[column], south: y, east: xs[column + 1], north: y }
      eastward[row * xs.size + column] = line.passage(piece)
    }
  }

  for column, x in xs {
    line = Line.new(site, Rect { west: x, south: ys[0], east: x, north: ys[ys.size - 1] })
    for row in 0..ys.size - 1 {
      piece = Rect { west: x, south: ys[row], east: x, north: ys[row + 1] }
      northward[row * xs.size + column] = line.passage(piece)
    }
  }

  Grid { xs, ys, eastward, northward }
}

// Returns the x and the y of the grid's lines, each in order.
fn important_coordinates(site: Site) -> (List<Coordinate>, List<Coordinate>) {
  var xs: List<Coordinate> = [site.panel.x], ys: List<Coordinate> = [site.panel.y]
  for point in site.points {
    xs.push(point.spot.x)
    ys.push(point.spot.y)
  }

  for rect in site.floors + site.trays + site.forbidden.map(area => area.rect.with_margin()) {
    xs.extend([rect.west, rect.east])
    ys.extend([rect.south, rect.north])
  }

  xs.sort()
  xs.dedup()
  ys.sort()
  ys.dedup()
  (xs, ys)
}

// The parts of a site that one of the grid's lines touches.
type Line { floors: List<Rect>, forbidden: List<Rect>, trays: List<Rect> }

fn Line.new(site: Site, extent: Rect) -> Line {
  Line {
    floors: site.floors.filter(floor => floor.touches(extent)),
    forbidden: site.forbidden.map(area => area.rect).filter(rect => rect.touches(extent)),
    trays: site.trays.filter(tray => tray.touches(extent)),
  }
}

fn Line.passage(self, piece: Rect) -> Passage {
  if @trays.any(tray => tray.covers(piece)) { return :existing_tray }
  if @forbidden.any(area => area.touches(piece)) { return :blocked }
  if @floors.any(floor => floor.covers(piece)) { :open } else { :blocked }
}

pub fn Grid.node_count(self) -> Size { @eastward.size }

pub fn Grid.spot(self, node: Node) -> Spot {
  Spot { x: @xs[node % @xs.size], y: @ys[node / @xs.size] }
}

// The spot has to be on the grid.
pub fn Grid.node_at(self, spot: Spot) -> Node {
  column = @xs.partition_point(x => x < spot.x)
  row = @ys.partition_point(y => y < spot.y)
  if @xs[column] != spot.x or @ys[row] != spot.y { panic("the spot isn't on the grid") }
  row * @xs.size + column
}

// Returns none if there's no tray in that direction, and none may be laid.
pub fn Grid.step(self, from: Node, direction: Direction) -> Step? {
  to = from + direction.dx + direction.dy * @xs.size

  // West of a row's first node comes the last of the row before, whose way east is always blocked.
  first = min(from, to)
  if first < 0 { return none }
  passage = match direction.axis {
    :horizontal => @eastward[first]
    :vertical => @northward[first]
  }

  if passage is :blocked { return none }
  length = match direction.axis {
    :horizontal => @xs[first % @xs.size + 1] - @xs[first % @xs.size]
    :vertical => @ys[first / @xs.size + 1] - @ys[first / @xs.size]
  }

  Step { to, length, is_new: passage is :open }
}
