// The grid through a site's important coordinates. Its lines pass through the panel, the points,
// the walls and the ends of existing trays, and 1 cm outside each forbidden area. Nothing changes
// between two neighboring lines, so keeping to the grid never makes a route longer.
part proofs/grid_pieces, proofs/grid_ways

import ./geometry { Axis, Coordinate, Direction, Rect, Spot }
import ./rules {
  Centimeter, can_pass, is_clear, is_existing, is_straight, is_way, lies_within, meet_only_at_ends,
  run_between,
}
import ./site { Site }

// A crossing of two lines. They're numbered from 0, row by row.
pub type Node = Int

// What lies between two neighboring nodes.
pub type Passage = blocked | open | existing_tray

// A move to a neighboring node.
pub data Step { to: Node, length: Int, is_new: Bool }

pub fn Step.new_length(self) -> Int {
  if @is_new { @length } else { 0 }
}

pub type Grid {
  pub readonly xs: List<Coordinate>,
  pub readonly ys: List<Coordinate>,
  // For each node, the passage that leaves it in that direction.
  eastward: List<Passage>,
  northward: List<Passage>,
}
  claim @xs.size > 0 and @ys.size > 0
  claim @eastward.size == @xs.size * @ys.size and @northward.size == @eastward.size
  claim is_rising(@xs) and is_rising(@ys)

spec fn is_rising(lines: [Coordinate]) -> Bool {
  every later in 0..lines.size {
    every at in 0..later { lines[at] < lines[later] }
  }
}

// Whether this is the site's grid: it has all the lines, and knows what lies between them.
pub spec fn Grid.fits(self, site: Site) -> Bool {
  opaque

  has_lines_for(site, @xs, @ys)
    and (every node, passage in @eastward { passage == east_of(site, @xs, @ys, node) })
    and (every node, passage in @northward { passage == north_of(site, @xs, @ys, node) })
}

spec fn has_lines_for(site: Site, xs: [Coordinate], ys: [Coordinate]) -> Bool {
  (every floor in site.floors { has_lines_around(floor, 0, xs, ys) })
    and (every tray in site.trays { has_lines_around(tray, 0, xs, ys) })
    and (every area in site.forbidden { has_lines_around(area.rect, 1, xs, ys) })
}

spec fn has_lines_around(rect: Rect, margin: Int, xs: [Coordinate], ys: [Coordinate]) -> Bool {
  has_line(xs, rect.west - margin)
    and has_line(xs, rect.east + margin)
    and has_line(ys, rect.south - margin)
    and has_line(ys, rect.north + margin)
}

spec fn has_line(lines: [Coordinate], coordinate: Int) -> Bool {
  any line in lines { line == coordinate }
}

spec fn passage_along(site: Site, piece: Rect) -> Passage {
  opaque

  if is_existing(site, piece) { return :existing_tray }
  if is_clear(site, piece) { :open } else { :blocked }
}

spec fn east_of(site: Site, xs: [Coordinate], ys: [Coordinate], node: Int) -> Passage {
  (column, row) = (column_of(node, xs.size), row_of(node, xs.size))
  if not (0 <= column < xs.size - 1 and 0 <= row < ys.size) { return :blocked }
  passage_along(
    site,
    run_between(Spot { x: xs[column], y: ys[row] }, Spot { x: xs[column + 1], y: ys[row] }),
  )
}

spec fn north_of(site: Site, xs: [Coordinate], ys: [Coordinate], node: Int) -> Passage {
  (column, row) = (column_of(node, xs.size), row_of(node, xs.size))
  if not (0 <= column < xs.size and 0 <= row < ys.size - 1) { return :blocked }
  passage_along(
    site,
    run_between(Spot { x: xs[column], y: ys[row] }, Spot { x: xs[column], y: ys[row + 1] }),
  )
}

spec fn column_of(node: Int, width: Int) -> Int {
  opaque
  if width > 0 { node % width } else { 0 }
}

spec fn row_of(node: Int, width: Int) -> Int {
  opaque
  if width > 0 { node / width } else { 0 }
}

pub fn Grid.new(site: Site) -> Grid {
  claim result.fits(site)

  (xs, ys) = important_coordinates(site)
  var eastward = List.filled(xs.size * ys.size, Passage.blocked)
  var northward = List.filled(xs.size * ys.size, Passage.blocked)
  for row, y in ys {
    line = Line.new(site, Rect { west: xs[0], south: y, east: xs[xs.size - 1], north: y })
    for column in 0..xs.size - 1 {
      invariant every node, passage in eastward {
        is_done = row_of(node, xs.size) < row
          or (row_of(node, xs.size) == row and column_of(node, xs.size) < column)
        passage == if is_done { east_of(site, xs, ys, node) } else { :blocked }
      }

      proof numbering(column, row, xs.size)  // Only this node changes.
      piece = Rect { west: xs[column], south: y, east: xs[column + 1], north: y }
      eastward[row * xs.size + column] = line.passage(piece)
    }
  }

  for column, x in xs {
    // The columns to the west are done, and the rest are still blocked.
    invariant every node, passage in northward {
      passage
        == if column_of(node, xs.size) < column { north_of(site, xs, ys, node) } else { :blocked }
    }

    line = Line.new(site, Rect { west: x, south: ys[0], east: x, north: ys[ys.size - 1] })
    for row in 0..ys.size - 1 {
      invariant every node, passage in northward {
        is_done = column_of(node, xs.size) < column
          or (column_of(node, xs.size) == column and row_of(node, xs.size) < row)
        passage == if is_done { north_of(site, xs, ys, node) } else { :blocked }
      }

      proof numbering(column, row, xs.size)  // Only this node changes.
      piece = Rect { west: x, south: ys[row], east: x, north: ys[row + 1] }
      northward[row * xs.size + column] = line.passage(piece)
    }
  }

  Grid { xs, ys, eastward, northward }
}

// Returns the x and the y of the grid's lines, each in order.
fn important_coordinates(site: Site) -> (List<Coordinate>, List<Coordinate>) {
  claim result.0.size > 0 and result.1.size > 0
  claim is_rising(result.0) and is_rising(result.1)
  claim has_lines_for(site, result.0, result.1)

  var xs: List<Coordinate> = [site.panel.x], ys: List<Coordinate> = [site.panel.y]
  for point in site.points {
    xs.push(point.spot.x)
    ys.push(point.spot.y)
  }

  rects = site.floors + site.trays + site.forbidden.map(area => area.rect.with_margin())
  for at, rect in rects {
    invariant every done in rects[..at] { has_lines_around(done, 0, xs, ys) }

    xs.extend([rect.west, rect.east])
    ys.extend([rect.south, rect.north])
  }

  prove has_lines_for(site, xs, ys)
  (in_order(xs), in_order(ys))
}

fn in_order(take lines: List<Coordinate>) -> List<Coordinate> {
  claim is_rising(result)
  claim every line in old lines { has_line(result, line) }

  lines.sort()
  lines.dedup()
  lines
}

// The parts of a site that one of the grid's lines touches.
type Line { floors: List<Rect>, forbidden: List<Rect>, trays: List<Rect> }

fn Line.new(site: Site, extent: Rect) -> Line {
  claim every piece: Rect {
    if lies_within(piece, extent) { result.passage(piece) == passage_along(site, piece) }
  }

  Line {
    floors: site.floors.filter(floor => floor.touches(extent)),
    forbidden: site.forbidden.map(area => area.rect).filter(rect => rect.touches(extent)),
    trays: site.trays.filter(tray => tray.touches(extent)),
  }
}

fn Line.passage(self, piece: Rect) -> Passage {
  if @trays.any(tray => tray.covers(piece)) { return :existing_tray }
  if @forbidden.any(area => area.touches(piece)) { return :blocked }
  if @floors.any(floor => floor.covers(piece)) { :open } else { :blocked }
}

pub fn Grid.node_count(self) -> Size { @eastward.size }

pub spec fn Grid.spot_of(self, node: Int) -> Spot {
  opaque

  Spot { x: @xs.get(column_of(node, @xs.size)) else 0, y: @ys.get(row_of(node, @xs.size)) else 0 }
}

pub fn Grid.spot(self, node: Node) -> Spot {
  claim result == @spot_of(node)

  Spot { x: @xs[node % @xs.size], y: @ys[node / @xs.size] }
}

// The node at a spot, or else the nearest to its north and east.
pub spec fn Grid.node_for(self, spot: Spot) -> Int {
  opaque

  line_for(@ys, spot.y) * @xs.size + line_for(@xs, spot.x)
}

spec fn line_for(lines: [Coordinate], coordinate: Int) -> Int {
  lines.find_where(line => line >= coordinate) else lines.size
}

// The spot has to be on the grid.
pub fn Grid.node_at(self, spot: Spot) -> Node {
  claim result == @node_for(spot) and @spot_of(result) == spot

  column = @xs.partition_point(x => x < spot.x)
  row = @ys.partition_point(y => y < spot.y)
  if @xs[column] != spot.x or @ys[row] != spot.y { panic("the spot isn't on the grid") }
  row * @xs.size + column
}

pub spec fn Grid.neighbor(self, node: Int, direction: Direction) -> Int {
  match direction {
    :east => node + 1
    :north => node + @xs.size
    :west => node - 1
    :south => node - @xs.size
  }
}

pub spec fn Grid.passage(self, node: Int, direction: Direction) -> Passage {
  opaque

  first = min(node, @neighbor(node, direction))
  (if direction is :east | :west { @eastward.get(first) } else { @northward.get(first) })
    else :blocked
}

// Whether one step goes from a node to another.
pub spec fn Grid.leads(self, from: Int, to: Int) -> Bool {
  any direction: Direction {
    to == @neighbor(from, direction) and @passage(from, direction) is not :blocked
  }
}

// Whether steps go through these nodes, from the last to the first.
pub spec fn Grid.leads_back(self, nodes: [Node]) -> Bool {
  every at in 1..nodes.size { @leads(nodes[at], nodes[at - 1]) }
}

// What a move in a direction adds to a node's number.
fn Grid.stride(self, direction: Direction) -> Int { direction.dx + direction.dy * @xs.size }

// Goes east or north along a straight run whose ends are on the grid. Each visit gets a node, that
// direction and the next node.
pub fn Grid.each_piece(self, run: Rect, visit: fn(Node, Direction, Node)) {
  direction: Direction = if run.axis() == :horizontal { :east } else { :north }
  stride = @stride(direction)
  for node in @node_at(run.start())..@node_at(run.end()) by stride {
    visit(node, direction, node + stride)
  }
}

// Returns none if there's no tray in that direction, and none may be laid.
pub fn Grid.step(self, from: Node, direction: Direction) -> Step? {
  claim (result is none) == (@passage(from, direction) is :blocked)
  claim if result is some(step) {
    step.to == @neighbor(from, direction) and step.is_new == (@passage(from, direction) is :open)
  }

  to = from + @stride(direction)

  // West of a row's first node comes the last of the row before, whose way east is always blocked.
  first = min(from, to)
  if first < 0 { return none }
  passage = match direction.axis {
    :horizontal => @eastward[first]
    :vertical => @northward[first]
  }

  if passage is :blocked { return none }
  length = match direction.axis {
    :horizontal => @xs[first % @xs.size + 1] - @xs[first % @xs.size]
    :vertical => @ys[first / @xs.size + 1] - @ys[first / @xs.size]
  }

  Step { to, length, is_new: passage is :open }
}

// A piece runs straight from one of the grid's crossings to the next.
pub spec fn Grid.is_piece(self, piece: Rect) -> Bool {
  is_straight(piece)
    and skips_no_line(@xs, piece.west, piece.east)
    and skips_no_line(@ys, piece.south, piece.north)
}

spec fn skips_no_line(lines: [Coordinate], from: Int, to: Int) -> Bool {
  has_line(lines, from) and has_line(lines, to) and every line in lines { not (from < line < to) }
}

// Whether a network may have this piece of new or existing tray.
pub spec fn Grid.allows(self, site: Site, piece: Rect, is_new: Bool) -> Bool {
  opaque

  @is_piece(piece)
    and is_new == not is_existing(site, piece)
    and (not is_new or is_clear(site, piece))
}
