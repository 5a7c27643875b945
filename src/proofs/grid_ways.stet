// Why keeping to the grid cuts no point off.
part of grid

// Keeping to the grid loses no way: a region that no step leaves has both ends of any way that
// starts in it.
pub proof fn misses_no_way(
  grid: Grid,
  site: Site,
  way: [Spot],
  from: Spot,
  to: Spot,
  is_inside: fn(Int) -> Bool,
) {
  require grid.fits(site) and is_way(site, way, from, to) and is_inside(grid.node_for(from))
  require every node: Node {
    every direction: Direction {
      if is_inside(node) and grid.passage(node, direction) is not :blocked {
        is_inside(grid.neighbor(node, direction))
      }
    }
  }

  claim is_inside(grid.node_for(to))
  decreases way.size

  if way.size > 1 {
    before = way[way.size - 2]
    misses_no_way(grid, site, way[..way.size - 1], from, before, is_inside)
    follows_centimeter(grid, site, before, to)
  }
}

proof fn follows_centimeter(grid: Grid, site: Site, from: Spot, to: Spot) {
  require grid.fits(site) and can_pass(site, from, to)
  claim grid.node_for(from) == grid.node_for(to)
    or grid.leads(grid.node_for(from), grid.node_for(to))

  if from.x < to.x { follows_east(grid, site, from, to) }
  if from.y < to.y { follows_north(grid, site, from, to) }

  // A move west or south is one of those, backward.
  if to.x < from.x {
    follows_east(grid, site, to, from)
  } else if to.y < from.y {
    follows_north(grid, site, to, from)
  }
}

spec fn Grid.goes(self, from: Spot, direction: Direction, to: Spot) -> Bool {
  @node_for(to) == @neighbor(@node_for(from), direction)
    and @passage(@node_for(from), direction) is not :blocked
}

proof fn follows_east(grid: Grid, site: Site, from: Spot, to: Spot) {
  require grid.fits(site) and can_pass(site, from, to) and from.x < to.x
  claim grid.node_for(from) == grid.node_for(to)
    or (grid.goes(from, :east, to) and grid.goes(to, :west, from))

  (xs, ys) = (grid.xs, grid.ys)
  (column, row) = (line_for(xs, from.x), line_for(ys, from.y))
  if line_for(xs, to.x) != column {
    piece = run_between(Spot { x: xs[column], y: ys[row] }, Spot { x: xs[column + 1], y: ys[row] })
    moves_onto_lines(site, xs, ys, run_between(from, to), piece)
    numbering(column, row, xs.size)
  }
}

proof fn follows_north(grid: Grid, site: Site, from: Spot, to: Spot) {
  require grid.fits(site) and can_pass(site, from, to) and from.y < to.y
  claim grid.node_for(from) == grid.node_for(to)
    or (grid.goes(from, :north, to) and grid.goes(to, :south, from))

  (xs, ys) = (grid.xs, grid.ys)
  (column, row) = (line_for(xs, from.x), line_for(ys, from.y))
  if line_for(ys, to.y) != row {
    piece = run_between(Spot { x: xs[column], y: ys[row] }, Spot { x: xs[column], y: ys[row + 1] })
    moves_onto_lines(site, xs, ys, run_between(from, to), piece)
    numbering(column, row, xs.size)
  }
}

spec fn is_next_line(lines: [Coordinate], coordinate: Int, next: Int) -> Bool {
  coordinate <= next and every line in lines { not (coordinate <= line < next) }
}

// Tray can slide north and east as far as the next lines, since it would meet a line before it left
// a floor or an existing tray, or touched a forbidden area.
proof fn moves_onto_lines(site: Site, xs: [Coordinate], ys: [Coordinate], tray: Rect, moved: Rect) {
  require has_lines_for(site, xs, ys) and (is_existing(site, tray) or is_clear(site, tray))
  require is_next_line(xs, tray.west, moved.west) and is_next_line(xs, tray.east, moved.east)
  require is_next_line(ys, tray.south, moved.south) and is_next_line(ys, tray.north, moved.north)
  claim passage_along(site, moved) is not :blocked
}
