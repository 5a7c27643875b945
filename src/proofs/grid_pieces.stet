// Why the grid's pieces are safe to lay, and never cross.
part of grid

// Just one node has a given column and row.
proof fn numbering(column: Int, row: Int, width: Int) {
  require 0 <= column < width and row >= 0
  claim column_of(row * width + column, width) == column
    and row_of(row * width + column, width) == row
  claim every node: Int {
    if column_of(node, width) == column and row_of(node, width) == row {
      node == row * width + column
    }
  }
}

pub proof fn step_is_allowed(grid: Grid, site: Site, from: Int, direction: Direction) {
  require grid.fits(site) and grid.passage(from, direction) is not :blocked
  claim grid.allows(
    site,
    run_between(grid.spot_of(from), grid.spot_of(grid.neighbor(from, direction))),
    is_new: grid.passage(from, direction) is :open,
  )

  first = min(from, grid.neighbor(from, direction))
  width = grid.xs.size
  (column, row) = (column_of(first, width), row_of(first, width))

  // The other end is in the next column, or the next row.
  if direction is :east | :west {
    numbering(column + 1, row, width)
  } else {
    numbering(column, row + 1, width)
  }
}

pub proof fn pieces_meet_at_ends(grid: Grid, a: Rect, b: Rect) {
  require grid.is_piece(a) and grid.is_piece(b)
  claim a == b or meet_only_at_ends(a, b)
  claim a == b or every tray: Centimeter { not (lies_within(tray, a) and lies_within(tray, b)) }
}

// Nothing changes along a piece, so what holds of it holds of each centimeter.
pub proof fn allowed_throughout(
  grid: Grid,
  site: Site,
  piece: Rect,
  is_new: Bool,
  tray: Centimeter,
) {
  require grid.fits(site) and grid.allows(site, piece, is_new) and lies_within(tray, piece)
  claim is_new == not is_existing(site, tray)
  claim if is_new { is_clear(site, tray) }
}
