// Draws the layout as a map in text, with north at the top.
import ./geometry { Coordinate, Direction, Rect, Spot }
import ./grid { Grid }
import ./parts { Parts }
import ./site { Point, Site }

const legend = "P panel  ● point  ━━ new  ── reused  ┄┄ unused  ▒ forbidden  · floor"

// The width of the map's longer side, before crowded places are stretched. A character is about
// twice as tall as it's wide.
const columns_across = 48
const rows_across = columns_across / 2

// Where the grid's lines fall along one side of the map. It's to scale, except that there's always
// a cell between two lines, so that trays never seem to touch when they don't.
type Scale { coordinates: [Coordinate], cells: List<Size> }

fn Scale.new(coordinates: [Coordinate], cells_across: Int, extent: Int) -> Scale {
  var cells: List<Size> = [0]
  for at in 1..coordinates.size {
    gap = (coordinates[at] - coordinates[at - 1]) * cells_across / extent
    cells.push(cells[at - 1] + max(gap, 2))
  }

  Scale { coordinates, cells }
}

fn Scale.cell_count(self) -> Size { @cells[@cells.size - 1] + 1 }

fn Scale.cell_of(self, coordinate: Coordinate) -> Size {
  @cells[@coordinates.partition_point(other => other < coordinate)]
}

table Tray | weight: Int {
  absent   | 0
  unused   | 1
  reused   | 1
  new      | 2
}

// Indexed by the weights of the arms to the east, north, west and south, as the digits of a number
// in base 3.
const junctions: List<Char> =
  " ╷╻╴┐┒╸┑┓╵│╽┘┤┧┙┥┪╹╿┃┚┦┨┛┩┫╶┌┎─┬┰╾┭┱└├┟┴┼╁┵┽╅┖┞┠┸╀╂┹╃╉╺┍┏╼┮┲━┯┳┕┝┢┶┾╆┷┿╈┗┡┣┺╄╊┻╇╋".char_list()

type Cell { ground: Char = ' ', arms: [Tray; 4] = [:absent; 4], marker: Char? = none }

fn Cell.symbol(self) -> Char {
  if @marker is some(marker) { return marker }
  match @arms {
    [:absent, :absent, :absent, :absent] => @ground
    [:unused, :absent, :unused, :absent] => '┄'
    [:absent, :unused, :absent, :unused] => '┆'
    [east, north, west, south] =>
      junctions[27 * east.weight + 9 * north.weight + 3 * west.weight + south.weight]
  }
}

type Canvas { across: Scale, up: Scale, rows: List<List<Cell>> }

fn Canvas.new(grid: Grid) -> Canvas {
  extent = max(grid.xs[grid.xs.size - 1] - grid.xs[0], grid.ys[grid.ys.size - 1] - grid.ys[0])
  across = Scale.new(grid.xs, columns_across, extent)
  up = Scale.new(grid.ys, rows_across, extent)
  rows = List.filled(up.cell_count(), List.filled(across.cell_count(), Cell {}))
  Canvas { across, up, rows }
}

// Changes one kind of ground to another within a rectangle, apart from `inset` cells along each
// edge.
fn Canvas.fill(edit self, rect: Rect, from: Char, to: Char, inset: Int = 0) {
  for row in @up.cell_of(rect.south) + inset..=@up.cell_of(rect.north) - inset {
    for column in @across.cell_of(rect.west) + inset..=@across.cell_of(rect.east) - inset {
      if @rows[row][column].ground == from { @rows[row][column].ground = to }
    }
  }
}

fn Canvas.lay(edit self, run: Rect, tray: Tray) {
  (row, column) = (@up.cell_of(run.south), @across.cell_of(run.west))
  for from in column..@across.cell_of(run.east) {
    @rows[row][from].arms[Int(Direction.east)] = tray
    @rows[row][from + 1].arms[Int(Direction.west)] = tray
  }

  for from in row..@up.cell_of(run.north) {
    @rows[from][column].arms[Int(Direction.north)] = tray
    @rows[from + 1][column].arms[Int(Direction.south)] = tray
  }
}

fn Canvas.mark(edit self, spot: Spot, marker: Char) {
  (row, column) = (@up.cell_of(spot.y), @across.cell_of(spot.x))
  @rows[row][column].marker = marker
}

pub fn draw(site: Site, grid: Grid, parts: Parts) -> Text {
  var canvas = Canvas.new(grid)
  for floor in site.floors { canvas.fill(floor, from: ' ', to: '·') }
  for area in site.forbidden {
    canvas.fill(area.rect.with_margin(), from: '·', to: '▒', inset: 1)
  }

  for run in site.trays { canvas.lay(run, :unused) }
  for run in parts.reused { canvas.lay(run, :reused) }
  for run in parts.straights { canvas.lay(run, :new) }
  for point in site.points { canvas.mark(point.spot, '●') }
  canvas.mark(site.panel, 'P')

  lines = canvas.labeled_lines(site.points) + [legend]
  "Layout, in cm (crowded places are stretched)\n"
    + lines.map(line => "  {line.trim_end()}\n").join("")
}

// Each row has its y on the left, and the names of its points on the right, from west to east.
fn Canvas.labeled_lines(self, points: [Point]) -> List<Text> {
  var y_labels = List.filled(@rows.size, Text()), names = List.filled(@rows.size, List<Text>())
  for at, y in @up.coordinates { y_labels[@up.cells[at]] = "{y}" }
  for point in points.sorted_by(point => point.spot.x) {
    names[@up.cell_of(point.spot.y)].push(point.name)
  }

  // The grid reaches past the walls wherever a forbidden area does.
  bottom = @rows.find_where(cells => not is_blank(cells)) else panic("the panel is drawn")
  top = @rows.find_last_where(cells => not is_blank(cells)) else panic("the panel is drawn")
  margin = y_labels.map(label => label.size).max() else panic("the panel has a row")
  var lines = List<Text>()
  for row in reverse bottom..top + 1 {
    var line = "{y_labels[row].pad_start(margin)} "
    for cell in @rows[row] { line.push_char(cell.symbol()) }
    lines.push("{line}  {names[row].join(", ")}")
  }

  for line in x_axis(@across) { lines.push("{" ".repeat(margin)} {line}") }
  lines
}

fn is_blank(cells: [Cell]) -> Bool { cells.all(cell => cell.symbol() == ' ') }

// A line of ticks, and a line of as many x coordinates as fit.
fn x_axis(across: Scale) -> [Text; 2] {
  var ticks = "", labels = ""
  for at, x in across.coordinates {
    if across.cells[at] < labels.size { continue }
    ticks = "{ticks.pad_end(across.cells[at])}|"
    labels = "{labels.pad_end(across.cells[at])}{x} "
  }

  [ticks, labels]
}
