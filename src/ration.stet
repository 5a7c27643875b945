// Decides which points the stock connects, and which have to wait.
import ./cutting { Cutting, CuttingList }
import ./grid { Grid }
import ./planner { Layout }
import ./site { Point, Site }
import ./stock { Stock }

// How far a layout exceeds the stock. Each is 0 if there's enough.
pub data Shortage { tray: Int = 0, elbows: Int = 0, tees: Int = 0 }

fn Shortage.of(layout: Layout, stock: Stock) -> Shortage {
  Shortage {
    tray: Int(max(layout.new_length() - stock.rack.length, 0)),
    elbows: max(layout.parts.count(:elbow) - stock.elbows, 0),
    tees: max(layout.parts.count(:tee) - stock.tees, 0),
  }
}

fn fits(layout: Layout, stock: Stock) -> Bool { Shortage.of(layout, stock) == Shortage {} }

// What becomes of the stock.
pub data Ration {
  cuttings: List<Cutting>,
  left: Stock,
  waiting: List<Point>,  // Those that tray could reach, but that have no cable.
  shortage: Shortage,    // For the layout of all the points.
}

// Plans a site within its stock, if it has any.
pub fn plan(site: Site, grid: Grid) -> (Layout, Ration?) {
  proved require grid.fits(site)

  whole = planner.plan(site, grid)
  stock = site.stock else return (whole, none)
  layout = if fits(whole, stock) {
    whole
  } else {
    is_reachable = whole.cables.map(cable => cable.length is not none)
    planner.connect_others(site, grid, layout_of(site, choose(site, stock, is_reachable)))
  }

  (layout, Ration.of(layout, whole, stock))
}

// Returns whether each of the site's points is kept.
fn choose(site: Site, stock: Stock, is_reachable: [Bool]) -> List<Bool> {
  var is_kept = List.filled(site.points.size, false)

  // A point that didn't fit may do so beside a later one, as when its elbow becomes a tee.
  loop {
    before = copy is_kept
    for at in 0..site.points.size {
      if is_reachable[at] and not is_kept[at] {
        is_kept[at] = true
        is_kept[at] = fits(layout_of(site, is_kept), stock)
      }
    }

    if is_kept == before { return is_kept }
  }
}

// It has a grid of its own, since the lines through the other points could change how a tie falls.
fn layout_of(site: Site, is_kept: [Bool]) -> Layout {
  var points = List<Point>()
  for at, point in site.points {
    if is_kept[at] { points.push(point) }
  }

  fewer = Site { ..site, points, stock: none }
  planner.plan(fewer, Grid.new(fewer))
}

fn Ration.of(layout: Layout, whole: Layout, stock: Stock) -> Ration {
  var waiting = List<Point>()
  for at, cable in layout.cables {
    if cable.length is none and whole.cables[at].length is not none { waiting.push(cable.point) }
  }

  list = CuttingList.of(layout.parts.straights, stock.rack)
  left = Stock {
    rack: list.left,
    elbows: stock.elbows - layout.parts.count(:elbow),
    tees: stock.tees - layout.parts.count(:tee),
  }

  Ration { cuttings: list.cuttings, left, waiting, shortage: Shortage.of(whole, stock) }
}
