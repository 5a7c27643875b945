// Decides which points the stock connects, and which have to wait.
import parallel
import ./cutting { Cutting, CuttingList }
import ./grid { Grid }
import ./planner { Layout }
import ./site { Point, Site }
import ./stock { Stock }

// How far a layout exceeds the stock. Each is 0 if there's enough.
pub data Shortage { tray: Int = 0, elbows: Int = 0, tees: Int = 0 }

fn Shortage.of(layout: Layout, stock: Stock) -> Shortage {
  Shortage {
    tray: Int(max(layout.new_length() - stock.rack.length, 0)),
    elbows: max(layout.parts.count(:elbow) - stock.elbows, 0),
    tees: max(layout.parts.count(:tee) - stock.tees, 0),
  }
}

fn fits(layout: Layout, stock: Stock) -> Bool { Shortage.of(layout, stock) == Shortage {} }

// What becomes of the stock.
pub data Ration {
  cuttings: List<Cutting>,
  left: Stock,
  waiting: List<Point>,  // Those that tray could reach, but that have no cable.
  shortage: Shortage,    // For the layout of all the points.
}

pub type CoreCount = Int where it >= 1

// Plans a site within its stock, if it has any. The answer is the same on any number of cores.
pub fn plan(site: Site, grid: Grid, core_count: CoreCount = 1) -> (Layout, Ration?) {
  proved require grid.fits(site)

  whole = planner.plan(site, grid)
  stock = site.stock else return (whole, none)
  layout = if fits(whole, stock) {
    whole
  } else {
    planner.connect_others(site, grid, layout_of(site, choose(site, stock, whole, core_count)))
  }

  (layout, Ration.of(layout, whole, stock))
}

// Returns whether each of the site's points is kept. The points take turns in a queue, round after
// round, until all that remain have been refused since the last one was kept.
fn choose(site: Site, stock: Stock, whole: Layout, core_count: CoreCount) -> List<Bool> {
  var queue = List<Size>(), refused = List<Size>()
  for at, cable in whole.cables {
    if cable.length is not none { queue.push(at) }
  }

  var is_kept = List.filled(site.points.size, false), last_did_fit = true
  while not queue.is_empty() {
    trials = next_trials(is_kept, queue.first_items(core_count), will_fit: last_did_fit)
    does_fit = parallel.map(trials, trial => fits(layout_of(site, trial), stock))
    for turn, trial in trials {
      if trial != with_point(is_kept, queue[0]) { break }  // It rests on a wrong guess.
      at = queue.remove(0)
      last_did_fit = does_fit[turn]
      if last_did_fit {
        is_kept[at] = true

        // A point that didn't fit may do so beside this one, as when its elbow becomes a tee.
        queue.extend(refused)
        refused.clear()
      } else {
        refused.push(at)
      }
    }
  }

  is_kept
}

// Each turn takes a whole layout, so several are planned at once, on a guess at how they'll go.
// Returns the points that each would have.
fn next_trials(is_kept: [Bool], next: [Size], will_fit: Bool) -> List<List<Bool>> {
  var trials = List<List<Bool>>()
  for at in next {
    before = if will_fit and trials.last() is some(last) { last[..] } else { is_kept }
    trials.push(with_point(before, at))
  }

  trials
}

fn with_point(is_kept: [Bool], at: Size) -> List<Bool> {
  var more = copy is_kept
  more[at] = true
  more
}

// It has a grid of its own, since the lines through the other points could change how a tie falls.
fn layout_of(site: Site, is_kept: [Bool]) -> Layout {
  var points = List<Point>()
  for at, point in site.points {
    if is_kept[at] { points.push(point) }
  }

  fewer = Site { ..site, points, stock: none }
  planner.plan(fewer, Grid.new(fewer))
}

fn Ration.of(layout: Layout, whole: Layout, stock: Stock) -> Ration {
  var waiting = List<Point>()
  for at, cable in layout.cables {
    if cable.length is none and whole.cables[at].length is not none { waiting.push(cable.point) }
  }

  list = CuttingList.of(layout.parts.straights, stock.rack)
  left = Stock {
    rack: list.left,
    elbows: stock.elbows - layout.parts.count(:elbow),
    tees: stock.tees - layout.parts.count(:tee),
  }

  Ration { cuttings: list.cuttings, left, waiting, shortage: Shortage.of(whole, stock) }
}
