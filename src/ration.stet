// Decides which points the stock connects, and which have to wait.
import parallel
import ./account { Account, accounts_for }
import ./geometry { Spot }
import ./grid { Grid }
import ./planner { Layout }
import ./rules { can_pass, is_way }
import ./shortage { fits, is_enough_to_order, is_within }
import ./site { Point, Site }
import ./stock { Stock }

pub type CoreCount = Int where it >= 1

// Plans a site within its stock, if it has any. The answer is the same on any number of cores.
pub fn plan_within_stock(site: Site, grid: Grid, core_count: CoreCount = 1) -> (Layout, Account?) {
  proved require grid.fits(site)
  claim identical(result.0.site, site)
  claim (result.1 is none) == (site.stock is none)

  // Stock changes the layout only if there's too little.
  claim if not (site.stock is some(stock)
      and not is_within(planner.plan(site, grid).parts, stock)) {
    identical(result.0, planner.plan(site, grid))
  }

  // No answer uses more than there is.
  claim if site.stock is some(stock) { is_within(result.0.parts, stock) }

  // A reachable point goes without a cable only if the layout of it and the kept points doesn't
  // fit.
  claim if site.stock is some(stock) {
    is_kept = choose(site, stock, planner.plan(site, grid), core_count)
    every at, cable in result.0.cables {
      if cable.length() is none and is_reachable(site, cable.point) {
        not would_fit(site, is_kept.with_item_at(at, true), stock)
      }
    }
  }

  // The cutting list is for that layout and that stock, and the parts used, lost and left add up to
  // it.
  claim if site.stock is some(stock) and result.1 is some(account) {
    accounts_for(account, result.0.parts, stock)
  }

  // Once what's short has come, the layout of all the points fits.
  claim if site.stock is some(stock) and result.1 is some(account) {
    is_enough_to_order(account.shortage, planner.plan(site, grid).parts, stock)
  }

  whole = planner.plan(site, grid)
  stock = site.stock else return (whole, none)
  if fits(whole, stock) { return (whole, Account.of(whole, whole, stock)) }
  layout = connect_kept(site, grid, choose(site, stock, whole, core_count), whole)
  (layout, Account.of(layout, whole, stock))
}

fn connect_kept(site: Site, grid: Grid, is_kept: [Bool], whole: Layout) -> Layout {
  proved require grid.fits(site) and is_kept.size == site.points.size
  claim identical(result.site, site) and reaches_kept(result, site, is_kept)
  claim result.parts.straights == layout_of(site, is_kept).parts.straights
  claim result.parts.fittings == layout_of(site, is_kept).parts.fittings

  planner.connect_others(site, grid, layout_of(site, is_kept), whole)
}

spec fn reaches_kept(layout: Layout, site: Site, is_kept: [Bool]) -> Bool {
  every at, point in site.points {
    if is_kept.get(at) == true and is_reachable(site, point) { layout.network.reaches(point.spot) }
  }
}

spec fn is_reachable(site: Site, point: Point) -> Bool {
  any way: List<Spot> { is_way(site, way, site.panel, point.spot) }
}

// Returns whether each of the site's points is kept. The points take turns in a queue, round after
// round, until all that remain have been refused since the last one was kept.
fn choose(site: Site, stock: Stock, whole: Layout, core_count: CoreCount) -> List<Bool> {
  proved require whole.cables.size == site.points.size
  claim result.size == site.points.size
  claim if result.has(true) { would_fit(site, result, stock) }

  // A reachable point is left out only if the layout of it and the kept points doesn't fit.
  claim every at, cable in whole.cables {
    if cable.length() is not none and not result[at] {
      not would_fit(site, result.with_item_at(at, true), stock)
    }
  }

  var queue = List<Size>(), refused = List<Size>()
  for at, cable in whole.cables {
    if cable.length() is not none { queue.push(at) }
  }

  var is_kept = List.filled(site.points.size, false), last_did_fit = true
  while not queue.is_empty() {
    trials = next_trials(is_kept, queue.first_items(core_count), will_fit: last_did_fit)
    does_fit = parallel.map(trials, trial => would_fit(site, trial, stock))
    for turn, trial in trials {
      invariant if is_kept.has(true) { would_fit(site, is_kept, stock) }
      invariant every at, cable in whole.cables {
        cable.length() is none or is_kept[at] or (any other in queue + refused { other == at })
      }

      invariant every at in refused {
        at < is_kept.size and not would_fit(site, is_kept.with_item_at(at, true), stock)
      }

      if trial != with_point(is_kept, queue[0]) { break }  // It rests on a wrong guess.
      at = queue.remove(0)
      last_did_fit = does_fit[turn]
      if last_did_fit {
        is_kept[at] = true

        // A point that didn't fit may do so beside this one, as when its elbow becomes a tee.
        queue.extend(refused)
        refused.clear()
      } else {
        refused.push(at)
      }
    }
  }

  is_kept
}

// Each turn takes a whole layout, so several are planned at once, on a guess at how they'll go.
// Returns the points that each would have.
fn next_trials(is_kept: [Bool], next: [Size], will_fit: Bool) -> List<List<Bool>> {
  var trials = List<List<Bool>>()
  for at in next {
    before = if will_fit and trials.last() is some(last) { last[..] } else { is_kept }
    trials.push(with_point(before, at))
  }

  trials
}

fn with_point(is_kept: [Bool], at: Size) -> List<Bool> {
  require at < is_kept.size
  claim result == is_kept.with_item_at(at, true)

  var more = copy is_kept
  more[at] = true
  more
}

fn would_fit(site: Site, is_kept: [Bool], stock: Stock) -> Bool {
  fits(layout_of(site, is_kept), stock)
}

// It has a grid of its own, since the lines through the other points could change how a tie falls.
fn layout_of(site: Site, is_kept: [Bool]) -> Layout {
  require is_kept.size == site.points.size
  claim reaches_kept(result, site, is_kept)

  var points = List<Point>()
  for at, point in site.points {
    invariant every done in 0..at {
      if is_kept[done] {
        any kept in points { kept.spot == site.points[done].spot }
      }
    }

    if is_kept[at] { points.push(point) }
  }

  fewer = Site { ..site, points, stock: none }
  prove every from: Spot {
    every to: Spot { can_pass(fewer, from, to) == can_pass(site, from, to) }
  }

  planner.plan(fewer, Grid.new(fewer))
}
