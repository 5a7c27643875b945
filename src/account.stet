// What becomes of the stock once a layout has been built from it.
import ./cutting { Cutting, cut_all, on_hand }
import ./parts { Parts }
import ./planner { Layout }
import ./shortage { Shortage, is_enough_to_order, is_within }
import ./stock { Stock, pieces_of, tray_in }

pub data Account {
  cuttings: List<Cutting>,
  lost: Int,  // What the saw takes.
  left: Stock,
  shortage: Shortage,  // For the layout of all the points.
}

pub spec fn accounts_for(account: Account, parts: Parts, stock: Stock) -> Bool {
  is_permutation(account.cuttings.map(cutting => cutting.straight), parts.straights)
    and (every length: Int {
      pieces_of(length, account.left.rack.batches)
        == on_hand(length, stock.rack, account.cuttings, stock.saw else 0)
    })
    and parts.straights.sum(straight => straight.length())
        + account.lost
        + tray_in(account.left.rack.batches)
      == tray_in(stock.rack.batches)
    and parts.fittings.count(fitting => fitting.kind == :elbow) + account.left.elbows
      == stock.elbows
    and parts.fittings.count(fitting => fitting.kind == :tee) + account.left.tees == stock.tees
}

// The layout has to fit the stock. `whole` is the layout of all the points, which needn't.
pub fn Account.of(layout: Layout, whole: Layout, stock: Stock) -> Account {
  claim is_within(layout.parts, stock) and accounts_for(result, layout.parts, stock)
  claim is_enough_to_order(result.shortage, whole.parts, stock)

  :enough(list) = cut_all(layout.parts.straights, stock.rack, stock.saw_width()) else {
    panic("the layout doesn't fit the stock")
  }

  left = Stock {
    rack: list.left,
    elbows: stock.elbows - layout.parts.count(:elbow),
    tees: stock.tees - layout.parts.count(:tee),
    saw: stock.saw,
  }

  Account { cuttings: list.cuttings, lost: list.lost, left, shortage: Shortage.of(whole, stock) }
}
