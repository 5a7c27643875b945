// Whether a layout fits the stock, and what to order if it doesn't.
import ./cutting { missing_tray }
import ./parts { Parts }
import ./planner { Layout }
import ./stock { Stock, tray_in }

// How far a layout exceeds the stock. If it fits, each field has its default.
pub data Shortage {
  tray: Int = 0,  // What's still to be made when the rack runs out.
  // What's sure to be enough, whatever lengths it comes in. It's none if no tray is short or the
  // saw takes nothing, since `tray` is then enough.
  tray_with_sawing: Int? = none,
  elbows: Int = 0,
  tees: Int = 0,
}

pub fn Shortage.of(layout: Layout, stock: Stock) -> Shortage {
  claim is_enough_to_order(result, layout.parts, stock)

  straights = layout.parts.straights
  tray = missing_tray(straights, stock.rack, stock.saw_width())
  most_needed = layout.new_length() + stock.saw_width() * straights.size
  needs_allowance = tray > 0 and stock.saw_width() > 0
  Shortage {
    tray,
    tray_with_sawing: if needs_allowance { Int(most_needed - stock.rack.length) } else { none },
    elbows: max(layout.parts.count(:elbow) - stock.elbows, 0),
    tees: max(layout.parts.count(:tee) - stock.tees, 0),
  }
}

// The parts are within any stock that has gained what's short.
pub spec fn is_enough_to_order(shortage: Shortage, parts: Parts, stock: Stock) -> Bool {
  every more: Stock {
    has_tray = if shortage.tray > 0 {
      more.rack.length >= stock.rack.length + (shortage.tray_with_sawing else shortage.tray)
    } else {
      identical(more.rack, stock.rack)
    }

    has_fittings =
      more.elbows >= stock.elbows + shortage.elbows and more.tees >= stock.tees + shortage.tees
    if has_tray and has_fittings and more.saw == stock.saw { is_within(parts, more) }
  }
}

pub fn fits(layout: Layout, stock: Stock) -> Bool {
  claim result == is_within(layout.parts, stock)

  Shortage.of(layout, stock) == Shortage {}
}

pub spec fn is_within(parts: Parts, stock: Stock) -> Bool {
  parts.straights.sum(straight => straight.length()) <= tray_in(stock.rack.batches)
    and missing_tray(parts.straights, stock.rack, stock.saw else 0) == 0
    and parts.fittings.count(fitting => fitting.kind == :elbow) <= stock.elbows
    and parts.fittings.count(fitting => fitting.kind == :tee) <= stock.tees
}
