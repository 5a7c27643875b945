// What routes are judged by.

// Costs are compared field by field, so this order decides which route wins.
pub data Cost { new_length: Int = 0, fittings: Int = 0, cable: Int = 0 }

pub Cost is Ordered

pub fn Cost.plus(self, other: Cost) -> Cost {
  Cost {
    new_length: @new_length + other.new_length,
    fittings: @fittings + other.fittings,
    cable: @cable + other.cable,
  }
}

// The new length that a search or a flood has for a node until it gets there.
pub const unreached = Int.max_value()
