// The tray and the fittings that came on the ship.

// These limits are the owner's. The one on a count is for a single line of the plan.
pub type PieceLength = Int where 1 <= it <= 1_000_000
pub type ListedCount = Int where 0 <= it <= 1_000_000
pub type SawWidth = Int where 0 <= it <= 100

// Straight pieces of one length.
pub data Batch { length: PieceLength, count: Size }

pub fn Batch.tray(self) -> i128 { i128(@length) * @count }

pub spec fn tray_in(batches: [Batch]) -> Int { batches.sum(batch => batch.length * batch.count) }

pub spec fn pieces_of(length: Int, batches: [Batch]) -> Int {
  batches.sum(batch => if batch.length == length { batch.count } else { 0 })
}

// The straight pieces on hand.
pub type Rack {
  pub readonly batches: List<Batch>,
  pub readonly length: i128,  // The tray in all. Ten million lines of stock would overflow an Int.
}
  claim @length == tray_in(@batches)

  // There's one batch for each length that there is, shortest first.
  claim every batch in @batches { batch.count > 0 }
  claim every later in 0..@batches.size {
    every at in 0..later { @batches[at].length < @batches[later].length }
  }

pub fn Rack.of(batches: [Batch]) -> Rack {
  claim every length: Int {
    pieces_of(length, result.batches) == pieces_of(length, batches)
  }

  // In this order each goes at the end, so none has to be moved.
  in_order = batches.sorted_by(batch => batch.length)
  var rack = Rack { batches: [], length: 0 }
  for at, batch in in_order {
    invariant every length: Int {
      pieces_of(length, rack.batches) == pieces_of(length, in_order[..at])
    }

    rack.add(batch)
  }

  rack
}

// Returns the position of the shortest pieces that are at least this long, or else the list's size.
pub fn Rack.place_for(self, length: Int) -> Size {
  claim result <= @batches.size
  claim every at, batch in @batches { (batch.length >= length) == (at >= result) }

  @batches.partition_point(batch => batch.length < length)
}

pub fn Rack.add(edit self, batch: Batch) {
  claim @length == old @length + batch.length * batch.count
  claim every length: Int {
    pieces_of(length, @batches) == pieces_of(length, old @batches) + pieces_of(length, [batch])
  }

  if batch.count == 0 { return }
  at = @place_for(batch.length)
  @length += batch.tray()
  if at < @batches.size and @batches[at].length == batch.length {
    @batches[at].count += batch.count
  } else {
    @batches.insert(at, batch)
  }
}

// Takes out some of the batch at a position, and returns them.
pub fn Rack.remove(edit self, at: Size, count: Size) -> Batch {
  require at < @batches.size and count <= @batches[at].count
  claim result.length == (old @batches)[at].length and result.count == count
  claim @length == old @length - result.length * result.count
  claim every length: Int {
    pieces_of(length, @batches) == pieces_of(length, old @batches) - pieces_of(length, [result])
  }

  taken = Batch { length: @batches[at].length, count }
  @length -= taken.tray()
  if count == @batches[at].count { _ = @batches.remove(at) } else { @batches[at].count -= count }
  taken
}

pub data Stock {
  rack: Rack,
  elbows: Size,
  tees: Size,
  saw: SawWidth? = none,  // Without it, cutting loses nothing, and the report doesn't mention that.
}

pub fn Stock.saw_width(self) -> SawWidth { @saw else 0 }
