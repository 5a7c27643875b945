// Works out which of the pieces in stock each new straight length is made from.
import ./geometry { Rect }
import ./stock { Batch, PieceLength, Rack, SawWidth, pieces_of, tray_in }

// What's sawn from a longer piece.
pub data SawnPiece { length: PieceLength, from: PieceLength } where length < from

pub data Cutting {
  straight: Rect,
  whole: List<Batch>,  // Longest first.
  sawn: SawnPiece?,
}

pub fn Cutting.splices(self) -> Int {
  @whole.sum(batch => batch.count) + Int(@sawn is not none) - 1
}

// The saw takes its width, or all that's over if that's less.
fn Cutting.loss(self, saw: SawWidth) -> Int {
  piece = @sawn else return 0
  min(saw, piece.from - piece.length)
}

spec fn Cutting.adds_up(self) -> Bool {
  tray_in(@whole) + (@sawn?.length else 0) == @straight.length()
}

// How many pieces of a length it takes from the rack.
spec fn Cutting.takes(self, length: Int) -> Int {
  pieces_of(length, @whole) + Int(@sawn is some(piece) and piece.from == length)
}

// How many offcuts of a length it puts back.
spec fn Cutting.puts_back(self, length: Int, saw: Int) -> Int {
  Int(length > 0 and @sawn is some(piece) and piece.length + saw + length == piece.from)
}

// How many pieces of a length are on hand after these cuttings.
pub spec fn on_hand(length: Int, rack: Rack, cuttings: [Cutting], saw: Int) -> Int {
  pieces_of(length, rack.batches)
    + cuttings.sum(cutting => cutting.puts_back(length, saw) - cutting.takes(length))
}

pub data CuttingList { cuttings: List<Cutting>, left: Rack, lost: Int }

// If the rack runs out, `short` has the length of tray that's still to be made.
pub type Outcome = enough(CuttingList) | short(Int)

pub fn cut_all(straights: [Rect], rack: Rack, saw: SawWidth) -> Outcome {
  // Each straight is made once, from pieces that add up to it.
  claim if result is :enough(list) {
    is_permutation(list.cuttings.map(cutting => cutting.straight), straights)
      and (every cutting in list.cuttings { cutting.adds_up() })
  }

  // No piece is used twice: each is on hand when its turn comes, at its length after sawing.
  claim if result is :enough(list) {
    every at, cutting in list.cuttings {
      every length: Int {
        cutting.takes(length) <= on_hand(length, rack, list.cuttings[..at], saw)
      }
    }
  }

  // Nothing is lost but what the saw takes.
  claim if result is :enough(list) {
    every length: Int {
      pieces_of(length, list.left.batches) == on_hand(length, rack, list.cuttings, saw)
    }
  }

  claim if result is :enough(list) {
    straights.sum(straight => straight.length()) + list.lost + list.left.length == rack.length
  }

  // The saw takes no more than its width for each straight.
  claim if result is :enough(list) { 0 <= list.lost <= saw * straights.size }

  // So the rack runs out only if it has less than that to spare, and only the saw adds to what's
  // missing.
  spec excess = straights.sum(straight => straight.length()) - rack.length
  claim if result is :short(length) { max(excess, 1) <= length <= excess + saw * straights.size }

  longest_first = straights.sorted_by(straight => -straight.length())
  var cuttings = List<Cutting>(), left = rack, lost = 0
  for done, straight in longest_first {
    invariant cuttings.map(cutting => cutting.straight) == longest_first[..done]

    invariant every length: Int {
      pieces_of(length, left.batches) == on_hand(length, rack, cuttings, saw)
    }

    invariant longest_first[..done].sum(run => run.length()) + lost + left.length == rack.length
    invariant 0 <= lost <= saw * done

    if straight.length() > left.length {
      return :short(Int(longest_first[done..].sum(run => run.length()) - left.length))
    }

    cutting = cut(straight, edit left, saw)
    lost += cutting.loss(saw)
    cuttings.push(cutting)
  }

  :enough(CuttingList { cuttings, left, lost })
}

// Returns the length that's still to be made when the rack runs out, or 0 if it doesn't. It's asked
// of every layout that's tried, so it cuts only if the totals don't settle it.
pub fn missing_tray(straights: [Rect], rack: Rack, saw: SawWidth) -> Int {
  claim if cut_all(straights, rack, saw) returns outcome {
    result == match outcome {
      :enough(_) => 0
      :short(length) => length
    }
  }

  // The saw adds at most its width for each straight, so with no saw the totals alone decide.
  spec excess = straights.sum(straight => straight.length()) - rack.length
  claim max(excess, 0) <= result <= max(excess + saw * straights.size, 0)

  spare = rack.length - straights.sum(straight => straight.length())
  if spare >= i128(saw) * straights.size { return 0 }
  if saw == 0 { return Int(-spare) }
  if cut_all(straights, rack, saw) is :short(length) { length } else { 0 }
}

// The rack has to have enough tray in all. Any pieces will then do, since only the last is sawn,
// and the saw takes only from what's over.
fn cut(straight: Rect, edit rack: Rack, saw: SawWidth) -> Cutting {
  claim result.straight == straight and result.adds_up()
  claim rack.length == (old rack).length - straight.length() - result.loss(saw)
  claim every length: Int {
    result.takes(length) <= pieces_of(length, (old rack).batches)
  }

  claim every length: Int {
    pieces_of(length, rack.batches)
      == pieces_of(length, (old rack).batches)
        + result.puts_back(length, saw)
        - result.takes(length)
  }

  var whole = List<Batch>(), rest = straight.length()
  while rest > 0 {
    // The whole pieces so far and the rest make up the straight.
    invariant rest >= 0 and tray_in(whole) + rest == straight.length()

    // Each piece that was in the rack is still there, or among the whole pieces.
    invariant every size: Int {
      pieces_of(size, rack.batches) + pieces_of(size, whole) == pieces_of(size, (old rack).batches)
    }

    // These are the shortest pieces that are long enough, or else the longest.
    at = min(rack.place_for(rest), rack.batches.size - 1)
    length = rack.batches[at].length
    if length > rest {
      _ = rack.remove(at, 1)
      offcut = length - rest - saw
      if offcut > 0 { rack.add(Batch { length: offcut, count: 1 }) }
      return Cutting { straight, whole, sawn: SawnPiece { length: rest, from: length } }
    }

    batch = rack.remove(at, min(rest / length, rack.batches[at].count))
    whole.push(batch)
    rest -= batch.length * batch.count
  }

  Cutting { straight, whole, sawn: none }
}
