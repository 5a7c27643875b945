// Works out which of the pieces in stock each new straight length is made from.
import ./geometry { Rect }
import ./stock { Batch, PieceLength, Rack, pieces_of, tray_in }

// What's sawn from a longer piece.
pub data SawnPiece { length: PieceLength, from: PieceLength } where length < from

pub data Cutting {
  straight: Rect,
  whole: List<Batch>,  // Longest first.
  sawn: SawnPiece?,
}

pub fn Cutting.splices(self) -> Int {
  @whole.sum(batch => batch.count) + Int(@sawn is not none) - 1
}

spec fn Cutting.adds_up(self) -> Bool {
  tray_in(@whole) + (@sawn?.length else 0) == @straight.length()
}

// How many pieces of a length it takes from the rack.
spec fn Cutting.takes(self, length: Int) -> Int {
  pieces_of(length, @whole) + Int(@sawn is some(piece) and piece.from == length)
}

// How many offcuts of a length it puts back.
spec fn Cutting.puts_back(self, length: Int) -> Int {
  Int(@sawn is some(piece) and piece.from - piece.length == length)
}

// How many pieces of a length are on hand after these cuttings.
pub spec fn on_hand(length: Int, rack: Rack, cuttings: [Cutting]) -> Int {
  pieces_of(length, rack.batches)
    + cuttings.sum(cutting => cutting.puts_back(length) - cutting.takes(length))
}

pub data CuttingList { cuttings: List<Cutting>, left: Rack }

// The rack has to have enough tray in all. Since cutting loses nothing, any pieces will then do.
pub fn CuttingList.of(straights: [Rect], rack: Rack) -> CuttingList {
  // Each straight is made once, from pieces that add up to it.
  claim is_permutation(result.cuttings.map(cutting => cutting.straight), straights)
  claim every cutting in result.cuttings { cutting.adds_up() }

  // No piece is used twice: each is on hand when its turn comes.
  claim every at, cutting in result.cuttings {
    every length: Int {
      cutting.takes(length) <= on_hand(length, rack, result.cuttings[..at])
    }
  }

  // Nothing is lost.
  claim every length: Int {
    pieces_of(length, result.left.batches) == on_hand(length, rack, result.cuttings)
  }

  claim straights.sum(straight => straight.length()) + result.left.length == rack.length

  longest_first = straights.sorted_by(straight => -straight.length())
  var cuttings = List<Cutting>(), left = rack
  for done, straight in longest_first {
    invariant cuttings.map(cutting => cutting.straight) == longest_first[..done]

    invariant every length: Int {
      pieces_of(length, left.batches) == on_hand(length, rack, cuttings)
    }

    invariant longest_first[..done].sum(run => run.length()) + left.length == rack.length

    cuttings.push(cut(straight, edit left))
  }

  CuttingList { cuttings, left }
}

fn cut(straight: Rect, edit rack: Rack) -> Cutting {
  claim result.straight == straight and result.adds_up()
  claim rack.length == (old rack).length - straight.length()
  claim every length: Int {
    result.takes(length) <= pieces_of(length, (old rack).batches)
  }

  claim every length: Int {
    pieces_of(length, rack.batches)
      == pieces_of(length, (old rack).batches) + result.puts_back(length) - result.takes(length)
  }

  var whole = List<Batch>(), rest = straight.length()
  while rest > 0 {
    invariant rest >= 0 and tray_in(whole) + rest == straight.length()
    invariant every size: Int {
      pieces_of(size, rack.batches) + pieces_of(size, whole) == pieces_of(size, (old rack).batches)
    }

    // These are the shortest pieces that are long enough, or else the longest.
    at = min(rack.place_for(rest), rack.batches.size - 1)
    length = rack.batches[at].length
    if length > rest {
      _ = rack.remove(at, 1)
      rack.add(Batch { length: length - rest, count: 1 })
      return Cutting { straight, whole, sawn: SawnPiece { length: rest, from: length } }
    }

    batch = rack.remove(at, min(rest / length, rack.batches[at].count))
    whole.push(batch)
    rest -= batch.length * batch.count
  }

  Cutting { straight, whole, sawn: none }
}
