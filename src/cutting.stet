// Works out which of the pieces in stock each new straight length is made from.
import ./geometry { Rect }
import ./stock { Batch, PieceLength, Rack }

// What's sawn from a longer piece.
pub data SawnPiece { length: PieceLength, from: PieceLength }

pub data Cutting {
  straight: Rect,
  whole: List<Batch>,  // Longest first.
  sawn: SawnPiece?,
}

pub fn Cutting.splices(self) -> Int {
  @whole.sum(batch => batch.count) + Int(@sawn is not none) - 1
}

pub data CuttingList { cuttings: List<Cutting>, left: Rack }

// The rack has to have enough tray in all. Since cutting loses nothing, any pieces will then do.
pub fn CuttingList.of(straights: [Rect], rack: Rack) -> CuttingList {
  var cuttings = List<Cutting>(), left = rack
  for straight in straights.sorted_by(straight => -straight.length()) {
    cuttings.push(cut(straight, edit left))
  }

  CuttingList { cuttings, left }
}

fn cut(straight: Rect, edit rack: Rack) -> Cutting {
  var whole = List<Batch>(), rest = straight.length()
  while rest > 0 {
    // These are the shortest pieces that are long enough, or else the longest.
    at = min(rack.place_for(rest), rack.batches.size - 1)
    length = rack.batches[at].length
    if length > rest {
      _ = rack.remove(at, 1)
      rack.add(Batch { length: length - rest, count: 1 })
      return Cutting { straight, whole, sawn: SawnPiece { length: rest, from: length } }
    }

    batch = rack.remove(at, min(rest / length, rack.batches[at].count))
    whole.push(batch)
    rest -= batch.length * batch.count
  }

  Cutting { straight, whole, sawn: none }
}
