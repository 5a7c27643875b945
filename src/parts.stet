// The straight lengths, elbows and tees that a network is built from.
import ./geometry { Direction, Rect, Spot }
import ./network { Network }
import ./rules { Centimeter, is_straight, lies_within, times_listed }
import ./shape { Shape, directions_in, shape_at }

pub type FittingKind = elbow | tee
pub data Fitting { kind: FittingKind, spot: Spot }

pub data Parts {
  straights: List<Rect>,  // New tray. Each ends at a fitting, at existing tray, or in the open.
  fittings: List<Fitting>,
  reused: List<Rect>,  // The runs of existing tray that carry cables.
}

pub fn Parts.count(self, kind: FittingKind) -> Size {
  @fittings.count(fitting => fitting.kind == kind)
}

pub fn Parts.of(network: Network, existing: [Rect]) -> Parts {
  proved require every at in 1..network.stops.size { is_straight(network.piece(network.stops[at])) }

  // The straight lengths add up to the network's new tray.
  claim result.straights.sum(straight => straight.length()) == network.new_length

  // The lists have just the network's tray, in the places where it is.
  claim every run in result.straights + result.reused { is_straight(run) }
  claim every tray: Centimeter {
    times_listed(tray, result.straights) == network.times_laid(tray, is_new: true)
      and times_listed(tray, result.reused) == network.times_laid(tray, is_new: false)
  }

  var new_pieces = List<Rect>(), reused_pieces = List<Rect>()
  for at in 1..network.stops.size {
    invariant new_pieces.sum(piece => piece.length())
      == network.stops[..at].sum(stop => if stop.is_new { stop.length } else { 0 })
    invariant new_pieces.all(piece => is_straight(piece))
      and reused_pieces.all(piece => is_straight(piece))
    invariant every tray: Centimeter {
      times_listed(tray, new_pieces)
        == network.stops[..at].count(stop => stop.is_new and lies_within(tray, network.piece(stop)))
    }

    invariant every tray: Centimeter {
      times_listed(tray, reused_pieces) == network.stops[..at].count(
        stop => not stop.is_new and lies_within(tray, network.piece(stop))
      )
    }

    stop = network.stops[at]
    piece = Rect.between(stop.spot, network.stops[stop.parent].spot)
    if stop.is_new { new_pieces.push(piece) } else { reused_pieces.push(piece) }
  }

  fittings = find_fittings(new_pieces, existing)
  Parts {
    straights: join(new_pieces, breaks: Set.of(fittings.map(fitting => fitting.spot))),
    fittings,
    reused: join(reused_pieces, breaks: Set()),
  }
}

fn find_fittings(new_pieces: [Rect], existing: [Rect]) -> List<Fitting> {
  var pieces_at = Map<Spot, List<Rect>>()
  for piece in new_pieces {
    for spot in [piece.start(), piece.end()] { pieces_at.get_or_insert(spot, []).push(piece) }
  }

  var fittings = List<Fitting>()
  for spot, pieces in pieces_at {
    // Existing tray counts even where it carries no cable, since it's there to be cut into.
    for kind in fittings_for(shape_at(spot, pieces), shape_at(spot, existing)) {
      fittings.push(Fitting { kind, spot })
    }
  }

  fittings.sort_by(fitting => (Int(fitting.kind), fitting.spot.x, fitting.spot.y))
  fittings
}

// What it takes to join new arms to each other, and to those that exist.
pub fn fittings_for(new_arms: Shape, existing_arms: Shape) -> List<FittingKind> {
  if new_arms == 0 { return [] }
  match directions_in(new_arms | existing_arms) {
    [_] => []
    [first, second] => if first.axis == second.axis { [] } else { [:elbow] }
    [_, _, _] => [:tee]
    // A four-way junction is two tees back to back, and one of them may be there already.
    else => if directions_in(existing_arms).size == 3 { [:tee] } else { [:tee, :tee] }
  }
}

// Joins pieces that continue one another in a straight line, except at the given spots.
fn join(take pieces: List<Rect>, breaks: Set<Spot>) -> List<Rect> {
  proved require every piece in pieces { is_straight(piece) }
  claim every run in result { is_straight(run) }
  claim result.sum(run => run.length()) == (old pieces).sum(piece => piece.length())
  claim every tray: Centimeter { times_listed(tray, result) == times_listed(tray, old pieces) }

  pieces.sort_by(piece => match piece.axis() {
    :horizontal => (0, piece.south, piece.west)
    :vertical => (1, piece.west, piece.south)
  })

  var runs = List<Rect>()
  for at, piece in pieces {
    invariant runs.sum(run => run.length()) == pieces[..at].sum(done => done.length())
    invariant every run in runs { is_straight(run) }
    invariant every tray: Centimeter {
      times_listed(tray, runs) == times_listed(tray, pieces[..at])
    }

    if runs.last() is some(last) and continues(last, piece) and not breaks.has(piece.start()) {
      runs[runs.size - 1] = Rect { ..last, east: piece.east, north: piece.north }
    } else {
      runs.push(piece)
    }
  }

  runs
}

fn continues(run: Rect, piece: Rect) -> Bool {
  run.end() == piece.start() and run.axis() == piece.axis()
}
