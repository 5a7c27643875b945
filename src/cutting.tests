import random

// Each is on a row of its own, so that those of one length can be told apart.
fn straights_of(lengths: [Int]) -> List<Rect> {
  List.filled_by(lengths.size, y => Rect { west: 0, south: y, east: lengths[y], north: y })
}

fn pieces_in(batches: [Batch]) -> List<Int> {
  batches.flat_map(batch => List.filled(batch.count, Int(batch.length)))
}

// The ticket's rule, a piece at a time. Returns the pieces that it takes, and the last one's
// offcut.
fn cut_by_hand(length: Int, edit on_hand: List<Int>) -> (List<Int>, Int) {
  var taken = List<Int>(), rest = length
  on_hand.sort()
  while on_hand.all(piece => rest > piece) {
    longest = on_hand.pop() else panic("there's enough tray")
    taken.push(longest)
    rest -= longest
  }

  last = on_hand.remove(on_hand.find_where(piece => piece >= rest) else panic("one is long enough"))
  if last > rest { on_hand.push(last - rest) }
  (taken + [last], last - rest)
}

test "straights are cut as they would be by hand, a piece at a time" (seed: u64) {
  var rng = random.new(seed), lengths = List<Int>(), batches = List<Batch>()
  for _ in 0..rng.below(9) { lengths.push(rng.between(1, 20)) }
  while pieces_in(batches).sum() < lengths.sum() or rng.chance(0.3) {
    batches.push(Batch { length: rng.between(1, 12), count: rng.below(4) })
  }

  var on_hand = pieces_in(batches), waiting = straights_of(lengths)
  list = CuttingList.of(waiting, Rack.of(batches))
  for cutting in list.cuttings {
    next = waiting.find_where(run => waiting.all(other => other.east <= run.east))
    expect cutting.straight == waiting.remove(next else panic("a straight is cut twice"))
    (taken, offcut) = cut_by_hand(cutting.straight.east, edit on_hand)
    last = taken[taken.size - 1]
    expect pieces_in(cutting.whole) == taken[..taken.size - Int(offcut > 0)]
    expect cutting.whole.size == Set.of(pieces_in(cutting.whole)).size
    expect cutting.sawn
      == if offcut > 0 { SawnPiece { length: last - offcut, from: last } } else { none }
    expect cutting.splices() == taken.size - 1
  }

  expect waiting.is_empty() and pieces_in(list.left.batches) == on_hand.sorted()
  expect list.left.batches.size == Set.of(on_hand).size
}

test "a billion pieces are taken at once" {
  rack = Rack.of([Batch { length: 1, count: 1_000_000_001 }])
  list = CuttingList.of(straights_of([1_000_000_000]), rack)
  expect list.cuttings[0].splices() == 999_999_999
  expect list.left.batches == [Batch { length: 1, count: 1 }]
}
