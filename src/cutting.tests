import random

// Each is on a row of its own, so that those of one length can be told apart.
fn straights_of(lengths: [Int]) -> List<Rect> {
  List.filled_by(lengths.size, y => Rect { west: 0, south: y, east: lengths[y], north: y })
}

fn pieces_in(batches: [Batch]) -> List<Int> {
  batches.flat_map(batch => List.filled(batch.count, Int(batch.length)))
}

// Makes a straight a piece at a time. While what remains is longer than every piece, the longest is
// used whole. The rest comes from the shortest that's long enough, and what the saw leaves of that
// goes back on hand. Returns the pieces that it takes, and how much longer they are than the
// straight. That's negative if they ran out.
fn cut_by_hand(length: Int, edit on_hand: List<Int>, saw: Int) -> (List<Int>, Int) {
  var taken = List<Int>(), rest = length
  on_hand.sort()
  while on_hand.all(piece => rest > piece) {
    longest = on_hand.pop() else return (taken, -rest)
    taken.push(longest)
    rest -= longest
  }

  last = on_hand.remove(on_hand.find_where(piece => piece >= rest) else panic("one is long enough"))
  if last - rest > saw { on_hand.push(last - rest - saw) }
  (taken + [last], last - rest)
}

// How much of the straights can't be made by hand.
pub fn missing_by_hand(straights: [Rect], batches: [Batch], saw: Int) -> Int {
  var on_hand = pieces_in(batches), missing = 0
  for length in straights.map(straight => straight.length()).sorted().reversed() {
    (_, over) = cut_by_hand(length, edit on_hand, saw)
    if over < 0 { missing -= over }
  }

  missing
}

// Some straights, and pieces that add up to at least this share of them.
fn random_job(seed: u64, percent: Int) -> (List<Rect>, List<Batch>) {
  var rng = random.new(seed), lengths = List<Int>(), batches = List<Batch>()
  for _ in 0..rng.below(9) { lengths.push(rng.between(1, 20)) }
  while pieces_in(batches).sum() * 100 < lengths.sum() * percent or rng.chance(0.3) {
    batches.push(Batch { length: rng.between(1, 12), count: rng.below(4) })
  }

  (straights_of(lengths), batches)
}

test "straights are cut as they would be by hand, a piece at a time" (seed: u64) {
  saw = each(0, 1, 3, 100)
  (straights, batches) = random_job(seed, percent: each(70, 100))
  outcome = cut_all(straights, Rack.of(batches), saw)
  missing = missing_by_hand(straights, batches, saw)
  expect missing_tray(straights, Rack.of(batches), saw) == missing
  if missing > 0 {
    expect outcome is :short(length) and length == missing
    return
  }

  :enough(list) = outcome else panic("the straights can be made by hand")
  var on_hand = pieces_in(batches), waiting = copy straights
  for cutting in list.cuttings {
    next = waiting.find_where(run => waiting.all(other => other.east <= run.east))
    expect cutting.straight == waiting.remove(next else panic("a straight is cut twice"))
    (taken, over) = cut_by_hand(cutting.straight.east, edit on_hand, saw)
    last = taken[taken.size - 1]
    expect pieces_in(cutting.whole) == taken[..taken.size - Int(over > 0)]
    expect cutting.whole.size == Set.of(pieces_in(cutting.whole)).size
    expect cutting.sawn
      == if over > 0 { SawnPiece { length: last - over, from: last } } else { none }
    expect cutting.splices() == taken.size - 1
  }

  expect waiting.is_empty() and pieces_in(list.left.batches) == on_hand.sorted()
  expect list.left.batches.size == Set.of(on_hand).size
  expect list.lost == pieces_in(batches).sum() - straights.sum(run => run.east) - on_hand.sum()
}

test "a billion pieces are taken at once" {
  rack = Rack.of([Batch { length: 1, count: 1_000_000_001 }])
  :enough(list) = cut_all(straights_of([1_000_000_000]), rack, saw: each(0, 100)) else {
    panic("there's enough tray")
  }

  expect list.cuttings[0].splices() == 999_999_999
  expect list.left.batches == [Batch { length: 1, count: 1 }]
}
