// Follows the printed cutting list with the stock in hand, as the electrician would.
part of audit

// The report's runs and fittings have been checked already.
fn check_stock(stock: Stock, new_runs: [Rect], report: Str) {
  var on_hand = Map.of(stock.rack.batches, batch => (Int(batch.length), Int(batch.count)))
  lost = follow_cutting_list(rows_under("Cutting list", report), new_runs, stock.saw, edit on_hand)

  var rows = List<Text>()
  for entry in on_hand.entry_list().sorted_by(entry => -entry.key) {
    if entry.value > 0 {
      rows.push("straight, {entry.key.with_commas()} cm {entry.value}")
    }
  }

  for (kind, count) in [("elbow", stock.elbows), ("tee", stock.tees)] {
    used = rows_under("Fittings", report).count(row => row.starts_with(kind))
    if used > count { fail Fault.not_in_stock }
    rows.push("{kind} {count - used}")
  }

  tray = stock.rack.batches.sum(batch => batch.length * batch.count)
  rows.push("tray in all {(tray - new_runs.sum(run => length_of(run)) - lost).with_commas()} cm")
  if rows_under("Stock left", report) != rows { fail Fault.wrong_stock_left }
}

// Returns what the saw takes.
fn follow_cutting_list(
  rows: [Text],
  new_runs: [Rect],
  saw: SawWidth?,
  edit on_hand: Map<Int, Int>,
) -> Int {
  if new_runs.is_empty() and rows.is_empty() { return 0 }
  if new_runs.is_empty() or rows.size < new_runs.size { fail Fault.wrong_cutting }
  var pieces = 0, lost = 0
  for at, run in new_runs.sorted_by(run => -length_of(run)) {
    [start, end] = ends_of(run)
    terms = rows[at].strip_prefix("{start} to {end}: ") else fail Fault.wrong_cutting
    var made = 0
    for term in terms.split('+') {
      (count, length, from) = read_term(term)
      edit have = on_hand.get(from) else fail Fault.not_in_stock
      if count > have { fail Fault.not_in_stock }
      have -= count
      offcut = max(from - length - (saw else 0), 0)
      if offcut > 0 { on_hand.increment(offcut) }
      lost += from - length - offcut
      made += count * length
      pieces += count
    }

    if made != length_of(run) { fail Fault.wrong_cutting }
  }

  var totals: List<Text> = ["splices: {pieces - new_runs.size}"]
  if saw is not none { totals.push("lost to the saw: {lost.with_commas()} cm") }
  if rows[new_runs.size..] != totals { fail Fault.wrong_cutting }
  lost
}

// Reads "2 x 300" or "100 from 250". Returns how many pieces it takes, how much of each, and how
// long they were.
fn read_term(term: Str) -> (Int, Int, Int) {
  words = term.words().list()
  [some(first), none, some(from)] =
    words.map(word => word.replace(",", "").to_int()) else fail Fault.unreadable
  match words[1] {
    "x" if first > 0 => (first, from, from)
    "from" if 0 < first < from => (1, first, from)
    else => fail Fault.unreadable
  }
}
