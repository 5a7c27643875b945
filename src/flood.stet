// A search that finds only how much new tray it takes to get to each node. It keeps no routes, and
// so it's several times as fast as the one in search.stet.
import ./geometry { Direction }
import ./grid { Grid, Node }

const unreached = Int.max_value()

// A heap would take most of the time, so a flood spreads in bands, and within each in any order. A
// node is visited again if a shorter way turns up. The number of bands changes only the speed.
const band_count = 32

pub data Visit { node: Node, new_length: Int }

pub type Flood {
  new_lengths: List<Int>,
  pub readonly reached: List<Node> = [],
  waiting: List<Visit> = [],
}

pub fn Flood.new(grid: Grid) -> Flood {
  Flood { new_lengths: List.filled(grid.node_count(), unreached) }
}

pub fn Flood.clear(edit self) {
  for node in @reached { @new_lengths[node] = unreached }
  @reached.clear()
  @waiting.clear()
}

pub fn Flood.start_at(edit self, node: Node, new_length: Int) {
  visit = Visit { node, new_length }
  if @shorten(visit) { @waiting.push(visit) }
}

// Returns whether it's the shortest way to its node so far.
inline fn Flood.shorten(edit self, visit: Visit) -> Bool {
  known = @new_lengths[visit.node]
  if visit.new_length >= known { return false }
  if known == unreached { @reached.push(visit.node) }
  @new_lengths[visit.node] = visit.new_length
  true
}

// Returns all the nearest goals, if they're within the limit. Another call goes on from there.
pub fn Flood.spread(edit self, grid: Grid, limit: Int, is_goal: fn(Visit) -> Bool) -> List<Visit> {
  var goals = List<Visit>(), band = List<Visit>(), range = limit
  while @waiting.min_by(visit => visit.new_length)?.new_length is some(least) and least <= range {
    edge = min(least + limit / band_count, range)
    band.clear()
    for visit in @waiting {
      if visit.new_length <= edge { band.push(visit) }
    }

    @waiting.retain(visit => visit.new_length > edge)
    var done = 0
    while done < band.size {
      visit = band[done]
      done += 1
      if visit.new_length > @new_lengths[visit.node] { continue }
      if is_goal(visit) {
        goals.push(visit)
        range = min(range, visit.new_length)
      }

      for direction in Direction.all {
        step = grid.step(visit.node, direction) else continue
        next = Visit { node: step.to, new_length: visit.new_length + step.new_length() }
        if not @shorten(next) { continue }
        if next.new_length <= edge { band.push(next) } else { @waiting.push(next) }
      }
    }
  }

  // The last band may have passed some farther goals, which the next call has to see.
  @waiting += goals.filter(goal => goal.new_length > range)
  goals.filter(goal => goal.new_length == range)
}

// It may be too long for a node beyond where the flood has spread.
pub fn Flood.new_length_to(self, node: Node) -> Int? {
  if @new_lengths[node] == unreached { none } else { @new_lengths[node] }
}
