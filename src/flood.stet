// A search that finds only how much new tray it takes to get to each node. It keeps no routes, and
// so it's several times as fast as the one in search.stet.
import ./cost { unreached }
import ./geometry { Direction }
import ./grid { Grid, Node }

// A heap would take most of the time, so a flood spreads in bands, and within each in any order. A
// node is visited again if a shorter way turns up. The number of bands changes only the speed.
const band_count = 32

// A node that a flood has got to, and the new tray that it took.
pub data Reach { node: Node, new_length: Int }

pub type Flood {
  new_lengths: List<Int>,
  pub readonly reached: List<Node> = [],
  waiting: List<Reach> = [],
}

pub fn Flood.new(grid: Grid) -> Flood {
  Flood { new_lengths: List.filled(grid.node_count(), unreached) }
}

pub fn Flood.clear(edit self) {
  for node in @reached { @new_lengths[node] = unreached }
  @reached.clear()
  @waiting.clear()
}

pub fn Flood.start_at(edit self, node: Node, new_length: Int) {
  reach = Reach { node, new_length }
  if @shorten(reach) { @waiting.push(reach) }
}

// Returns whether it's the shortest way to its node so far.
inline fn Flood.shorten(edit self, reach: Reach) -> Bool {
  known = @new_lengths[reach.node]
  if reach.new_length >= known { return false }
  if known == unreached { @reached.push(reach.node) }
  @new_lengths[reach.node] = reach.new_length
  true
}

// Returns all the nearest goals, if they're within the limit. Another call goes on from there.
pub fn Flood.run_to_nearest(
  edit self,
  grid: Grid,
  limit: Int,
  is_goal: fn(Reach) -> Bool,
) -> List<Reach> {
  var goals = List<Reach>(), band = List<Reach>(), range = limit
  while @waiting.min_by(reach => reach.new_length)?.new_length is some(least) and least <= range {
    edge = min(least + limit / band_count, range)
    band.clear()
    for reach in @waiting {
      if reach.new_length <= edge { band.push(reach) }
    }

    @waiting.retain(reach => reach.new_length > edge)
    var done = 0
    while done < band.size {
      reach = band[done]
      done += 1
      if reach.new_length > @new_lengths[reach.node] { continue }
      if is_goal(reach) {
        goals.push(reach)
        range = min(range, reach.new_length)
      }

      for direction in Direction.all {
        step = grid.step(reach.node, direction) else continue
        next = Reach { node: step.to, new_length: reach.new_length + step.new_length() }
        if not @shorten(next) { continue }
        if next.new_length <= edge { band.push(next) } else { @waiting.push(next) }
      }
    }
  }

  // The last band may have passed some farther goals, which the next call has to see.
  @waiting += goals.filter(goal => goal.new_length > range)
  goals.filter(goal => goal.new_length == range)
}

// It may be too long for a node beyond where the flood has spread.
pub fn Flood.new_length_to(self, node: Node) -> Int? {
  if @new_lengths[node] == unreached { none } else { @new_lengths[node] }
}
