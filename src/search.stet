// Dijkstra's search for the routes that need the least new tray, then the fewest fittings, and then
// the least cable. Its caller drives it, and so decides where it starts, how far it goes and when
// it stops. Then ends.stet chooses among the routes that it found, and routes.stet traces one.
import ./arms { Arms, Joint }
import ./cost { Cost, unreached }
import ./ends { End }
import ./geometry { Direction }
import ./grid { Grid, Node }
import ./labels { Approach, Arrival, Label, approach_by }
import ./shape { Shape, arm }

type Visit { node: Node, cost: Cost }

fn is_sooner(a: Visit, b: Visit) -> Bool { a.cost < b.cost }

pub type Search {
  labels: List<Label>,
  pub readonly reached: List<Node> = [],
  queue: Heap<Visit> = Heap(),
}
  claim every node, label in @labels {
    label == Label {} or (label.new_length != unreached and @reached.has(node))
  }
  claim every node, label in @labels {
    if label.is_queued {
      any visit in @queue.items() { visit.node == node }
    }
  }

pub spec fn Search.has_reached(self, node: Int) -> Bool {
  0 <= node < @labels.size and @labels[node].new_length != unreached
}

// It has been reached, and `next_visit` won't return it unless a cheaper route is found.
pub spec fn Search.has_visited(self, node: Int) -> Bool {
  @has_reached(node) and not @labels[node].is_queued
}

spec fn Search.has_stepped(self, grid: Grid, node: Int, direction: Direction) -> Bool {
  grid.passage(node, direction) is :blocked or @has_reached(grid.neighbor(node, direction))
}

// Every node that's one step away has been reached.
pub spec fn Search.has_expanded(self, grid: Grid, node: Int) -> Bool {
  every direction: Direction { @has_stepped(grid, node, direction) }
}

pub spec fn Search.starts_at(self, node: Int) -> Bool {
  0 <= node < @labels.size
    and any slot in @labels[node].arrivals { slot is some(arrival) and arrival.back is none }
}

// Since then, it has forgotten no node and visited none.
pub spec fn Search.has_only_grown(self, before: Search) -> Bool {
  (every node: Node {
    if before.has_reached(node) { @has_reached(node) }
  })
    and (every node: Node {
      if @has_visited(node) { before.has_visited(node) }
    })
}

pub fn Search.new(grid: Grid) -> Search {
  claim every node: Node { not result.has_reached(node) and not result.starts_at(node) }

  Search { labels: List.filled(grid.node_count(), Label {}) }
}

pub fn Search.clear(edit self) {
  claim every node: Node { not @has_reached(node) and not @starts_at(node) }

  for node in @reached { @labels[node] = Label {} }
  @reached.clear()
  @queue.clear()
}

// Lets routes start at a node, with some cable behind them. This may be called between visits, and
// has to be if tray has been laid there.
pub fn Search.start_at(edit self, node: Node, cable: Int) {
  claim @has_only_grown(old self) and @has_reached(node)
  claim every other: Node {
    if @starts_at(other) { (old self).starts_at(other) or other == node }
  }

  @offer(node, 0, :no_new_tray, Arrival { back: none, fittings: 0, cable })
  if not @labels[node].is_queued { @enqueue(node, Cost {}) }
}

// Keeps a route if it's better than any with the same approach.
fn Search.offer(edit self, node: Node, new_length: Int, approach: Approach, arrival: Arrival) {
  // Otherwise the node would still count as unreached.
  require new_length < unreached
  claim @has_only_grown(old self) and @has_reached(node)
  claim every other: Node {
    if @starts_at(other) {
      (old self).starts_at(other) or (other == node and arrival.back is none)
    }
  }

  edit label = @labels[node]
  if new_length > label.new_length { return }
  if label.new_length == unreached { @reached.push(node) }
  if new_length < label.new_length { label = Label { new_length } }
  if not label.keep_if_best(approach, arrival) { return }
  if approach == :no_new_tray {
    @enqueue(node, Cost { new_length, fittings: arrival.fittings, cable: arrival.cable })
  } else if not label.is_queued {
    // All the routes by new tray are known before its turn comes, so one visit serves them all.
    @enqueue(node, Cost { new_length })
  }
}

fn Search.enqueue(edit self, node: Node, cost: Cost) {
  proved require @has_reached(node)

  @labels[node].is_queued = true
  @queue.push(Visit { node, cost }, is_sooner)
}

// Returns the nearest node that's waiting for a visit, unless it needs more new tray than the
// limit. Once there's none, the routes within the limit are the best there are.
pub fn Search.next_visit(edit self, limit: Int? = none) -> Node? {
  claim every node: Node { @has_reached(node) == (old self).has_reached(node) }
  claim every node: Node { @starts_at(node) == (old self).starts_at(node) }
  claim every node: Node {
    if @has_visited(node) { (old self).has_visited(node) or result == node }
  }

  claim if result is none and limit is none {
    every node: Node { @has_visited(node) == @has_reached(node) }
  }

  while @queue.peek() is some(visit) {
    if limit is some(most) and visit.cost.new_length > most { break }
    node = visit.node
    @queue.pop(is_sooner)
    if replace(edit @labels[node].is_queued, false) { return node }
  }

  none
}

// Lets routes go on from a node that `next_visit` returned.
pub fn Search.expand(edit self, grid: Grid, arms: Arms, node: Node) {
  claim @has_only_grown(old self) and @has_expanded(grid, node)
  claim every other: Node {
    if @starts_at(other) { (old self).starts_at(other) }
  }

  (label, joint) = (@labels[node], arms.at(node))
  for at, direction in Direction.all {
    invariant every done in Direction.all[..at] { @has_stepped(grid, node, done) }

    step = grid.step(node, direction) else continue
    new_length = label.new_length + step.new_length()
    if new_length > @labels[step.to].new_length { continue }
    (fittings, cable) = label.best_arrival(joint, arm(direction)).leaving(joint, arm(direction))
    arrival = Arrival {
      back: direction.opposite(),
      fittings: u32(fittings),
      cable: cable + step.length,
    }

    @offer(step.to, new_length, approach_by(step.is_new, direction.axis), arrival)
  }
}

// The new tray that the best routes so far need.
pub fn Search.new_length_to(self, node: Node) -> Int? {
  if @labels[node].new_length == unreached { none } else { @labels[node].new_length }
}

pub spec fn Search.has_arrival(self, node: Int, arrival: Arrival) -> Bool {
  0 <= node < @labels.size and @labels[node].has(arrival)
}

// The routes to a node that could be the best, depending on what else is joined there.
pub fn Search.ends_at(self, node: Node) -> List<End> {
  claim every end in result { end.node == node and @has_arrival(node, end.arrival) }

  label = @labels[node]
  label.arrivals.filter_map(slot => End { node, new_length: label.new_length, arrival: try slot })
}

// How the best route gets to a node that has been reached, if it's to go on by some arms.
pub fn Search.arrival_at(self, node: Node, joint: Joint, onward: Shape) -> Arrival {
  claim @has_arrival(node, result)

  @labels[node].best_arrival(joint, onward)
}
