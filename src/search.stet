// Dijkstra's search for the routes that need the least new tray, then the fewest fittings, and then
// the least cable. Its caller drives it, and so decides where it starts, how far it spreads and
// when it stops.
import ./arms { Arms, Joint, Shape, arm }
import ./geometry { Direction }
import ./grid { Grid, Node }

pub data Cost { new_length: Int = 0, fittings: Int = 0, cable: Int = 0 }

pub Cost is Ordered

pub fn Cost.plus(self, other: Cost) -> Cost {
  Cost {
    new_length: @new_length + other.new_length,
    fittings: @fittings + other.fittings,
    cable: @cable + other.cable,
  }
}

// How a route gets to a node. It leaves out the fittings there, which depend on where it goes next.
pub type Arrival {
  back: Direction?,  // None where the route starts.
  fittings: u32,
  cable: Int,
}

pub fn Arrival.arm(self) -> Shape {
  if @back is some(direction) { arm(direction) } else { 0 }
}

// The fittings and the cable, once the route has left the node by some arms.
fn Arrival.leaving(self, joint: Joint, onward: Shape) -> (Int, Int) {
  (@fittings + joint.fittings_added(@arm() | onward), @cable)
}

const unreached = Int.max_value()

// What's known of the routes to a node.
type Label {
  new_length: Int = unreached,
  // The best that arrive with that length: by new tray along each axis, and last by no new tray.
  // Two that arrive alike would need the same fittings here, whatever else joined them.
  arrivals: [Arrival?; 3] = [none; 3],
  is_queued: Bool = false,
}

const by_no_new_tray = 2

fn Label.best_arrival(self, joint: Joint, onward: Shape) -> Arrival {
  var best: Arrival? = none
  for slot in @arrivals {
    arrival = slot else continue
    if best is some(known) and known.leaving(joint, onward) < arrival.leaving(joint, onward) {
      continue
    }

    best = arrival
  }

  best else panic("the node has been reached")
}

type Visit { node: Node, cost: Cost }

fn is_sooner(a: Visit, b: Visit) -> Bool { a.cost < b.cost }

pub type Search {
  labels: List<Label>,
  pub readonly reached: List<Node> = [],
  queue: Heap<Visit> = Heap(),
}

pub fn Search.new(grid: Grid) -> Search {
  Search { labels: List.filled(grid.node_count(), Label {}) }
}

pub fn Search.clear(edit self) {
  for node in @reached { @labels[node] = Label {} }
  @reached.clear()
  @queue.clear()
}

// Lets routes start at a node, with some cable behind them. This may be called between visits, and
// has to be if tray has been laid there.
pub fn Search.start_at(edit self, node: Node, cable: Int) {
  _ = @offer(node, 0, by_no_new_tray, Arrival { back: none, fittings: 0, cable })
  @enqueue(node, Cost {})
}

// Returns whether the route is cheaper than any that's like it.
fn Search.offer(edit self, node: Node, new_length: Int, slot: Int, arrival: Arrival) -> Bool {
  edit label = @labels[node]
  if new_length > label.new_length { return false }
  if label.new_length == unreached { @reached.push(node) }
  if new_length < label.new_length { label = Label { new_length } }
  if label.arrivals[slot] is some(known)
      and (known.fittings, known.cable, known.arm())
        <= (arrival.fittings, arrival.cable, arrival.arm()) {
    return false
  }

  label.arrivals[slot] = arrival
  true
}

fn Search.enqueue(edit self, node: Node, cost: Cost) {
  @labels[node].is_queued = true
  @queue.push(Visit { node, cost }, is_sooner)
}

// Returns the nearest node that's waiting for a visit, unless it needs more new tray than the
// limit. Once there's none, the routes within the limit are the best there are.
pub fn Search.next_visit(edit self, limit: Int = unreached) -> Node? {
  while @queue.peek() is some(visit) and visit.cost.new_length <= limit {
    node = visit.node
    @queue.pop(is_sooner)
    if replace(edit @labels[node].is_queued, false) { return node }
  }

  none
}

// Lets routes go on from a node that `next_visit` returned.
pub fn Search.spread(edit self, grid: Grid, arms: Arms, node: Node) {
  (label, joint) = (@labels[node], arms.at(node))
  for direction in Direction.all {
    step = grid.step(node, direction) else continue
    new_length = label.new_length + step.new_length()
    if new_length > @labels[step.to].new_length { continue }
    (fittings, cable) = label.best_arrival(joint, arm(direction)).leaving(joint, arm(direction))
    arrival = Arrival {
      back: direction.opposite(),
      fittings: u32(fittings),
      cable: cable + step.length,
    }

    if not step.is_new {
      if @offer(step.to, new_length, by_no_new_tray, arrival) {
        @enqueue(step.to, Cost { new_length, fittings, cable: arrival.cable })
      }
    } else if @offer(step.to, new_length, Int(direction.axis), arrival)
        and not @labels[step.to].is_queued {
      // All the routes by new tray are known before its turn comes, so one visit serves them all.
      @enqueue(step.to, Cost { new_length })
    }
  }
}

// The new tray that the best routes so far need.
pub fn Search.new_length_to(self, node: Node) -> Int? {
  if @labels[node].new_length == unreached { none } else { @labels[node].new_length }
}

// Where a route ends, and how it gets there.
pub data End { node: Node, new_length: Int, arrival: Arrival }

// This leaves out the fittings at the end itself.
pub fn End.cost(self) -> Cost {
  Cost { new_length: @new_length, fittings: @arrival.fittings, cable: @arrival.cable }
}

// Any of the routes that cost the same would do. This order gives the answers in the owner's cases:
// the longest last step, and then the one from the south or the west.
pub fn End.tie_rank(self, grid: Grid) -> (Node, Int, Node) {
  back = @arrival.back else return (@node, 0, @node)
  step = grid.step(@node, back) else panic("the route came that way")
  (@node, -step.length, step.to)
}

// The routes to a node that could be the best, depending on what else is joined there.
pub fn Search.ends_at(self, node: Node) -> List<End> {
  label = @labels[node]
  label.arrivals.filter_map(slot => End { node, new_length: label.new_length, arrival: try slot })
}

// What some routes cost together, with the fittings where they end.
pub fn cost_of(ends: [End], arms: Arms) -> Cost {
  var total = Cost {}
  for at, end in ends {
    var earlier: Shape = 0
    for other in ends[..at] {
      if other.node == end.node { earlier |= other.arrival.arm() }
    }

    joint = arms.at(end.node)
    total = total.plus(end.cost())
    total.fittings += joint.fittings_added(earlier | end.arrival.arm())
      - joint.fittings_added(earlier)
  }

  total
}

// Its nodes go from its end back to its start. Its fittings are those that it adds to the arms as
// they are now.
pub data Route { nodes: List<Node>, fittings: Int }

pub fn Search.route_to(self, grid: Grid, arms: Arms, end: End) -> Route {
  var node = end.node, arrival = end.arrival
  var route = Route { nodes: [node], fittings: arms.at(node).fittings_added(arrival.arm()) }
  while arrival.back is some(back) {
    node = grid.step(node, back)?.to else panic("the route came that way")
    onward = arm(back.opposite())
    arrival = @labels[node].best_arrival(arms.at(node), onward)
    route.nodes.push(node)
    route.fittings += arms.at(node).fittings_added(arrival.arm() | onward)
  }

  route
}
