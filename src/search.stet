// Dijkstra's search for the routes that need the least new tray, and then the fewest bends. Its
// caller drives it, and so decides where it starts, how far it spreads and when it stops.
import ./arms { Arms }
import ./geometry { Direction }
import ./grid { Grid, Node, Step }

// A node, with the axis along which a route passes it.
pub type State = Int

pub fn states_of(node: Node) -> [State; 2] { [2 * node, 2 * node + 1] }
pub fn node_of(state: State) -> Node { state / 2 }

fn turned(state: State) -> State {
  claim result == if state % 2 == 0 { state + 1 } else { state - 1 }

  state ^ 1
}

fn directions_of(state: State) -> [Direction; 2] {
  if state % 2 == 0 { [:east, :west] } else { [:north, :south] }
}

pub data Cost { new_length: Int = 0, bends: Int = 0 }

fn has_tray_along(arms: Arms, state: State) -> Bool {
  directions_of(state).any(direction => arms.has(node_of(state), direction))
}

// Setting off along an axis is a bend, unless tray already runs that way.
fn turn_into(arms: Arms, state: State) -> Cost {
  Cost { bends: Int(not has_tray_along(arms, state)) }
}

// Meeting tray from the side is a bend too, since it takes a fitting.
fn step_into(arms: Arms, state: State, step: Step) -> Cost {
  Cost {
    new_length: if step.is_new { step.length } else { 0 },
    bends: Int(has_tray_along(arms, turned(state)) and not has_tray_along(arms, state)),
  }
}

pub fn Cost.plus(self, other: Cost) -> Cost {
  Cost { new_length: @new_length + other.new_length, bends: @bends + other.bends }
}

fn Cost.is_below(self, other: Cost) -> Bool {
  @new_length < other.new_length or (@new_length == other.new_length and @bends < other.bends)
}

const unreached = Cost { new_length: Int.max_value() }

pub data Visit { state: State, cost: Cost }

fn is_cheaper(a: Visit, b: Visit) -> Bool { a.cost.is_below(b.cost) }

pub type Search {
  costs: List<Cost>,
  previous: List<State>,      // A state at which the search starts is its own.
  reached: List<State> = [],  // So that `clear` needn't go over the whole grid.
  queue: Heap<Visit> = Heap(),
}
  claim @previous.size == @costs.size
  claim every visit in @queue.items() { visit.cost != unreached }

pub spec fn Search.has_reached(self, state: Int) -> Bool {
  0 <= state < @costs.size and @costs[state] != unreached
}

// It has been reached, and `next_visit` won't return it unless a cheaper route is found.
pub spec fn Search.has_visited(self, state: Int) -> Bool {
  @has_reached(state)
    and every visit in @queue.items() { visit.state != state or visit.cost != @costs[state] }
}

// Every state that's one step or one bend away has been reached.
pub spec fn Search.has_spread(self, grid: Grid, state: Int) -> Bool {
  node = state / 2
  if state % 2 == 0 {
    @has_reached(state + 1)
      and @has_stepped(grid, node, :east, 0)
      and @has_stepped(grid, node, :west, 0)
  } else {
    @has_reached(state - 1)
      and @has_stepped(grid, node, :north, 1)
      and @has_stepped(grid, node, :south, 1)
  }
}

spec fn Search.has_stepped(self, grid: Grid, node: Int, direction: Direction, axis: Int) -> Bool {
  grid.passage(node, direction) is :blocked
    or @has_reached(2 * grid.neighbor(node, direction) + axis)
}

pub spec fn Search.starts_at(self, state: Int) -> Bool {
  @has_reached(state) and @previous[state] == state
}

// Each route so far is made of the grid's steps.
pub spec fn Search.keeps_to(self, grid: Grid) -> Bool {
  opaque

  every state, previous in @previous {
    if @has_reached(state) { @has_reached(previous) and is_move(grid, previous, state) }
  }
}

spec fn is_move(grid: Grid, from: Int, to: Int) -> Bool {
  from / 2 == to / 2 or grid.leads(from / 2, to / 2)
}

// Since then, it has forgotten no state and visited none.
pub spec fn Search.has_only_grown(self, before: Search) -> Bool {
  (every state: State {
    if before.has_reached(state) { @has_reached(state) }
  })
    and (every state: State {
      if @has_visited(state) { before.has_visited(state) }
    })
}

pub fn Search.new(grid: Grid) -> Search {
  claim every state: State { not result.has_reached(state) }
  claim result.keeps_to(grid)

  state_count = 2 * grid.node_count()
  Search { costs: List.filled(state_count, unreached), previous: List.filled(state_count, 0) }
}

pub fn Search.clear(edit self) {
  for state in @reached { @costs[state] = unreached }
  @reached.clear()
  @queue.clear()
}

// Lets routes start at a node. This may be called in the middle of a search. At a node with no
// tray, both axes count as a bend, since tray may be laid along one later and a cost can't go up.
pub fn Search.start_at(edit self, arms: Arms, node: Node) {
  claim @has_only_grown(old self) and @has_reached(2 * node)
  claim every state: State {
    if @starts_at(state) { (old self).starts_at(state) or state / 2 == node }
  }

  claim every grid: Grid {
    if (old self).keeps_to(grid) { @keeps_to(grid) }
  }

  for state in states_of(node) { @start_with(Visit { state, cost: turn_into(arms, state) }) }
}

// Lets routes start at a state that has already cost something to reach.
pub fn Search.start_with(edit self, visit: Visit) { @offer(visit, visit.state) }

fn Search.offer(edit self, visit: Visit, previous: State) {
  // Otherwise the state would still count as unreached.
  require visit.cost.new_length < unreached.new_length
  claim @has_only_grown(old self) and @has_reached(visit.state)
  claim every state: State {
    if @starts_at(state) {
      (old self).starts_at(state) or (state == previous and state == visit.state)
    }
  }

  claim every grid: Grid {
    is_on_route = previous == visit.state
      or ((old self).has_reached(previous) and is_move(grid, previous, visit.state))
    if (old self).keeps_to(grid) and is_on_route { @keeps_to(grid) }
  }

  known = @costs[visit.state]
  if not visit.cost.is_below(known) { return }
  if known == unreached { @reached.push(visit.state) }
  @costs[visit.state] = visit.cost
  @previous[visit.state] = previous
  @queue.push(visit, is_cheaper)
}

// Returns the cheapest state that's waiting for a visit.
pub fn Search.next_visit(edit self) -> Visit? {
  claim @costs == old @costs and @previous == old @previous
  claim if result is some(visit) {
    @has_reached(visit.state) and every state: State {
      if @has_visited(state) { (old self).has_visited(state) or state == visit.state }
    }
  } else {
    every state: State {
      if @has_reached(state) { (old self).has_visited(state) }
    }
  }

  while @queue.pop(is_cheaper) is some(visit) {
    invariant every state: State {
      if @has_visited(state) { (old self).has_visited(state) }
    }

    if visit.cost == @costs[visit.state] { return visit }
  }

  none
}

// Lets routes go on from a state that `next_visit` returned.
pub fn Search.spread(edit self, grid: Grid, arms: Arms, visit: Visit) {
  proved require @has_reached(visit.state)
  claim @has_only_grown(old self) and @has_spread(grid, visit.state)
  claim every state: State {
    if @starts_at(state) { (old self).starts_at(state) }
  }

  claim if (old self).keeps_to(grid) { @keeps_to(grid) }

  across = turned(visit.state)
  @offer(Visit { state: across, cost: visit.cost.plus(turn_into(arms, across)) }, visit.state)
  for at, direction in directions_of(visit.state) {
    invariant @has_only_grown(old self) and @has_reached(across)
    invariant every done in directions_of(visit.state)[..at] {
      @has_stepped(grid, visit.state / 2, done, visit.state % 2)
    }

    step = grid.step(node_of(visit.state), direction) else continue
    ahead = states_of(step.to)[visit.state % 2]
    @offer(Visit { state: ahead, cost: visit.cost.plus(step_into(arms, ahead, step)) }, visit.state)
  }
}

// The cost of the best route so far.
pub fn Search.cost_of(self, state: State) -> Cost? {
  if @costs[state] == unreached { none } else { @costs[state] }
}

pub data Route { start: State, nodes: List<Node>, new_length: Int }

pub fn Route.ends(self) -> [Node; 2] { [node_of(@start), @nodes[0]] }

// The best route so far to a state that has been reached. Its nodes go from there back to its
// start.
pub fn Search.route_to(self, end: State) -> Route {
  claim result.nodes.first() == node_of(end) and result.nodes.last() == node_of(result.start)
  claim every grid: Grid {
    if @keeps_to(grid) and @has_reached(end) {
      @starts_at(result.start) and grid.leads_back(result.nodes)
    }
  }

  var state = end, nodes: List<Node> = [node_of(end)]
  while @previous[state] != state {
    state = @previous[state]
    if nodes.last() != node_of(state) { nodes.push(node_of(state)) }
  }

  Route { start: state, nodes, new_length: @costs[end].new_length }
}
