// Dijkstra's search for the routes that need the least new tray, and then the fewest bends. Its
// caller drives it, and so decides where it starts, how far it spreads and when it stops.
import ./geometry { Direction }
import ./grid { Grid, Node }

// A node, with the axis along which a route passes it. Changing the axis is a bend.
pub type State = Int

pub fn states_of(node: Node) -> [State; 2] { [2 * node, 2 * node + 1] }
pub fn node_of(state: State) -> Node { state / 2 }
fn turned(state: State) -> State { state ^ 1 }

fn directions_of(state: State) -> [Direction; 2] {
  if state % 2 == 0 { [:east, :west] } else { [:north, :south] }
}

pub data Cost { new_length: Int = 0, bends: Int = 0 }

pub fn Cost.plus(self, other: Cost) -> Cost {
  Cost { new_length: @new_length + other.new_length, bends: @bends + other.bends }
}

fn Cost.is_below(self, other: Cost) -> Bool {
  @new_length < other.new_length or (@new_length == other.new_length and @bends < other.bends)
}

const unreached = Cost { new_length: Int.max_value() }

pub data Visit { state: State, cost: Cost }

fn is_cheaper(a: Visit, b: Visit) -> Bool { a.cost.is_below(b.cost) }

pub type Search {
  costs: List<Cost>,
  previous: List<State>,      // A state at which the search starts is its own.
  reached: List<State> = [],  // So that `clear` needn't go over the whole grid.
  queue: Heap<Visit> = Heap(),
}

pub fn Search.new(grid: Grid) -> Search {
  state_count = 2 * grid.node_count()
  Search { costs: List.filled(state_count, unreached), previous: List.filled(state_count, 0) }
}

pub fn Search.clear(edit self) {
  for state in @reached { @costs[state] = unreached }
  @reached.clear()
  @queue.clear()
}

// Lets routes start at a node for nothing. This may be called in the middle of a search.
pub fn Search.start_at(edit self, node: Node) {
  for state in states_of(node) { @start_with(Visit { state, cost: Cost {} }) }
}

// Lets routes start at a state that has already cost something to reach.
pub fn Search.start_with(edit self, visit: Visit) { @offer(visit, visit.state) }

fn Search.offer(edit self, visit: Visit, previous: State) {
  known = @costs[visit.state]
  if not visit.cost.is_below(known) { return }
  if known == unreached { @reached.push(visit.state) }
  @costs[visit.state] = visit.cost
  @previous[visit.state] = previous
  @queue.push(visit, is_cheaper)
}

// Returns the cheapest state that's waiting for a visit.
pub fn Search.next_visit(edit self) -> Visit? {
  while @queue.pop(is_cheaper) is some(visit) {
    if visit.cost == @costs[visit.state] { return visit }
  }

  none
}

// Lets routes go on from a state that `next_visit` returned.
pub fn Search.spread(edit self, grid: Grid, visit: Visit) {
  @offer(
    Visit { state: turned(visit.state), cost: visit.cost.plus(Cost { bends: 1 }) },
    visit.state,
  )
  for direction in directions_of(visit.state) {
    step = grid.step(node_of(visit.state), direction) else continue
    cost = visit.cost.plus(Cost { new_length: if step.is_new { step.length } else { 0 } })
    @offer(Visit { state: states_of(step.to)[visit.state % 2], cost }, visit.state)
  }
}

// The cost of the best route so far.
pub fn Search.cost_of(self, state: State) -> Cost? {
  if @costs[state] == unreached { none } else { @costs[state] }
}

pub data Route { start: State, nodes: List<Node>, new_length: Int }

// The best route so far to a state that has been reached. Its nodes go from there back to its
// start.
pub fn Search.route_to(self, end: State) -> Route {
  var state = end, nodes: List<Node> = [node_of(end)]
  while @previous[state] != state {
    state = @previous[state]
    nodes.push(node_of(state))
  }

  nodes.dedup()
  Route { start: state, nodes, new_length: @costs[end].new_length }
}
