// Turns a choice of new tray into a network, by pulling a cable to each point.
import ./geometry { Direction }
import ./grid { Grid, Node }
import ./network { Network }
import ./site { Site }

// The pieces of the grid on which new tray may be laid. They may overlap, or form loops.
pub type Proposal { pieces: Set<(Node, Node)> = Set() }

pub fn Proposal.new() -> Proposal { Proposal {} }

pub fn Proposal.add(edit self, a: Node, b: Node) { _ = @pieces.add((min(a, b), max(a, b))) }

pub fn Proposal.add_route(edit self, nodes: [Node]) {
  for at in 1..nodes.size { @add(nodes[at - 1], nodes[at]) }
}

fn Proposal.has(self, a: Node, b: Node) -> Bool { @pieces.has((min(a, b), max(a, b))) }

// Gives each point the shortest cable that the proposed and existing trays allow. The network has
// only the tray that those cables use.
pub fn pull(site: Site, grid: Grid, proposal: Proposal) -> Network {
  claim result.panel() == site.panel

  arrivals = shortest_routes(grid, grid.node_at(site.panel), proposal)
  var network = Network.new(site.panel)
  for point in site.points {
    node = grid.node_at(point.spot)
    if arrivals.has(node) { add_cable(edit network, grid, arrivals, node) }
  }

  network
}

// The last step of a route from the panel.
type Arrival { from: Node, to: Node, is_new: Bool, cable: Int }

fn is_shorter(a: Arrival, b: Arrival) -> Bool { a.cable < b.cable }

fn shortest_routes(grid: Grid, panel: Node, proposal: Proposal) -> Map<Node, Arrival> {
  var arrivals = Map<Node, Arrival>(), queue = Heap<Arrival>()
  queue.push(Arrival { from: panel, to: panel, is_new: false, cable: 0 }, is_shorter)
  while queue.pop(is_shorter) is some(arrival) {
    here = arrival.to
    if arrivals.has(here) { continue }
    arrivals[here] = arrival
    for direction in Direction.all {
      step = grid.step(here, direction) else continue
      if step.to == arrival.from or (step.is_new and not proposal.has(here, step.to)) { continue }
      cable = arrival.cable + step.length
      queue.push(Arrival { from: here, to: step.to, is_new: step.is_new, cable }, is_shorter)
    }
  }

  arrivals
}

// Follows a route back until it meets the network, and adds that part of it.
fn add_cable(edit network: Network, grid: Grid, arrivals: Map<Node, Arrival>, end: Node) {
  claim (old network).stops.is_prefix_of(network.stops)

  var missing = List<Arrival>(), node = end
  while network.find(grid.spot(node)) is none {
    arrival = arrivals.get(node) else panic("every route leads back to the panel")
    missing.push(arrival)
    node = arrival.from
  }

  var stop = network.find(grid.spot(node)) else panic("the loop ended on the network")
  for arrival in reverse missing {
    stop = network.extend(stop, grid.spot(arrival.to), arrival.is_new)
  }
}
