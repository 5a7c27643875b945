// Turns a choice of new tray into a network, by pulling a cable to each point.
part proofs/cables

import ./geometry { Direction, Rect, Spot }
import ./grid { Grid, Node, allowed_throughout, pieces_meet_at_ends, step_is_allowed }
import ./network { Network }
import ./rules {
  Centimeter, is_clear, is_existing, is_straight, lies_within, meet_only_at_ends, run_between,
}
import ./site { Site }

// The pieces of the grid on which new tray may be laid. They may overlap, or form loops.
pub type Proposal { pieces: Set<(Node, Node)> = Set() }

pub fn Proposal.new() -> Proposal { Proposal {} }

pub fn Proposal.add(edit self, a: Node, b: Node) {
  claim @has(a, b) and @includes(old self)

  _ = @pieces.add((min(a, b), max(a, b)))
}

pub fn Proposal.add_route(edit self, nodes: [Node]) {
  claim @includes(old self) and @has_route(nodes)

  for at in 1..nodes.size { @add(nodes[at - 1], nodes[at]) }
}

fn Proposal.has(self, a: Node, b: Node) -> Bool { @pieces.has((min(a, b), max(a, b))) }

pub spec fn Proposal.has_route(self, nodes: [Node]) -> Bool {
  every at in 1..nodes.size { @has(nodes[at - 1], nodes[at]) }
}

pub spec fn Proposal.includes(self, other: Proposal) -> Bool {
  every piece in other.pieces { @pieces.has(piece) }
}

// Whether there's existing or proposed tray in a direction.
spec fn Proposal.has_tray(self, grid: Grid, node: Node, direction: Direction) -> Bool {
  next = grid.neighbor(node, direction)
  match grid.passage(node, direction) {
    :blocked => false
    :existing_tray => true
    :open => any piece in @pieces { piece.0 == min(node, next) and piece.1 == max(node, next) }
  }
}

// No tray leads out of the region.
spec fn Proposal.stays_in(self, grid: Grid, region: [Node]) -> Bool {
  every node in region {
    every direction: Direction {
      if @has_tray(grid, node, direction) { is_in(grid.neighbor(node, direction), region) }
    }
  }
}

spec fn is_in(node: Int, region: [Node]) -> Bool {
  any other in region { other == node }
}

// Tray leads from one node to another if no region that it stays in has the first without the
// second.
pub spec fn Proposal.joins(self, grid: Grid, from: Int, to: Int) -> Bool {
  opaque

  every region: List<Node> {
    if is_in(from, region) and @stays_in(grid, region) { is_in(to, region) }
  }
}

// The network starts at the panel, and each of its pieces is one that the grid allows.
pub spec fn is_laid_on(network: Network, site: Site, grid: Grid) -> Bool {
  opaque

  network.panel() == site.panel and every at in 1..network.stops.size {
    grid.allows(site, network.piece(network.stops[at]), network.stops[at].is_new)
  }
}

// Gives each point the shortest cable that the proposed and existing trays allow. The network has
// only the tray that those cables use.
pub fn pull(site: Site, grid: Grid, proposal: Proposal) -> Network {
  proved require grid.fits(site)
  claim is_laid_on(result, site, grid)
  claim every point in site.points {
    if proposal.joins(grid, grid.node_for(site.panel), grid.node_for(point.spot)) {
      result.reaches(point.spot)
    }
  }

  pull_onto(Network.new(site.panel), site, grid, proposal)
}

// Takes a network for some of the site's points, and gives a cable to each other point that its new
// tray and the existing trays lead to.
pub fn pull_others(site: Site, grid: Grid, partial: Network) -> Network {
  proved require grid.fits(site)
  claim is_laid_on(result, site, grid)
  claim every stop in partial.stops { result.reaches(stop.spot) }

  // That network's grid had fewer lines, so it's copied a step at a time. Pulling its cables again
  // could send them another way of the same length.
  var network = Network.new(site.panel), proposal = Proposal.new()
  for stop in partial.stops {
    invariant is_laid_on(network, site, grid)

    var here = network.find(partial.stops[stop.parent].spot) else panic("a parent comes first")
    while direction_to(network.stops[here].spot, stop.spot) is some(direction) {
      node = grid.node_at(network.stops[here].spot)
      step = grid.step(node, direction) else panic("both grids allow the same tray")
      proof step_is_allowed(grid, site, node, direction)
      proposal.add(node, step.to)
      here = network.extend(here, grid.spot(step.to), step.is_new)
    }
  }

  pull_onto(network, site, grid, proposal)
}

// Returns none if the spots are the same.
fn direction_to(from: Spot, to: Spot) -> Direction? {
  Direction.all.first_where(direction => Rect.between(from, to).leaves(from, direction))
}

fn pull_onto(take network: Network, site: Site, grid: Grid, proposal: Proposal) -> Network {
  proved require grid.fits(site) and is_laid_on(network, site, grid)
  claim is_laid_on(result, site, grid) and (old network).stops.is_prefix_of(result.stops)
  claim every point in site.points {
    if proposal.joins(grid, grid.node_for(site.panel), grid.node_for(point.spot)) {
      result.reaches(point.spot)
    }
  }

  hops = shortest_routes(grid, grid.node_at(site.panel), proposal)
  prove is_in(grid.node_for(site.panel), hops.keys())
  for at, point in site.points {
    invariant every done in site.points[..at] {
      if is_in(grid.node_for(done.spot), hops.keys()) { network.reaches(done.spot) }
    }

    invariant is_laid_on(network, site, grid) and (old network).stops.is_prefix_of(network.stops)

    node = grid.node_at(point.spot)
    if hops.has(node) { add_cable(edit network, proof_only(site), grid, hops, node) }
  }

  network
}

// The last step of a route from the panel.
type Hop { from: Node, to: Node, is_new: Bool, cable: Int }

// It's a step on the grid, unless it's the first hop, which goes from the panel to the panel.
spec fn is_step(hop: Hop, grid: Grid) -> Bool {
  hop.from == hop.to or any direction: Direction {
    hop.to == grid.neighbor(hop.from, direction)
      and grid.passage(hop.from, direction) == if hop.is_new { :open } else { :existing_tray }
  }
}

fn is_shorter(a: Hop, b: Hop) -> Bool { a.cable < b.cable }

spec fn is_found(node: Int, hops: Map<Node, Hop>, queue: Heap<Hop>) -> Bool {
  is_in(node, hops.keys()) or any waiting in queue.items() { waiting.to == node }
}

fn shortest_routes(grid: Grid, panel: Node, proposal: Proposal) -> Map<Node, Hop> {
  claim result.has(panel) and proposal.stays_in(grid, result.keys())
  claim every node, hop in result { hop.to == node and is_step(hop, grid) }

  var hops = Map<Node, Hop>(), queue = Heap<Hop>()
  queue.push(Hop { from: panel, to: panel, is_new: false, cable: 0 }, is_shorter)
  while queue.pop(is_shorter) is some(hop) {
    invariant is_found(panel, hops, queue)
    invariant every node, _ in hops {
      every direction: Direction {
        if proposal.has_tray(grid, node, direction) {
          is_found(grid.neighbor(node, direction), hops, queue)
        }
      }
    }

    invariant every waiting in queue.items() {
      waiting.from == waiting.to or hops.has(waiting.from)
    }

    invariant every node, done in hops { done.to == node and is_step(done, grid) }
    invariant every waiting in queue.items() { is_step(waiting, grid) }

    here = hop.to
    if hops.has(here) { continue }
    hops[here] = hop
    spec queued = queue.items()
    for at, direction in Direction.all {
      invariant every waiting in queued { is_found(waiting.to, hops, queue) }
      invariant every done in Direction.all[..at] {
        if proposal.has_tray(grid, here, done) { is_found(grid.neighbor(here, done), hops, queue) }
      }

      invariant every waiting in queue.items() {
        waiting.from == waiting.to or hops.has(waiting.from)
      }

      invariant every waiting in queue.items() { is_step(waiting, grid) }

      step = grid.step(here, direction) else continue
      if step.to == hop.from or (step.is_new and not proposal.has(here, step.to)) { continue }
      cable = hop.cable + step.length
      queue.push(Hop { from: here, to: step.to, is_new: step.is_new, cable }, is_shorter)
    }
  }

  hops
}

// Follows a route back until it meets the network, and adds that part of it.
fn add_cable(
  edit network: Network,
  site: ProofOnly<Site>,
  grid: Grid,
  hops: Map<Node, Hop>,
  end: Node,
) {
  proved require grid.fits(site) and is_laid_on(network, site, grid)
  proved require every to, hop in hops { hop.to == to and is_step(hop, grid) }
  claim is_laid_on(network, site, grid)
  claim network.reaches(grid.spot_of(end))
  claim (old network).stops.is_prefix_of(network.stops)

  var missing = List<Hop>(), node = end
  while network.find(grid.spot(node)) is none {
    invariant end == if missing.is_empty() { node } else { missing[0].to }
    invariant every at, step in missing {
      is_step(step, grid)
        and step.from == if at + 1 < missing.size { missing[at + 1].to } else { node }
    }

    hop = hops.get(node) else panic("every route leads back to the panel")
    missing.push(hop)
    node = hop.from
  }

  var stop = network.find(grid.spot(node)) else panic("the loop ended on the network")
  for at, hop in reverse missing {
    invariant is_laid_on(network, site, grid) and (old network).stops.is_prefix_of(network.stops)
    invariant network.stops[stop].spot
      == grid.spot_of(if at < missing.size { missing[at].to } else { node })

    proof hop_is_allowed(hop, site, grid)
    stop = network.extend(stop, grid.spot(hop.to), hop.is_new)
  }
}
