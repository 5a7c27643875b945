// A network seen as branches. A branch runs between two forks, where a fork is the panel, a point
// or a junction. Stops are named by their positions in the network's list, and so is the piece of
// tray from each stop to its parent.
import ./geometry { Spot }
import ./network { Network }
import ./site { Site }

pub type Branches {
  neighbors: List<List<Size>>,
  is_equipment: List<Bool>,  // The panel or a point, which has to stay on the network.
}

pub fn Branches.of(network: Network, site: Site) -> Branches {
  var neighbors = List.filled(network.stops.size, List<Size>())
  for at in 1..network.stops.size {
    parent = network.stops[at].parent
    neighbors[at].push(parent)
    neighbors[parent].push(at)
  }

  var is_equipment = List.filled(network.stops.size, false)
  is_equipment[0] = true
  for point in site.points {
    if network.find(point.spot) is some(at) { is_equipment[at] = true }
  }

  Branches { neighbors, is_equipment }
}

fn Branches.is_fork(self, stop: Size) -> Bool { @is_equipment[stop] or @neighbors[stop].size != 2 }

pub fn Branches.forks(self, network: Network) -> List<Spot> {
  var spots = List<Spot>()
  for at, stop in network.stops {
    if @is_fork(at) { spots.push(stop.spot) }
  }

  spots
}

type Branch { pieces: List<Size>, far_end: Size }

fn Branches.follow(self, fork: Size, neighbor: Size) -> Branch {
  var pieces = List<Size>(), behind = fork, here = neighbor
  loop {
    pieces.push(max(behind, here))  // A parent comes before its children.
    if @is_fork(here) { return Branch { pieces, far_end: here } }
    ahead = @neighbors[here].first_where(stop => stop != behind) else panic("a stop has two sides")
    (behind, here) = (here, ahead)
  }
}

// Branches that meet at a fork, and whose removal leaves the network in three sides.
pub data Cut {
  pieces: List<Size>,
  ends: [Size; 3],  // A stop on each side.
}

// A tee goes with all three of its branches, so that it can move. Any other fork stays, and loses
// two branches at a time.
pub fn Branches.cuts_at(self, fork: Size) -> List<Cut> {
  if not @is_fork(fork) { return [] }
  branches = @neighbors[fork].map(neighbor => @follow(fork, neighbor))
  if branches is [a, b, c] and not @is_equipment[fork] {
    return [Cut { pieces: a.pieces + b.pieces + c.pieces, ends: [a.far_end, b.far_end, c.far_end] }]
  }

  var cuts = List<Cut>()
  for at, first in branches {
    for second in branches[at + 1..] {
      cuts.push(Cut {
        pieces: first.pieces + second.pieces,
        ends: [first.far_end, second.far_end, fork],
      })
    }
  }

  cuts
}

pub fn Cut.new_length(self, network: Network) -> Int {
  @pieces.sum(piece => network.stops[piece].new_length())
}

// The stops on each side, in ascending order, with the smallest side first.
pub fn Cut.sides(self, network: Network) -> List<List<Size>> {
  // Each stop's top is the farthest that it can still get toward the panel.
  var tops = List.filled(network.stops.size, Size(0))
  for piece in @pieces { tops[piece] = piece }
  for at, stop in network.stops {
    if tops[at] != at { tops[at] = tops[stop.parent] }
  }

  var sides = List<List<Size>>()
  for end in @ends {
    var side = List<Size>()
    for at, top in tops {
      if top == tops[end] { side.push(at) }
    }

    sides.push(side)
  }

  sides.sort_by(side => side.size)
  sides
}
