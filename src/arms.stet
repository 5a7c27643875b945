// The directions in which tray, existing or new, leaves each of the grid's nodes. A search needs
// them to tell what fittings a route would add.
import ./geometry { Direction, Rect }
import ./grid { Grid, Node }
import ./network { Network }
import ./parts { fittings_for }
import ./shape { Shape, arm, shape_count }
import ./site { Site }

// How many fittings the parts list has at a node, indexed by its existing arms and then by all its
// arms. A search asks this at every step, where building `fittings_for`'s lists would be too slow,
// so every answer is worked out when the program is built.
const listed_fittings: List<[u8; shape_count]> = List.filled_by(shape_count, existing => {
  var counts: [u8; shape_count] = [0; shape_count]
  for all in 0..shape_count {
    new_arms = u8(all & ~existing)
    counts[all] = u8(fittings_for(new_arms, u8(existing)).size)
  }

  counts
})

// The tray at one node.
pub type Joint { existing: Shape = 0, all: Shape = 0 }

pub fn Joint.is_bare(self) -> Bool { @all == 0 }

// How much longer the list of fittings gets if the joint also has these arms. Turning a new elbow
// into a tee adds nothing to it.
pub fn Joint.fittings_added(self, arms: Shape) -> Int {
  Int(listed_fittings[@existing][@all | arms]) - listed_fittings[@existing][@all]
}

pub type Arms { by_node: List<Joint> }

// Each run is straight, with its ends on the grid.
pub fn Arms.existing_only(grid: Grid, existing: [Rect]) -> Arms {
  var arms = Arms { by_node: List.filled(grid.node_count(), Joint {}) }
  for run in existing {
    each_arm(grid, run, (node, shape) => { arms.by_node[node].existing |= shape })
    arms.lay(grid, run)
  }

  arms
}

pub fn Arms.with_new_tray(site: Site, grid: Grid, network: Network) -> Arms {
  var arms = Arms.existing_only(grid, site.trays)
  for piece in network.new_pieces(network.stops) { arms.lay(grid, piece) }
  arms
}

pub fn Arms.lay(edit self, grid: Grid, run: Rect) {
  each_arm(grid, run, (node, shape) => { @by_node[node].all |= shape })
}

pub fn Arms.take_up(edit self, grid: Grid, run: Rect) {
  each_arm(grid, run, (node, shape) => { @by_node[node].all &= ~shape })
}

fn each_arm(grid: Grid, run: Rect, visit: fn(Node, Shape)) {
  grid.each_piece(run, (from, direction, to) => {
    visit(from, arm(direction))
    visit(to, arm(direction.opposite()))
  })
}

pub fn Arms.at(self, node: Node) -> Joint { @by_node[node] }
