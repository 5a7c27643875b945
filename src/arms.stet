// The directions in which tray, existing or new, leaves each of the grid's nodes. A search needs
// them to tell what fittings a route would add.
import ./geometry { Direction, Rect }
import ./grid { Grid, Node }
import ./network { Network }
import ./parts { fittings_for }
import ./site { Site }

// Some of a node's four arms, with a bit for each direction.
pub type Shape = u8 where it < 16

pub fn arm(direction: Direction) -> Shape { u8(1) << Int(direction) }

fn directions_in(shape: Shape) -> List<Direction> {
  Direction.all.filter(direction => (shape & arm(direction)) != 0)
}

// How many fittings the parts list has at a node, by its existing arms and then by all its arms.
const listed_fittings: List<u8> = List.filled_by(16 * 16, at => {
  (existing, all) = (u8(at / 16), u8(at % 16))
  new_arms = directions_in(all & ~existing)
  if new_arms.is_empty() { 0 } else { u8(fittings_for(new_arms, directions_in(existing)).size) }
})

// The tray at one node.
pub type Joint { existing: Shape = 0, all: Shape = 0 }

pub fn Joint.is_bare(self) -> Bool { @all == 0 }

// How much longer the list of fittings gets if the joint also has these arms. Turning a new elbow
// into a tee adds nothing to it.
pub fn Joint.fittings_added(self, arms: Shape) -> Int {
  row = 16 * Int(@existing)
  Int(listed_fittings[row + (@all | arms)]) - listed_fittings[row + @all]
}

pub type Arms { by_node: List<Joint> }

// Each run is straight, with its ends on the grid.
pub fn Arms.new(grid: Grid, existing: [Rect]) -> Arms {
  var arms = Arms { by_node: List.filled(grid.node_count(), Joint {}) }
  for run in existing {
    each_arm(grid, run, (node, shape) => { arms.by_node[node].existing |= shape })
    arms.lay(grid, run)
  }

  arms
}

pub fn Arms.of(site: Site, grid: Grid, network: Network) -> Arms {
  var arms = Arms.new(grid, site.trays)
  for piece in network.new_pieces(network.stops) { arms.lay(grid, piece) }
  arms
}

pub fn Arms.lay(edit self, grid: Grid, run: Rect) {
  each_arm(grid, run, (node, shape) => { @by_node[node].all |= shape })
}

pub fn Arms.take_up(edit self, grid: Grid, run: Rect) {
  each_arm(grid, run, (node, shape) => { @by_node[node].all &= ~shape })
}

fn each_arm(grid: Grid, run: Rect, visit: fn(Node, Shape)) {
  (onward, back) = match run.axis() {
    :horizontal => (Direction.east, Direction.west)
    :vertical => (Direction.north, Direction.south)
  }

  stride = onward.dx + onward.dy * grid.xs.size
  for node in grid.node_at(run.start())..grid.node_at(run.end()) by stride {
    visit(node, arm(onward))
    visit(node + stride, arm(back))
  }
}

pub fn Arms.at(self, node: Node) -> Joint { @by_node[node] }
