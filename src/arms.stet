// The directions in which tray, existing or new, leaves each of the grid's nodes. A search needs
// them to tell where a route would make a bend.
import ./geometry { Direction, Rect }
import ./grid { Grid, Node }
import ./network { Network }
import ./site { Site }

pub type Arms { by_node: List<[Bool; 4]> }

// Each run is straight, with its ends on the grid.
pub fn Arms.new(grid: Grid, runs: [Rect]) -> Arms {
  var arms = Arms { by_node: List.filled(grid.node_count(), [false; 4]) }
  for run in runs { arms.lay(grid, run) }
  arms
}

pub fn Arms.of(site: Site, grid: Grid, network: Network) -> Arms {
  Arms.new(grid, site.trays + network.new_pieces(network.stops))
}

pub fn Arms.lay(edit self, grid: Grid, run: Rect) { @set(grid, run, has_tray: true) }
pub fn Arms.take_up(edit self, grid: Grid, run: Rect) { @set(grid, run, has_tray: false) }

fn Arms.set(edit self, grid: Grid, run: Rect, has_tray: Bool) {
  (onward, back) = match run.axis() {
    :horizontal => (Direction.east, Direction.west)
    :vertical => (Direction.north, Direction.south)
  }

  stride = onward.dx + onward.dy * grid.xs.size
  for node in grid.node_at(run.start())..grid.node_at(run.end()) by stride {
    @by_node[node][Int(onward)] = has_tray
    @by_node[node + stride][Int(back)] = has_tray
  }
}

pub fn Arms.has(self, node: Node, direction: Direction) -> Bool { @by_node[node][Int(direction)] }
