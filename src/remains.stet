// What's left of a network once a cut has been taken up. improve.stet explains the terms.
import ./arms { Arms }
import ./branches { Cut }
import ./grid { Grid, Node }
import ./network { Network }

pub type Side = smallest | middle | largest

pub table other_sides(side: Side) -> [Side; 2] {
  :smallest => [:middle, :largest]
  :middle   => [:largest, :smallest]
  :largest  => [:smallest, :middle]
}

// A stop at which a flood or a search from one side met another side.
pub data Contact { from: Side, to: Side, stop: Size, new_length: Int }

pub type Remains {
  pub readonly grid: read Grid,
  pub readonly arms: read Arms,
  network: read Network,
  sides: List<List<Size>>,  // The stops on each, in ascending order.
  lone_nodes: List<Node>,   // Those of the sides that are just one stop, and so may have no tray.
}

// The arms are without the cut's tray.
pub fn Remains.of(grid: Grid, arms: Arms, network: Network, cut: Cut) -> Remains {
  sides = cut.sides(network)
  lone_nodes = sides.filter_map(side => if side is [stop] {
    grid.node_at(network.stops[stop].spot)
  } else {
    none
  })

  Remains { grid, arms, network, sides, lone_nodes }
}

pub fn Remains.stops_on(self, side: Side) -> [Size] { @sides[Int(side)] }

pub fn Remains.node_of(self, stop: Size) -> Node { @grid.node_at(@network.stops[stop].spot) }

// Returns none unless a search from one side has met another at this node.
pub inline fn Remains.contact_at(self, node: Node, from: Side, new_length: Int) -> Contact? {
  // Most nodes have no tray, and this spares looking them up.
  if @arms.at(node).is_bare() and not @lone_nodes.has(node) { return none }
  stop = try @network.find(@grid.spot(node))
  to = try other_sides(from).first_where(side => {
    stops = @stops_on(side)
    stops.get(stops.partition_point(other => other < stop)) == stop
  })

  Contact { from, to, stop, new_length }
}

// The cable from the panel to a stop, if it's on the panel's side. The others' will be pulled
// again.
pub fn Remains.cable_to(self, side: Side, stop: Size) -> Int {
  if @stops_on(side)[0] == 0 { @network.stops[stop].cable } else { 0 }
}
