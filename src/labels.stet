// What a search knows of the routes to one node.
import ./arms { Joint }
import ./cost { unreached }
import ./geometry { Axis, Direction }
import ./shape { Shape, arm }

// How a route gets to a node. It leaves out the fittings there, which depend on where it goes next.
pub data Arrival {
  back: Direction?,  // None where the route starts.
  fittings: u32,
  cable: Int,
}

pub fn Arrival.arm(self) -> Shape {
  if @back is some(direction) { arm(direction) } else { 0 }
}

// The arm settles a tie, so that the order in which routes are found doesn't matter.
fn Arrival.rank(self) -> (u32, Int, Shape) { (@fittings, @cable, @arm()) }

// The fittings and the cable, once the route has left the node by some arms.
pub fn Arrival.leaving(self, joint: Joint, onward: Shape) -> (Int, Int) {
  (@fittings + joint.fittings_added(@arm() | onward), @cable)
}

// The kinds of last step. Two routes with the same approach would need the same fittings at a node,
// whatever else joined them there, so a search keeps only the better one. Exact ties between
// approaches fall by this order, so changing it changes layouts.
pub type Approach = new_horizontal | new_vertical | no_new_tray

pub table approach_by(is_new: Bool, axis: Axis) -> Approach {
  true  | :horizontal => :new_horizontal
  true  | :vertical   => :new_vertical
  false | _           => :no_new_tray
}

pub data Label {
  new_length: Int = unreached,
  arrivals: [Arrival?; 3] = [none; 3],  // The best with that length, for each Approach in order.
  is_queued: Bool = false,
}

// Keeps an arrival if it's the best so far by its approach, and returns whether it is.
pub fn Label.keep_if_best(edit self, approach: Approach, arrival: Arrival) -> Bool {
  edit slot = @arrivals[Int(approach)]
  if slot is some(known) and known.rank() <= arrival.rank() { return false }
  slot = arrival
  true
}

pub spec fn Label.has(self, arrival: Arrival) -> Bool {
  any slot in @arrivals { slot == arrival }
}

// The best for a route that goes on by some arms.
pub fn Label.best_arrival(self, joint: Joint, onward: Shape) -> Arrival {
  claim @has(result)

  var best: Arrival? = none
  for slot in @arrivals {
    arrival = slot else continue
    if best is some(known) and known.leaving(joint, onward) < arrival.leaving(joint, onward) {
      continue
    }

    best = arrival
  }

  best else panic("the node has been reached")
}
