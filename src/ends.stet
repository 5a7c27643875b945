// Chooses among the routes that a search has found, by their ends.
import ./arms { Arms }
import ./cost { Cost }
import ./grid { Grid, Node }
import ./labels { Arrival }
import ./shape { Shape }

// Where a route ends, and how it gets there.
pub data End { node: Node, new_length: Int, arrival: Arrival }

// This leaves out the fittings at the end itself.
pub fn End.cost(self) -> Cost {
  Cost { new_length: @new_length, fittings: @arrival.fittings, cable: @arrival.cable }
}

// What some routes cost together, with the fittings where they end.
pub fn cost_of(ends: [End], arms: Arms) -> Cost {
  var total = Cost {}
  for at, end in ends {
    var earlier: Shape = 0
    for other in ends[..at] {
      if other.node == end.node { earlier |= other.arrival.arm() }
    }

    joint = arms.at(end.node)
    total = total.plus(end.cost())
    total.fittings += joint.fittings_added(earlier | end.arrival.arm())
      - joint.fittings_added(earlier)
  }

  total
}

pub fn cheapest(ends: [End], grid: Grid, arms: Arms) -> End {
  claim ends.has(result)

  ends.min_by(end => (cost_of([end], arms), end.tie_rank(grid))) else panic("there's a route")
}

// Any of the routes that cost the same would do, but another order would change people's layouts.
// The end that's farthest south and then west wins, then the longest last step, and then the one
// from the south, west, east or north, in that order. ends.tests has a test for each of the three.
fn End.tie_rank(self, grid: Grid) -> (Node, Int, Node) {
  back = @arrival.back else return (@node, 0, @node)
  step = grid.step(@node, back) else panic("the route came that way")
  (@node, -step.length, step.to)
}
