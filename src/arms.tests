import ./geometry { Spot }
import ./model { Tray, Unit, units_at }
import ./shape { directions_in }
import ./site

const middle = Spot { x: 0, y: 0 }

fn units_of(shape: Shape) -> List<Unit> {
  directions_in(shape).map(direction => units_at(middle)[Int(direction)])
}

fn runs_of(shape: Shape) -> List<Rect> { units_of(shape).map(((a, b)) => Rect.between(a, b)) }

test "any arms add the fittings that the model says, to any tray" {
  grid = Grid.new(site.parse("floor -1 -1 1 1\npanel 0 0"))
  existing = u8(each(0..16))
  laid = u8(each(0..16)) & ~existing
  var arms = Arms.existing_only(grid, runs_of(existing))
  for run in runs_of(laid) { arms.lay(grid, run) }
  tray = Tray { existing: Set.of(units_of(existing)), laid: Set.of(units_of(laid)) }
  for added in 0..16 {
    expect arms.at(grid.node_at(middle)).fittings_added(u8(added))
      == tray.fittings_added(units_of(u8(added)))
  }
}
