// Plans a site from start to finish.
import ./geometry { Rect, Spot }
import ./grid { Grid }
import ./grow
import ./improve
import ./parts { Parts }
import ./site { ForbiddenArea, Point, Site }

// A point that can't be reached has no length.
pub data Cable { point: Point, length: Int? }

pub data Layout {
  parts: Parts,
  cables: List<Cable>,  // One for each of the site's points, in order.
  saved: Int,           // The new tray that replacing branches saved.
}

pub fn Layout.new_length(self) -> Int { @parts.straights.sum(straight => straight.length()) }

pub fn Layout.reaches_every_point(self) -> Bool { @cables.all(cable => cable.length is not none) }

pub fn plan(site: Site, grid: Grid) -> Layout {
  // No spot on any new tray is in a forbidden area, or on its edge.
  claim every straight in result.parts.straights {
    every area in site.forbidden {
      every spot: Spot { not (lies_in(spot, straight) and lies_in(spot, area.rect)) }
    }
  }

  // No point is left out of the list of cables.
  claim result.cables.map(cable => cable.point) == site.points
  claim result.saved >= 0

  grown = grow.grow(site, grid)
  network = improve.improve(site, grid, grown)
  parts = Parts.of(network, site.trays)

  // This doesn't rely on the grid, so that a mistake there can't put tray in a fuel store.
  if not keeps_out(parts.straights, site.forbidden) { panic("new tray enters a forbidden area") }
  Layout {
    parts,
    cables: site.points.map(point => Cable { point, length: network.cable_length(point.spot) }),
    saved: grown.new_length - network.new_length,
  }
}

spec fn lies_in(spot: Spot, rect: Rect) -> Bool {
  rect.west <= spot.x <= rect.east and rect.south <= spot.y <= rect.north
}

fn keeps_out(straights: [Rect], areas: [ForbiddenArea]) -> Bool {
  straights.all(straight => not areas.any(area => area.rect.touches(straight)))
}
