// Plans a site from start to finish.
import ./grid { Grid }
import ./grow
import ./improve
import ./parts { Parts }
import ./site { Point, Site }

// A point that can't be reached has no length.
pub data Cable { point: Point, length: Int? }

pub data Layout {
  parts: Parts,
  cables: List<Cable>,  // One for each of the site's points, in order.
  saved: Int,           // The new tray that replacing branches saved.
}

pub fn Layout.new_length(self) -> Int { @parts.straights.sum(straight => straight.length()) }

pub fn Layout.reaches_every_point(self) -> Bool { @cables.all(cable => cable.length is not none) }

pub fn plan(site: Site, grid: Grid) -> Layout {
  grown = grow.grow(site, grid)
  network = improve.improve(site, grid, grown)
  Layout {
    parts: Parts.of(network, site.trays),
    cables: site.points.map(point => Cable { point, length: network.cable_length(point.spot) }),
    saved: grown.new_length - network.new_length,
  }
}
