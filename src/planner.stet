// Plans a site from start to finish.
import ./grid { Grid }
import ./grow
import ./parts { Parts }
import ./site { Point, Site }

// A point that can't be reached has no length.
pub data Cable { point: Point, length: Int? }

pub data Layout {
  parts: Parts,
  cables: List<Cable>,  // One for each of the site's points, in order.
}

pub fn Layout.new_length(self) -> Int { @parts.straights.sum(straight => straight.length()) }

pub fn Layout.reaches_every_point(self) -> Bool { @cables.all(cable => cable.length is not none) }

pub fn plan(site: Site, grid: Grid) -> Layout {
  network = grow.grow(site, grid)
  Layout {
    parts: Parts.of(network, site.trays),
    cables: site.points.map(point => Cable { point, length: network.cable_length(point.spot) }),
  }
}
