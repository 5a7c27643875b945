// Plans a site from start to finish.
import ./cables
import ./geometry { Rect, Spot, distance }
import ./grid { Grid }
import ./grow
import ./improve
import ./network { Network, route_length }
import ./parts { Parts }
import ./rules {
  Centimeter, is_clear, is_existing, is_straight, is_way, lies_in, meet_only_at_ends, times_listed,
}
import ./site { ForbiddenArea, Point, Site }

// The length of a point's cable, or why it has none.
pub type CableStatus = pulled(Int) | out_of_reach | waiting_for_stock

pub data Cable { point: Point, status: CableStatus }

pub fn Cable.length(self) -> Int? {
  // The claims on cables rest on this: each has either its length or a reason for having none.
  claim (result is none) == (@status is :out_of_reach | :waiting_for_stock)
  claim if result is some(length) { @status == :pulled(length) }

  if @status is :pulled(length) { length } else { none }
}

// `whole` is the network of all the points, if this one is for only some.
fn status_at(spot: Spot, network: Network, whole: read Network?) -> CableStatus {
  if network.cable_length(spot) is some(length) { return :pulled(length) }
  if whole?.find(spot) is none { :out_of_reach } else { :waiting_for_stock }
}

pub type Layout {
  pub readonly parts: Parts,
  pub readonly cables: List<Cable>,  // One for each of the site's points, in order.
  pub readonly saved: Int,           // The new tray that replacing branches saved.
  pub readonly network: Network,     // What the parts and the cables are measured on.
  pub readonly site: ProofOnly<Site>,
}
  // The parts and the cables come from one network, which starts at the panel.
  claim @network.panel() == @site.panel

  // Each piece runs east to west or north to south.
  claim every stop in @network.stops[1..] { is_straight(@network.piece(stop)) }

  // Pieces meet only at their ends, so the tray has no route that the tree doesn't have.
  claim every later in 1..@network.stops.size {
    every at in 1..later {
      meet_only_at_ends(@network.piece(@network.stops[at]), @network.piece(@network.stops[later]))
    }
  }

  // The lists give just the network's tray, as straight runs.
  claim every run in @parts.straights + @parts.reused { is_straight(run) }
  claim every tray: Centimeter {
    times_listed(tray, @parts.straights) == @network.times_laid(tray, is_new: true)
      and times_listed(tray, @parts.reused) == @network.times_laid(tray, is_new: false)
  }

  // Shared tray is counted once.
  claim every tray: Centimeter {
    times_listed(tray, @parts.straights) + times_listed(tray, @parts.reused) <= 1
  }

  claim @parts.straights.sum(straight => straight.length())
    == @network.stops.sum(stop => if stop.is_new { stop.length } else { 0 })

  // Just the points on the network get a cable, and each is counted in full.
  claim every cable in @cables {
    (cable.length() is not none) == @network.reaches(cable.point.spot)
  }

  claim every cable in @cables {
    every at, stop in @network.stops {
      if stop.spot == cable.point.spot {
        cable.length() is some(length) and length == route_length(@network.stops, at)
      }
    }
  }

  // No cable is too short to reach the panel.
  claim every cable in @cables {
    if cable.length() is some(length) { length >= distance(@site.panel, cable.point.spot) }
  }

  // New tray stays on the floor, and isn't laid where there's tray already.
  claim every tray: Centimeter {
    if times_listed(tray, @parts.straights) > 0 {
      is_clear(@site, tray) and not is_existing(@site, tray)
    }
  }

  // Tray that's said to be reused is there.
  claim every tray: Centimeter {
    if times_listed(tray, @parts.reused) > 0 { is_existing(@site, tray) }
  }

  // No spot on any new tray is in a forbidden area, or on its edge.
  claim every straight in @parts.straights {
    every area in @site.forbidden {
      every spot: Spot { not (lies_in(spot, straight) and lies_in(spot, area.rect)) }
    }
  }

  // No point is left out of the list of cables.
  claim @cables.map(cable => cable.point) == @site.points

pub fn Layout.new_length(self) -> Int { @parts.straights.sum(straight => straight.length()) }

pub fn Layout.has_any(self, status: CableStatus) -> Bool {
  @cables.any(cable => cable.status == status)
}

// This takes no account of the stock. ration.stet does.
pub fn plan(site: Site, grid: Grid) -> Layout {
  proved require grid.fits(site)
  claim identical(result.site, site)

  // Each point that tray can reach gets a cable.
  claim every cable in result.cables {
    every way: List<Spot> {
      if is_way(site, way, site.panel, cable.point.spot) { cable.length() is not none }
    }
  }

  // The saving is measured on that network too.
  claim result.saved == grow.grow(site, grid).new_length - result.network.new_length
  claim result.saved >= 0

  grown = grow.grow(site, grid)
  network = improve.improve(site, grid, grown)
  Layout.of(site, grid, network, saved: grown.new_length - network.new_length)
}

// Takes the layout of some of the site's points, and connects each other point that needs no more
// tray. The rest wait for stock, if `whole`, the layout of all the points, reaches them.
pub fn connect_others(site: Site, grid: Grid, partial: Layout, whole: Layout) -> Layout {
  proved require grid.fits(site)
  claim identical(result.site, site)
  claim result.parts.straights == partial.parts.straights
  claim result.parts.fittings == partial.parts.fittings

  // No point loses its cable.
  claim every stop in partial.network.stops { result.network.reaches(stop.spot) }

  network = cables.pull_others(site, grid, partial.network)
  layout = Layout.of(site, grid, network, partial.saved, whole.network)
  if layout.parts.straights != partial.parts.straights
      or layout.parts.fittings != partial.parts.fittings {
    panic("connecting the other points changed the parts")
  }

  layout
}

fn Layout.of(
  site: Site,
  grid: Grid,
  take network: Network,
  saved: Int,
  whole: read Network? = none,
) -> Layout {
  proved require grid.fits(site) and cables.is_laid_on(network, site, grid)

  proof cables.pieces_do_not_cross(network, site, grid)
  proof cables.tray_is_allowed(network, site, grid)
  parts = Parts.of(network, site.trays)

  // This comes before the check below, so that the proof can't lean on it.
  prove every straight in parts.straights {
    every area in site.forbidden { rules.are_apart(straight, area.rect) }
  } by {
    rules.apart_by_centimeters(straight, area.rect)
  }

  // Even in a build that hasn't been proved, a mistake in the grid can't put tray in a fuel store.
  if not keeps_out(parts.straights, site.forbidden) { panic("new tray enters a forbidden area") }
  Layout {
    parts,
    cables: site.points.map(point => Cable {
      point,
      status: status_at(point.spot, network, whole),
    }),
    saved,
    network,
    site: proof_only(site),
  }
}

fn keeps_out(straights: [Rect], areas: [ForbiddenArea]) -> Bool {
  straights.all(straight => not areas.any(area => area.rect.touches(straight)))
}
