// An outline cut up for computing, and how much water it holds and carries at each depth.
import ./outline { Outline }
import ./units { Units }

pub type Ground {
  pub readonly bottom: F64,  // What depths are measured from. In a ditch, it's below the bed.
  pub readonly brim: F64,    // The elevation of the lower end. Above an end, a wall is assumed.
  pub readonly peak: F64,    // The elevation of the highest point.
  zones: List<Zone>,
  units: Units,
}

// The channel and each side's flood plain carry water separately. Taken as one, shallow water on a
// field would seem to slow the whole stream.
data Zone { roughness: F64, strips: List<Strip>, ledges: List<Ledge> = [] }

// A height at which the water reaches more ground, and the most that its zone carries up to there.
data Ledge { height: F64, conveyance: F64 }

// A straight piece of ground, with the heights of its ends above the bottom.
data Strip { width: F64, low: F64, high: F64 }

// The water in a section. `energy_factor` corrects the velocity head for the zones' unequal speeds.
pub data Wetted { area: F64, conveyance: F64, energy_factor: F64 }

pub fn Ground.new(outline: Outline, units: Units) -> Ground {
  (points, bottom) = (outline.points(), outline.bottom())
  (left, right) = (points[0], points[points.size - 1])
  var zones: List<Zone> = [
    Zone { roughness: outline.plain_roughness, strips: [] },
    Zone { roughness: outline.roughness, strips: [] },
    Zone { roughness: outline.plain_roughness, strips: [] },
  ]

  for (offset, top) in [left, right] {
    wall = Strip { width: 0.0, low: top - bottom, high: F64.infinity() }
    zones[zone_at(outline, offset)].strips.push(wall)
  }

  for i in 1..points.size {
    (from, to) = (points[i - 1], points[i])
    zones[zone_at(outline, (from.0 + to.0) / 2.0)].strips.push(Strip(from, to, bottom))
  }

  for edit zone in zones { zone.ledges = zone.find_ledges(units) }

  peak = points.map(point => point.1).max() else panic("there are points")
  Ground { bottom, brim: min(left.1, right.1), peak, zones, units }
}

// Upright ground at a bank is the channel's.
fn zone_at(outline: Outline, offset: F64) -> Int {
  if offset < outline.channel[0].0 { 0 } else if offset <= outline.right[0].0 { 1 } else { 2 }
}

fn Strip.new(from: (F64, F64), to: (F64, F64), bottom: F64) -> Strip {
  Strip { width: to.0 - from.0, low: min(from.1, to.1) - bottom, high: max(from.1, to.1) - bottom }
}

pub fn Ground.wetted(self, depth: F64) -> Wetted {
  var area = 0.0, conveyance = 0.0, energy_flux = 0.0
  for zone in @zones {
    (zone_area, perimeter) = zone.area_and_perimeter(depth)
    if zone_area > 0.0 {
      zone_conveyance =
        max(@units.conveyance(zone_area, perimeter, zone.roughness), zone.most_carried_below(depth))
      area += zone_area
      conveyance += zone_conveyance
      energy_flux += zone_conveyance * (zone_conveyance / zone_area).powi(2)
    }
  }

  Wetted { area, conveyance, energy_factor: energy_flux / conveyance * (area / conveyance).powi(2) }
}

// As water spreads over a bar or a terrace, its perimeter grows faster than its area, and Manning's
// formula says that it carries less. Then one flow would have several depths. So a zone always
// carries at least what it did at any lower depth. The formula can only peak at a ledge.
fn Zone.most_carried_below(self, depth: F64) -> F64 {
  reached = @ledges.partition_point(ledge => ledge.height < depth)
  if reached == 0 { 0.0 } else { @ledges[reached - 1].conveyance }
}

fn Zone.find_ledges(self, units: Units) -> List<Ledge> {
  var ledges = List<Ledge>(), most = 0.0
  for height in @strips.map(strip => strip.low).sorted_by(low => low) {
    (area, perimeter) = @area_and_perimeter(height)
    if area > 0.0 {
      most = max(most, units.conveyance(area, perimeter, @roughness))
    }

    ledges.push(Ledge { height, conveyance: most })
  }

  ledges
}

fn Zone.area_and_perimeter(self, depth: F64) -> (F64, F64) {
  var area = 0.0, perimeter = 0.0
  for strip in @strips {
    if depth <= strip.low { continue }
    rise = min(depth, strip.high) - strip.low
    width = if depth < strip.high {
      strip.width * rise / (strip.high - strip.low)
    } else {
      strip.width
    }

    area += width * (depth - strip.low - rise / 2.0)
    perimeter += (width * width + rise * rise).sqrt()
  }

  (area, perimeter)
}
