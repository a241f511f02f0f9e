// The stream from one station to the next, and whether two stations are close enough together.
import ./interpolation { blend }
import ./profile { Hydraulics, Point, Waterway }
import ./section_flow { SectionFlow }

// One flow at one place, which may be between two sections. Its distance increases upstream.
pub data Station { distance: F64, water: SectionFlow, is_surveyed: Bool }

// Friction takes next to nothing over this length, in feet or meters. Stations crowd together where
// the critical depth leaps, and each of those reaches would otherwise take thousands of steps.
const shortest_step = 0.001

// The depth here, when the water has this depth at a station below.
pub fn Station.depth_from(self, lower: Station, depth: F64) -> F64 {
  if lower.distance == @distance { return depth }
  start = Point { distance: lower.distance, depth }
  profile.trace_to(Reach { lower, upper: self }, start, @distance, shortest_step).depth
}

// The stream between two stations, taken to change evenly from one into the other. That's only like
// the ground there if they're close together, and a level is only ever read at a station.
pub data Reach { lower: read Station, upper: read Station }

fn Reach.share(self, distance: F64) -> F64 {
  (distance - @lower.distance) / (@upper.distance - @lower.distance)
}

pub fn Reach.halfway(self) -> F64 { (@lower.distance + @upper.distance) / 2.0 }

fn Reach.blend(self, distance: F64, lower: F64, upper: F64) -> F64 {
  blend(lower, upper, @share(distance))
}

// A reach is close enough if it would put the water no farther off than this, in feet or meters.
// Its middle is then a station too, which leaves about a quarter of that.
const absolute_tolerance = 1e-4
const relative_tolerance = 3e-4

// Each depth that's compared is this many times the one below.
const depth_ratio = 1.03

// How many reaches in a row are taken to have the same error in their friction, since halving makes
// neighbors that are alike. It's an allowance, not a derived number. More would add stations.
const reaches_in_a_row = 100.0

// By Manning's formula, the friction slope falls as about this power of the depth (10/3 in a wide
// channel). So water settles at its normal depth over about the depth divided by this many slopes.
const friction_exponent = 3.0

// Whether the reach has the energy and the friction of this station within it, at every level from
// the critical one to well above the ground.
pub fn Reach.is_close_to(self, station: Station) -> Bool {
  (water, distance) = (station.water, station.distance)
  highest = 2.0 * max(water.ground.peak - water.ground.bottom, water.critical_depth)
  var depth = water.critical_depth
  while depth < highest {
    level = water.ground.bottom + depth
    own_depth = max(level - @bed(distance), @critical_depth(distance))
    (own, real) = (@hydraulics(distance, own_depth), water.hydraulics(depth))
    energy_error = @bed(distance) + own_depth + own.velocity_head - (level + real.velocity_head)

    // Wrong friction adds up over many such reaches, until the water is at another normal depth.
    settling = depth / (friction_exponent * real.friction_slope)
    run = min(reaches_in_a_row * (@upper.distance - @lower.distance), settling)
    error = energy_error.abs() + run * (own.friction_slope - real.friction_slope).abs()
    if error > absolute_tolerance + relative_tolerance * depth { return false }
    depth *= depth_ratio
  }

  true
}

Reach is Waterway {
  fn bed(self, distance: F64) -> F64 {
    @blend(distance, @lower.water.ground.bottom, @upper.water.ground.bottom)
  }

  fn critical_depth(self, distance: F64) -> F64 {
    @blend(distance, @lower.water.critical_depth, @upper.water.critical_depth)
  }

  // Blending the velocity heads, and not the areas, keeps the energy from falling as depth rises.
  // Each end is taken as far above its own critical depth, so that neither seems to choke the flow.
  fn hydraulics(self, distance: F64, depth: F64) -> Hydraulics {
    above = depth - @critical_depth(distance)
    lower = @lower.water.hydraulics(@lower.water.critical_depth + above)
    upper = @upper.water.hydraulics(@upper.water.critical_depth + above)
    conveyance_per_flow =
      @blend(distance, 1.0 / lower.friction_slope.sqrt(), 1.0 / upper.friction_slope.sqrt())
    Hydraulics {
      velocity_head: @blend(distance, lower.velocity_head, upper.velocity_head),
      friction_slope: conveyance_per_flow.powi(-2),
    }
  }
}
