// One flow in one cross-section: its energy at each depth, and its critical and normal depths.
import ./ground { Ground }
import ./outline { Outline }
import ./profile { Hydraulics }
import ./roots
import ./units { Units }

pub type SectionFlow {
  pub readonly ground: Ground,
  pub readonly critical_depth: F64,  // Where the flow has the least energy.
  dips: List<Dip>,
  flow: F64,
  units: Units,
}

// A depth at which the flow has less energy than at any greater one. A plain channel has only its
// critical depth, and each flood plain can add another.
data Dip { depth: F64, energy: F64 }

pub fn SectionFlow.new(outline: Outline, flow: F64, units: Units) -> SectionFlow {
  var water = SectionFlow {
    ground: Ground(outline, units),
    critical_depth: 0.0,
    dips: [],
    flow,
    units,
  }

  water.dips = water.find_dips()
  water.critical_depth = water.dips[water.dips.size - 1].depth
  water
}

// The energy is held level below each dip, so that it never falls as the depth rises. Otherwise a
// profile near the top of the banks would leap up and down between depths of equal energy.
pub fn SectionFlow.hydraulics(self, depth: F64) -> Hydraulics {
  var hydraulics = @plain_hydraulics(depth)
  for dip in @dips {
    if depth < dip.depth {
      hydraulics.velocity_head = min(hydraulics.velocity_head, dip.energy - depth)
    }
  }

  hydraulics
}

// The depth of uniform flow on this slope.
pub fn SectionFlow.normal_depth(self, slope: F64) -> F64 {
  needed = @flow / slope.sqrt()
  roots.solve_rising(@critical_depth, 0.0, F64.infinity(), depth => {
    @ground.wetted(depth).conveyance - needed
  })
}

fn SectionFlow.plain_hydraulics(self, depth: F64) -> Hydraulics {
  wetted = @ground.wetted(depth)
  Hydraulics {
    velocity_head: wetted.energy_factor * @units.velocity_head(@flow / wetted.area),
    friction_slope: (@flow / wetted.conveyance).powi(2),
  }
}

fn SectionFlow.energy(self, depth: F64) -> F64 { depth + @plain_hydraulics(depth).velocity_head }

// Each sample is this share of the depth of the one above.
const sample_ratio = 0.995

// Samples the depths from the top down, so each dip is shallower and has less energy than the last.
fn SectionFlow.find_dips(self) -> List<Dip> {
  // The critical depth is below the energy at any depth, and the ground has no turns above its
  // peak.
  var depth = 2.0 * max(@ground.peak - @ground.bottom, @energy(@dip_near(1.0, 0.0, F64.infinity())))
  var least = @energy(depth), was_falling = true, dips = List<Dip>()

  // Once the mean speed alone takes more energy than the least so far, no dip is left to find.
  while was_falling or @units.velocity_head(@flow / @ground.wetted(depth).area) < least {
    next = depth * sample_ratio
    energy = @energy(next)
    is_falling = energy < least
    if is_falling {
      least = energy
    } else if was_falling {
      bottom = @dip_near(depth, next, depth / sample_ratio)
      least = min(least, @energy(bottom))
      dips.push(Dip { depth: bottom, energy: least })
    }

    was_falling = is_falling
    depth = next
  }

  dips
}

fn SectionFlow.dip_near(self, guess: F64, lowest: F64, highest: F64) -> F64 {
  roots.solve_rising(guess, lowest, highest, depth => {
    @energy(depth * 1.00001) - @energy(depth * 0.99999)
  })
}
