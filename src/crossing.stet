// One flow through the whole crossing: which end of the pipes controls it, and how it divides
// between the pipes and the road.
import ./barrel { Barrel, Profile }
import ./conduit { Conduit }
import ./pipe { Count }
import ./quantities { Flow }
import ./road { Road }
import ./roots
import ./units { Units }

pub data Crossing { conduit: Conduit, count: Count, road: Road, units: Units }

pub type Control = inlet | outlet

// The water behind the road: the level that each end of the pipes needs, and the one that governs.
pub type Headwater {
  pub readonly inlet: F64,
  pub readonly outlet: F64,
  pub readonly level: F64,
  pub readonly control: Control,
}
  // The higher level governs, and `control` names it.
  claim @level >= @inlet and @level >= @outlet
  claim @level == if @control is :inlet { @inlet } else { @outlet }

// A tie goes to the inlet.
fn Headwater.new(inlet: F64, outlet: F64) -> Headwater {
  claim result.inlet == inlet and result.outlet == outlet

  if inlet >= outlet {
    return Headwater { inlet, outlet, level: inlet, control: :inlet }
  }

  if outlet > inlet {
    return Headwater { inlet, outlet, level: outlet, control: :outlet }
  }

  panic("both levels are numbers")
}

// How one flow gets past the road. The profile is that of each pipe.
pub data Passage {
  flow: F64,
  through_pipes: F64,
  over_road: F64,
  tailwater: F64,
  headwater: Headwater,
  profile: Profile,
}

// When the road is so drowned that the pipes carry less than this share, they're given this much.
const least_share = 1e-9

// How much more than the flow would get past, if the pipes carried this much.
spec fn Crossing.surplus(self, flow: F64, through_pipes: F64, tailwater: F64) -> F64 {
  through_pipes
    + @road.overflow(@headwater(through_pipes, tailwater).level, tailwater, @units)
    - flow
}

pub fn Crossing.pass(self, flow: Flow, tailwater: F64) -> Passage {
  claim identical(result.flow, flow) and identical(result.tailwater, tailwater)

  // The levels and the profile are those of one of these pipes, carrying an equal part of the flow
  // that the pipes are said to carry, into this tailwater. The outlet's level only gives way to the
  // one at which the road takes all the rest.
  spec per_pipe = result.through_pipes / F64(@count)
  spec barrel = Barrel(@conduit, per_pipe, @units)
  claim result.headwater.inlet
    == @conduit.inlet_floor + @conduit.inlet.depth(@conduit.bore, @conduit.slope, per_pipe, @units)
  claim result.headwater.outlet == min(
    barrel.outlet_control_level(tailwater),
    @road.level_for(result.over_road, tailwater, @units),
  )
  claim identical(result.profile, barrel.profile(tailwater))

  // Water doesn't run uphill.
  claim result.headwater.level >= tailwater

  // No water is lost or invented, beyond a float's rounding.
  claim 0.0 < result.through_pipes <= flow and result.over_road >= 0.0
  claim (result.through_pipes + result.over_road - flow).abs() <= 1e-14 * flow

  // At the headwater that the pipes need, the road can take the rest of the flow. If they carried a
  // hair less, it couldn't.
  claim if result.over_road > 0.0 { @surplus(flow, result.through_pipes, tailwater) >= 0.0 }
  claim if result.through_pipes > flow * 1e-9 {
    any less: F64 {
      roots.is_just_below(less, result.through_pipes) and @surplus(flow, less, tailwater) < 0.0
    }
  }

  // The more the pipes carry, the higher the water stands, and the more crosses the road too. So
  // there's one share for which the two add up. If none crosses, it's exactly the whole flow.
  through_pipes = roots.solve_rising(flow, flow * least_share, flow, trial => {
    trial + @road.overflow(@headwater(trial, tailwater).level, tailwater, @units) - flow
  })

  // A pipe carries the most just before it fills. In a long, rough one, the outlet's level leaps at
  // that flow, as more and more of the pipe runs full. Within the leap, the road sets the level.
  over_road = flow - through_pipes
  needed = @headwater(through_pipes, tailwater)
  outlet = min(needed.outlet, @road.level_for(over_road, tailwater, @units))

  Passage {
    flow,
    through_pipes,
    over_road,
    tailwater,
    headwater: Headwater(needed.inlet, outlet),
    profile: @barrel(through_pipes).profile(tailwater),
  }
}

fn Crossing.headwater(self, through_pipes: F64, tailwater: F64) -> Headwater {
  inlet_level = @conduit.inlet_control_level(@share(through_pipes), @units)
  outlet_level = @barrel(through_pipes).outlet_control_level(tailwater)
  Headwater(inlet_level, outlet_level)
}

fn Crossing.barrel(self, through_pipes: F64) -> Barrel {
  Barrel(@conduit, @share(through_pipes), @units)
}

fn Crossing.share(self, through_pipes: F64) -> F64 { through_pipes / F64(@count) }
