import ./barrel { Regime }
import ./beds { Beds }
import ./fixtures { box_pipe, round_pipe, trench_from }
import ./gravel { Percent }
import ./inlet { Inlet }
import ./pipe { Pipe, Trench }
import ./quantities { Dimension, Elevation }
import ./ranges { ThreeTo25, ZeroTo100, OneTo8 }

const lane = Road { elevation: 103, overflow_length: 20, weir_coefficient: 1.5 }

fn crossing_of(pipe: Pipe, count: Count, inlet_invert: Elevation) -> Crossing {
  Crossing { conduit: Conduit.bare(pipe, trench_from(inlet_invert)), count, road: lane, units: :si }
}

test "the inlet controls a steep, smooth pipe with a free outlet" {
  passage = crossing_of(round_pipe(1), 1, 100.6).pass(2.0, 100.3)
  intensity = 1.811 * 2.0 / 0.785398
  expect passage.headwater.control == :inlet
  expect passage.headwater.level.is_near(100.6 + 0.0398 * intensity.powi(2) + 0.67 - 0.01, 1e-4)
  expect passage.through_pipes == 2.0 and passage.over_road == 0.0
}

test "the outlet takes control if that pipe is rough, or drowned" {
  expect crossing_of(round_pipe(1, 0.03), 1, 100.6).pass(2.0, 100.3).headwater.control == :outlet
  expect crossing_of(round_pipe(1), 1, 100.6).pass(2.0, 102.0).headwater.control == :outlet
}

test "the inlet controls a steep pipe at a low flow too" {
  expect crossing_of(round_pipe(1), 1, 100.6).pass(0.05, 100.1).headwater.control == :inlet
}

test "a sunk pipe's inlet goes by the opening above its gravel, and by the gravel's slope" {
  // That's a half circle, which is 1 high.
  conduit = Conduit.sunk(round_pipe(2), 50, 0.03, 30.0, Beds { inlet: 101.0, outlet: 99.2 })
  passage = Crossing { conduit, count: 1, road: lane, units: :si }.pass(4.0, 99.0)
  intensity = 1.811 * 4.0 / 1.570796
  expect passage.headwater.inlet.is_near(101.0 + 0.0398 * intensity.powi(2) + 0.67 - 0.03, 1e-5)
}

test "a tie goes to the inlet" { expect Headwater(5.0, 5.0).control == :inlet }

test "three pipes carry three times the flow at the same level" {
  one = crossing_of(round_pipe(1), 1, 100.1).pass(1.0, 100.5)
  three = crossing_of(round_pipe(1), 3, 100.1).pass(3.0, 100.5)
  expect three.headwater == one.headwater and three.profile == one.profile
}

test "a flood divides between a full pipe and the road as it does by hand" {
  // At a level of 103.25, the road takes 1.5 × 20 × 0.25^1.5 = 3.75. The pipe has 1.25 of head.
  losses = 1.5 + 2.0 * 9.80665 * 0.024 * 0.024 * 30.0 / 0.25.pow(4.0 / 3.0)
  through = 0.785398 * (2.0 * 9.80665 * 1.25 / losses).sqrt()
  passage = crossing_of(round_pipe(1, 0.024), 1, 100.1).pass(through + 3.75, 102.0)
  expect passage.headwater.level.is_near(103.25, 1e-5)
  expect passage.through_pipes.is_near(through, 1e-4) and passage.over_road.is_near(3.75, 1e-4)
}

test "no water is lost, and the pipes and the road share one level" (
  is_box: Bool,
  size: ThreeTo25,
  count: OneTo8,
  steepness: ZeroTo100,
  flood: ZeroTo100,
  drowning: ZeroTo100,
) {
  rise = Elevation.units(size * 100_000)
  pipe = if is_box { box_pipe(1, rise) } else { round_pipe(rise, 0.02) }
  crossing = crossing_of(pipe, count, Elevation.units(99_800_000 + steepness * 10_000))
  (flow, tailwater) = (0.01 + F64(flood * flood) / 100.0, 99.0 + F64(drowning) / 20.0)
  passage = crossing.pass(flow, tailwater)
  level = passage.headwater.level

  expect passage.through_pipes > 0.0 and passage.over_road >= 0.0 and level >= tailwater
  expect (passage.through_pipes + passage.over_road).is_near(flow, 1e-12 * flow)
  expect lane.overflow(level - 1e-3, tailwater, :si) <= passage.over_road
  expect lane.overflow(level + 1e-3, tailwater, :si) >= passage.over_road

  // A larger flood never stands lower, unless it's a trickle and the outlet governs a pipe that has
  // turned steep. The room for that is just over the deepest dip that these crossings have.
  larger = crossing.pass(flow * 1.05, tailwater)
  if passage.headwater.control is :outlet and larger.profile.regime is :supercritical | :jump {
    room = if flow < 0.2 { 0.0037 } else { 1e-4 }
    expect larger.headwater.level >= max(passage.headwater.inlet, level - room)
  } else {
    expect larger.headwater.level >= level - 1e-4
  }
}

// Friction is then counted at the critical depth, where a larger trickle has less of it.
test "as a pipe turns steep, its outlet level sinks a little before the inlet takes over" {
  (crossing, tailwater, regime) = each(
    (crossing_of(round_pipe(1.9, 0.02), 1, 100.35), 99.0, Regime.supercritical),
    (crossing_of(round_pipe(1.1, 0.02), 2, 100.39), 100.15, Regime.jump),
  )
  (smaller, larger) = (crossing.pass(0.02, tailwater), crossing.pass(0.021, tailwater))
  expect smaller.headwater.control == :outlet and larger.profile.regime == regime
  expect smaller.headwater.level - 2e-4 < larger.headwater.level < smaller.headwater.level
  expect crossing.pass(0.05, tailwater).headwater.control == :inlet
}

test "the deepest of those dips is under 0.0037, and the one at the largest flow under 0.0003" {
  (crossing, flow, tailwater, dip) = each(
    (crossing_of(round_pipe(2.1, 0.02), 8, 100.54), 0.01, 99.0, 0.00369),
    (crossing_of(round_pipe(2.5, 0.02), 8, 100.36), 0.17, 100.05, 0.00028),
  )
  (smaller, larger) = (crossing.pass(flow, tailwater), crossing.pass(flow * 1.05, tailwater))
  expect (smaller.headwater.level - larger.headwater.level).is_near(dip, 1e-5)
}

test "a larger flood stands higher where the backwater dies out, or nearly, by the inlet" {
  (crossing, flow, tailwater) = each(
    (crossing_of(round_pipe(0.5, 0.02), 7, 100.36), 0.5, 100.5),
    (crossing_of(round_pipe(1.3, 0.02), 6, 100.66), 6.77, 101.25),
    (crossing_of(round_pipe(0.3, 0.02), 3, 100.41), 0.02, 100.4),
    (crossing_of(round_pipe(0.3, 0.02), 2, 100.56), 0.01, 100.65),
  )
  expect crossing.pass(flow * 1.05, tailwater).headwater.level
    > crossing.pass(flow, tailwater).headwater.level
}

// Any of these may meet on one site.
data Odd {
  is_box: Bool,
  is_rough: Bool,
  is_long: Bool,
  is_form_2: Bool,
  is_mitered: Bool,
  is_in_feet: Bool,
  slope: ZeroTo100,
  tailwater: ZeroTo100,
  sunk: Percent?,
}

fn Odd.crossing(self) -> Crossing {
  var pipe = if @is_box { box_pipe(2, 1) } else { round_pipe(1) }
  if @is_rough { pipe.roughness = 0.035 }
  if @is_form_2 {
    pipe.inlet = Inlet { ..pipe.inlet, form: 2, k: 0.495, m: 0.667 }
  }

  pipe.inlet.mitered = @is_mitered
  length = if @is_long { 300 } else { 10 }
  inlet_invert = Elevation.units(100_000_000 + length * (@slope * @slope * 10 - 1000))
  trench = Trench { ..trench_from(inlet_invert), length: Dimension.units(length * 1_000_000) }
  beds = Beds { inlet: F64(inlet_invert), outlet: 100.0 }
  Crossing {
    conduit: match @sunk {
      none => Conduit.bare(pipe, trench)
      some(percent) => Conduit.sunk(pipe, percent, 0.05, F64(length), beds)
    },
    count: 1,
    road: Road { ..lane, elevation: max(inlet_invert, 100) + 1.1 },
    units: if @is_in_feet { :us } else { :si },
  }
}

test "the road's own level is the pipes' headwater, as a flood rises over it" (odd: Odd) {
  crossing = odd.crossing()
  tailwater = 99.5 + F64(odd.tailwater) / 40.0
  for step in 0..16 {
    passage = crossing.pass(0.5 * 1.35.powi(step), tailwater)
    level = passage.headwater.level
    expect crossing.road.overflow(level - 1e-3, tailwater, crossing.units) <= passage.over_road
    expect crossing.road.overflow(level + 1e-3, tailwater, crossing.units) >= passage.over_road
  }

  expect crossing.pass(100.0, tailwater).over_road > 0.0
}

test "while a long, rough box fills, it carries its most and the road sets the level" {
  // On a fall of 4.032 in 300, that's Manning's flow just below where the roof starts to drag.
  most = 1.96 * (1.96 / 3.96).pow(2.0 / 3.0) / 0.035 * 0.01344.sqrt()
  pipe = Pipe { ..box_pipe(2, 1), roughness: 0.035 }
  crossing = Crossing {
    conduit: Conduit.bare(pipe, Trench { ..trench_from(104.032), length: 300 }),
    count: 1,
    road: Road { ..lane, elevation: 105.132 },
    units: :si,
  }

  flow = each(7.4468725439326215, 10.0, 13.5, 18.0)
  passage = crossing.pass(flow, 99.5)
  expect passage.through_pipes.is_near(most, 1e-6) and passage.headwater.control == :outlet
  expect passage.headwater.level.is_near(105.132 + ((flow - most) / 30.0).pow(2.0 / 3.0), 1e-6)
}
