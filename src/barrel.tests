import math { pi }
import ./beds { Beds }
import ./fixtures { box_pipe, round_pipe, trench_from }
import ./quantities { Elevation }

const gravity = 9.80665

// A box that's 2 wide and 2 high, carrying 4. Its critical depth is 0.742.
fn box_from(inlet_invert: Elevation) -> Barrel {
  Barrel(Conduit.bare(box_pipe(2, 2), trench_from(inlet_invert)), 4.0, :si)
}

fn box_head(depth: F64) -> F64 { (2.0 / depth).powi(2) / (2.0 * gravity) }

// The direct step method for that box: how far downstream the depth goes from one to the other.
fn run_between(from: F64, to: F64, slope: F64) -> F64 {
  var run = 0.0
  change = (to - from) / 10_000.0
  for i in 0..10_000 {
    depth = from + (F64(i) + 0.5) * change
    friction = (0.012 * 2.0 / depth).powi(2) / (depth / (1.0 + depth)).pow(4.0 / 3.0)
    run += change * (1.0 - 2.0 * box_head(depth) / depth) / (slope - friction)
  }

  run
}

test "a full pipe loses what the full-flow formula says" {
  barrel = Barrel(Conduit.bare(round_pipe(1, 0.024), trench_from(100.1)), 2.0, :si)
  speed = 2.0 / (pi / 4.0)
  friction = 2.0 * gravity * 0.024 * 0.024 * 30.0 / 0.25.pow(4.0 / 3.0)
  expected = 101.5 + (1.0 + 0.5 + friction) * speed * speed / (2.0 * gravity)
  expect barrel.outlet_control_level(101.5).is_near(expected, 1e-6)

  water = barrel.profile(101.5)
  expect water.regime == :full
  expect water.outlet().speed.is_near(speed, 1e-9) and water.outlet().depth == 1.0
}

test "a level pipe draws down to a free outlet" {
  barrel = box_from(100)
  water = barrel.profile(each(90.0, 100.5))
  at_inlet = water.samples[0].depth
  expect water.regime == :subcritical
  expect water.outlet().depth.is_near((4.0 / gravity).cbrt(), 1e-9)
  expect run_between(at_inlet, water.outlet().depth, 0.0).is_near(30.0, 0.1)
  expect barrel.outlet_control_level(90.0)
    .is_near(100.0 + at_inlet + 1.4 * box_head(at_inlet), 1e-3)
}

test "a steep pipe runs fast from its inlet" {
  water = box_from(101.5).profile(100.2)
  expect water.regime == :supercritical
  expect water.samples[0].depth.is_near((4.0 / gravity).cbrt(), 1e-9)
  expect run_between(water.samples[0].depth, water.outlet().depth, 0.05).is_near(30.0, 0.1)
}

test "a steep box runs fast even when its entrance is choked" {
  water = Barrel(Conduit.bare(box_pipe(1, 1), trench_from(103)), 4.0, :si).profile(99.0)
  expect water.regime == :supercritical
  expect water.samples[0].depth == 1.0 and water.outlet().speed > 6.0
}

test "a jump stands where its two sides are conjugate depths" {
  tailwater = each(1.5, 1.8, 1.95)
  water = box_from(101.5).profile(100.0 + tailwater)
  expect water.regime == :jump

  at = water.samples.find_min_by(sample => sample.depth) else panic("there are samples")
  (before, after) = (water.samples[at], water.samples[at + 1])
  froude_squared = 2.0 * box_head(before.depth) / before.depth
  expect before.from_inlet == after.from_inlet
  expect after.depth.is_near(before.depth / 2.0 * ((1.0 + 8.0 * froude_squared).sqrt() - 1.0), 1e-4)
  expect run_between(water.samples[0].depth, before.depth, 0.05).is_near(before.from_inlet, 0.1)
  expect run_between(after.depth, tailwater, 0.05).is_near(30.0 - after.from_inlet, 0.1)
}

test "water drops from a perched outlet, and not at all from a drowned one" {
  expect box_from(100).profile(99.5).drop.is_near(0.5 + (4.0 / gravity).cbrt(), 1e-9)
  expect box_from(100).profile(100.8 + F64(each(0..20)) / 7.0).drop == 0.0
}

test "a rough pipe fills toward its inlet" {
  water = Barrel(Conduit.bare(round_pipe(1, 0.024), trench_from(100)), 1.5, :si).profile(99.0)
  expect water.regime == :partly_full
  expect water.samples[0].depth == 1.0 and water.outlet().depth < 0.8
}

test "more flow needs more head, with no leap as a pipe fills or turns steep" {
  (pipe, tailwater) = (each(box_pipe(1, 1), round_pipe(1)), each(99.0, 100.95, 101.2))
  trench = trench_from(each(99.9, 100.12, 100.3))
  var previous = Barrel(Conduit.bare(pipe, trench), 0.1, :si).outlet_control_level(tailwater)
  for i in 11..400 {
    level = Barrel(Conduit.bare(pipe, trench), F64(i) / 100.0, :si).outlet_control_level(tailwater)
    expect previous - 1e-4 <= level < previous + 0.03
    previous = level
  }
}

// A plain model of the backwater in a round pipe, which shares nothing with the solver. It walks
// upstream in tiny steps of energy, and looks each depth up in a table. Where the backwater has
// died out, it takes the critical depth. The wall's n is 0.02, and that of any gravel is 0.04.
fn plain_outlet_level(
  diameter: F64,
  slope: F64,
  flow: F64,
  tailwater: F64,
  sunk: F64 = 0.0,
) -> F64 {
  buried = (1.0 - 2.0 * sunk).acos()
  gravel_area = diameter * diameter / 4.0 * (buried - buried.sin() * buried.cos())
  gravel = diameter * buried.sin()
  var rows = List<(F64, F64, F64)>()  // Energy, velocity head and friction slope, by depth.
  for i in 1..=10_000 {
    depth = diameter * (1.0 - sunk) * F64(i) / 10_000.0
    half_angle = (1.0 - 2.0 * (1.0 - (1.0 - sunk) * F64(10_000 - i) / 10_000.0)).acos()
    area =
      diameter * diameter / 4.0 * (half_angle - half_angle.sin() * half_angle.cos()) - gravel_area
    wall = diameter * (half_angle - buried)
    n = ((wall * 0.02.pow(1.5) + gravel * 0.04.pow(1.5)) / (wall + gravel)).pow(2.0 / 3.0)
    head = (flow / area).powi(2) / (2.0 * gravity)
    friction = (n * flow / area).powi(2) / (area / (wall + gravel)).pow(4.0 / 3.0)
    rows.push((depth + head, head, friction))
  }

  slow = rows[(rows.find_min_by(row => row.0) else panic("there are rows"))..]
  start = slow.first_where(row => row.0 - row.1 >= tailwater) else slow[slow.size - 1]
  var energy = max(tailwater, slow[0].0 - slow[0].1) + start.1, head = start.1
  for _ in 0..3000 {
    row = slow[min(slow.partition_point(row => row.0 < energy), slow.size - 1)]
    energy += (row.2 - slope) * 0.01
    head = row.1
  }

  100.0 + slope * 30.0 + energy + 0.5 * head
}

test "a round pipe's outlet control matches a plain model" {
  (inlet_invert, flow) = (Elevation(each(99.9, 100, 100.15, 100.3, 101)), each(0.2, 1.0, 2.0, 3.5))
  (trench, tailwater) = (trench_from(inlet_invert), each(-1.0, 0.7, 1.1, 1.3, 2.0))
  expected = plain_outlet_level(1.2, trench.slope(), flow, tailwater)
  level = Barrel(Conduit.bare(round_pipe(1.2, 0.02), trench), flow, :si)
    .outlet_control_level(100.0 + tailwater)
  expect level.is_near(expected, 0.002)
}

test "a sunk round pipe's outlet control matches that model too" {
  (inlet_bed, flow) = (each(99.9, 100.3, 101.5), each(0.2, 1.0, 2.0))
  (percent, tailwater) = (each(10, 50), each(-1.0, 0.5, 2.0))
  beds = Beds { inlet: inlet_bed, outlet: 100.0 }
  barrel = Barrel(Conduit.sunk(round_pipe(1.2, 0.02), percent, 0.04, 30.0, beds), flow, :si)
  expected =
    plain_outlet_level(1.2, (inlet_bed - 100.0) / 30.0, flow, tailwater, F64(percent) / 100.0)
  expect barrel.outlet_control_level(100.0 + tailwater).is_near(expected, 0.002)
}

test "a sunk box runs at the normal depth of its gravel and walls together, above the gravel" {
  // At a depth of 0.5, the water wets 2 of gravel and 1 of wall.
  roughness = ((2.0 * 0.04.pow(1.5) + 0.012.pow(1.5)) / 3.0).pow(2.0 / 3.0)
  flow = (1.0 / 3.0).pow(2.0 / 3.0) * 0.01.sqrt() / roughness
  conduit = Conduit.sunk(box_pipe(2, 2), 30, 0.04, 30.0, Beds { inlet: 100.3, outlet: 100.0 })
  water = Barrel(conduit, flow, :si).profile(100.5)
  expect water.samples.all(
    sample => sample.depth.is_near(0.5, 1e-6) and sample.speed.is_near(flow, 1e-6)
  )
  expect water.samples[0].level.is_near(100.8, 1e-6) and water.drop == 0.0
}

// A step that's too long can't hide its error in a trace that's made a meter at a time.
test "wherever a backwater dies out, it loses as much in one trace as in many short ones" {
  (pipe, flow) = (round_pipe(Elevation(each(0.3, 1.2)), 0.02), each(0.002, 0.007, 0.03))
  trench = trench_from(each(100.4, 100.8))
  barrel = Barrel(Conduit.bare(pipe, trench), flow, :si)
  for i in 20..=40 {
    start = barrel.slow_start(100.0 + trench.slope() * F64(i))
    var point = start
    for meter in 1..=30 { point = profile.trace_to(barrel, point, F64(meter)) }
    expect profile.trace_to(barrel, start, 30.0).friction_loss.is_near(point.friction_loss, 0.001)
  }
}
