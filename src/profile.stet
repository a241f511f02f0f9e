// Traces a steady water surface by the standard step method, in a stream or in a pipe.
// Distances increase upstream.
import ./roots

// What a flow is like at one place and depth.
pub data Hydraulics { velocity_head: F64, friction_slope: F64 }

// A length of stream or pipe that carries one flow.
pub trait Waterway {
  bed(self, distance: F64) -> F64
  critical_depth(self, distance: F64) -> F64
  hydraulics(self, distance: F64, depth: F64) -> Hydraulics
}

// A point of a profile, with the energy that friction took between it and the profile's start.
pub data Point { distance: F64, depth: F64, friction_loss: F64 = 0.0 }
  where not (friction_loss < 0.0)

// A step is accepted when two half steps agree with it this closely, in feet or meters.
const absolute_tolerance = 1e-5
const relative_tolerance = 5e-5

// An abrupt step also needs the losses by its two ends' friction to agree this closely.
const abrupt_tolerance = 1e-3

// A step this small, as a share of the whole way, is accepted regardless. That crosses a ledge in
// the profile, where no step is small enough to agree with its halves.
const smallest_step = 1e-4

// Continues a profile as far as `to`. Slow (subcritical) water is controlled from below, so it's
// traced upstream, and fast (supercritical) water is traced downstream. Where the energy doesn't
// allow that kind of flow, the depth is exactly the critical one. A step that's shorter than
// `shortest` is accepted regardless too.
pub fn trace_to<W: Waterway>(waterway: W, start: Point, to: F64, shortest: F64 = 0.0) -> Point {
  var point = start, done = 0.0, share = 1.0
  while done < 1.0 {
    share = min(share, 1.0 - done)
    end = if done + share < 1.0 {
      start.distance + (done + share) * (to - start.distance)
    } else {
      to
    }

    reached = checked_step(waterway, point, end, :mean) else settled_step(waterway, point, end)
    if reached is not none or share <= smallest_step or (end - point.distance).abs() < shortest {
      point = reached else step(waterway, point, end, :far_end)
      done += share
      share *= 2.0
    } else {
      share /= 4.0
    }
  }

  point
}

// Where a step takes its friction slope from. The mean of its ends is the more accurate, but makes
// a long step swing about the normal depth. The far end alone settles there.
type Friction = mean | far_end

// Returns none if the step is too long to be accurate.
fn checked_step<W: Waterway>(waterway: W, from: Point, to: F64, friction: Friction) -> Point? {
  middle = step(waterway, from, (from.distance + to) / 2.0, friction)
  halves = step(waterway, middle, to, friction)
  agrees = step(waterway, from, to, friction).agrees_with(halves)
  if agrees and not is_too_abrupt(waterway, from, halves) { halves } else { none }
}

// A step and its halves can agree and both be far off, if the friction changes severalfold along
// it, or if it runs into the critical depth, where it ends however long it is. The true loss lies
// between those of its two ends.
fn is_too_abrupt<W: Waterway>(waterway: W, from: Point, to: Point) -> Bool {
  near = waterway.hydraulics(from.distance, from.depth).friction_slope
  far = waterway.hydraulics(to.distance, to.depth).friction_slope
  is_abrupt = max(near, far) > 4.0 * min(near, far)
    or (is_critical(waterway, to) and not is_critical(waterway, from))
  is_abrupt and ((to.distance - from.distance) * (far - near)).abs() > abrupt_tolerance
}

fn is_critical<W: Waterway>(waterway: W, point: Point) -> Bool {
  point.depth == waterway.critical_depth(point.distance)
}

// A step by the far end's friction is only accurate if the near end's would lose as much.
fn settled_step<W: Waterway>(waterway: W, from: Point, to: F64) -> Point? {
  reached = try checked_step(waterway, from, to, :far_end)
  near_slope = waterway.hydraulics(from.distance, from.depth).friction_slope
  near_loss = (to - from.distance).abs() * near_slope
  if is_close(reached.friction_loss - from.friction_loss, near_loss) { reached } else { none }
}

fn Point.agrees_with(self, other: Point) -> Bool {
  is_close(@depth, other.depth) and is_close(@friction_loss, other.friction_loss)
}

fn is_close(a: F64, b: F64) -> Bool { a.is_near(b, absolute_tolerance + relative_tolerance * a) }

// Finds the depth at `to` for which the energy upstream is the energy downstream plus friction.
fn step<W: Waterway>(waterway: W, from: Point, to: F64, friction: Friction) -> Point {
  run = to - from.distance
  if run == 0.0 { return from }

  known = waterway.hydraulics(from.distance, from.depth)
  energy = waterway.bed(from.distance) - waterway.bed(to) + from.depth + known.velocity_head
  critical = waterway.critical_depth(to)
  (lowest, highest) = if run > 0.0 { (critical, F64.infinity()) } else { (0.0, critical) }
  depth = roots.solve_rising(from.depth, lowest, highest, trial => {
    there = waterway.hydraulics(to, trial)
    excess = trial + there.velocity_head - energy - run * friction.slope(known, there)

    // Fast water has less energy the deeper it is.
    if run > 0.0 { excess } else { -excess }
  })

  loss = run.abs() * friction.slope(known, waterway.hydraulics(to, depth))
  Point { distance: to, depth, friction_loss: from.friction_loss + loss }
}

// The mean is the slope that goes with the mean of the two ends' conveyances.
fn Friction.slope(self, near: Hydraulics, far: Hydraulics) -> F64 {
  match self {
    :mean => (2.0 / (1.0 / near.friction_slope.sqrt() + 1.0 / far.friction_slope.sqrt())).powi(2)
    :far_end => far.friction_slope
  }
}
