// The water inside one pipe: the level that its outlet end backs up, and its profile.
import ./conduit { Conduit }
import ./profile { Hydraulics, Point, Waterway }
import ./roots
import ./units { Units }

// A pipe that's laid and carries a flow. A distance is measured upstream from its outlet.
pub type Barrel { conduit: Conduit, flow: F64, critical: F64, units: Units }

pub fn Barrel.new(conduit: Conduit, flow: F64, units: Units) -> Barrel {
  Barrel { conduit, flow, critical: conduit.bore.critical_depth(flow, units), units }
}

Barrel is Waterway {
  fn bed(self, distance: F64) -> F64 { @conduit.slope * distance }

  fn critical_depth(self, _distance: F64) -> F64 { @critical }

  fn hydraulics(self, _distance: F64, depth: F64) -> Hydraulics {
    wetted = @conduit.bore.wetted(depth)
    roughness = @conduit.roughness(wetted.perimeter)
    conveyance = @units.conveyance(wetted.area, wetted.perimeter, roughness)
    Hydraulics {
      velocity_head: @units.velocity_head(@flow / wetted.area),
      friction_slope: (@flow / conveyance).powi(2),
    }
  }
}

// The headwater's elevation under outlet control: the level at the outlet, plus what's lost at the
// exit (the whole velocity head), to friction and at the entrance.
//
// In a steep pipe the backwater may die out before the inlet. Friction is then counted at the
// critical depth, so this level sinks smoothly below the inlet's own as the pipe gets steeper.
pub fn Barrel.outlet_control_level(self, tailwater: F64) -> F64 {
  claim result.is_nan() or result >= tailwater

  outlet = @slow_start(tailwater)
  inlet = profile.trace_to(self, outlet, @conduit.length)
  entrance_loss = @conduit.inlet.entrance_loss * @velocity_head(inlet)
  losses = @velocity_head(outlet) + inlet.friction_loss + entrance_loss
  max(tailwater, @conduit.outlet_floor + @critical) + losses
}

// If the tailwater is too low to reach into the pipe, the water falls out at its critical depth.
fn Barrel.slow_start(self, tailwater: F64) -> Point {
  Point { distance: 0.0, depth: max(tailwater - @conduit.outlet_floor, @critical) }
}

fn Barrel.velocity_head(self, point: Point) -> F64 {
  claim not (result < 0.0)

  @units.velocity_head(@flow / @conduit.bore.wetted(point.depth).area)
}

pub table Regime | label: Str {
  subcritical    | "subcritical"
  supercritical  | "supercritical"
  jump           | "jump"
  partly_full    | "partly full"
  full           | "full"
}

// The water at one place in a pipe. Its depth is at most the bore's height.
pub data Sample { from_inlet: F64, level: F64, depth: F64, speed: F64 }

// The samples run from the inlet to the outlet, and include both sides of a hydraulic jump. Between
// two of them the depth only rises or only falls, so they include the extremes.
// `drop` is how far the water falls from the outlet to the tailwater.
pub data Profile { regime: Regime, samples: List<Sample>, drop: F64 } where samples.size > 0

pub fn Profile.outlet(self) -> Sample { @samples[@samples.size - 1] }

pub fn Profile.least_depth(self) -> F64 {
  @samples.map(sample => sample.depth).min() else panic("there are samples")
}

pub fn Profile.top_speed(self) -> F64 {
  @samples.map(sample => sample.speed).max() else panic("there are samples")
}

const intervals = 10

pub fn Barrel.profile(self, tailwater: F64) -> Profile {
  slow = @slow_points(tailwater)
  if slow[0].depth > @critical { return @profile_of(@slow_regime(slow), slow, tailwater) }

  // The backwater doesn't reach the inlet, so fast water runs down from there until it meets slow
  // water that pushes back harder.
  var points: List<Point> = [slow[0]]
  for i in 1..slow.size {
    fast = profile.trace_to(self, points[i - 1], slow[i].distance)
    if @holds_back(slow[i], fast) {
      points.extend(@jump_between(points[i - 1], slow[i]))
      points.extend(slow[i..])
      return @profile_of(:jump, points, tailwater)
    }

    points.push(fast)
  }

  @profile_of(:supercritical, points, tailwater)
}

// The backwater at even intervals, from the inlet to the outlet.
fn Barrel.slow_points(self, tailwater: F64) -> List<Point> {
  var points: List<Point> = [@slow_start(tailwater)]
  for i in 1..=intervals {
    distance = @conduit.length * (F64(i) / F64(intervals))
    points.push(profile.trace_to(self, points[i - 1], distance))
  }

  points.reversed()
}

fn Barrel.slow_regime(self, points: [Point]) -> Regime {
  full = points.count(point => @is_full(point))
  if full == 0 { :subcritical } else if full < points.size { :partly_full } else { :full }
}

fn Barrel.is_full(self, point: Point) -> Bool { point.depth >= @conduit.bore.height() }

fn Barrel.holds_back(self, slow: Point, fast: Point) -> Bool {
  slow.depth > @critical and @force(slow) > @force(fast)
}

// The specific force, of momentum and pressure together, which is the same on both sides of a jump.
fn Barrel.force(self, point: Point) -> F64 {
  wetted = @conduit.bore.wetted(point.depth)
  @flow * @flow / (@units.gravity * wetted.area) + wetted.moment
}

// The two sides of the jump that lies between fast water upstream and slow water downstream.
fn Barrel.jump_between(self, fast: Point, slow: Point) -> [Point; 2] {
  gap = fast.distance - slow.distance
  run = roots.solve_rising(gap, gap * 1e-6, gap, trial => {
    [before, after] = @sides_of_jump(fast, slow, trial)
    @force(after) - @force(before)
  })

  @sides_of_jump(fast, slow, run)
}

fn Barrel.sides_of_jump(self, fast: Point, slow: Point, run: F64) -> [Point; 2] {
  distance = max(fast.distance - run, slow.distance)
  [profile.trace_to(self, fast, distance), profile.trace_to(self, slow, distance)]
}

fn Barrel.profile_of(self, regime: Regime, points: [Point], tailwater: F64) -> Profile {
  samples = points.map(point => {
    depth = min(point.depth, @conduit.bore.height())
    Sample {
      from_inlet: @conduit.length - point.distance,
      level: @conduit.outlet_floor + @bed(point.distance) + depth,
      depth,
      speed: @flow / @conduit.bore.wetted(depth).area,
    }
  })

  // This compares depths and not levels, so that a drowned outlet's drop is exactly 0.
  drop = samples[samples.size - 1].depth - (tailwater - @conduit.outlet_floor)
  Profile { regime, samples, drop: max(drop, 0.0) }
}
