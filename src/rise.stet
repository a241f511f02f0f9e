// A flood on its way up. A pipe slows as the tailwater drowns it, so it can be fastest at any flow
// before the flood's peak.
import ./crossing { Crossing }
import ./interpolation { blend }
import ./quantities { Flow }
import ./stream { Stream }
import ./units { Units }

// The stream's tailwater from one flow up to another. Tracing the stream is slow, so every option
// shares these stages, which are close enough together to read straight between.
pub type Rise { stages: List<Stage> }

data Stage { flow: F64, tailwater: F64 }

// Stages are added until the tailwater bends no more than this at any of them, in feet or meters.
// A smooth curve is then within a quarter of that of the straight lines between them. A small
// leap beside a corner can hide a few times as much.
const level_tolerance = 0.0008

// Flows that differ by this share are as good as equal. That ends the halving at a leap.
const flow_tolerance = 1e-4

pub fn Rise.new(stream: Stream, from: Flow, to: Flow, units: Units) -> Rise {
  // A stage that's close to each end shows the curve's slope there.
  var stages = [0.0, 0.01, 0.5, 0.99].map(share => Stage(stream, from + (to - from) * share, units))
  stages.push(Stage(stream, to, units))
  var at = 1
  while at < stages.size - 1 {
    (low, middle, high) = (stages[at - 1], stages[at], stages[at + 1])
    gap = if middle.flow - low.flow > high.flow - middle.flow { at } else { at + 1 }
    width = stages[gap].flow - stages[gap - 1].flow
    bend = (middle.slope_to(high) - low.slope_to(middle)).abs() * width / 2.0
    if width > flow_tolerance * middle.flow and bend > level_tolerance {
      stages.insert(gap, Stage(stream, stages[gap].flow - width / 2.0, units))
      at = max(gap - 1, 1)
    } else {
      at += 1
    }
  }

  Rise { stages }
}

fn Stage.new(stream: Stream, flow: F64, units: Units) -> Stage {
  Stage { flow, tailwater: stream.tailwater(flow, units).level }
}

fn Stage.slope_to(self, next: Stage) -> F64 { (next.tailwater - @tailwater) / (next.flow - @flow) }

fn Rise.tailwater(self, flow: F64) -> F64 {
  next = @stages.partition_point(stage => stage.flow <= flow)
  low = @stages[next - 1]
  high = @stages.get(next) else return low.tailwater
  blend(low.tailwater, high.tailwater, (flow - low.flow) / (high.flow - low.flow))
}

// One flow, and the fastest water in the pipes while they pass it.
data Trial { flow: F64, speed: F64 }

// The search ends once no flow could be this much faster than the fastest so far.
const speed_tolerance = 0.002

// Where the speed only rises or only falls, flows that differ by this ratio are close enough.
const steady_ratio = 1.04

// Searches these flows for the greatest speed anywhere in the pipes.
pub fn Rise.fastest_found(self, crossing: Crossing) -> F64 {
  ends = [@stages[0], @stages[@stages.size - 1]]
  var trials = ends.map(stage => @trial(crossing, stage.flow))
  loop {
    fastest = trials.map(trial => trial.speed).max() else panic("there are trials")
    gap = gap_to_try(trials, fastest) else return fastest
    trials.insert(gap, @trial(crossing, (trials[gap - 1].flow * trials[gap].flow).sqrt()))
  }
}

fn Rise.trial(self, crossing: Crossing, flow: F64) -> Trial {
  Trial { flow, speed: crossing.pass(flow, @tailwater(flow)).profile.top_speed() }
}

// The position of the trial that ends the likeliest gap to hide faster water, if any still might.
fn gap_to_try(trials: [Trial], fastest: F64) -> Int? {
  var likeliest: Int? = none, to_beat = fastest + speed_tolerance
  for at in 1..trials.size {
    (low, high) = (trials[at - 1], trials[at])
    ratio = high.flow / low.flow

    // In a full pipe the speed grows as the flow does, and in an open one mostly slower. Ahead of a
    // jump it can grow faster, but not for long.
    ceiling = max(low.speed, high.speed) * ratio * min(ratio, 1.1)
    is_open = ratio > steady_ratio or is_peak(trials, at - 1) or is_peak(trials, at)
    if is_open and ratio > 1.0 + flow_tolerance and ceiling > to_beat {
      likeliest = at
      to_beat = ceiling
    }
  }

  likeliest
}

fn is_peak(trials: [Trial], at: Int) -> Bool {
  [at - 1, at + 1]
    .filter_map(beside => trials.get(beside))
    .all(neighbor => neighbor.speed <= trials[at].speed)
}
