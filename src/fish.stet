// Whether fish can swim up through a pipe at a low flow.
import json { Json }
import ./barrel { Profile }
import ./quantities { Distance, Flow, Speed }

pub data Limits { low_flows: List<Flow>, min_depth: Distance, max_speed: Speed, max_drop: Distance }
  where low_flows.size > 0, "needs at least one of low_flows"

pub Limits is Json

pub table Barrier | label: Str {
  shallow         | "too shallow"
  fast            | "too fast"
  perched         | "drop too high"
  inlet_drop      | "inlet drop too high"
}

// Nowhere in the pipe is the water too shallow or too fast, and neither end's leap is too high.
pub spec fn can_pass(limits: Limits, water: Profile, inlet_drop: F64) -> Bool {
  water.drop <= limits.max_drop
    and inlet_drop <= limits.max_drop
    and every sample in water.samples {
      sample.depth >= limits.min_depth and sample.speed <= limits.max_speed
    }
}

pub fn Limits.barriers(self, water: Profile, inlet_drop: F64) -> List<Barrier> {
  claim result.is_empty() == can_pass(self, water, inlet_drop)

  var barriers = List<Barrier>()
  if not water.samples.all(sample => sample.depth >= @min_depth) { barriers.push(:shallow) }
  if not water.samples.all(sample => sample.speed <= @max_speed) { barriers.push(:fast) }
  if not (water.drop <= @max_drop) { barriers.push(:perched) }
  if not (inlet_drop <= @max_drop) { barriers.push(:inlet_drop) }
  barriers
}
