// The road, which is a broad weir once the water is higher than it.
import json { Json }
import ./quantities { Dimension, Elevation }
import ./roots
import ./units { Units }

pub data Road {
  elevation: Elevation,
  overflow_length: Dimension,  // The length of road that water can cross, taken to be level.
  weir_coefficient: WeirCoefficient?,
}

type WeirCoefficient = F64 where 0.1 <= it <= 5.0, "must be from 0.1 to 5"

pub Road is Json

// The flow over the road. A tailwater above the road holds it back, by Villemonte's formula.
pub fn Road.overflow(self, headwater: F64, tailwater: F64, units: Units) -> F64 {
  head = headwater - F64(@elevation)
  tail = max(tailwater - F64(@elevation), 0.0)
  if head <= tail { return 0.0 }

  free_flow = (@weir_coefficient else units.weir) * F64(@overflow_length) * head.pow(1.5)
  free_flow * (1.0 - (tail / head).pow(1.5)).pow(0.385)
}

// The headwater that sends this flow over the road. For no flow, it's the highest that sends none.
pub fn Road.level_for(self, flow: F64, tailwater: F64, units: Units) -> F64 {
  claim result.is_nan() or result >= tailwater

  brink = max(F64(@elevation), tailwater)
  if flow == 0.0 { return brink }

  brink + roots.solve_rising(1.0, 0.0, F64.infinity(), head => {
    @overflow(brink + head, tailwater, units) - flow
  })
}
