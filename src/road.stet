// The road, which is a broad weir once the water is higher than it.
import json { Json }
import ./quantities { Dimension, Elevation }
import ./units { Units }

pub data Road {
  elevation: Elevation,
  overflow_length: Dimension,  // The length of road that water can cross, taken to be level.
  weir_coefficient: WeirCoefficient?,
}

type WeirCoefficient = F64 where 0.1 <= it <= 5.0, "must be from 0.1 to 5"

pub Road is Json

// The flow over the road. A tailwater above the road holds it back, by Villemonte's formula.
pub fn Road.overflow(self, headwater: F64, tailwater: F64, units: Units) -> F64 {
  head = headwater - F64(@elevation)
  tail = max(tailwater - F64(@elevation), 0.0)
  if head <= tail { return 0.0 }

  free_flow = (@weir_coefficient else units.weir) * F64(@overflow_length) * head.pow(1.5)
  free_flow * (1.0 - (tail / head).pow(1.5)).pow(0.385)
}
