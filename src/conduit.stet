// One pipe as it's laid: all that the water in it depends on.
import ./inlet { Inlet }
import ./opening { Bore }
import ./pipe { Pipe, Trench }
import ./units { Units }

// The floor is what the water runs on, and what its depths are measured from.
pub data Conduit {
  bore: Bore,
  inlet: Inlet,
  wall_roughness: F64,
  length: F64,
  inlet_floor: F64,
  outlet_floor: F64,
  slope: F64,  // The floor's fall for each unit of length. It's negative if that runs uphill.
}

// A pipe that lies on the trench's inverts.
pub fn Conduit.bare(pipe: Pipe, trench: Trench) -> Conduit {
  Conduit {
    bore: Bore { opening: pipe.opening },
    inlet: pipe.inlet,
    wall_roughness: pipe.roughness,
    length: F64(trench.length),
    inlet_floor: F64(trench.inlet_invert),
    outlet_floor: F64(trench.outlet_invert),
    slope: trench.slope(),
  }
}

// The headwater's elevation under inlet control.
pub fn Conduit.inlet_control_level(self, flow: F64, units: Units) -> F64 {
  @inlet_floor + @inlet.depth(@bore, @slope, flow, units)
}
