// One pipe as it's laid: all that the water in it depends on.
import ./beds { Beds }
import ./gravel { Percent }
import ./inlet { Inlet }
import ./opening { Bore, Fill }
import ./pipe { Pipe, Trench }
import ./units { Units }

// The floor is what the water runs on, and what its depths are measured from.
pub data Conduit {
  bore: Bore,
  inlet: Inlet,
  wall_roughness: F64,
  length: F64,
  inlet_floor: F64,
  outlet_floor: F64,
  slope: F64,  // The floor's fall for each unit of length. It's negative if that runs uphill.
}

// A pipe that lies on the trench's inverts.
pub fn Conduit.bare(pipe: Pipe, trench: Trench) -> Conduit {
  Conduit {
    bore: Bore { opening: pipe.opening },
    inlet: pipe.inlet,
    wall_roughness: pipe.roughness,
    length: F64(trench.length),
    inlet_floor: F64(trench.inlet_invert),
    outlet_floor: F64(trench.outlet_invert),
    slope: trench.slope(),
  }
}

// A pipe with this percent of its rise below the stream's bed, and gravel from bed to bed.
pub fn Conduit.sunk(
  pipe: Pipe,
  percent: Percent,
  roughness: F64,
  length: F64,
  beds: Beds,
) -> Conduit {
  fill = Fill { depth: F64(pipe.opening.rise() * percent) / 100.0, roughness }
  Conduit {
    bore: Bore { opening: pipe.opening, fill },
    inlet: pipe.inlet,
    wall_roughness: pipe.roughness,
    length,
    inlet_floor: beds.inlet,
    outlet_floor: beds.outlet,
    slope: (beds.inlet - beds.outlet) / length,
  }
}

// Manning's n for water that wets this much perimeter. With gravel, it's by Horton's formula.
pub fn Conduit.roughness(self, perimeter: F64) -> F64 {
  gravel = @bore.fill else return @wall_roughness
  share = @bore.floor_width() / perimeter
  (share * gravel.roughness.pow(1.5) + (1.0 - share) * @wall_roughness.pow(1.5)).pow(2.0 / 3.0)
}

// The headwater's elevation under inlet control.
pub fn Conduit.inlet_control_level(self, flow: F64, units: Units) -> F64 {
  @inlet_floor + @inlet.depth(@bore, @slope, flow, units)
}
