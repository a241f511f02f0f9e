// A pipe from the catalog, and the trench across the road that pipes are laid in.
import json { Json }
import ./inlet { Inlet }
import ./opening { Opening }
import ./quantities { Clearance, Dimension, Elevation, Name, Roughness }

pub data Pipe { name: Name, opening: Opening, wall: Clearance, roughness: Roughness, inlet: Inlet }

pub data Trench {
  length: Dimension,
  inlet_invert: Elevation,
  outlet_invert: Elevation,
  width: Dimension,      // For all the pipes side by side, with their walls.
  spacing: Clearance,    // Between the walls of neighboring pipes.
  min_cover: Clearance,  // From the top of a pipe's wall up to the road.
  max_pipes: Count?,
}
  where (inlet_invert - outlet_invert).abs() < length,
    "the inverts must differ by less than the length"

pub type Count = Int where it >= 1, "must be at least 1"

pub Pipe is Json
pub Trench is Json

// A fifth of a Measure needs one more place.
type FifthOfMeasure = Decimal(7)

// Whether more than a fifth of the rise is below the stream's bed, at an end with this invert.
pub fn Pipe.is_too_deep_at(self, invert: Elevation, bed: F64) -> Bool {
  spec fifth = F64(@opening.rise()) / 5.0
  claim if bed > F64(invert) + (fifth + 1e-9) { result }
  claim if result { bed > F64(invert) + (fifth - 1e-9) }

  // The limit is exact until it's rounded as the bed was when it was read, so that exactly a fifth
  // is kept. Subtracting floats would put 100.2 more than 0.6 above 99.6.
  bed > F64(FifthOfMeasure.units(10 * invert.units + 2 * @opening.rise().units))
}

// The fall for each unit of length. It's negative if the pipes run uphill.
pub fn Trench.slope(self) -> F64 { F64(@inlet_invert - @outlet_invert) / F64(@length) }
