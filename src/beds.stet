// The stream's bed at the two ends of the pipes. A bare pipe mustn't lie too far below it, and a
// sunk one is filled up to it.
import ./quantities { Dimension }

pub data Beds { inlet: F64, outlet: F64 }

// As many places as a surveyed elevation has room for.
type Surveyed = Decimal(11)

// This goes by the beds as they were written. As floats, 100.6 is less than 0.6 above 100.
pub fn Beds.differ_by_less_than(self, length: Dimension) -> Bool {
  (as_written(@inlet) - as_written(@outlet)).abs().units < length.units * 100_000
}

fn as_written(bed: F64) -> Surveyed {
  Surveyed.from_float(bed, :half_even) else panic("a bed is within its section's elevations")
}
