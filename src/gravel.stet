// The gravel that fills a sunk pipe up to the stream's bed.
import json { Json }
import ./quantities { Dimension, Distance, Roughness }

// If it's `required`, bare pipes aren't tried.
pub data Gravel {
  percents: Percents,
  roughness: Roughness,
  max_speed: Distance,
  required: Bool = false,
}

// How much of a pipe's rise is below the bed.
pub type Percent = Int where 10 <= it <= 50, "must be from 10 to 50"

type Percents = List<Percent>
  where it.size > 0, "needs at least one percent",
    Set.of(it).size == it.size, "two percents are the same"

pub Gravel is Json

// The stream's bed at the two ends of the pipes.
pub data Beds { inlet: F64, outlet: F64 }

// As many places as a surveyed elevation has room for.
type Surveyed = Decimal(11)

// This goes by the beds as they were written. As floats, 100.6 is less than 0.6 above 100.
pub fn Beds.differ_by_less_than(self, length: Dimension) -> Bool {
  (as_written(@inlet) - as_written(@outlet)).abs().units < length.units * 100_000
}

fn as_written(bed: F64) -> Surveyed {
  Surveyed.from_float(bed, :half_even) else panic("a bed is within its section's elevations")
}
