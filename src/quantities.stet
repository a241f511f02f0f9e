// The kinds of value in a site file. Their ranges are far wider than any real site needs, and keep
// the arithmetic finite.

pub const least_flow = 1e-6

pub type Coordinate = F64 where -1e7 <= it <= 1e7, "must be from -10000000 to 10000000"
pub type Distance = F64 where 0.0 <= it <= 1e7, "must be from 0 to 10000000"
pub type Speed = F64 where 0.0 <= it <= 1e7, "must be from 0 to 10000000"
pub type Flow = F64 where least_flow <= it <= 1e7, "must be from 0.000001 to 10000000"
pub type Roughness = F64 where 0.001 <= it <= 1.0, "must be a Manning's n, from 0.001 to 1"

// What decides whether a pipe fits is exact, so that one which just fits isn't lost to rounding.
pub type Measure = Decimal(6)
pub type Elevation = Measure where -100_000 <= it <= 100_000, "must be from -100000 to 100000"
pub type Dimension = Measure where 0.01 <= it <= 10_000, "must be from 0.01 to 10000"
pub type Clearance = Measure where 0 <= it <= 10_000, "must be from 0 to 10000"

pub type Name = Text
  where not it.is_blank(), "can't be blank",
    not it.chars.any(c => c.is_unsafe_to_print() or c is '\n' | '\t'),
    "can't have control characters"
