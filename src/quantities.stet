// The kinds of number in a site file. Their ranges are far wider than any real site needs, and keep
// the arithmetic finite.

pub type Coordinate = F64 where -1e7 <= it <= 1e7, "must be from -10000000 to 10000000"
pub type Distance = F64 where 0.0 <= it <= 1e7, "must be from 0 to 10000000"
pub type Flow = F64 where 1e-6 <= it <= 1e7, "must be from 0.000001 to 10000000"
pub type Roughness = F64 where 0.001 <= it <= 1.0, "must be a Manning's n, from 0.001 to 1"
