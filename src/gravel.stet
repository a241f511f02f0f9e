// The gravel that fills a sunk pipe up to the stream's bed.

// How much of a pipe's rise is below the bed.
pub type Percent = Int where 10 <= it <= 50, "must be from 10 to 50"

// The stream's bed at the two ends of the pipes.
pub data Beds { inlet: F64, outlet: F64 }
