// Reading between two values, on the ground, along a reach or between two flows.

// The value that's this share of the way from one to the other.
pub fn blend(from: F64, to: F64, share: F64) -> F64 { from * (1.0 - share) + to * share }
