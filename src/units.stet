// A site is worked out in its own units from start to end, so no number is ever converted. These
// are the constants that differ. `manning` is the factor in Manning's formula, `inlet` is Ku in the
// inlet equations, and `weir` is the usual weir coefficient of a road.
pub table Units | length: Str | flow: Str | gravity: F64 | manning: F64 | inlet: F64 | weir: F64 {
  si            | "m"         | "m3/s"    | 9.80665      | 1.0          | 1.811      | 1.435
  us            | "ft"        | "cfs"     | 32.174       | 1.486        | 1.0        | 2.6
}

pub fn Units.velocity_head(self, speed: F64) -> F64 { speed * speed / (2.0 * @gravity) }

// Manning's formula says that a flow is this times the square root of its friction slope.
pub fn Units.conveyance(self, area: F64, perimeter: F64, roughness: F64) -> F64 {
  @manning / roughness * area * (area / perimeter).cbrt().powi(2)
}
