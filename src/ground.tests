import ./fixtures { Terrain, flat, outline_of }

fn ground(points: Str, banks: (F64, F64)? = none) -> Ground {
  Ground(outline_of(points, banks), :si)
}

const trapezoid = "[[0, 12], [4, 10], [7, 10], [11, 12]]"

// A channel that's 2 wide and 1 deep, between two level fields that are 50 wide.
const valley = "[[0, 3], [0, 1], [50, 1], [50, 0], [52, 0], [52, 1], [102, 1], [102, 3]]"
const valley_banks = (50.0, 52.0)

fn manning(area: F64, perimeter: F64, roughness: F64) -> F64 {
  area * (area / perimeter).pow(2.0 / 3.0) / roughness
}

test "a trapezoid has the textbook's area and conveyance" {
  wetted = ground(trapezoid).wetted(1.0)
  expect wetted.area.is_near(5.0, 1e-9)
  expect wetted.conveyance.is_near(manning(5.0, 3.0 + 2.0 * 5.0.sqrt(), 0.03), 1e-9)
  expect wetted.energy_factor.is_near(1.0, 1e-9)
}

test "walls stand on the ends of the survey" {
  flat = ground("[[0, 5], [4, 5]]")
  expect flat.brim == 5.0
  expect flat.wetted(2.0).conveyance.is_near(manning(8.0, 8.0, 0.03), 1e-9)
}

test "each wall starts at the height of its own end" {
  lopsided = ground(each("[[0, 4], [4, 0]]", "[[0, 0], [4, 4]]"))
  expect lopsided.brim == 0.0 and lopsided.peak == 4.0
  expect lopsided.wetted(3.0).conveyance.is_near(manning(4.5, 3.0 + 18.0.sqrt(), 0.03), 1e-9)
}

test "a crack with no width isn't the bed" {
  expect ground("[[0, 5], [2, 4], [2, 0], [2, 4], [4, 5]]").bottom == 4.0
}

test "the flood plain carries its water separately" {
  (channel, field) = (manning(3.0, 4.0, 0.03), manning(25.0, 50.5, 0.06))
  total = channel + 2.0 * field
  wetted = ground(valley, valley_banks).wetted(1.5)
  expect wetted.conveyance.is_near(total, 1e-9)

  factor = (channel.powi(3) / 9.0 + 2.0 * field.powi(3) / 625.0) * 53.0 * 53.0 / total.powi(3)
  expect wetted.energy_factor.is_near(factor, 1e-9)
}

test "a bank between two points cuts the ground there" {
  banks = (1.0, 3.0)
  cut = ground("[[0, 4], [4, 0]]", banks).wetted(3.5)
  surveyed = ground("[[0, 4], [1, 3], [3, 1], [4, 0]]", banks).wetted(3.5)
  expect cut.conveyance.is_near(surveyed.conveyance, 1e-9)
}

test "between two rectangles, the bed, the width and the roughness change evenly" {
  rough = flat(0.0, 9.0, 10.0, 0.07)
  between = Ground(outline_of("[[0, 5], [2, 5]]").toward(rough.outline(), 0.25), :si)
  expect between.bottom == 6.0
  expect between.wetted(1.0).conveyance.is_near(manning(4.0, 6.0, 0.04), 1e-9)
}

test "a section is the same all the way to one that's just like it" (terrain: Terrain) {
  outline = terrain.section().outline()
  (drawn, between) = (Ground(outline, :si), Ground(outline.toward(outline, 0.3), :si))
  for i in 1..=50 {
    (expected, wetted) = (drawn.wetted(F64(i) / 20.0), between.wetted(F64(i) / 20.0))
    expect wetted.conveyance.is_near(expected.conveyance, 1e-6)
    expect wetted.energy_factor.is_near(expected.energy_factor, 1e-6)
  }
}

test "deeper water never carries less" (terrain: Terrain) {
  drawn = Ground(terrain.section().outline(), :si)
  var previous = 0.0
  for i in 1..=500 {
    conveyance = drawn.wetted(F64(i) / 200.0).conveyance
    expect conveyance >= previous * (1.0 - 1e-12)
    previous = conveyance
  }
}
