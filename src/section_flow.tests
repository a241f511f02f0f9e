import ./fixtures { valley }
import ./section { Section }

const trapezoid = Section {
  distance: 0.0,
  points: [(0.0, 12.0), (4.0, 10.0), (7.0, 10.0), (11.0, 12.0)],
  roughness: 0.03,
  flood_plain: none,
}

test "the normal depth satisfies Manning's formula" {
  flow = 5.0 * (5.0 / (3.0 + 2.0 * 5.0.sqrt())).pow(2.0 / 3.0) / 0.03 * 0.002.sqrt()
  expect SectionFlow(trapezoid.outline(), flow, :si).normal_depth(0.002).is_near(1.0, 1e-8)
}

test "the critical depth has a Froude number of 1" {
  expect SectionFlow(trapezoid.outline(), (9.80665 * 125.0 / 7.0).sqrt(), :si).critical_depth
    .is_near(1.0, 1e-6)
}

fn valley_flow() -> SectionFlow {
  SectionFlow(valley(0.0, 0.0).outline(), each(2.0, 3.5, 4.0, 4.5, 5.0, 6.0, 9.0, 40.0), :si)
}

test "of several dips in the energy, the critical depth is at the lowest" {
  water = valley_flow()
  least = water.energy(water.critical_depth)
  for i in 1..3000 { expect least <= water.energy(F64(i) / 1000.0) + 1e-6 }
}

test "the energy that's traced is the least that's reached at that depth or deeper" {
  water = valley_flow()
  var least = F64.infinity()
  for i in reverse 1..3000 {
    depth = F64(i) / 1000.0
    least = min(least, water.energy(depth))
    expect (depth + water.hydraulics(depth).velocity_head).is_near(least, 1e-4)
  }
}
