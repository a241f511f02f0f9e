test "finds a root from far below or far above it" {
  root = solve_rising(each(1e-9, 1.0, 2.0, 1e9), 0.0, F64.infinity(), x => x * x * x - 8.0)
  expect root.is_near(2.0, 1e-9)
}

test "returns the limit when there's no root inside it" {
  expect solve_rising(2.0, 1.0, 3.0, x => x - 5.0) == 3.0
  expect solve_rising(2.0, 1.0, 3.0, x => x) == 1.0
  expect solve_rising(9.0, 1.0, 1.0, x => x) == 1.0
}

test "finds the root that's near the guess" {
  expect solve_rising(1.2, 0.0, 9.0, x => (x - 1.0) * (x - 2.0) * (x - 3.0)).is_near(1.0, 1e-9)
  expect solve_rising(2.8, 0.0, 9.0, x => (x - 1.0) * (x - 2.0) * (x - 3.0)).is_near(3.0, 1e-9)
}

test "closes in on a jump" {
  expect solve_rising(1.0, 0.0, 9.0, x => if x < 3.0 { -1e-9 } else { 1e9 }).is_near(3.0, 1e-9)
}

test "finds any square root" (n: u32) {
  square = F64(n) + 0.001
  root = solve_rising(1.0, 0.0, F64.infinity(), x => x * x - square)
  expect root.is_near(square.sqrt(), 1e-9 * root)
}
