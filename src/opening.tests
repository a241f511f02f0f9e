const round = Opening.circle(Circle { diameter: 2 })
const square = Opening.box(Rectangle { span: 3, rise: 2 })

test "a circle that's half full, and one under pressure" {
  half = round.wetted(1.0)
  expect half.area.is_near(pi / 2.0, 1e-12) and half.perimeter.is_near(pi, 1e-12)
  expect half.surface_width == 2.0 and half.moment.is_near(2.0 / 3.0, 1e-12)

  full = round.wetted(5.0)
  expect full.area.is_near(pi, 1e-12) and full.perimeter.is_near(2.0 * pi, 1e-12)
  expect full.moment.is_near(4.0 * pi, 1e-12)
}

test "a box's roof is wetted only when it's full" {
  expect square.wetted(1.9).perimeter.is_near(6.8, 1e-12)
  expect square.wetted(3.0)
    == Wetted { area: 6.0, perimeter: 10.0, surface_width: 3.0, moment: 12.0 }
}

test "the area and the moment are what thin slices add up to" {
  (opening, depth) = (each(round, square), each(1e-9, 1e-4, 0.3, 1.7))
  slice = depth / 10_000.0
  var area = 0.0, moment = 0.0
  for i in 0..10_000 {
    height = (F64(i) + 0.5) * slice
    width = if opening is :box(_) { 3.0 } else { 2.0 * (2.0 * height - height * height).sqrt() }
    area += width * slice
    moment += width * slice * (depth - height)
  }

  expect opening.wetted(depth).area.is_near(area, 1e-5 * area)
  expect opening.wetted(depth).moment.is_near(moment, 1e-5 * moment + 1e-20)
}

test "equal areas tie" {
  large = Opening.circle(Circle { diameter: 2.1 }).total_area(1)
  expect Opening.circle(Circle { diameter: 0.7 }).total_area(9) == large and large == 3.463606
}

test "critical depths" {
  half_full = (9.80665 * (pi / 2.0).powi(3) / 2.0).sqrt()
  expect Bore { opening: round }.critical_depth(half_full, :si).is_near(1.0, 1e-9)
  expect Bore { opening: square }.critical_depth(3.0 * 32.174.sqrt(), :us).is_near(1.0, 1e-9)
  expect Bore { opening: square }.critical_depth(1000.0, :us) == 2.0
}
