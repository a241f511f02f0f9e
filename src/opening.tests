const round = Bore { opening: Opening.circle(Circle { diameter: 2 }) }
const square = Bore { opening: Opening.box(Rectangle { span: 3, rise: 2 }) }

test "a circle that's half full, and one under pressure" {
  half = round.wetted(1.0)
  expect half.area.is_near(pi / 2.0, 1e-12) and half.perimeter.is_near(pi, 1e-12)
  expect half.surface_width == 2.0 and half.moment.is_near(2.0 / 3.0, 1e-12)

  full = round.wetted(5.0)
  expect full.area.is_near(pi, 1e-12) and full.perimeter.is_near(2.0 * pi, 1e-12)
  expect full.moment.is_near(4.0 * pi, 1e-12)
}

test "a box's roof is wetted only when it's full" {
  expect square.wetted(1.9).perimeter.is_near(6.8, 1e-12)
  expect square.wetted(3.0)
    == Wetted { area: 6.0, perimeter: 10.0, surface_width: 3.0, moment: 12.0 }
}

test "the area and the moment are what thin slices add up to" {
  (bore, depth) = (each(round, square), each(1e-9, 1e-4, 0.3, 1.7))
  slice = depth / 10_000.0
  var area = 0.0, moment = 0.0
  for i in 0..10_000 {
    height = (F64(i) + 0.5) * slice
    width = if bore.opening is :box(_) {
      3.0
    } else {
      2.0 * (2.0 * height - height * height).sqrt()
    }

    area += width * slice
    moment += width * slice * (depth - height)
  }

  expect bore.wetted(depth).area.is_near(area, 1e-5 * area)
  expect bore.wetted(depth).moment.is_near(moment, 1e-5 * moment + 1e-20)
}

test "equal areas tie" {
  large = Opening.circle(Circle { diameter: 2.1 }).total_area(1)
  expect Opening.circle(Circle { diameter: 0.7 }).total_area(9) == large and large == 3.463606
}

test "critical depths" {
  half_full = (9.80665 * (pi / 2.0).powi(3) / 2.0).sqrt()
  expect round.critical_depth(half_full, :si).is_near(1.0, 1e-9)
  expect square.critical_depth(3.0 * 32.174.sqrt(), :us).is_near(1.0, 1e-9)
  expect square.critical_depth(1000.0, :us) == 2.0
}

fn Bore.filled_to(self, depth: F64) -> Bore {
  Bore { ..self, fill: Fill { depth, roughness: 0.04 } }
}

test "a circle that's half full of gravel leaves a half circle" {
  bore = round.filled_to(1.0)
  full = bore.wetted(3.0)
  expect bore.height() == 1.0 and bore.floor_width() == 2.0 and full.surface_width == 0.0
  expect full.area.is_near(pi / 2.0, 1e-12) and full.perimeter.is_near(pi + 2.0, 1e-12)
  expect full.moment.is_near(3.0 * pi / 2.0 - 2.0 / 3.0, 1e-12)
}

test "the water on the gravel in a circle is what thin slices add up to, even for a trickle" {
  (gravel_depth, depth) = (each(0.2, 0.7, 1.0), each(1e-9, 1e-4, 0.3, 0.99))
  slice = depth / 10_000.0
  var area = 0.0, moment = 0.0, walls = 0.0
  for i in 0..10_000 {
    height = (F64(i) + 0.5) * slice
    half_width = (1.0 - (gravel_depth + height - 1.0).powi(2)).sqrt()
    area += 2.0 * half_width * slice
    moment += 2.0 * half_width * slice * (depth - height)
    walls += 2.0 * slice / half_width
  }

  wetted = round.filled_to(gravel_depth).wetted(depth)
  floor = 2.0 * (1.0 - (gravel_depth - 1.0).powi(2)).sqrt()
  expect wetted.area.is_near(area, 1e-5 * area) and wetted.moment.is_near(moment, 1e-5 * moment)
  expect wetted.perimeter.is_near(floor + walls, 1e-5 * walls)
}

test "gravel in a box leaves a lower box" {
  lower = Bore { opening: Opening.box(Rectangle { span: 3, rise: 1.5 }) }
  depth = each(0.1, 1.48, 1.5, 4.0)
  expect square.filled_to(0.5).wetted(depth) == lower.wetted(depth)
}

test "a critical depth is measured from the gravel, and ends at the roof" {
  // From a quarter of the way up the circle to its middle.
  area = pi / 6.0 + 3.0.sqrt() / 4.0
  flow = (9.80665 * area.powi(3) / 2.0).sqrt()
  expect round.filled_to(0.5).critical_depth(flow, :si).is_near(0.5, 1e-9)
  expect square.filled_to(0.5).critical_depth(1000.0, :us) == 1.5
}
