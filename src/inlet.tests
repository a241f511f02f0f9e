import ./opening { Circle, Opening, Rectangle }

// For this box, in feet, the flow intensity is the flow divided by 40.
const box = Bore { opening: Opening.box(Rectangle { span: 5, rise: 4 }) }
const wingwalls = Inlet { form: 1, k: 0.026, m: 1.0, c: 0.0347, y: 0.81, entrance_loss: 0.4 }
const beveled = Inlet { form: 2, k: 0.495, m: 0.667, c: 0.0314, y: 0.82, entrance_loss: 0.2 }

test "an unsubmerged entrance, in each form" {
  head = 1.5 * (16.0 * 16.0 / 32.174).cbrt()
  expect wingwalls.depth(box, 0.02, 80.0, :us).is_near(head + 4.0 * (0.052 - 0.01), 1e-6)
  expect beveled.depth(box, 0.02, 80.0, :us).is_near(4.0 * 0.495 * 2.0.pow(0.667), 1e-9)
}

test "a submerged entrance, square and mitered" {
  expect wingwalls.depth(box, 0.02, 200.0, :us).is_near(4.0 * (0.8675 + 0.81 - 0.01), 1e-9)

  mitered = Inlet { ..wingwalls, mitered: true }
  expect mitered.depth(box, 0.02, 200.0, :us).is_near(4.0 * (0.8675 + 0.81 + 0.014), 1e-9)
}

test "the transition is a straight line" {
  ends = wingwalls.depth(box, 0.0, 140.0, :us) + wingwalls.depth(box, 0.0, 160.0, :us)
  expect wingwalls.depth(box, 0.0, 150.0, :us).is_near(ends / 2.0, 1e-9)
}

test "meters agree with feet" {
  (metric, flow) = (
    Bore { opening: Opening.box(Rectangle { span: 1.524, rise: 1.2192 }) },
    each(80.0, 150.0, 200.0),
  )
  in_meters = wingwalls.depth(metric, 0.02, flow * 0.3048.powi(3), :si)
  expect (in_meters / 0.3048).is_near(wingwalls.depth(box, 0.02, flow, :us), 0.002)
}

test "more flow never needs less depth, and the water is never below the invert" {
  inlet = each(wingwalls, beveled, Inlet { ..beveled, y: 0.1 })
  (bore, slope) =
    (each(box, Bore { opening: Opening.circle(Circle { diameter: 4 }) }), each(-0.01, 0.0, 0.3))
  var previous = 0.0
  for i in 1..600 {
    depth = inlet.depth(bore, slope, F64(i * i) / 1000.0, :us)
    expect depth > 0.0 and depth >= previous
    previous = depth
  }
}
