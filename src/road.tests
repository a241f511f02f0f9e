const lane = Road { elevation: 100, overflow_length: 50, weir_coefficient: none }

test "nothing crosses until the water is above the road and the tailwater" {
  expect lane.overflow(each(99.0, 100.0), 98.0, :us) == 0.0
  expect lane.overflow(101.0, 101.0, :us) == 0.0
}

test "a free overflow follows the weir formula" {
  expect lane.overflow(104.0, each(90.0, 100.0), :us).is_near(2.6 * 50.0 * 8.0, 1e-9)
  expect Road { ..lane, weir_coefficient: 3.0 }.overflow(101.0, 90.0, :us).is_near(150.0, 1e-9)
}

test "the usual weir coefficient is the same in meters" {
  metric = Road { ..lane, overflow_length: 15.24 }.overflow(100.3048, 90.0, :si)
  expect (metric / 0.3048.powi(3)).is_near(2.6 * 50.0, 0.05)
}

test "a tailwater over the road holds the overflow back" {
  expect lane.overflow(104.0, 101.0, :us).is_near(1040.0 * 0.875.pow(0.385), 1e-9)
}

test "the level for a flow is the one that sends that flow over" {
  (tailwater, head) = (each(90.0, 100.0, 100.5, 130.0), each(0.001, 0.3, 1.0, 250.0))
  level = max(tailwater, 100.0) + head
  expect lane.level_for(lane.overflow(level, tailwater, :us), tailwater, :us).is_near(level, 1e-7)
  expect lane.level_for(0.0, tailwater, :us) == max(tailwater, 100.0)
}
