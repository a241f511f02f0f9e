import ./barrel { Sample }

const trout = Limits { low_flows: [0.1], min_depth: 0.2, max_speed: 1.0, max_drop: 0.15 }

// Easy water at both ends, with this in the middle.
fn water_with(depth: F64, speed: F64, drop: F64) -> Profile {
  easy = Sample { from_inlet: 0.0, level: 1.0, depth: 1.0, speed: 0.1 }
  Profile { regime: :jump, samples: [easy, Sample { ..easy, depth, speed }, easy], drop }
}

test "water that's exactly at the limits passes" {
  expect trout.barriers(water_with(0.2, 1.0, 0.15), 0.15).is_empty()
}

test "each broken limit is named, wherever in the pipe it's broken" {
  expect trout.barriers(water_with(0.19, 1.0, 0.0), 0.0) == [:shallow]
  expect trout.barriers(water_with(0.2, 1.01, 0.0), 0.0) == [:fast]
  expect trout.barriers(water_with(0.2, 1.0, 0.16), 0.0) == [:perched]
  expect trout.barriers(water_with(0.2, 1.0, 0.0), 0.16) == [:inlet_drop]
  expect trout.barriers(water_with(0.1, 2.0, 1.0), 1.0) == [:shallow, :fast, :perched, :inlet_drop]
}

test "a value that isn't a number never passes" {
  expect trout.barriers(water_with(F64.nan(), F64.nan(), F64.nan()), F64.nan()) == Barrier.all
}
