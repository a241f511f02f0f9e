// A very wide channel with Chezy's friction, whose profiles are known exactly. Its critical depth
// is 1.
data WideChannel { slope: F64, normal_depth: F64 }

WideChannel is Waterway {
  fn bed(self, distance: F64) -> F64 { @slope * distance }
  fn critical_depth(self, _distance: F64) -> F64 { 1.0 }
  fn hydraulics(self, _distance: F64, depth: F64) -> Hydraulics {
    Hydraulics {
      velocity_head: 0.5 / (depth * depth),
      friction_slope: @slope * (@normal_depth / depth).powi(3),
    }
  }
}

// Bresse's solution: where the profile has this depth, apart from a constant.
fn WideChannel.exact_distance(self, depth: F64) -> F64 {
  u = depth / @normal_depth
  bresse = ((u * u + u + 1.0) / (u - 1.0).powi(2)).ln() / 6.0
    + ((2.0 * u + 1.0) / 3.0.sqrt()).atan() / 3.0.sqrt()
  -@normal_depth / @slope * (u - (1.0 - @normal_depth.powi(-3)) * bresse)
}

const mild = WideChannel { slope: 0.001, normal_depth: 2.0 }
const steep = WideChannel { slope: 0.02, normal_depth: 0.6 }

test "each kind of profile matches Bresse's exact solution" {
  (channel, from, to) = each(
    (mild, 4.0, 2.1),    // A backwater, M1
    (mild, 1.0, 1.9),    // A drawdown, M2
    (steep, 3.0, 1.2),   // A pool on a steep slope, S1
    (steep, 1.0, 0.65),  // Fast water gathering speed, S2
  )
  start = Point { distance: channel.exact_distance(from), depth: from }
  expect trace_to(channel, start, channel.exact_distance(to)).depth.is_near(to, 0.001)
}

test "a long profile settles at the normal depth" {
  expect trace_to(mild, Point { distance: 0.0, depth: 9.0 }, 1e6).depth.is_near(2.0, 0.001)
  expect trace_to(steep, Point { distance: 1e6, depth: 1.0 }, 0.0).depth.is_near(0.6, 0.001)
}

test "a pool on a steep slope ends at the critical depth" {
  expect trace_to(steep, Point { distance: 0.0, depth: 2.0 }, 500.0).depth == 1.0
}

test "friction accounts for the energy that's gained upstream" {
  end = trace_to(mild, Point { distance: 0.0, depth: 1.0 }, 300.0)
  expect end.friction_loss.is_near(0.3 + end.depth + 0.5 / end.depth.powi(2) - 1.5, 1e-6)
}

test "going nowhere changes nothing" {
  start = Point { distance: 7.0, depth: 3.0 }
  expect trace_to(mild, start, 7.0) == start
}
