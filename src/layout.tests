import ./fixtures { box_pipe, round_pipe, trench_from }

const lane = Road { elevation: 102, overflow_length: 20, weir_coefficient: none }

test "pipes that just fit the width are kept" {
  // Three pipes that are 1.3 across their walls, with two gaps of 0.5.
  expect most_that_fit(round_pipe(1.1), Trench { ..trench_from(100), width: 4.9 }, lane) == 3
  expect most_that_fit(round_pipe(1.1), Trench { ..trench_from(100), width: 4.899999 }, lane) == 2
  expect most_that_fit(box_pipe(5.7, 1), trench_from(100), lane) == 0
}

test "cover is needed at the higher end, whichever that is" {
  expect most_that_fit(round_pipe(1.5), trench_from(100.1), lane) == 2
  expect most_that_fit(round_pipe(1.5), trench_from(100.100001), lane) == 0
  expect most_that_fit(round_pipe(1.7), trench_from(99), lane) == 0
}

test "every count up to the user's limit is an option, once" {
  trench = Trench { ..trench_from(100), max_pipes: 2 }
  layouts = all_that_fit([round_pipe(0.5), round_pipe(3), box_pipe(4, 1)], trench, lane)
  expect layouts.map(layout => (layout.pipe, layout.count)) == [(0, 1), (0, 2), (2, 1)]
}
