import ./fixtures { box_pipe, round_pipe, trench_from, valley }
import ./gravel { Gravel }
import ./pipe { Trench }
import ./ranges { OneTo40 }
import ./road { Road }
import ./site_files { example }
import ./stream { Stream }

const lane = Road { elevation: 102, overflow_length: 20, weir_coefficient: none }

fn site_with(trench: Trench) -> Site { Site { ..example.parse(), trench, road: lane } }

fn most_bare(pipe: Pipe, trench: Trench) -> Int { most_that_fit(site_with(trench), pipe, none) }

test "pipes that just fit the width are kept" {
  // Three pipes that are 1.3 across their walls, with two gaps of 0.5.
  expect most_bare(round_pipe(1.1), Trench { ..trench_from(100), width: 4.9 }) == 3
  expect most_bare(round_pipe(1.1), Trench { ..trench_from(100), width: 4.899999 }) == 2
  expect most_bare(box_pipe(5.7, 1), trench_from(100)) == 0
}

test "cover is needed at the higher end, whichever that is" {
  expect most_bare(round_pipe(1.5), trench_from(100.1)) == 2
  expect most_bare(round_pipe(1.5), trench_from(100.100001)) == 0
  expect most_bare(round_pipe(1.7), trench_from(99)) == 0
}

test "every count up to the user's limit is an option, once" {
  var site = site_with(Trench { ..trench_from(100.2), max_pipes: 2 })
  site.catalog = [round_pipe(0.5), round_pipe(3), box_pipe(4, 1)]
  expect layouts_for(site).map(layout => (layout.pipe, layout.count)) == [(0, 1), (0, 2), (2, 1)]
}

test "a sunk pipe needs its cover at the higher bed, and an exact fit is kept, at any datum" (
  datum: i16,
  size: OneTo40,
  percent: Percent,
  is_uphill: Bool,
) {
  (bed, rise) = (Measure.units(Int(datum) * 130_000), Measure.units(size * 100_000))
  (high, low) = ([valley(0.0, F64(bed))], [valley(0.0, F64(bed - 1))])
  var site = site_with(trench_from(100))
  site.stream = Stream {
    slope: 0.004,
    upstream: if is_uphill { low } else { high },
    downstream: if is_uphill { high } else { low },
  }

  // The wall and the cover take 0.5.
  site.road.elevation = bed + Measure.units(size * 1000 * (100 - percent)) + 0.5
  expect most_that_fit(site, box_pipe(2, rise), percent) == 2

  site.road.elevation -= 0.000001
  expect most_that_fit(site, box_pipe(2, rise), percent) == 0
}

test "each pipe is tried bare unless gravel is required, and then by rising percent" {
  required = each(false, true)
  var site = site_with(Trench { ..trench_from(100), max_pipes: 2 })
  site.gravel = Gravel { percents: [40, 10], roughness: 0.04, max_speed: 2.0, required }
  site.catalog = [round_pipe(2), box_pipe(4, 1)]

  // The round pipe only has its cover when it's sunk by 40%, and only one box fits across.
  all: List<(Size, Int, Int)> = [(0, 40, 1), (0, 40, 2), (1, 0, 1), (1, 10, 1), (1, 40, 1)]
  expect layouts_for(site).map(layout => (layout.pipe, Int(layout.sunk else 0), Int(layout.count)))
    == all.filter(row => row.1 > 0 or not required)
}
