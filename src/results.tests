import ./assessment { assess }
import ./conditions { Conditions }
import ./fixtures { example_file }
import ./layout { Layout }
import ./site as sites

test "water that's exactly level with the road leaves it dry" {
  site = sites.parse(example_file)
  flood = assess(site, Conditions(site), Layout { pipe: 4, count: 1 }).floods[0]
  expect FloodResult { ..flood, level_at_road: 107.0 }.overtopping(site) is none
  expect FloodResult { ..flood, level_at_road: 107.0 + 1e-9 }.overtopping(site) == :standing
}
