import ./assessment { assess }
import ./conditions { Conditions }
import ./layout { Layout }
import ./site_files { example }

test "water that's exactly level with the road leaves it dry" {
  site = example.parse()
  flood = assess(site, Conditions(site), Layout { pipe: 4, count: 1 }).floods[0]
  expect FloodResult { ..flood, level_at_road: 107.0 }.overtopping(site) is none
  expect FloodResult { ..flood, level_at_road: 107.0 + 1e-9 }.overtopping(site) == :standing
}
