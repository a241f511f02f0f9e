import ./fish
import ./fixtures { valley }
import ./gravel { Gravel }
import ./site as sites
import ./site_files { SiteFile, case_site, example, example_with_gravel }
import ./stream { Stream }

const small_concrete = Layout { pipe: 0, count: 1 }
const one_box = Layout { pipe: 4, count: 1 }

fn assessed(file: SiteFile, layout: Layout) -> Assessment {
  site = file.parse()
  assess(site, Conditions(site), layout)
}

test "an undersized pipe floods both fields, and is too fast for fish" {
  option = assessed(example, small_concrete)
  expect option.lost_fields.size == 2 and not option.passes_fish
  expect option.floods.all(flood => flood.passage.over_road > 0.0)
}

test "the water rises going upstream from the culvert" {
  for flood in assessed(example, small_concrete).floods {
    expect flood.passage.headwater.level < flood.field_levels[0] < flood.field_levels[1]
  }
}

test "a check flood doesn't count against an option" {
  option = assessed(example, one_box)
  expect option.floods[2].field_levels[0] > 106.2 and option.lost_fields.size == 0
  expect assessed(example.set("floods[2].check_only", "false"), one_box).lost_fields.size > 0
}

test "water that's level with a field spares it" {
  var site = example.parse()
  level = assess(site, Conditions(site), small_concrete).floods[1].field_levels[0]
  site.fields = [sites.Field { ..site.fields[0], elevation: level }]
  expect assess(site, Conditions(site), small_concrete).lost_fields.size == 0

  site.fields = [sites.Field { ..site.fields[0], elevation: level - 1e-9 }]
  expect assess(site, Conditions(site), small_concrete).lost_fields.size == 1
}

test "one bad low flow among good ones fails the fish" {
  expect assessed(example, one_box).passes_fish
  file = example.set("fish.low_flows", each("[3, 0.1, 12]", "[3, 200]"))
  expect not assessed(file, one_box).passes_fish
}

const two_sunk_boxes = Layout { pipe: 4, count: 2, sunk: 20 }

fn with_gravel_limit(max_speed: F64, layout: Layout = two_sunk_boxes) -> Assessment {
  var site = example_with_gravel().parse()
  site.gravel = Gravel { ..site.sunk_gravel(), max_speed }
  assess(site, Conditions(site), layout)
}

test "gravel stays at exactly its limit, and a faster check flood doesn't count against it" {
  speeds = with_gravel_limit(8.0).floods.map(flood => flood.passage.profile.top_speed())
  expect speeds[0] < speeds[1] < speeds[2]
  expect not with_gravel_limit(speeds[1]).loses_gravel
  expect with_gravel_limit(speeds[1] - 1e-9).loses_gravel
}

test "every flood above a pipe's fastest flow has that speed, in any order, and in a check too" {
  // This pipe runs at 5.00 as the road begins to spill, at 53 cfs. At 30 cfs it's below its limit.
  var site = case_site("rising-flood").parse()
  flows = each([110.5, 60.0, 80.0], [60.0, 110.5, 110.5], [400.0, 54.0, 200.0])
  is_check = each(false, true)
  site.floods = List.filled_by(flows.size, at => {
    sites.Flood { name: "{at}", flow: flows[at], check_only: is_check }
  }) + [sites.Flood { name: "small", flow: 30.0 }]

  option = assess(site, Conditions(site), Layout { pipe: 0, count: 1, sunk: 30 })
  for at in 0..flows.size {
    expect option.gravel[at].speed.is_near(5.0, 0.005) and option.washes_out_in(at)
  }

  expect not option.washes_out_in(flows.size)
  expect option.loses_gravel != is_check
}

test "a bare pipe has no gravel to lose" { expect with_gravel_limit(0.0, one_box).is_acceptable() }

test "gravel washes out ahead of a jump, though the water is slow at both ends" {
  var site = example_with_gravel().parse()
  site.stream = Stream {
    slope: 0.0001,
    downstream: [valley(0.0, 100.0, 3.0)],
    upstream: [valley(0.0, 104.0, 3.0)],
  }

  site.fields = []
  site.floods = [sites.Flood { name: "flood", flow: 40.0 }]
  site.gravel = Gravel { ..site.sunk_gravel(), max_speed: 6.0 }
  option = assess(site, Conditions(site), two_sunk_boxes)
  water = option.floods[0].passage.profile
  expect water.regime == :jump and water.samples[0].speed < 6.0 and water.outlet().speed < 6.0
  expect option.loses_gravel
}

// A flow that runs 0.2 deep in the channel below, and 0.32 deep at its critical depth.
const trickle = 1.486 / 0.03 * 1.2 * (1.2 / 6.4).pow(2.0 / 3.0) * 0.1.sqrt()
const trickle_critical = ((trickle / 6.0).powi(2) / 32.174).cbrt()

// The example's box lies level, and opens onto the bed of a steep channel that's just as wide. The
// stream above is level with it, so nothing falls into the inlet.
fn above_steep_stream(max_drop: F64) -> Assessment {
  var site = example.set("trench.inlet_invert", "99.6").parse()
  channel = valley(0.0, 99.6, 3.0)
  site.stream = Stream { slope: 0.1, downstream: [channel], upstream: [channel] }
  site.fields = []
  site.floods = [sites.Flood { name: "trickle", flow: trickle }]
  site.fish = fish.Limits { low_flows: [trickle], min_depth: 0.3, max_speed: 4.0, max_drop }
  assess(site, Conditions(site), one_box)
}

test "fish meet the whole drop into a steep stream" {
  expect above_steep_stream(0.1).low_flows[0].passage.profile.drop
    .is_near(trickle_critical - 0.2, 1e-6)
  expect not above_steep_stream(0.1).passes_fish and above_steep_stream(0.13).passes_fish
}

test "a flood gets no credit for that stream's shallowness" {
  expect above_steep_stream(0.1).floods[0].passage.tailwater.is_near(99.6 + trickle_critical, 1e-6)
}
