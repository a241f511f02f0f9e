import ./fixtures { example_file, example_with }
import ./site as sites

const small_concrete = Layout { pipe: 0, count: 1 }
const one_box = Layout { pipe: 4, count: 1 }

fn assessed(file: Str, layout: Layout) -> Assessment {
  site = sites.parse(file)
  assess(site, Conditions(site), layout)
}

test "an undersized pipe floods both fields, and is too fast for fish" {
  option = assessed(example_file, small_concrete)
  expect option.fields_lost == 2 and not option.passes_fish
  expect option.floods.all(flood => flood.passage.over_road > 0.0)
}

test "the water rises going upstream from the culvert" {
  for flood in assessed(example_file, small_concrete).floods {
    expect flood.passage.headwater.level < flood.field_levels[0] < flood.field_levels[1]
  }
}

test "a check flood doesn't count against an option" {
  option = assessed(example_file, one_box)
  expect option.floods[2].field_levels[0] > 106.2 and option.fields_lost == 0
  expect assessed(example_with("true", "false"), one_box).fields_lost > 0
}

test "water that's level with a field spares it" {
  var site = sites.parse(example_file)
  level = assess(site, Conditions(site), small_concrete).floods[1].field_levels[0]
  site.fields = [sites.Field { ..site.fields[0], elevation: level }]
  expect assess(site, Conditions(site), small_concrete).fields_lost == 0

  site.fields = [sites.Field { ..site.fields[0], elevation: level - 1e-9 }]
  expect assess(site, Conditions(site), small_concrete).fields_lost == 1
}

test "one bad low flow among good ones fails the fish" {
  expect assessed(example_file, one_box).passes_fish
  expect not assessed(
    example_with("[3, 12]", each("[3, 0.1, 12]", "[3, 200]")),
    one_box,
  ).passes_fish
}
