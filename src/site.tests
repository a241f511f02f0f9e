import ./fixtures { example_file, example_with, example_with_gravel }

fn mistake_with(original: Str, replacement: Str) -> Text {
  _ = parse(example_with(original, replacement)) catch mistake { return mistake.message }
  "accepted"
}

test "the example is read" {
  site = parse(example_file)
  expect site.units == :us and site.catalog.size == 5 and site.trench.inlet_invert == 99.8
  expect site.floods.map(flood => flood.check_only) == [false, false, true]
}

test "a mistake in the file's form is pointed out" {
  expect mistake_with(`"us"`, `"metric"`) == "line 3: units: must be si or us"
  expect mistake_with(`"max_speed"`, `"max_sped"`)
    == "fish.max_sped: line 60: max_sped isn't allowed here. Did you mean max_speed?"
  expect mistake_with(`, "max_drop": 0.25`, ` `) == "line 60: fish.max_drop: is needed"
  expect mistake_with(`"flow": 160`, `"flow": 160 160`)
    == "must be JSON, but has a syntax error at line 53, column 37"
  expect mistake_with(`"circle"`, `"arch"`)
    == "line 64: catalog[0].opening.shape: must be circle or box"
}

test "a value that's out of range is pointed out" {
  expect mistake_with(`[3, 12]`, `[]`) == "line 60: fish: needs at least one of low_flows"
  expect mistake_with(`[3, 12]`, `[3, 0]`)
    == "line 60: fish.low_flows[1]: must be from 0.000001 to 10000000"
  expect mistake_with(`"flow": 160`, `"flow": 1e999`) == "line 53: floods[1].flow: is out of range"
  expect mistake_with(`"25-year"`, `"a\u001b[2J"`)
    == "line 53: floods[1].name: can't have control characters"
  expect mistake_with(`"diameter": 3`, `"diameter": -3`)
    == "line 64: catalog[0].opening.diameter: must be from 0.01 to 10000"
  expect mistake_with(`"diameter": 3`, `"diameter": 3.3333333`)
    == "line 64: catalog[0].opening.diameter: must have at most 6 digits after the point"
  expect mistake_with(`"max_pipes": 3`, `"max_pipes": 2.5`)
    == "line 49: trench.max_pipes: must be a whole number"
}

// Each case has a name in the example and its value there, the ends of its range, and a value
// that's just past each end.
test "each kind of number is accepted to the ends of its range, and refused beyond them" {
  (name, original, ends, beyond) = each(
    ("slope", "0.004", ["0.000001", "1"], ["0.0000009", "1.01"]),
    ("roughness", "0.04", ["0.001", "1"], ["0.0009", "1.01"]),
    ("roughness", "0.06", ["0.001", "1"], ["0.0009", "1.01"]),
    ("roughness", "0.012", ["0.001", "1"], ["0.0009", "1.01"]),
    ("overflow_length", "60", ["0.01", "10000"], ["0.009", "10001"]),
    ("spacing", "2", ["0", "10000"], ["-0.000001", "10001"]),
    ("min_cover", "1", ["0", "10000"], ["-0.000001", "10001"]),
    ("wall", "0.33", ["0", "10000"], ["-0.000001", "10001"]),
    ("flow", "110", ["0.000001", "1e7"], ["0.0000009", "1.1e7"]),
    ("elevation", "107", ["100.200001", "100000"], ["100.2", "100001"]),
    ("elevation", "106.2", ["-1e7", "1e7"], ["-1.1e7", "1.1e7"]),
    ("distance", "120", ["0", "700"], ["-0.001", "700.001"]),
    ("min_depth", "0.5", ["0", "1e7"], ["-0.001", "1.1e7"]),
    ("form", "1", ["1", "2"], ["0", "3"]),
    ("k", "0.0098", ["1e-9", "5"], ["0", "5.01"]),
    ("entrance_loss", "0.5", ["0", "5"], ["-0.001", "5.01"]),
  )
  for value in ends {
    expect mistake_with("\"{name}\": {original}", "\"{name}\": {value}") == "accepted"
  }

  for value in beyond {
    expect mistake_with("\"{name}\": {original}", "\"{name}\": {value}").contains(".{name}: ")
  }
}

test "a weir coefficient has a range too" {
  expect mistake_with("60}", "60, \"weir_coefficient\": {each(0.1, 5.0)}}") == "accepted"
  expect mistake_with("60}", "60, \"weir_coefficient\": {each(0.09, 5.01)}}")
    == "line 41: road.weir_coefficient: must be from 0.1 to 5"
}

fn in_meters_with_weir(coefficient: F64) -> Text {
  example_with("60}", "60, \"weir_coefficient\": {coefficient}}").replace(`"us"`, `"si"`)
}

test "in meters, a weir coefficient's range ends at 2" {
  expect parse(in_meters_with_weir(each(0.1, 2.0))) succeeds
  expect parse(in_meters_with_weir(each(2.000001, 5.0))) fails Mistake {
    message: "road.weir_coefficient: must be at most 2 in meters",
  }
}

test "a name that's blank, breaks its line or repeats is pointed out" {
  expect mistake_with("North orchard", each("", " ")) == "line 58: fields[1].name: can't be blank"
  expect mistake_with("North orchard", each(`a\nb`, `a\tb`))
    == "line 58: fields[1].name: can't have control characters"
  expect mistake_with("North orchard", "Miller's hayfield")
    == "line 56: fields: two fields have the same name"
  expect mistake_with("60 in concrete", "36 in concrete")
    == "line 61: catalog: two pipes have the same name"
}

test "a value that's given twice is pointed out" {
  expect mistake_with(`"flow": 160`, `"flow": 160, "flow": 16`)
    == "line 53: floods[1].flow: appears twice"
}

test "banks are in order, and may be at the very ends of their section" {
  banks = `"left_bank": 70, "right_bank": 84`
  expect mistake_with(banks, `"left_bank": 0, "right_bank": 160`) == "accepted"
  expect mistake_with(banks, `"left_bank": 84, "right_bank": 70`)
    == "line 11: stream.downstream[0].flood_plain: left_bank must be less than right_bank"
}

test "the road must be above the bed downstream too" {
  high_bed = example_with("[74, 100], [80, 100]", "[74, 101], [80, 101]")
  expect parse(high_bed.replace(`"elevation": 107`, `"elevation": 101`)) fails Mistake {
    message: "road.elevation: must be above the stream's bed, at 101",
  }
}

test "values that disagree with each other are pointed out" {
  expect mistake_with(`"25-year"`, `"10-year"`) == "line 51: floods: two floods have the same name"
  expect mistake_with(`"inlet_invert": 99.8`, `"inlet_invert": 1001`)
    == "line 42: trench: the inverts must differ by less than the length"
  expect mistake_with(`"distance": 300`, `"distance": 800`)
    == "line 20: stream.upstream: the distances must increase"
  expect mistake_with(`"distance": 300`, `"distance": 700`)
    == "line 20: stream.upstream: the distances must increase"
  expect mistake_with(`"distance": 0`, `"distance": 5`)
    == "line 6: stream.downstream: must begin with a section at distance 0"
  expect mistake_with(`[74, 100]`, `[64, 100]`)
    == "line 7: stream.downstream[0]: the points' offsets must not decrease"
  expect mistake_with(`"distance": 550`, `"distance": 701`)
    == "fields[1].distance: is beyond the last section upstream, at 700"
  expect mistake_with(`"elevation": 107`, `"elevation": 7`)
    == "road.elevation: must be above the stream's bed, at 100.2"
}

test "inverts that bury the pipes are pointed out, at either end" {
  expect parse(example_with("99.8", "89.8").replace("99.6", "89.6")) fails Mistake {
    message: "trench.inlet_invert: puts every pipe too deep below the stream's bed, at 100.2",
  }

  expect mistake_with("99.6", "89.6")
    == "trench.outlet_invert: puts every pipe too deep below the stream's bed, at 100"
}

test "a site is refused once more than a fifth of its tallest pipe is below the bed at an end" {
  expect mistake_with("99.8", "98.799999").starts_with("trench.inlet_invert: puts every pipe")
  expect mistake_with("99.6", "98.599999").starts_with("trench.outlet_invert: puts every pipe")
  expect mistake_with("99.8", "98.8") == "accepted"
  expect mistake_with("99.6", "98.6") == "accepted"
}

test "the outlet is named if only some pipes are too deep at the inlet" {
  expect parse(example_with("99.8", "99").replace("99.6", "98")) fails Mistake {
    message: "trench.outlet_invert: puts every pipe too deep below the stream's bed, at 100",
  }
}

test "one buried pipe isn't a mistake" {
  expect mistake_with(`"rise": 4`, `"rise": 0.4`) == "accepted"
}

test "there must be a design flood" {
  checks = example_with(`"flow": 110`, `"flow": 110, "check_only": true`)
    .replace(`"flow": 160`, `"flow": 160, "check_only": true`)
  expect parse(checks) fails Mistake {
    message: "line 51: floods: needs a flood that isn't check_only",
  }
}

test "there must be a pipe" {
  (before, _) = example_file.cut_text(`"catalog"`)
  expect parse(before + `"catalog": []}`) fails Mistake {
    message: "line 61: catalog: needs at least one pipe",
  }
}

fn gravel_mistake_with(original: Str, replacement: Str) -> Text {
  _ = parse(example_with_gravel().replace(original, replacement)) catch mistake {
    return mistake.message
  }

  "accepted"
}

test "gravel is optional, and isn't required unless it says so" {
  expect parse(example_file).gravel is none
  expect parse(example_with_gravel()).gravel
    == Gravel { percents: [40, 20], roughness: 0.035, max_speed: 8.0, required: false }
}

test "gravel's numbers are accepted to the ends of their ranges" {
  expect gravel_mistake_with("[40, 20]", each("[10]", "[50, 10, 11]")) == "accepted"
  expect gravel_mistake_with("0.035", each("0.001", "1")) == "accepted"
  expect gravel_mistake_with(": 8}", each(": 0}", ": 1e7}")) == "accepted"
}

test "a mistake in the gravel is pointed out" {
  (original, replacement, message) = each(
    ("[40, 20]", "[]", "percents: needs at least one percent"),
    ("[40, 20]", "[20, 40, 20]", "percents: two percents are the same"),
    ("[40, 20]", "[9]", "percents[0]: must be from 10 to 50"),
    ("[40, 20]", "[20, 51]", "percents[1]: must be from 10 to 50"),
    ("[40, 20]", "[20.5]", "percents[0]: must be a whole number"),
    ("0.035", "0.0009", "roughness: must be a Manning's n, from 0.001 to 1"),
    ("0.035", "1.01", "roughness: must be a Manning's n, from 0.001 to 1"),
    (": 8}", ": -0.001}", "max_speed: must be from 0 to 10000000"),
    (": 8}", ": 1.1e7}", "max_speed: must be from 0 to 10000000"),
    (`, "max_speed": 8`, " ", "max_speed: is needed"),
    (": 8}", `: 8, "required": 1}`, "required: must be true or false"),
  )
  expect gravel_mistake_with(original, replacement) == "line 61: gravel.{message}"
  expect gravel_mistake_with("percents", "percent").starts_with("gravel.percent: ")
}

// The example's pipes lie level, and its bed is at 100.2 at the inlet.
fn with_beds_apart(file: Str, outlet_bed: F64, length: F64) -> Text {
  file
    .replace("[74, 100], [80, 100]", "[74, {outlet_bed}], [80, {outlet_bed}]")
    .replace("99.6", "99.8")
    .replace(`"length": 44`, "\"length\": {length}")
}

test "with gravel, beds that differ by the length or more are refused, whichever is higher" {
  // Subtracting floats would make some of these falls too small, and others too large.
  (outlet_bed, fall) = each((100.0, 0.2), (100.3, 0.1), (100.6, 0.4), (99.9, 0.3), (99.8, 0.4))
  expect parse(with_beds_apart(example_with_gravel(), outlet_bed, each(fall, 0.05))) fails Mistake {
    message: "trench.length: with gravel, the beds at the two ends must differ by less than this",
  }

  expect parse(
    with_beds_apart(example_with_gravel(), outlet_bed, (fall + 1e-6).round_to(6))
  ) succeeds
  expect parse(with_beds_apart(example_file, outlet_bed, fall)) succeeds
}

test "inverts that bury every bare pipe are refused, unless gravel is required" {
  buried = example_with_gravel().replace("99.8", "89.8").replace("99.6", "89.6")
  expect parse(buried.replace(": 8}", `: 8, "required": true}`)) succeeds
  expect parse(buried) fails Mistake {
    message: "trench.inlet_invert: puts every pipe too deep below the stream's bed, at 100.2",
  }
}
