import ./fixtures { example_file, example_with }

fn mistake_with(original: Str, replacement: Str) -> Text {
  _ = parse(example_with(original, replacement)) catch mistake { return mistake.message }
  "accepted"
}

test "the example is read" {
  site = parse(example_file)
  expect site.units == :us and site.catalog.size == 5 and site.trench.inlet_invert == 99.8
  expect site.floods.map(flood => flood.check_only) == [false, false, true]
}

test "a mistake in the file's form is pointed out" {
  expect mistake_with(`"us"`, `"metric"`) == "line 3: units: must be si or us"
  expect mistake_with(`"max_speed"`, `"max_sped"`)
    == "fish.max_sped: line 60: max_sped isn't allowed here. Did you mean max_speed?"
  expect mistake_with(`, "max_drop": 0.25`, ` `) == "line 60: fish.max_drop: is needed"
  expect mistake_with(`"flow": 160`, `"flow": 160 160`)
    == "must be JSON, but has a syntax error at line 53, column 37"
  expect mistake_with(`"circle"`, `"arch"`)
    == "line 64: catalog[0].opening.shape: must be circle or box"
}

test "a value that's out of range is pointed out" {
  expect mistake_with(`[3, 12]`, `[]`) == "line 60: fish: needs at least one of low_flows"
  expect mistake_with(`[3, 12]`, `[3, 0]`)
    == "line 60: fish.low_flows[1]: must be from 0.000001 to 10000000"
  expect mistake_with(`"flow": 160`, `"flow": 1e999`) == "line 53: floods[1].flow: is out of range"
  expect mistake_with(`"25-year"`, `"a\u001b[2J"`)
    == "line 53: floods[1].name: can't have control characters"
  expect mistake_with(`"diameter": 3`, `"diameter": -3`)
    == "line 64: catalog[0].opening.diameter: must be from 0.01 to 10000"
  expect mistake_with(`"diameter": 3`, `"diameter": 3.3333333`)
    == "line 64: catalog[0].opening.diameter: must have at most 6 digits after the point"
  expect mistake_with(`"max_pipes": 3`, `"max_pipes": 2.5`)
    == "line 49: trench.max_pipes: must be a whole number"
}

test "values that disagree with each other are pointed out" {
  expect mistake_with(`"25-year"`, `"10-year"`) == "line 51: floods: two floods have the same name"
  expect mistake_with(`"inlet_invert": 99.8`, `"inlet_invert": 1001`)
    == "line 42: trench: the inverts must differ by less than the length"
  expect mistake_with(`"distance": 300`, `"distance": 800`)
    == "line 20: stream.upstream: the distances must increase"
  expect mistake_with(`"distance": 0`, `"distance": 5`)
    == "line 6: stream.downstream: must begin with a section at distance 0"
  expect mistake_with(`[74, 100]`, `[64, 100]`)
    == "line 7: stream.downstream[0]: the points' offsets must not decrease"
  expect mistake_with(`"distance": 550`, `"distance": 701`)
    == "fields[1].distance: is beyond the last section upstream, at 700"
  expect mistake_with(`"elevation": 107`, `"elevation": 7`)
    == "road.elevation: must be above the stream's bed, at 100.2"
}

test "inverts that bury the pipes are pointed out, at either end" {
  expect parse(example_with("99.8", "89.8").replace("99.6", "89.6")) fails Mistake {
    message: "trench.inlet_invert: puts 36 in concrete wholly below the stream's bed, at 100.2",
  }

  expect mistake_with("99.6", "89.6")
    == "trench.outlet_invert: puts 36 in concrete wholly below the stream's bed, at 100"
}

test "a pipe is buried once its crown is level with the bed at that end" {
  expect mistake_with("99.8", "97.2").starts_with("trench.inlet_invert: puts 36 in concrete")
  expect mistake_with("99.6", "97").starts_with("trench.outlet_invert: puts 36 in concrete")
  expect mistake_with("99.8", "97.200001") == "accepted"
  expect mistake_with("99.6", "97.000001") == "accepted"
}

test "one buried pipe is enough, wherever the catalog lists it" {
  expect mistake_with(`"rise": 4`, `"rise": 0.4`)
    == "trench.inlet_invert: puts 6 x 4 ft box wholly below the stream's bed, at 100.2"
}

test "there must be a design flood" {
  checks = example_with(`"flow": 110`, `"flow": 110, "check_only": true`)
    .replace(`"flow": 160`, `"flow": 160, "check_only": true`)
  expect parse(checks) fails Mistake {
    message: "line 51: floods: needs a flood that isn't check_only",
  }
}
