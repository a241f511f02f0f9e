import ./site_files { SiteFile, example, example_with_gravel }

test "the example is read" {
  site = example.parse()
  expect site.units == :us and site.catalog.size == 5 and site.trench.inlet_invert == 99.8
  expect site.floods.map(flood => flood.check_only) == [false, false, true]
}

test "a mistake in the file's form is pointed out" {
  expect example.set("units", `"metric"`).mistake() == "line 3: units: must be si or us"
  expect example.rewrite(`"max_speed"`, `"max_sped"`).mistake()
    == "fish.max_sped: line 60: max_sped isn't allowed here. Did you mean max_speed?"
  expect example.rewrite(`, "max_drop": 0.25`, ` `).mistake() == "line 60: fish.max_drop: is needed"
  expect example.set("floods[1].flow", "160 160").mistake()
    == "must be JSON, but has a syntax error at line 53, column 37"
  expect example.set("catalog[0].opening.shape", `"arch"`).mistake()
    == "line 64: catalog[0].opening.shape: must be circle or box"
}

test "a value that's out of range is pointed out" {
  expect example.set("fish.low_flows", "[]").mistake()
    == "line 60: fish: needs at least one of low_flows"
  expect example.set("fish.low_flows", "[3, 0]").mistake()
    == "line 60: fish.low_flows[1]: must be from 0.000001 to 10000000"
  expect example.set("floods[1].flow", "1e999").mistake()
    == "line 53: floods[1].flow: is out of range"
  expect example.set("floods[1].name", `"a\u001b[2J"`).mistake()
    == "line 53: floods[1].name: can't have control characters"
  expect example.set("catalog[0].opening.diameter", "-3").mistake()
    == "line 64: catalog[0].opening.diameter: must be from 0.01 to 10000"
  expect example.set("catalog[0].opening.diameter", "3.3333333").mistake()
    == "line 64: catalog[0].opening.diameter: must have at most 6 digits after the point"
  expect example.set("trench.max_pipes", "2.5").mistake()
    == "line 49: trench.max_pipes: must be a whole number"
}

// Each case has a path in the example, the ends of its range, and a value that's just past each
// end.
test "each kind of number is accepted to the ends of its range, and refused beyond them" {
  (path, ends, beyond) = each(
    ("stream.slope", ["0.000001", "1"], ["0.0000009", "1.01"]),
    ("stream.downstream[0].roughness", ["0.001", "1"], ["0.0009", "1.01"]),
    ("stream.downstream[0].flood_plain.roughness", ["0.001", "1"], ["0.0009", "1.01"]),
    ("catalog[0].roughness", ["0.001", "1"], ["0.0009", "1.01"]),
    ("road.overflow_length", ["0.01", "10000"], ["0.009", "10001"]),
    ("trench.spacing", ["0", "10000"], ["-0.000001", "10001"]),
    ("trench.min_cover", ["0", "10000"], ["-0.000001", "10001"]),
    ("catalog[0].wall", ["0", "10000"], ["-0.000001", "10001"]),
    ("floods[0].flow", ["0.000001", "1e7"], ["0.0000009", "1.1e7"]),
    ("road.elevation", ["100.200001", "100000"], ["100.2", "100001"]),
    ("fields[0].elevation", ["-1e7", "1e7"], ["-1.1e7", "1.1e7"]),
    ("fields[0].distance", ["0", "700"], ["-0.001", "700.001"]),
    ("fish.min_depth", ["0", "1e7"], ["-0.001", "1.1e7"]),
    ("catalog[0].inlet.form", ["1", "2"], ["0", "3"]),
    ("catalog[0].inlet.k", ["1e-9", "5"], ["0", "5.01"]),
    ("catalog[0].inlet.entrance_loss", ["0", "5"], ["-0.001", "5.01"]),
  )
  for value in ends { expect example.set(path, value).mistake() == "accepted" }

  for value in beyond {
    expect example.set(path, value).mistake().contains("{path}: ")
  }
}

test "a weir coefficient has a range too" {
  expect example.set("road.weir_coefficient", each("0.1", "5")).mistake() == "accepted"
  expect example.set("road.weir_coefficient", each("0.09", "5.01")).mistake()
    == "line 41: road.weir_coefficient: must be from 0.1 to 5"
}

fn in_meters_with_weir(coefficient: F64) -> SiteFile {
  example.set("road.weir_coefficient", "{coefficient}").set("units", `"si"`)
}

test "in meters, a weir coefficient's range ends at 2" {
  expect in_meters_with_weir(each(0.1, 2.0)).parse() succeeds
  expect in_meters_with_weir(each(2.000001, 5.0)).parse() fails Mistake {
    message: "road.weir_coefficient: must be at most 2 in meters",
  }
}

test "a name that's blank, breaks its line or repeats is pointed out" {
  expect example.set("fields[1].name", each(`""`, `" "`)).mistake()
    == "line 58: fields[1].name: can't be blank"
  expect example.set("fields[1].name", each(`"a\nb"`, `"a\tb"`)).mistake()
    == "line 58: fields[1].name: can't have control characters"
  expect example.set("fields[1].name", `"Miller's hayfield"`).mistake()
    == "line 56: fields: two fields have the same name"
  expect example.set("catalog[2].name", `"36 in concrete"`).mistake()
    == "line 61: catalog: two pipes have the same name"
}

test "a value that's given twice is pointed out" {
  expect example.rewrite(`"flow": 160`, `"flow": 160, "flow": 16`).mistake()
    == "line 53: floods[1].flow: appears twice"
}

test "banks are in order, and may be at the very ends of their section" {
  banks = `"left_bank": 70, "right_bank": 84`
  expect example.rewrite(banks, `"left_bank": 0, "right_bank": 160`).mistake() == "accepted"
  expect example.rewrite(banks, `"left_bank": 84, "right_bank": 70`).mistake()
    == "line 11: stream.downstream[0].flood_plain: left_bank must be less than right_bank"
}

// Moves the example's bed at the outlet, which is the two points at the foot of its banks.
fn SiteFile.with_outlet_bed(self, bed: F64) -> SiteFile {
  @set("stream.downstream[0].points[3]", "[74, {bed}]")
    .set("stream.downstream[0].points[4]", "[80, {bed}]")
}

test "the road must be above the bed downstream too" {
  high_bed = example.with_outlet_bed(101.0)
  expect high_bed.set("road.elevation", "101").parse() fails Mistake {
    message: "road.elevation: must be above the stream's bed, at 101",
  }
}

test "values that disagree with each other are pointed out" {
  expect example.set("floods[1].name", `"10-year"`).mistake()
    == "line 51: floods: two floods have the same name"
  expect example.set("trench.inlet_invert", "1001").mistake()
    == "line 42: trench: the inverts must differ by less than the length"
  expect example.set("stream.upstream[1].distance", "800").mistake()
    == "line 20: stream.upstream: the distances must increase"
  expect example.set("stream.upstream[1].distance", "700").mistake()
    == "line 20: stream.upstream: the distances must increase"
  expect example.set("stream.downstream[0].distance", "5").mistake()
    == "line 6: stream.downstream: must begin with a section at distance 0"
  expect example.set("stream.downstream[0].points[3]", "[64, 100]").mistake()
    == "line 7: stream.downstream[0]: the points' offsets must not decrease"
  expect example.set("fields[1].distance", "701").mistake()
    == "fields[1].distance: is beyond the last section upstream, at 700"
  expect example.set("road.elevation", "7").mistake()
    == "road.elevation: must be above the stream's bed, at 100.2"
}

test "inverts that bury the pipes are pointed out, at either end" {
  low_outlet = example.set("trench.outlet_invert", "89.6")
  expect low_outlet.set("trench.inlet_invert", "89.8").mistake()
    == "trench.inlet_invert: puts every pipe too deep below the stream's bed, at 100.2"
  expect low_outlet.mistake()
    == "trench.outlet_invert: puts every pipe too deep below the stream's bed, at 100"
}

test "a site is refused once more than a fifth of its tallest pipe is below the bed at an end" {
  (path, lowest, lower) = each(
    ("trench.inlet_invert", "98.8", "98.799999"),
    ("trench.outlet_invert", "98.6", "98.599999"),
  )
  expect example.set(path, lower).mistake().starts_with("{path}: puts every pipe")
  expect example.set(path, lowest).mistake() == "accepted"
}

test "the outlet is named if only some pipes are too deep at the inlet" {
  expect example.set("trench.inlet_invert", "99").set("trench.outlet_invert", "98").mistake()
    == "trench.outlet_invert: puts every pipe too deep below the stream's bed, at 100"
}

test "one buried pipe isn't a mistake" {
  expect example.set("catalog[4].opening.rise", "0.4").mistake() == "accepted"
}

test "there must be a design flood" {
  checks = example.set("floods[0].check_only", "true").set("floods[1].check_only", "true")
  expect checks.parse() fails Mistake {
    message: "line 51: floods: needs a flood that isn't check_only",
  }
}

test "there must be a pipe" {
  expect example.set("catalog", "[]").parse() fails Mistake {
    message: "line 61: catalog: needs at least one pipe",
  }
}

test "gravel is optional, and isn't required unless it says so" {
  expect example.parse().gravel is none
  expect example_with_gravel().parse().gravel
    == Gravel { percents: [40, 20], roughness: 0.035, max_speed: 8.0, required: false }
}

test "gravel's numbers are accepted to the ends of their ranges" {
  expect example_with_gravel().set("gravel.percents", each("[10]", "[50, 10, 11]")).mistake()
    == "accepted"
  expect example_with_gravel().set("gravel.roughness", each("0.001", "1")).mistake() == "accepted"
  expect example_with_gravel().set("gravel.max_speed", each("0", "1e7")).mistake() == "accepted"
}

test "a mistake in the gravel is pointed out" {
  (name, value, message) = each(
    ("percents", "[]", "percents: needs at least one percent"),
    ("percents", "[20, 40, 20]", "percents: two percents are the same"),
    ("percents", "[9]", "percents[0]: must be from 10 to 50"),
    ("percents", "[20, 51]", "percents[1]: must be from 10 to 50"),
    ("percents", "[20.5]", "percents[0]: must be a whole number"),
    ("roughness", "0.0009", "roughness: must be a Manning's n, from 0.001 to 1"),
    ("roughness", "1.01", "roughness: must be a Manning's n, from 0.001 to 1"),
    ("max_speed", "-0.001", "max_speed: must be from 0 to 10000000"),
    ("max_speed", "1.1e7", "max_speed: must be from 0 to 10000000"),
    ("required", "1", "required: must be true or false"),
  )
  file = example_with_gravel()
  expect file.set("gravel.{name}", value).mistake() == "line 61: gravel.{message}"
  expect file.rewrite(`, "max_speed": 8`, " ").mistake() == "line 61: gravel.max_speed: is needed"
  expect file.rewrite(`"percents"`, `"percent"`).mistake().starts_with("gravel.percent: ")
}

// The example's pipes lie level, and its bed is at 100.2 at the inlet.
fn with_beds_apart(file: SiteFile, outlet_bed: F64, length: F64) -> SiteFile {
  file.with_outlet_bed(outlet_bed)
    .set("trench.outlet_invert", "99.8")
    .set("trench.length", "{length}")
}

test "with gravel, beds that differ by the length or more are refused, whichever is higher" {
  // Subtracting floats would make some of these falls too small, and others too large.
  (outlet_bed, fall) = each((100.0, 0.2), (100.3, 0.1), (100.6, 0.4), (99.9, 0.3), (99.8, 0.4))
  expect with_beds_apart(example_with_gravel(), outlet_bed, each(fall, 0.05))
    .parse() fails Mistake {
      message: "trench.length: with gravel, the beds at the two ends must differ by less than this",
    }

  expect with_beds_apart(example_with_gravel(), outlet_bed, (fall + 1e-6).round_to(6))
    .parse() succeeds
  expect with_beds_apart(example, outlet_bed, fall).parse() succeeds
}

test "inverts that bury every bare pipe are refused, unless gravel is required" {
  buried =
    example_with_gravel().set("trench.inlet_invert", "89.8").set("trench.outlet_invert", "89.6")
  expect buried.set("gravel.required", "true").parse() succeeds
  expect buried.parse() fails Mistake {
    message: "trench.inlet_invert: puts every pipe too deep below the stream's bed, at 100.2",
  }
}
