import json
import ./crossing { Crossing }
import ./fish
import ./fixtures { box_pipe, flat, round_pipe, valley }
import ./gravel { Gravel }
import ./pipe { Trench }
import ./quantities { Coordinate, Elevation, Measure }
import ./ranges { ZeroTo20, ZeroTo6 }
import ./read_back/tables {
  expect_smallest_is_recommended, ranking_in, rows_under, smallest_that_will_do,
}
import ./section { Section }
import ./site as sites
import ./site_files { SiteFile, example, example_with_gravel, with_seep_behind_sill }
import ./stream { Stream }

fn summary_of(file: SiteFile) -> Text {
  site = file.parse()
  summary(site, Design(site))
}

test "the ranking has each option's worst flood, whichever is listed first" {
  var site = example.parse()
  smallest_first = ranking(site, Design(site))
  site.floods = site.floods.reversed()
  expect ranking(site, Design(site)) == smallest_first
}

test "the ranking names just the fields that are flooded" {
  (high_field, name) = each((1, "Miller's hayfield"), (0, "North orchard"))
  file = example.set("fields[{high_field}].elevation", "110")
  expect summary_of(file).contains("dry         pass     {name}\n")
}

test "a perched outlet's drop is printed, and named as the barrier" {
  // The outlet is at 101, the critical depth in the box is 0.20, and the tailwater is at 100.40.
  site = example.set("trench.inlet_invert", "101").set("trench.outlet_invert", "101").parse()
  option = Design(site).options
      .first_where(option => option.layout.pipe == 4 and option.layout.count == 1)
    else panic("one box fits")
  expect fish_table(site, option).contains("0.80  too shallow, drop too high\n")
}

test "too tall and too wide come before too deep" {
  // Only a pipe of 8 ft would be high enough, and the one that's added is too tall.
  var site = example.set("trench.min_cover", "2").parse()
  site.trench = Trench { ..site.trench, inlet_invert: 98.6, width: 7 }
  site.catalog = [site.catalog[0], site.catalog[3], site.catalog[4], round_pipe(8)]
  expect summary(site, Design(site)).ends_with("""
    No recommendation: no pipe in the catalog fits under the road.

    Left out: 36 in concrete is too deep below the stream's bed.
    Left out: 84 in corrugated is too tall to have its cover under the road.
    Left out: 6 x 4 ft box is too wide for the trench.
    Left out: round 8 is too tall to have its cover under the road.

    """)
}

test "a sunk pipe is left out on a line of its own, and never as too deep" {
  file = example_with_gravel().set("trench.inlet_invert", "99.1").set("trench.width", "7.15")
  bare = [
    "Left out: 36 in concrete is too deep below the stream's bed.",
    "Left out: 48 in corrugated is too deep below the stream's bed.",
    "Left out: 60 in concrete is too deep below the stream's bed.",
    "Left out: 84 in corrugated is too tall to have its cover under the road.",
    "Left out: 6 x 4 ft box is too wide for the trench.",
  ].join("\n")
  sunk = [
    "Left out: 6 x 4 ft box sunk 20% is too wide for the trench.",
    "Left out: 6 x 4 ft box sunk 40% is too wide for the trench.",
  ].join("\n")
  expect pipes_left_out(file.parse()) == "{bare}\n{sunk}\n"
  expect pipes_left_out(file.set("gravel.required", "true").parse()) == "{sunk}\n"
}

test "a sunk option's details begin with its inverts, which the trench's don't move" {
  site = example_with_gravel().set("trench.inlet_invert", each("99.8", "101")).parse()
  option = Design(site).options
      .first_where(option => title(site, option) == "2 x 36 in concrete sunk 40%")
    else panic("two fit")
  expect details(site, option, 1).lines()[2]
    == "Inverts are 99.00 at the inlet and 98.80 at the outlet, under 1.20 of gravel."
}

test "each low section is named once, in order, and on its own side" {
  low = example
    .set("stream.downstream[0].points[0]", "[0, 102]")
    .set("stream.downstream[1].points[0]", "[0, 101]")
    .set("stream.upstream[1].points[0]", "[0, 105]")
  report = summary_of(low)
  expect report.contains("survey at 0, 150 ft downstream.")
  expect report.contains("survey at 300 ft upstream.")
}

test "a low flow that's above the survey gets a warning too" {
  report = summary_of(
    example.set("stream.downstream[1].points[0]", "[0, 104]").set("fish.low_flows", "[3, 1000]")
  )
  expect report.contains("survey at 150 ft downstream.") and not report.contains("upstream.")
}

test "a number that rounds to zero has no sign" { expect number(-0.001) == "0.00" }

// Changes to the example, which between them give every verdict.
data Variation { perch: ZeroTo20, tilt: ZeroTo20, road: ZeroTo20, field: ZeroTo20, speed: ZeroTo20 }

// It has one field, a design flood and a check flood.
fn Variation.site(self) -> Site {
  var site = example.parse()
  outlet_invert = Elevation.units(99_400_000 + @perch * 40_000)
  inlet_invert = outlet_invert + Elevation.units(@tilt * 40_000)
  site.trench = Trench { ..site.trench, inlet_invert, outlet_invert, max_pipes: 2 }
  site.road.elevation = inlet_invert + Elevation.units(5_600_000 + @road * 100_000)
  site.floods = [site.floods[1], site.floods[2]]
  site.fields = [sites.Field { name: "hay", distance: 120.0, elevation: 104.0 + F64(@field) / 5.0 }]
  site.fish.max_speed = 2.0 + F64(@speed) / 4.0
  site.catalog = [
    Pipe { ..site.catalog[4], name: "box" },
    Pipe { ..site.catalog[0], name: "round" },
  ]
  site
}

// This reads nothing but the report's text.
test "the printed report keeps the rules, and agrees with itself" (variation: Variation) {
  site = variation.site()
  design = Design(site)
  front = summary(site, design)
  ranked = ranking_in(front)

  // The bed is at 100.2, so a lower inlet leaves only the box.
  expect ranked.size == if site.trench.inlet_invert >= 99.6 { 4 } else { 2 }

  for at, row in ranked {
    page = details(site, design.options[at], at + 1)
    expect page.starts_with("\n{row.rank}. {row.option}\n") and row.gravel is none

    flows = rows_under("Flow", page)
    for flow in flows {
      expect (flow.number("Pipes") + flow.number("Road")).is_near(flow.number("Total"), 0.0011)
      (inlet, outlet) = (flow.number("Inlet"), flow.number("Outlet"))
      expect inlet == outlet
        or flow.text("Governs") == if inlet > outlet { "inlet" } else { "outlet" }
    }

    flood = flows[0]
    expect row.headwater == max(flood.number("Inlet"), flood.number("Outlet"))
    expect row.outlet_speed == flood.number("Outlet speed")
    expect flood.number("Road") == 0.0 or row.road == "overtopped"
    expect (row.fish == "pass")
      == rows_under("Low flow", page).all(low => low.text("Fish") == "pass")
    expect (row.flooded_fields == "hay")
      == rows_under("Field", page)[0].text("25-year").ends_with(" flooded")
  }

  expect_smallest_is_recommended(front)
}

// This too reads nothing but the report's text.
test "gravel that washes out in a design flood is never recommended, and the smallest that will do is" (
  variation: Variation,
  percent: Percent,
  limit: ZeroTo20,
  required: Bool,
) {
  var site = variation.site()
  max_speed = 3.0 + F64(limit) / 3.0
  site.gravel = Gravel { percents: [percent], roughness: 0.04, max_speed, required }
  site.fish.min_depth = 0.2
  design = Design(site)
  front = summary(site, design)

  for at, row in ranking_in(front) {
    if not row.option.ends_with(" sunk {percent}%") {
      expect row.gravel == "none" and not required
      continue
    }

    floods = rows_under("Flood", details(site, design.options[at], at + 1))
    expect row.gravel == floods[0].text("Gravel")
    for flood in floods {
      excess = flood.number("Top speed") - max_speed
      expect excess.abs() <= 0.005 or (flood.text("Gravel") == "washes out") == (excess > 0.0)
    }

    if front.contains("\nRecommended: {row.option}\n") {
      expect front.contains("only a check, the gravel washes out.")
        == (floods[1].text("Gravel") == "washes out")
    }
  }

  expect_smallest_is_recommended(front)
}

// A sunk pipe that a rising flood may drown, with a road that it may cross and then drown too.
data Rising {
  is_box: Bool,
  fall: ZeroTo6,
  road: ZeroTo6,
  slope: ZeroTo6,
  narrowness: ZeroTo6,
  flood: ZeroTo20,
}

fn Rising.site(self) -> Site {
  var site = example.parse()
  (inlet_bed, scale) = (100.0 + F64(@fall * @fall) / 20.0, 6.0 / F64(1 + @narrowness))
  site.stream = Stream {
    slope: 0.0002 * 2.0.powi(@slope),
    downstream: [valley(0.0, 100.0, scale)],
    upstream: [valley(0.0, inlet_bed, scale)],
  }

  site.road.elevation = Elevation.units(102_600_000 + @fall * @fall * 50_000 + @road * 300_000)
  site.trench = Trench { ..site.trench, min_cover: 0, max_pipes: 1 }
  site.floods = [sites.Flood { name: "flood", flow: 20.0 + F64(@flood * @flood) }]
  site.fields = []
  site.fish = fish.Limits { low_flows: [1.0], min_depth: 0.0, max_speed: 100.0, max_drop: 100.0 }
  site.catalog = [if @is_box { box_pipe(5, 3) } else { round_pipe(3) }]
  site.gravel = Gravel { percents: [20], roughness: 0.03, max_speed: 100.0, required: true }
  site
}

// The model tries 60 flows up to the flood's, each 6% below the last and with its own tailwater.
test "a flood's top speed is the greatest on its way up, and gravel that can't stand it is lost" (
  rising: Rising,
) {
  var site = rising.site()
  option = Design(site).options[0]
  crossing = Crossing {
    conduit: option.layout.conduit(site),
    count: 1,
    road: site.road,
    units: :us,
  }

  speeds = List.filled_by(60, step => {
    flow = site.floods[0].flow * 0.94.powi(step)
    crossing.pass(flow, site.stream.tailwater(flow, :us).level).profile.top_speed()
  })

  fastest = speeds.max() else panic("there are flows")
  printed = rows_under("Flood", details(site, option, 1))[0].number("Top speed")
  expect fastest - 0.01 <= printed <= fastest / 0.94 + 0.01

  site.gravel = Gravel { ..site.sunk_gravel(), max_speed: fastest - 0.005 }
  expect summary(site, Design(site)).contains("lets fish pass loses its gravel.\n")
}

// This too reads nothing but the report's text.
test "the dry road's paragraph names the smallest dry option that will do, and is all that's added" (
  variation: Variation,
  percent: Percent,
  limit: ZeroTo20,
  other_flood: ZeroTo20,
) {
  var site = variation.site()
  site.floods += [sites.Flood { name: "other", flow: 100.0 + 5.0 * F64(other_flood) }]
  site.gravel = Gravel { percents: [percent], roughness: 0.04, max_speed: 5.0 + F64(limit) / 2.0 }
  site.fish.min_depth = 0.2
  design = Design(site)
  var paragraphs = summary(site, design, dry_road: true).split_text("\n\n").map(part => Text(part))
  added = paragraphs.remove(2)
  front = paragraphs.join("\n\n")
  expect front == summary(site, design)

  smallest = smallest_that_will_do(ranking_in(front).filter(row => row.road == "dry")) else {
    expect added == "No recommendation for a dry road."
    return
  }

  lines = added.lines()
  expect lines[0] == "Recommended for a dry road: {smallest.option}"
  distance = lines[1].strip_prefix("It's ranked {smallest.rank}, and its headwater stays ")
    else panic("the line gives the option's rank")
  freeboard = distance.trim_suffix(" below the road.").to_float() else panic("it gives a distance")
  expect freeboard >= 0.0
    and (smallest.headwater + freeboard).is_near(F64(site.road.elevation), 0.0101)
  expect lines[2..].all(line => line.starts_with("In the 100-year flood, "))
}

// This too reads nothing but the report's text. The stream comes down a ditch that may be far
// narrower than the pipes, to a field that's at the inlet.
test "a road is overtopped just if water crosses it or stands above it, and each line says which" (
  width: ZeroTo6,
  road: ZeroTo20,
  floods: (ZeroTo20, ZeroTo20),
) {
  var site = Variation { perch: 5, tilt: 0, road: 0, field: 0, speed: 20 }.site()
  ditch = flat(0.0, 99.6, F64(2 + width))
  site.stream = Stream { slope: 0.01, upstream: [ditch], downstream: [valley(0.0, 99.6, 10.0)] }
  site.road.elevation = Elevation.units(102_005_000 + road * 100_000)
  site.trench.min_cover = 0
  site.floods[0].flow = 40.0 + 7.0 * F64(floods.0)
  site.floods[1].flow = 40.0 + 7.0 * F64(floods.1)
  site.fields = [sites.Field { name: "verge", distance: 0.0, elevation: 200.0 }]
  site.fish.min_depth = 0.0
  site.fish.max_drop = 9.0
  site.catalog = [Pipe { ..box_pipe(8, 2), name: "box" }]
  design = Design(site)
  front = summary(site, design, dry_road: true)
  ranked = ranking_in(front)
  for at, row in ranked {
    page = details(site, design.options[at], at + 1)
    verdicts = [0, 1].map(flood => {
      if rows_under("Flow", page)[flood].number("Road") > 0.0 { return "crosses" }
      level = rows_under("Field", page)[0].number(site.floods[flood].name)
      if level > F64(site.road.elevation) { "stands above" } else { "" }
    })

    expect row.road == if verdicts[0] == "" { "dry" } else { "overtopped" }
    if at == 0 {
      notes = front.split_text("\n\n").list()[1].lines()[2..].join("\n")
      for flood, verdict in verdicts {
        line = "In the {site.floods[flood].name} flood, water "
        expect notes.count(line) == if verdict == "" { 0 } else { 1 }
        expect verdict == "" or notes.contains("{line}{verdict} the road.")
      }
    }
  }

  expect front.contains("Recommended for a dry road") == ranked.any(row => row.road == "dry")
}

test "a trickle that stands above the road overtops it" {
  site = with_seep_behind_sill(example.parse())
  front = summary(site, Design(site))
  expect not front.contains(" dry ") and not front.contains("crosses")
  expect front.contains("\nIn the seep flood, water stands above the road.\n")
}

test "the distance below the road is rounded last" {
  // The headwater is 105.017, so rounding it first would give 1.98.
  file = example.set("road.elevation", "107.0049")
  site = file.set("floods[1].flow", "159.88").parse()
  design = Design(site)
  expect number(top_headwater(site, design.options[0].floods), 3) == "105.017"
  expect dry_road_recommendation(site, design).contains("stays 1.99 below the road.\n")
}

type Hair = Int where -1 <= it <= 1

// One end of the pipes. A depth is often just a fifth of a rise, or a millionth to either side.
data End { bed: ZeroTo6, depth: ZeroTo6, hair: Hair }

fn End.bed_above(self, datum: Measure) -> Measure { datum + Measure.units(@bed * 70_000) }

fn End.burial(self) -> Measure { Measure.units((@depth - 1) * 100_000 + @hair) }

test "a pipe is an option unless more than a fifth of it is below the bed, at any datum" (
  datum: i16,
  inlet: End,
  outlet: End,
  first: ZeroTo6,
  second: ZeroTo6,
) {
  base = Measure.units(Int(datum) * 130_000)
  (inlet_bed, outlet_bed) = (inlet.bed_above(base), outlet.bed_above(base))
  rises = [first, second].map(size => Measure.units((size + 1) * 500_000))
  var drawn = example.parse()
  drawn.stream = Stream {
    slope: 0.004,
    upstream: [valley(0.0, F64(inlet_bed))],
    downstream: [valley(0.0, F64(outlet_bed))],
  }

  drawn.trench = Trench {
    ..drawn.trench,
    inlet_invert: inlet_bed - inlet.burial(),
    outlet_invert: outlet_bed - outlet.burial(),
    max_pipes: 1,
  }

  drawn.road.elevation = base + 7
  drawn.floods = [drawn.floods[0]]
  drawn.fields = []
  drawn.catalog = [round_pipe(rises[0]), box_pipe(4, rises[1])]

  file = SiteFile { text: json.encode(drawn) }
  is_deep = rises.map(rise => max(inlet.burial(), outlet.burial()) * 5 > rise)
  if is_deep.all(deep => deep) {
    end = if rises.all(rise => inlet.burial() * 5 > rise) { "inlet" } else { "outlet" }
    refusal = summary_of(file) catch mistake { mistake.message }
    expect refusal.starts_with("trench.{end}_invert: ")
    return
  }

  front = summary_of(file)
  for at, pipe in drawn.catalog {
    expect front.contains("1 x {pipe.name} ") != is_deep[at]
    expect front.contains("Left out: {pipe.name} is too deep below the stream's bed.\n")
      == is_deep[at]
  }
}

// A ditch in one of a valley's fields. With no gap, only a wall parts it from the channel.
data Ditch { is_left: Bool, gap: ZeroTo6, width: ZeroTo6, depth: ZeroTo6 }

fn Ditch.dug_in(self, section: Section) -> Section {
  (at, away) = if @is_left { (2, -1.0) } else { (5, 1.0) }
  (bank, top) = section.points[at]
  (near, far) = (bank + away * F64(@gap), bank + away * F64(@gap + @width + 1))
  bottom = top - F64(@depth)
  (left, right) = (min(near, far), max(near, far))
  ditch: List<(Coordinate, Coordinate)> = [
    (left, top),
    (left, bottom),
    (right, bottom),
    (right, top),
  ]
  cut = if @is_left { at } else { at + 1 }
  Section { ..section, points: section.points[..cut] + ditch + section.points[cut..] }
}

// What a site's report says that doesn't rest on a flood: a refusal, or else the pipes that are
// left out, and where each option lies and what fish meet in it.
fn apart_from_floods(drawn: Site) -> List<Text> {
  site = sites.parse(json.encode(drawn)) catch mistake { return [mistake.message] }
  options = Design(site).options.map(option => {
    title(site, option) + inverts(option.layout.conduit(site)) + fish_table(site, option)
  })

  [pipes_left_out(site)] + options.sorted()
}

test "ditches beyond the banks change nothing but the floods" (
  ditches: [Ditch; 3],
  burial: ZeroTo6,
  road: ZeroTo6,
  low_flow: ZeroTo6,
) {
  var site = example_with_gravel().parse()
  sections = [valley(0.0, 100.2, 3.0), valley(0.0, 100.0, 3.0), valley(50.0, 99.8, 3.0)]
  site.stream = Stream { slope: 0.004, upstream: sections[..1], downstream: sections[1..] }
  invert = Elevation.units(100_400_000 - burial * 200_000)
  site.trench = Trench { ..site.trench, inlet_invert: invert, outlet_invert: invert, max_pipes: 1 }
  site.road.elevation = Elevation.units(106_000_000 - road * 1_000_000)
  site.floods = [sites.Flood { name: "seep", flow: 1e-6 }]
  site.fields = []
  site.fish.low_flows = [2.0.powi(low_flow + 1)]
  site.catalog = [site.catalog[4]]
  without = apart_from_floods(site)

  dug = List.filled_by(3, at => ditches[at].dug_in(sections[at]))
  site.stream = Stream { slope: 0.004, upstream: dug[..1], downstream: dug[1..] }
  expect apart_from_floods(site) == without
}

// The stream above the road is a rectangle, whose critical depth has a formula.
test "a drop at either end, at any low flow, is printed and is held to the limit" (
  step: ZeroTo6,
  perch: ZeroTo6,
  width: ZeroTo6,
  limit: ZeroTo6,
  flows: (ZeroTo20, ZeroTo20),
) {
  var site = example.parse()
  invert = Elevation.units(99_800_000 + perch * 100_000)
  (bed, span) = (F64(invert) + F64(step) / 8.0, F64(2 + 3 * width))
  site.stream = Stream { ..site.stream, upstream: [flat(0.0, bed, span)] }
  site.trench = Trench { ..site.trench, inlet_invert: invert, outlet_invert: invert, max_pipes: 2 }
  site.floods = [site.floods[0]]
  site.fields = []
  site.catalog = [site.catalog[4]]
  max_drop = F64(limit) / 10.0
  site.fish = fish.Limits {
    low_flows: [1.0 + F64(flows.0), 1.0 + F64(flows.1)],
    min_depth: 0.0,
    max_speed: 100.0,
    max_drop,
  }

  design = Design(site)
  expect design.options.size == 2
  for option in design.options {
    var worst = 0.0
    for at, row in rows_under("Low flow", details(site, option, 1)) {
      passage = option.low_flows[at].passage
      brink = bed + ((passage.flow / span).powi(2) / 32.174).cbrt()
      (inlet, outlet) = (brink - passage.headwater.level, passage.profile.drop)
      worst = max(worst, max(inlet, outlet))
      expect row.number("Drop").is_near(max(inlet, outlet), 0.00501)
      expect row.text("Fish") == match (outlet > max_drop, inlet > max_drop) {
        (false, false) => "pass"
        (true, false) => "drop too high"
        (false, true) => "inlet drop too high"
        (true, true) => "drop too high, inlet drop too high"
      }
    }

    expect option.is_acceptable() == (worst <= max_drop)
  }
}
