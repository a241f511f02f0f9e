// The report's text.
import unicode { Align }
import ./assessment { Assessment, top_headwater, top_outlet_speed }
import ./conduit { Conduit }
import ./crossing { Passage }
import ./design { Design }
import ./gravel { Percent }
import ./layout { LeftOut }
import ./pipe { Pipe }
import ./side { overfull }
import ./site { Site }

// The recommendation and the ranking. `dry_road` adds the recommendation for a dry road.
pub fn summary(site: Site, design: Design, dry_road: Bool = false) -> Text {
  length = site.units.length
  var text = "{site.name}\n"
  text.add(
    "Levels and lengths are in {length}, flows in {site.units.flow}, speeds in {length}/s.\n"
  )
  text.add("\n{recommendation(site, design)}")
  if dry_road { text.add("\n{dry_road_recommendation(site, design)}") }
  if not design.options.is_empty() { text.add("\n{ranking(site, design)}") }
  if not design.left_out.is_empty() { text.add("\n{left_out_lines(site, design.left_out)}") }

  warnings = survey_warnings(site, design)
  if not warnings.is_empty() { text.add("\n{warnings}") }
  text
}

fn recommendation(site: Site, design: Design) -> Text {
  chosen = design.recommended() else return "No recommendation: {design.obstacle().label}.\n"
  var text = "Recommended: {title(site, chosen)}\n"
  text.add(
    if site.gravel is none {
      "It's the smallest option that spares the fields and lets fish pass.\n"
    } else {
      "It's the smallest option that spares the fields, lets fish pass and loses no gravel.\n"
    }
  )

  text + flood_notes(site, chosen)
}

fn dry_road_recommendation(site: Site, design: Design) -> Text {
  at = design.find_for_dry_road() else return "No recommendation for a dry road.\n"
  chosen = design.options[at]
  freeboard = F64(site.road.elevation) - top_headwater(site, chosen.floods)
  "Recommended for a dry road: {title(site, chosen)}\n"
    + "It's ranked {at + 1}, and its headwater stays {number(freeboard)} below the road.\n"
    + flood_notes(site, chosen)
}

// What each flood still does to an option that's recommended.
fn flood_notes(site: Site, chosen: Assessment) -> Text {
  var text = ""
  for at, flood in site.floods {
    outcome = chosen.floods[at]
    if outcome.overtopping(site) is some(overtopping) {
      text.add("In the {flood.name} flood, {overtopping.label}.\n")
    }

    for field_at, field in site.fields {
      if field.is_flooded_at(outcome.field_levels[field_at]) {
        text.add("In the {flood.name} flood, which is only a check, {field.name} is flooded.\n")
      }
    }

    if chosen.washes_out_in(at) {
      text.add("In the {flood.name} flood, which is only a check, the gravel washes out.\n")
    }
  }

  text
}

fn ranking(site: Site, design: Design) -> Text {
  var rows: List<List<Text>> = [
    [
      "Rank", "Option", "Area", "Headwater", "Outlet speed", "Road", "Fish", "Gravel",
      "Flooded fields",
    ],
  ]
  for at, option in design.options {
    lost = option.lost_fields.map(field => Text(site.fields[field].name))
    rows.push([
      "{at + 1}",
      title(site, option),
      number(F64(option.area)),
      number(top_headwater(site, option.floods)),
      number(top_outlet_speed(site, option.floods)),
      if option.keeps_road_dry { "dry" } else { "overtopped" },
      if option.passes_fish { "pass" } else { "blocked" },
      if option.layout.sunk is none { "none" } else { gravel_verdict(option.loses_gravel) },
      if lost.is_empty() { "none" } else { lost.join(", ") },
    ])
  }

  if site.gravel is none {
    column = rows[0].find("Gravel") else panic("the heading has that column")
    for edit row in rows { _ = row.remove(column) }
  }

  "Options, each at its worst in the design floods:\n{columns(rows, "rlrrr")}"
}

fn left_out_lines(site: Site, left_out: [LeftOut]) -> Text {
  var text = ""
  for entry in left_out {
    text.add(
      "Left out: {pipe_name(site.catalog[entry.pipe], entry.sunk)} is {entry.reason.label}.\n"
    )
  }

  text
}

// Names the sections whose survey doesn't reach as high as the water.
fn survey_warnings(site: Site, design: Design) -> Text {
  var downstream = List<F64>(), upstream = List<F64>()
  for flood in design.conditions.floods { downstream.extend(overfull(flood.tailwater.sections)) }
  for low in design.conditions.low_flows { downstream.extend(overfull(low.tailwater.sections)) }
  for option in design.options {
    for outcome in option.floods {
      for distance in outcome.overfull_sections { upstream.push_unique(distance) }
    }
  }

  survey_warning("downstream", downstream, site) + survey_warning("upstream", upstream, site)
}

fn survey_warning(side: Str, take distances: List<F64>, site: Site) -> Text {
  if distances.is_empty() { return "" }
  distances.sort_by(distance => distance)
  distances.dedup()
  places = distances.map(distance => "{distance}").join(", ")
  "Warning: water rises above an end of the survey at {places} {site.units.length} {side}."
    + " Walls were assumed there, which can overstate the levels.\n"
}

// One option at every flow. `rank` counts from 1.
pub fn details(site: Site, option: Assessment, rank: Int) -> Text {
  var text = "\n{rank}. {title(site, option)}\n"
  if option.layout.sunk is not none { text.add(inverts(option.layout.conduit(site))) }
  text.add(flow_table(site, option))
  if not site.fields.is_empty() { text.add("\n{field_table(site, option)}") }
  text.add("\n{fish_table(site, option)}")
  if option.layout.sunk is not none { text.add("\n{gravel_table(site, option)}") }
  text
}

fn inverts(conduit: Conduit) -> Text {
  depth = conduit.bore.fill_depth()
  (inlet, outlet) = (number(conduit.inlet_floor - depth), number(conduit.outlet_floor - depth))
  "Inverts are {inlet} at the inlet and {outlet} at the outlet, under {number(depth)} of gravel.\n"
}

fn flow_table(site: Site, option: Assessment) -> Text {
  var rows: List<List<Text>> = [
    [
      "Flow", "Total", "Pipes", "Road", "Tailwater", "Inlet", "Outlet", "Governs", "Profile",
      "Outlet speed",
    ],
  ]
  for at, flood in site.floods { rows.push(flow_row(flood.name, option.floods[at].passage)) }
  for low in option.low_flows { rows.push(flow_row("low flow", low.passage)) }
  columns(rows, "lrrrrrrllr")
}

fn flow_row(name: Str, passage: Passage) -> List<Text> {
  [
    name,
    flow_number(passage.flow),
    flow_number(passage.through_pipes),
    flow_number(passage.over_road),
    number(passage.tailwater),
    number(passage.headwater.inlet),
    number(passage.headwater.outlet),
    passage.headwater.control.name,
    passage.profile.regime.label,
    number(passage.profile.outlet().speed),
  ]
}

fn field_table(site: Site, option: Assessment) -> Text {
  var rows: List<List<Text>> = [["Field", "Ground"]]
  for flood in site.floods { rows[0].push(flood.name) }
  for at, field in site.fields {
    var row: List<Text> = [field.name, number(field.elevation)]
    for outcome in option.floods {
      level = outcome.field_levels[at]
      row.push(if field.is_flooded_at(level) { "{number(level)} flooded" } else { number(level) })
    }

    rows.push(row)
  }

  columns(rows, "lr")
}

fn fish_table(site: Site, option: Assessment) -> Text {
  var rows: List<List<Text>> = [["Low flow", "Least depth", "Top speed", "Drop", "Fish"]]
  for low in option.low_flows {
    water = low.passage.profile
    barriers = site.fish.barriers(water, low.inlet_drop).map(barrier => barrier.label)
    rows.push([
      flow_number(low.passage.flow),
      number(water.least_depth()),
      number(water.top_speed()),
      number(max(water.drop, low.inlet_drop)),
      if barriers.is_empty() { "pass" } else { barriers.join(", ") },
    ])
  }

  columns(rows, "rrrr")
}

fn gravel_table(site: Site, option: Assessment) -> Text {
  var rows: List<List<Text>> = [["Flood", "Top speed", "Gravel"]]
  for at, gravel in option.gravel {
    rows.push([site.floods[at].name, number(gravel.speed), gravel_verdict(gravel.washes_out)])
  }

  columns(rows, "lrl")
}

fn gravel_verdict(is_lost: Bool) -> Text {
  if is_lost { "washes out" } else { "stays" }
}

// The water along each of an option's pipes, at every flow.
pub fn profiles(site: Site, option: Assessment) -> Text {
  var text = ""
  for at, flood in site.floods {
    text.add("\nProfile in the {flood.name} flood:\n{profile_table(option.floods[at].passage)}")
  }

  for low in option.low_flows {
    text.add("\nProfile at a low flow of {low.passage.flow}:\n{profile_table(low.passage)}")
  }

  text
}

fn profile_table(passage: Passage) -> Text {
  var rows: List<List<Text>> = [["From inlet", "Level", "Depth", "Speed"]]
  for sample in passage.profile.samples {
    rows.push(
      [sample.from_inlet, sample.level, sample.depth, sample.speed].map(value => number(value))
    )
  }

  columns(rows, "rrrr")
}

fn title(site: Site, option: Assessment) -> Text {
  "{option.layout.count} x {pipe_name(site.catalog[option.layout.pipe], option.layout.sunk)}"
}

fn pipe_name(pipe: Pipe, sunk: Percent?) -> Text {
  if sunk is some(percent) { "{pipe.name} sunk {percent}%" } else { pipe.name }
}

// Rounding first keeps a tiny negative number from printing as -0.00.
fn number(value: F64, places: Int = 2) -> Text { value.round_to(places).to_fixed(places) }

// A low flow in cubic meters can be a few thousandths.
fn flow_number(flow: F64) -> Text { number(flow, 3) }

// `sides` has an r for each column that's aligned right, and an l for each that isn't.
fn columns(rows: [List<Text>], sides: Str) -> Text {
  unicode.format_table(rows, sides.bytes.map(side => if side == 'r' {
    Align.right
  } else {
    Align.left
  }))
}
