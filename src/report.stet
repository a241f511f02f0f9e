// The report's text.
import ./assessment { Assessment, top_headwater, top_outlet_speed }
import ./columns { Cell, left, right, table_of }
import ./conduit { Conduit }
import ./crossing { Passage }
import ./design { Design }
import ./gravel { Percent }
import ./layout { LeftOut }
import ./pipe { Pipe }
import ./side { overfull }
import ./site { Site }

// The recommendation and the ranking. `dry_road` adds the recommendation for a dry road.
pub fn summary(site: Site, design: Design, dry_road: Bool = false) -> Text {
  length = site.units.length
  var text = "{site.name}\n"
  text.add(
    "Levels and lengths are in {length}, flows in {site.units.flow}, speeds in {length}/s.\n"
  )
  text.add("\n{recommendation(site, design)}")
  if dry_road { text.add("\n{dry_road_recommendation(site, design)}") }
  if not design.options.is_empty() { text.add("\n{ranking(site, design)}") }
  if not design.left_out.is_empty() { text.add("\n{left_out_lines(site, design.left_out)}") }

  warnings = survey_warnings(site, design)
  if not warnings.is_empty() { text.add("\n{warnings}") }
  text
}

fn recommendation(site: Site, design: Design) -> Text {
  chosen = design.recommended() else return "No recommendation: {design.obstacle().label}.\n"
  var text = "Recommended: {title(site, chosen)}\n"
  text.add(
    if site.gravel is none {
      "It's the smallest option that spares the fields and lets fish pass.\n"
    } else {
      "It's the smallest option that spares the fields, lets fish pass and loses no gravel.\n"
    }
  )

  text + flood_notes(site, chosen)
}

fn dry_road_recommendation(site: Site, design: Design) -> Text {
  at = design.find_for_dry_road() else return "No recommendation for a dry road.\n"
  chosen = design.options[at]
  freeboard = F64(site.road.elevation) - top_headwater(site, chosen.floods)
  "Recommended for a dry road: {title(site, chosen)}\n"
    + "It's ranked {at + 1}, and its headwater stays {number(freeboard)} below the road.\n"
    + flood_notes(site, chosen)
}

// What each flood still does to an option that's recommended.
fn flood_notes(site: Site, chosen: Assessment) -> Text {
  var text = ""
  for at, flood in site.floods {
    outcome = chosen.floods[at]
    if outcome.overtopping(site) is some(overtopping) {
      text.add("In the {flood.name} flood, {overtopping.label}.\n")
    }

    for field_at, field in site.fields {
      if field.is_flooded_at(outcome.field_levels[field_at]) {
        text.add("In the {flood.name} flood, which is only a check, {field.name} is flooded.\n")
      }
    }

    if chosen.washes_out_in(at) {
      text.add("In the {flood.name} flood, which is only a check, the gravel washes out.\n")
    }
  }

  text
}

fn ranking(site: Site, design: Design) -> Text {
  rows = List.filled_by(design.options.size, at => ranking_row(site, design.options[at], at + 1))
  "Options, each at its worst in the design floods:\n{table_of(rows)}"
}

fn ranking_row(site: Site, option: Assessment, rank: Int) -> List<Cell> {
  var row: List<Cell> = [
    right("Rank", "{rank}"),
    left("Option", title(site, option)),
    right("Area", number(F64(option.area))),
    right("Headwater", number(top_headwater(site, option.floods))),
    right("Outlet speed", number(top_outlet_speed(site, option.floods))),
    left("Road", if option.keeps_road_dry { "dry" } else { "overtopped" }),
    left("Fish", if option.passes_fish { "pass" } else { "blocked" }),
  ]
  if site.gravel is not none {
    verdict = if option.layout.sunk is none { "none" } else { gravel_verdict(option.loses_gravel) }
    row.push(left("Gravel", verdict))
  }

  lost = option.lost_fields.map(field => Text(site.fields[field].name))
  row.push(left("Flooded fields", if lost.is_empty() { "none" } else { lost.join(", ") }))
  row
}

fn left_out_lines(site: Site, left_out: [LeftOut]) -> Text {
  var text = ""
  for entry in left_out {
    text.add(
      "Left out: {pipe_name(site.catalog[entry.pipe], entry.sunk)} is {entry.reason.label}.\n"
    )
  }

  text
}

// Names the sections whose survey doesn't reach as high as the water.
fn survey_warnings(site: Site, design: Design) -> Text {
  var downstream = List<F64>(), upstream = List<F64>()
  for flood in design.conditions.floods { downstream.extend(overfull(flood.tailwater.sections)) }
  for low in design.conditions.low_flows { downstream.extend(overfull(low.tailwater.sections)) }
  for option in design.options {
    for outcome in option.floods {
      for distance in outcome.overfull_sections { upstream.push_unique(distance) }
    }
  }

  survey_warning("downstream", downstream, site) + survey_warning("upstream", upstream, site)
}

fn survey_warning(side: Str, take distances: List<F64>, site: Site) -> Text {
  if distances.is_empty() { return "" }
  distances.sort_by(distance => distance)
  distances.dedup()
  places = distances.map(distance => "{distance}").join(", ")
  "Warning: water rises above an end of the survey at {places} {site.units.length} {side}."
    + " Walls were assumed there, which can overstate the levels.\n"
}

// One option at every flow. `rank` counts from 1.
pub fn details(site: Site, option: Assessment, rank: Int) -> Text {
  var text = "\n{rank}. {title(site, option)}\n"
  if option.layout.sunk is not none { text.add(inverts(option.layout.conduit(site))) }
  text.add(flow_table(site, option))
  if not site.fields.is_empty() { text.add("\n{field_table(site, option)}") }
  text.add("\n{fish_table(site, option)}")
  if option.layout.sunk is not none { text.add("\n{gravel_table(site, option)}") }
  text
}

fn inverts(conduit: Conduit) -> Text {
  depth = conduit.bore.fill_depth()
  (inlet, outlet) = (number(conduit.inlet_floor - depth), number(conduit.outlet_floor - depth))
  "Inverts are {inlet} at the inlet and {outlet} at the outlet, under {number(depth)} of gravel.\n"
}

fn flow_table(site: Site, option: Assessment) -> Text {
  var rows = List<List<Cell>>()
  for at, flood in site.floods { rows.push(flow_row(flood.name, option.floods[at].passage)) }
  for low in option.low_flows { rows.push(flow_row("low flow", low.passage)) }
  table_of(rows)
}

fn flow_row(name: Str, passage: Passage) -> List<Cell> {
  [
    left("Flow", name),
    right("Total", flow_number(passage.flow)),
    right("Pipes", flow_number(passage.through_pipes)),
    right("Road", flow_number(passage.over_road)),
    right("Tailwater", number(passage.tailwater)),
    right("Inlet", number(passage.headwater.inlet)),
    right("Outlet", number(passage.headwater.outlet)),
    left("Governs", passage.headwater.control.name),
    left("Profile", passage.profile.regime.label),
    right("Outlet speed", number(passage.profile.outlet().speed)),
  ]
}

fn field_table(site: Site, option: Assessment) -> Text {
  var rows = List<List<Cell>>()
  for field_at, field in site.fields {
    var row: List<Cell> = [left("Field", field.name), right("Ground", number(field.elevation))]
    for at, flood in site.floods {
      level = option.floods[at].field_levels[field_at]
      mark = if field.is_flooded_at(level) { " flooded" } else { "" }
      row.push(left(flood.name, "{number(level)}{mark}"))
    }

    rows.push(row)
  }

  table_of(rows)
}

fn fish_table(site: Site, option: Assessment) -> Text {
  var rows = List<List<Cell>>()
  for low in option.low_flows {
    water = low.passage.profile
    barriers = site.fish.barriers(water, low.inlet_drop).map(barrier => barrier.label)
    rows.push([
      right("Low flow", flow_number(low.passage.flow)),
      right("Least depth", number(water.least_depth())),
      right("Top speed", number(water.top_speed())),
      right("Drop", number(max(water.drop, low.inlet_drop))),
      left("Fish", if barriers.is_empty() { "pass" } else { barriers.join(", ") }),
    ])
  }

  table_of(rows)
}

fn gravel_table(site: Site, option: Assessment) -> Text {
  var rows = List<List<Cell>>()
  for at, gravel in option.gravel {
    rows.push([
      left("Flood", site.floods[at].name),
      right("Top speed", number(gravel.speed)),
      left("Gravel", gravel_verdict(gravel.washes_out)),
    ])
  }

  table_of(rows)
}

fn gravel_verdict(is_lost: Bool) -> Text {
  if is_lost { "washes out" } else { "stays" }
}

// The water along each of an option's pipes, at every flow.
pub fn profiles(site: Site, option: Assessment) -> Text {
  var text = ""
  for at, flood in site.floods {
    text.add("\nProfile in the {flood.name} flood:\n{profile_table(option.floods[at].passage)}")
  }

  for low in option.low_flows {
    text.add("\nProfile at a low flow of {low.passage.flow}:\n{profile_table(low.passage)}")
  }

  text
}

fn profile_table(passage: Passage) -> Text {
  var rows = List<List<Cell>>()
  for sample in passage.profile.samples {
    rows.push([
      right("From inlet", number(sample.from_inlet)),
      right("Level", number(sample.level)),
      right("Depth", number(sample.depth)),
      right("Speed", number(sample.speed)),
    ])
  }

  table_of(rows)
}

fn title(site: Site, option: Assessment) -> Text {
  "{option.layout.count} x {pipe_name(site.catalog[option.layout.pipe], option.layout.sunk)}"
}

fn pipe_name(pipe: Pipe, sunk: Percent?) -> Text {
  if sunk is some(percent) { "{pipe.name} sunk {percent}%" } else { pipe.name }
}

// Rounding first keeps a tiny negative number from printing as -0.00.
fn number(value: F64, places: Int = 2) -> Text { value.round_to(places).to_fixed(places) }

// A low flow in cubic meters can be a few thousandths.
fn flow_number(flow: F64) -> Text { number(flow, 3) }
