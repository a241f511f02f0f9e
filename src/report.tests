// Single cases of the report's text. The tests that draw their sites are in read_back/.
import ./fixtures { round_pipe }
import ./pipe { Trench }
import ./site_files { SiteFile, example, example_with_gravel, with_seep_behind_sill }

fn summary_of(file: SiteFile) -> Text {
  site = file.parse()
  summary(site, Design(site))
}

test "the ranking has each option's worst flood, whichever is listed first" {
  var site = example.parse()
  smallest_first = ranking(site, Design(site))
  site.floods = site.floods.reversed()
  expect ranking(site, Design(site)) == smallest_first
}

test "the ranking names just the fields that are flooded" {
  (high_field, name) = each((1, "Miller's hayfield"), (0, "North orchard"))
  file = example.set("fields[{high_field}].elevation", "110")
  expect summary_of(file).contains("dry         pass     {name}\n")
}

test "a perched outlet's drop is printed, and named as the barrier" {
  // The outlet is at 101, the critical depth in the box is 0.20, and the tailwater is at 100.40.
  site = example.set("trench.inlet_invert", "101").set("trench.outlet_invert", "101").parse()
  option = Design(site).options
      .first_where(option => option.layout.pipe == 4 and option.layout.count == 1)
    else panic("one box fits")
  expect fish_table(site, option).contains("0.80  too shallow, drop too high\n")
}

test "too tall and too wide come before too deep" {
  // Only a pipe of 8 ft would be high enough, and the one that's added is too tall.
  var site = example.set("trench.min_cover", "2").parse()
  site.trench = Trench { ..site.trench, inlet_invert: 98.6, width: 7 }
  site.catalog = [site.catalog[0], site.catalog[3], site.catalog[4], round_pipe(8)]
  expect summary(site, Design(site)).ends_with("""
    No recommendation: no pipe in the catalog fits under the road.

    Left out: 36 in concrete is too deep below the stream's bed.
    Left out: 84 in corrugated is too tall to have its cover under the road.
    Left out: 6 x 4 ft box is too wide for the trench.
    Left out: round 8 is too tall to have its cover under the road.

    """)
}

fn left_out_in(file: SiteFile) -> Text {
  site = file.parse()
  left_out_lines(site, layout.left_out_of(site))
}

test "a sunk pipe is left out on a line of its own, and never as too deep" {
  file = example_with_gravel().set("trench.inlet_invert", "99.1").set("trench.width", "7.15")
  bare = [
    "Left out: 36 in concrete is too deep below the stream's bed.",
    "Left out: 48 in corrugated is too deep below the stream's bed.",
    "Left out: 60 in concrete is too deep below the stream's bed.",
    "Left out: 84 in corrugated is too tall to have its cover under the road.",
    "Left out: 6 x 4 ft box is too wide for the trench.",
  ].join("\n")
  sunk = [
    "Left out: 6 x 4 ft box sunk 20% is too wide for the trench.",
    "Left out: 6 x 4 ft box sunk 40% is too wide for the trench.",
  ].join("\n")
  expect left_out_in(file) == "{bare}\n{sunk}\n"
  expect left_out_in(file.set("gravel.required", "true")) == "{sunk}\n"
}

test "a sunk option's details begin with its inverts, which the trench's don't move" {
  site = example_with_gravel().set("trench.inlet_invert", each("99.8", "101")).parse()
  option = Design(site).options
      .first_where(option => title(site, option) == "2 x 36 in concrete sunk 40%")
    else panic("two fit")
  expect details(site, option, 1).lines()[2]
    == "Inverts are 99.00 at the inlet and 98.80 at the outlet, under 1.20 of gravel."
}

test "each low section is named once, in order, and on its own side" {
  low = example
    .set("stream.downstream[0].points[0]", "[0, 102]")
    .set("stream.downstream[1].points[0]", "[0, 101]")
    .set("stream.upstream[1].points[0]", "[0, 105]")
  report = summary_of(low)
  expect report.contains("survey at 0, 150 ft downstream.")
  expect report.contains("survey at 300 ft upstream.")
}

test "a low flow that's above the survey gets a warning too" {
  report = summary_of(
    example.set("stream.downstream[1].points[0]", "[0, 104]").set("fish.low_flows", "[3, 1000]")
  )
  expect report.contains("survey at 150 ft downstream.") and not report.contains("upstream.")
}

test "a number that rounds to zero has no sign" { expect number(-0.001) == "0.00" }

test "a trickle that stands above the road overtops it" {
  site = with_seep_behind_sill(example.parse())
  front = summary(site, Design(site))
  expect not front.contains(" dry ") and not front.contains("crosses")
  expect front.contains("\nIn the seep flood, water stands above the road.\n")
}

test "the distance below the road is rounded last" {
  // The headwater is 105.017, so rounding it first would give 1.98.
  file = example.set("road.elevation", "107.0049")
  site = file.set("floods[1].flow", "159.88").parse()
  design = Design(site)
  expect number(top_headwater(site, design.options[0].floods), 3) == "105.017"
  expect dry_road_recommendation(site, design).contains("stays 1.99 below the road.\n")
}
