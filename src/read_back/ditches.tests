// That low ground beyond a bank isn't taken for the bed.
import json
import /src/design { Design }
import /src/fixtures { valley }
import /src/pipe { Trench }
import /src/quantities { Coordinate, Elevation }
import /src/ranges { ZeroTo6 }
import /src/report { details, summary }
import /src/section { Section }
import /src/site { Flood, Site }
import /src/site_files { SiteFile, example_with_gravel }
import /src/stream { Stream }

// A ditch in one of a valley's fields. With no gap, only a wall parts it from the channel.
data Ditch { is_left: Bool, gap: ZeroTo6, width: ZeroTo6, depth: ZeroTo6 }

fn Ditch.dug_in(self, section: Section) -> Section {
  (at, away) = if @is_left { (2, -1.0) } else { (5, 1.0) }
  (bank, top) = section.points[at]
  (near, far) = (bank + away * F64(@gap), bank + away * F64(@gap + @width + 1))
  bottom = top - F64(@depth)
  (left, right) = (min(near, far), max(near, far))
  ditch: List<(Coordinate, Coordinate)> = [
    (left, top),
    (left, bottom),
    (right, bottom),
    (right, top),
  ]
  cut = if @is_left { at } else { at + 1 }
  Section { ..section, points: section.points[..cut] + ditch + section.points[cut..] }
}

// What a site's report says that doesn't rest on a flood: a refusal, or else the pipes that are
// left out, and where each option lies and what fish meet in it.
fn apart_from_floods(drawn: Site) -> List<Text> {
  site = SiteFile { text: json.encode(drawn) }.parse() catch mistake { return [mistake.message] }
  design = Design(site)
  left_out = summary(site, design).lines().filter(line => line.starts_with("Left out: "))
  options = design.options.map(option => {
    paragraphs = details(site, option, 1).split_text("\n\n").map(part => Text(part))
    (title_and_inverts, _) = paragraphs[0].cut_text("\nFlow  ")
    fish =
      paragraphs.first_where(part => part.starts_with("Low flow")) else panic("fish are listed")
    conduit = option.layout.conduit(site)
    "{title_and_inverts} on {conduit.inlet_floor} and {conduit.outlet_floor}\n{fish}"
  })

  [left_out.join("\n")] + options.sorted()
}

test "ditches beyond the banks change nothing but the floods" (
  ditches: [Ditch; 3],
  burial: ZeroTo6,
  road: ZeroTo6,
  low_flow: ZeroTo6,
) {
  var site = example_with_gravel().parse()
  sections = [valley(0.0, 100.2, 3.0), valley(0.0, 100.0, 3.0), valley(50.0, 99.8, 3.0)]
  site.stream = Stream { slope: 0.004, upstream: sections[..1], downstream: sections[1..] }
  invert = Elevation.units(100_400_000 - burial * 200_000)
  site.trench = Trench { ..site.trench, inlet_invert: invert, outlet_invert: invert, max_pipes: 1 }
  site.road.elevation = Elevation.units(106_000_000 - road * 1_000_000)
  site.floods = [Flood { name: "seep", flow: 1e-6 }]
  site.fields = []
  site.fish.low_flows = [2.0.powi(low_flow + 1)]
  site.catalog = [site.catalog[4]]
  without = apart_from_floods(site)

  dug = List.filled_by(3, at => ditches[at].dug_in(sections[at]))
  site.stream = Stream { slope: 0.004, upstream: dug[..1], downstream: dug[1..] }
  expect apart_from_floods(site) == without
}
