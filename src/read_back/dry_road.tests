// Which roads are called dry, and what --dry-road adds.
import /src/design { Design }
import /src/fixtures { box_pipe, flat, valley }
import /src/gravel { Gravel, Percent }
import /src/pipe { Pipe }
import /src/quantities { Elevation }
import /src/ranges { ZeroTo20, ZeroTo6 }
import /src/report { details, summary }
import /src/site { Field, Flood }
import /src/stream { Stream }
import ./tables { ranking_in, rows_under, smallest_that_will_do }
import ./variations { Variation }

test "the dry road's paragraph names the smallest dry option that will do, and is all that's added" (
  variation: Variation,
  percent: Percent,
  limit: ZeroTo20,
  other_flood: ZeroTo20,
) {
  var site = variation.site()
  site.floods += [Flood { name: "other", flow: 100.0 + 5.0 * F64(other_flood) }]
  site.gravel = Gravel { percents: [percent], roughness: 0.04, max_speed: 5.0 + F64(limit) / 2.0 }
  site.fish.min_depth = 0.2
  design = Design(site)
  var paragraphs = summary(site, design, dry_road: true).split_text("\n\n").map(part => Text(part))
  added = paragraphs.remove(2)
  front = paragraphs.join("\n\n")
  expect front == summary(site, design)

  smallest = smallest_that_will_do(ranking_in(front).filter(row => row.road == "dry")) else {
    expect added == "No recommendation for a dry road."
    return
  }

  lines = added.lines()
  expect lines[0] == "Recommended for a dry road: {smallest.option}"
  distance = lines[1].strip_prefix("It's ranked {smallest.rank}, and its headwater stays ")
    else panic("the line gives the option's rank")
  freeboard = distance.trim_suffix(" below the road.").to_float() else panic("it gives a distance")
  expect freeboard >= 0.0
    and (smallest.headwater + freeboard).is_near(F64(site.road.elevation), 0.0101)
  expect lines[2..].all(line => line.starts_with("In the 100-year flood, "))
}

// The stream comes down a ditch that may be far narrower than the pipes, to a field that's at the
// inlet.
test "a road is overtopped just if water crosses it or stands above it, and each line says which" (
  width: ZeroTo6,
  road: ZeroTo20,
  floods: (ZeroTo20, ZeroTo20),
) {
  var site = Variation { perch: 5, tilt: 0, road: 0, field: 0, speed: 20 }.site()
  ditch = flat(0.0, 99.6, F64(2 + width))
  site.stream = Stream { slope: 0.01, upstream: [ditch], downstream: [valley(0.0, 99.6, 10.0)] }
  site.road.elevation = Elevation.units(102_005_000 + road * 100_000)
  site.trench.min_cover = 0
  site.floods[0].flow = 40.0 + 7.0 * F64(floods.0)
  site.floods[1].flow = 40.0 + 7.0 * F64(floods.1)
  site.fields = [Field { name: "verge", distance: 0.0, elevation: 200.0 }]
  site.fish.min_depth = 0.0
  site.fish.max_drop = 9.0
  site.catalog = [Pipe { ..box_pipe(8, 2), name: "box" }]
  design = Design(site)
  front = summary(site, design, dry_road: true)
  ranked = ranking_in(front)
  for at, row in ranked {
    page = details(site, design.options[at], at + 1)
    verdicts = [0, 1].map(flood => {
      if rows_under("Flow", page)[flood].number("Road") > 0.0 { return "crosses" }
      level = rows_under("Field", page)[0].number(site.floods[flood].name)
      if level > F64(site.road.elevation) { "stands above" } else { "" }
    })

    expect row.road == if verdicts[0] == "" { "dry" } else { "overtopped" }
    if at == 0 {
      notes = front.split_text("\n\n").list()[1].lines()[2..].join("\n")
      for flood, verdict in verdicts {
        line = "In the {site.floods[flood].name} flood, water "
        expect notes.count(line) == if verdict == "" { 0 } else { 1 }
        expect verdict == "" or notes.contains("{line}{verdict} the road.")
      }
    }
  }

  expect front.contains("Recommended for a dry road") == ranked.any(row => row.road == "dry")
}
