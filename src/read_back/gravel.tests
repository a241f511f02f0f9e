// Which gravel is said to wash out, and at what speed.
import /src/crossing { Crossing }
import /src/design { Design }
import /src/fish
import /src/fixtures { box_pipe, round_pipe, valley }
import /src/gravel { Gravel, Percent }
import /src/pipe { Trench }
import /src/quantities { Elevation }
import /src/ranges { ZeroTo20, ZeroTo6 }
import /src/report { details, summary }
import /src/site { Flood, Site }
import /src/site_files { example }
import /src/stream { Stream }
import ./tables { expect_smallest_is_recommended, ranking_in, rows_under }
import ./variations { Variation }

test "gravel that washes out in a design flood is never recommended, and the smallest that will do is" (
  variation: Variation,
  percent: Percent,
  limit: ZeroTo20,
  required: Bool,
) {
  var site = variation.site()
  max_speed = 3.0 + F64(limit) / 3.0
  site.gravel = Gravel { percents: [percent], roughness: 0.04, max_speed, required }
  site.fish.min_depth = 0.2
  design = Design(site)
  front = summary(site, design)

  for at, row in ranking_in(front) {
    if not row.option.ends_with(" sunk {percent}%") {
      expect row.gravel == "none" and not required
      continue
    }

    floods = rows_under("Flood", details(site, design.options[at], at + 1))
    expect row.gravel == floods[0].text("Gravel")
    for flood in floods {
      excess = flood.number("Top speed") - max_speed
      expect excess.abs() <= 0.005 or (flood.text("Gravel") == "washes out") == (excess > 0.0)
    }

    if front.contains("\nRecommended: {row.option}\n") {
      expect front.contains("only a check, the gravel washes out.")
        == (floods[1].text("Gravel") == "washes out")
    }
  }

  expect_smallest_is_recommended(front)
}

// A sunk pipe that a rising flood may drown, with a road that it may cross and then drown too.
data Rising {
  is_box: Bool,
  fall: ZeroTo6,
  road: ZeroTo6,
  slope: ZeroTo6,
  narrowness: ZeroTo6,
  flood: ZeroTo20,
}

fn Rising.site(self) -> Site {
  var site = example.parse()
  (inlet_bed, scale) = (100.0 + F64(@fall * @fall) / 20.0, 6.0 / F64(1 + @narrowness))
  site.stream = Stream {
    slope: 0.0002 * 2.0.powi(@slope),
    downstream: [valley(0.0, 100.0, scale)],
    upstream: [valley(0.0, inlet_bed, scale)],
  }

  site.road.elevation = Elevation.units(102_600_000 + @fall * @fall * 50_000 + @road * 300_000)
  site.trench = Trench { ..site.trench, min_cover: 0, max_pipes: 1 }
  site.floods = [Flood { name: "flood", flow: 20.0 + F64(@flood * @flood) }]
  site.fields = []
  site.fish = fish.Limits { low_flows: [1.0], min_depth: 0.0, max_speed: 100.0, max_drop: 100.0 }
  site.catalog = [if @is_box { box_pipe(5, 3) } else { round_pipe(3) }]
  site.gravel = Gravel { percents: [20], roughness: 0.03, max_speed: 100.0, required: true }
  site
}

// The model tries 60 flows up to the flood's, each 6% below the last and with its own tailwater.
test "a flood's top speed is the greatest on its way up, and gravel that can't stand it is lost" (
  rising: Rising,
) {
  var site = rising.site()
  option = Design(site).options[0]
  crossing = Crossing {
    conduit: option.layout.conduit(site),
    count: 1,
    road: site.road,
    units: :us,
  }

  speeds = List.filled_by(60, step => {
    flow = site.floods[0].flow * 0.94.powi(step)
    crossing.pass(flow, site.stream.tailwater(flow, :us).level).profile.top_speed()
  })

  fastest = speeds.max() else panic("there are flows")
  printed = rows_under("Flood", details(site, option, 1))[0].number("Top speed")
  expect fastest - 0.01 <= printed <= fastest / 0.94 + 0.01

  site.gravel = Gravel { ..site.sunk_gravel(), max_speed: fastest - 0.005 }
  expect summary(site, Design(site)).contains("lets fish pass loses its gravel.\n")
}
