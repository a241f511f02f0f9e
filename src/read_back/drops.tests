// The drops that fish meet at the two ends of the pipes.
import /src/design { Design }
import /src/fish
import /src/fixtures { flat }
import /src/pipe { Trench }
import /src/quantities { Elevation }
import /src/ranges { ZeroTo20, ZeroTo6 }
import /src/report { details }
import /src/site_files { example }
import /src/stream { Stream }
import ./tables { rows_under }

// The stream above the road is a rectangle, whose critical depth has a formula.
test "a drop at either end, at any low flow, is printed and is held to the limit" (
  step: ZeroTo6,
  perch: ZeroTo6,
  width: ZeroTo6,
  limit: ZeroTo6,
  flows: (ZeroTo20, ZeroTo20),
) {
  var site = example.parse()
  invert = Elevation.units(99_800_000 + perch * 100_000)
  (bed, span) = (F64(invert) + F64(step) / 8.0, F64(2 + 3 * width))
  site.stream = Stream { ..site.stream, upstream: [flat(0.0, bed, span)] }
  site.trench = Trench { ..site.trench, inlet_invert: invert, outlet_invert: invert, max_pipes: 2 }
  site.floods = [site.floods[0]]
  site.fields = []
  site.catalog = [site.catalog[4]]
  max_drop = F64(limit) / 10.0
  site.fish = fish.Limits {
    low_flows: [1.0 + F64(flows.0), 1.0 + F64(flows.1)],
    min_depth: 0.0,
    max_speed: 100.0,
    max_drop,
  }

  design = Design(site)
  expect design.options.size == 2
  for option in design.options {
    var worst = 0.0
    for at, row in rows_under("Low flow", details(site, option, 1)) {
      passage = option.low_flows[at].passage
      brink = bed + ((passage.flow / span).powi(2) / 32.174).cbrt()
      (inlet, outlet) = (brink - passage.headwater.level, passage.profile.drop)
      worst = max(worst, max(inlet, outlet))
      expect row.number("Drop").is_near(max(inlet, outlet), 0.00501)
      expect row.text("Fish") == match (outlet > max_drop, inlet > max_drop) {
        (false, false) => "pass"
        (true, false) => "drop too high"
        (false, true) => "inlet drop too high"
        (true, true) => "drop too high, inlet drop too high"
      }
    }

    expect option.is_acceptable() == (worst <= max_drop)
  }
}
