// The ranking and the recommendation, against the rest of the report.
import /src/design { Design }
import /src/report { details, summary }
import ./tables { expect_smallest_is_recommended, ranking_in, rows_under }
import ./variations { Variation }

test "the printed report keeps the rules, and agrees with itself" (variation: Variation) {
  site = variation.site()
  design = Design(site)
  front = summary(site, design)
  ranked = ranking_in(front)

  // The bed is at 100.2, so a lower inlet leaves only the box.
  expect ranked.size == if site.trench.inlet_invert >= 99.6 { 4 } else { 2 }

  for at, row in ranked {
    page = details(site, design.options[at], at + 1)
    expect page.starts_with("\n{row.rank}. {row.option}\n") and row.gravel is none

    flows = rows_under("Flow", page)
    for flow in flows {
      expect (flow.number("Pipes") + flow.number("Road")).is_near(flow.number("Total"), 0.0011)
      (inlet, outlet) = (flow.number("Inlet"), flow.number("Outlet"))
      expect inlet == outlet
        or flow.text("Governs") == if inlet > outlet { "inlet" } else { "outlet" }
    }

    flood = flows[0]
    expect row.headwater == max(flood.number("Inlet"), flood.number("Outlet"))
    expect row.outlet_speed == flood.number("Outlet speed")
    expect flood.number("Road") == 0.0 or row.road == "overtopped"
    expect (row.fish == "pass")
      == rows_under("Low flow", page).all(low => low.text("Fish") == "pass")
    expect (row.flooded_fields == "hay")
      == rows_under("Field", page)[0].text("25-year").ends_with(" flooded")
  }

  expect_smallest_is_recommended(front)
}
