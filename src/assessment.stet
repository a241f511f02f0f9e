// Puts one option through every flood and every low flow, and judges it.
import ./conditions { Conditions }
import ./crossing { Crossing }
import ./layout { Layout }
import ./opening { Area }
import ./results { FloodResult, LowFlowResult, flood_result, is_result_of, low_flow_result }
import ./rules {
  covers, crossing_of, drains_downhill, flooded_fields, is_spared, keeps_gravel, lets_fish_pass,
  loses_fields_below_pond, spares_fields, spares_road,
}
import ./site { Site }
import ./washout { GravelResult, gravel_results, has_speeds_of }

// Its lists are in the order of the site's floods, low flows and fields.
pub data Assessment {
  layout: Layout,
  area: Area,
  floods: List<FloodResult>,
  gravel: List<GravelResult>,  // One for each flood if the pipes are sunk, and else none.
  low_flows: List<LowFlowResult>,
  passes_fish: Bool,
  loses_gravel: Bool,      // Whether it washes out in a design flood.
  lost_fields: List<Int>,  // The positions of those that are flooded in a design flood.
  keeps_road_dry: Bool,    // In every design flood.
}

pub fn Assessment.is_acceptable(self) -> Bool {
  @passes_fish and not @loses_gravel and @lost_fields.is_empty()
}

// Whether the flood at this position washes the gravel out. Bare pipes have none.
pub fn Assessment.washes_out_in(self, flood: Int) -> Bool {
  @layout.sunk is not none and @gravel[flood].washes_out
}

// An option's area, levels and profiles are those of its own pipe, count and sinking, at each of
// the site's flows and with the stream at that same flow.
pub spec fn has_own_numbers(site: Site, option: Assessment) -> Bool {
  pipe = site.catalog.get(option.layout.pipe) else return false
  crossing = crossing_of(site, option.layout)
  option.area == pipe.opening.total_area(option.layout.count)
    and covers(site, option.floods)
    and every at, flood in site.floods {
      tailwater = site.stream.tailwater(flood.flow, site.units)
      upstream = site.stream.upstream_side(flood.flow, site.units)
      is_result_of(site, crossing.pass(flood.flow, tailwater.level), upstream, option.floods[at])
    }
    and (option.layout.sunk is none or has_speeds_of(option.gravel, site, crossing, option.floods))
    and option.low_flows.size == site.fish.low_flows.size
    and every at, flow in site.fish.low_flows {
      tailwater = site.stream.low_tailwater(flow, site.units)
      identical(option.low_flows[at].passage, crossing.pass(flow, tailwater.level))
    }
}

pub fn assess(site: Site, conditions: Conditions, layout: Layout) -> Assessment {
  proved require conditions.are_for(site)

  claim result.layout == layout and has_own_numbers(site, result)
  claim result.passes_fish == lets_fish_pass(site, result.low_flows)
  claim result.loses_gravel != keeps_gravel(site, layout, result.floods)
  claim result.lost_fields.is_empty() == spares_fields(site, result.floods)
  claim result.lost_fields == flooded_fields(site, result.floods)
  claim loses_fields_below_pond(site, result.floods) and drains_downhill(site, result.floods)
  claim result.keeps_road_dry == spares_road(site, result.floods)

  pipe = site.catalog[layout.pipe]
  conduit = layout.conduit(site)
  crossing = Crossing { conduit, count: layout.count, road: site.road, units: site.units }

  floods = List.filled_by(site.floods.size, at => {
    flood_result(site, crossing, site.floods[at].flow, conditions.floods[at])
  })

  prove every at, flood in floods {
    flood.passage.headwater.level >= conditions.floods[at].tailwater.level
  }

  gravel = if layout.sunk is none {
    []
  } else {
    gravel_results(site, conditions, crossing, site.sunk_gravel(), floods)
  }

  low_flows = List.filled_by(site.fish.low_flows.size, at => {
    low_flow_result(crossing, site.fish.low_flows[at], conditions.low_flows[at])
  })

  Assessment {
    layout,
    area: pipe.opening.total_area(layout.count),
    passes_fish: low_flows.all(
      low => site.fish.barriers(low.passage.profile, low.inlet_drop).is_empty()
    ),
    loses_gravel: loses_gravel(site, gravel),
    lost_fields: lost_fields(site, floods),
    keeps_road_dry: keeps_road_dry(site, floods),
    floods,
    gravel,
    low_flows,
  }
}

fn loses_gravel(site: Site, gravel: [GravelResult]) -> Bool {
  require gravel.size <= site.floods.size

  claim result
    == any at in 0..gravel.size { not site.floods[at].check_only and gravel[at].washes_out }

  for at, flood in gravel {
    if not site.floods[at].check_only and flood.washes_out { return true }
  }

  false
}

// The positions of the fields that any design flood puts under water.
fn lost_fields(site: Site, floods: [FloodResult]) -> List<Int> {
  claim if covers(site, floods) { result.is_empty() == spares_fields(site, floods) }
  claim if covers(site, floods) { result == flooded_fields(site, floods) }

  var lost = List<Int>()
  for field in 0..site.fields.size {
    if is_lost(site, floods, field) { lost.push(field) }
  }

  lost
}

fn is_lost(site: Site, floods: [FloodResult], field: Int) -> Bool {
  claim if covers(site, floods) and 0 <= field < site.fields.size {
    result != is_spared(site, floods, field)
  }

  for at, flood in site.floods {
    if not flood.check_only and site.fields[field].is_flooded_at(floods[at].field_levels[field]) {
      return true
    }
  }

  false
}

fn keeps_road_dry(site: Site, floods: [FloodResult]) -> Bool {
  claim if covers(site, floods) { result == spares_road(site, floods) }

  for at, flood in site.floods {
    if not flood.check_only and floods[at].overtopping(site) is not none { return false }
  }

  true
}

// The highest headwater in the design floods.
pub fn top_headwater(site: Site, floods: [FloodResult]) -> F64 {
  claim if covers(site, floods) {
    every at, flood in site.floods {
      flood.check_only or floods[at].passage.headwater.level <= result
    }
  }

  claim if covers(site, floods) {
    any at in 0..site.floods.size {
      not site.floods[at].check_only and floods[at].passage.headwater.level == result
    }
  }

  var top = -F64.infinity()
  for at, flood in site.floods {
    invariant if covers(site, floods) {
      (top == -F64.infinity() and every done in 0..at { site.floods[done].check_only })
        or any done in 0..at {
          not site.floods[done].check_only and floods[done].passage.headwater.level == top
        }
    }

    if not flood.check_only { top = max(top, floods[at].passage.headwater.level) }
  }

  top
}

// The greatest outlet speed in the design floods.
pub fn top_outlet_speed(site: Site, floods: [FloodResult]) -> F64 {
  var top = 0.0
  for at, flood in site.floods {
    if not flood.check_only { top = max(top, floods[at].passage.profile.outlet().speed) }
  }

  top
}
