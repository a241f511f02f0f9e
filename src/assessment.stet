// Puts one option through every flood and every low flow, and judges it.
import ./conditions { Conditions, FloodConditions, LowFlowConditions, rise_to }
import ./crossing { Crossing, Passage }
import ./fish
import ./layout { Layout }
import ./opening { Area }
import ./quantities { Distance, Flow }
import ./rise { Rise }
import ./site { Site }
import ./stream { Place, Side, Surface }

// Its lists are in the order of the site's floods, low flows and fields.
pub data Assessment {
  layout: Layout,
  area: Area,
  floods: List<FloodResult>,
  low_flows: List<LowFlowResult>,
  passes_fish: Bool,
  loses_gravel: Bool,    // Whether it washes out in a design flood.
  fields_lost: Size,     // How many are flooded in a design flood.
  keeps_road_dry: Bool,  // In every design flood.
}

pub fn Assessment.is_acceptable(self) -> Bool {
  @passes_fish and not @loses_gravel and @fields_lost == 0
}

// `level_at_road` is the level that a field at distance 0 would get. `overfull_sections` are those
// upstream where the water is above an end of the survey. `rising_speed` is the greatest speed in
// a sunk pipe on the way up from the next smaller flood.
pub type FloodResult {
  pub readonly passage: Passage,
  pub readonly level_at_road: F64,
  pub readonly field_levels: List<F64>,
  pub readonly overfull_sections: List<F64>,
  pub readonly rising_speed: F64?,
}
  // In any flood, the water at a field is never lower than the pond behind the road.
  claim every level in @field_levels { not (level < @passage.headwater.level) }
  claim @level_at_road.is_nan() or @level_at_road >= @passage.headwater.level

// `inlet_drop` is how far the stream falls to the headwater.
pub data LowFlowResult { passage: Passage, inlet_drop: F64 }

// Fish get through at every one of the site's low flows, and up into the stream above the road.
pub spec fn lets_fish_pass(site: Site, low_flows: [LowFlowResult]) -> Bool {
  low_flows.size == site.fish.low_flows.size and every at, low in low_flows {
    fall = site.stream.brink(site.fish.low_flows[at], site.units) - low.passage.headwater.level
    low.passage.flow == site.fish.low_flows[at]
      and fish.can_pass(site.fish, low.passage.profile, fall)
  }
}

// As no design flood rises is the water anywhere in a sunk pipe faster than its gravel can stand.
pub spec fn keeps_gravel(site: Site, layout: Layout, floods: [FloodResult]) -> Bool {
  if layout.sunk is none { return true }
  gravel = site.gravel else return false
  covers(site, floods) and every at, flood in site.floods {
    flood.check_only or never_runs_faster(floods, floods[at].passage.flow, gravel.max_speed)
  }
}

// No flood of up to this flow is faster than the limit, at its peak or on its way there.
spec fn never_runs_faster(floods: [FloodResult], flow: F64, limit: F64) -> Bool {
  every flood in floods {
    if flood.passage.flow <= flow {
      (flood.rising_speed else 0.0) <= limit
        and every sample in flood.passage.profile.samples { sample.speed <= limit }
    }
  }
}

// There's a result for each of the site's floods, with a water level for each of its fields.
spec fn covers(site: Site, floods: [FloodResult]) -> Bool {
  floods.size == site.floods.size and every at in 0..floods.size {
    floods[at].passage.flow == site.floods[at].flow
      and floods[at].field_levels.size == site.fields.size
  }
}

spec fn is_spared(site: Site, floods: [FloodResult], field: Int) -> Bool {
  covers(site, floods) and 0 <= field < site.fields.size and every at in 0..site.floods.size {
    site.floods[at].check_only or floods[at].field_levels[field] <= site.fields[field].elevation
  }
}

// In every design flood, the water is no higher than any field.
pub spec fn spares_fields(site: Site, floods: [FloodResult]) -> Bool {
  covers(site, floods) and every field in 0..site.fields.size { is_spared(site, floods, field) }
}

// In every design flood, no water crosses the road, and neither the headwater nor the stream at the
// inlet is higher than the road.
pub spec fn spares_road(site: Site, floods: [FloodResult]) -> Bool {
  road = F64(site.road.elevation)
  covers(site, floods) and every at, flood in site.floods {
    passage = floods[at].passage
    flood.check_only
      or (not (passage.over_road > 0.0)
        and passage.headwater.level <= road
        and floods[at].level_at_road <= road)
  }
}

// The positions of the fields that don't stay dry, each once.
pub spec fn flooded_fields(site: Site, floods: [FloodResult]) -> [Int] {
  range_list(0, site.fields.size).filter(field => not is_spared(site, floods, field))
}

// Each field that's lower than the headwater of a design flood counts as flooded.
pub spec fn loses_fields_below_pond(site: Site, floods: [FloodResult]) -> Bool {
  covers(site, floods) and every at, flood in site.floods {
    every field in 0..site.fields.size {
      if not flood.check_only
          and site.fields[field].elevation < floods[at].passage.headwater.level {
        not is_spared(site, floods, field)
      }
    }
  }
}

// In no flood is the pond behind the road lower than the water at a surveyed section below it.
pub spec fn drains_downhill(site: Site, floods: [FloodResult]) -> Bool {
  covers(site, floods) and every at, flood in site.floods {
    every level in site.stream.tailwater(flood.flow, site.units).section_levels {
      floods[at].passage.headwater.level >= level
    }
  }
}

// An option's area, levels and profiles are those of its own pipe, count and sinking, at each of
// the site's flows and with the stream at that same flow.
pub spec fn has_own_numbers(site: Site, option: Assessment) -> Bool {
  pipe = site.catalog.get(option.layout.pipe) else return false
  count = option.layout.count
  conduit = option.layout.conduit(site)
  crossing = Crossing { conduit, count, road: site.road, units: site.units }
  option.area == pipe.opening.total_area(count)
    and covers(site, option.floods)
    and every at, flood in site.floods {
      tailwater = site.stream.tailwater(flood.flow, site.units)
      upstream = site.stream.upstream_side(flood.flow, site.units)
      is_result_of(site, crossing.pass(flood.flow, tailwater.level), upstream, option.floods[at])
        and identical(
          option.floods[at].rising_speed,
          rising_speed(crossing, rise_to(site, flood.flow)),
        )
    }
    and option.low_flows.size == site.fish.low_flows.size
    and every at, flow in site.fish.low_flows {
      tailwater = site.stream.low_tailwater(flow, site.units)
      identical(option.low_flows[at].passage, crossing.pass(flow, tailwater.level))
    }
}

// The level at the road and at each field is that of the backwater from the headwater that governs,
// or that headwater if it's higher.
spec fn is_result_of(site: Site, passage: Passage, upstream: Side, flood: FloodResult) -> Bool {
  surface = upstream.trace_from(passage.headwater.level)
  identical(flood.passage, passage)
    and identical(
      flood.level_at_road,
      max(upstream.level_at(surface, upstream.place_at(0.0)), passage.headwater.level),
    )
    and flood.field_levels.size == site.fields.size
    and every at, field in site.fields {
      identical(
        flood.field_levels[at],
        max(upstream.level_at(surface, upstream.place_at(field.distance)), passage.headwater.level),
      )
    }
}

pub fn assess(site: Site, conditions: Conditions, layout: Layout) -> Assessment {
  proved require conditions.are_for(site)

  claim result.layout == layout and has_own_numbers(site, result)
  claim result.passes_fish == lets_fish_pass(site, result.low_flows)
  claim result.loses_gravel != keeps_gravel(site, layout, result.floods)
  claim (result.fields_lost == 0) == spares_fields(site, result.floods)
  claim result.fields_lost == flooded_fields(site, result.floods).size
  claim loses_fields_below_pond(site, result.floods) and drains_downhill(site, result.floods)
  claim result.keeps_road_dry == spares_road(site, result.floods)

  pipe = site.catalog[layout.pipe]
  conduit = layout.conduit(site)
  crossing = Crossing { conduit, count: layout.count, road: site.road, units: site.units }

  floods = List.filled_by(site.floods.size, at => {
    flood_result(site, crossing, site.floods[at].flow, conditions.floods[at])
  })

  prove every at, flood in floods {
    flood.passage.headwater.level >= conditions.floods[at].tailwater.level
  }

  low_flows = List.filled_by(site.fish.low_flows.size, at => {
    low_flow_result(crossing, site.fish.low_flows[at], conditions.low_flows[at])
  })

  Assessment {
    layout,
    area: pipe.opening.total_area(layout.count),
    passes_fish: low_flows.all(
      low => site.fish.barriers(low.passage.profile, low.inlet_drop).is_empty()
    ),
    loses_gravel: loses_gravel(site, layout, floods),
    fields_lost: lost_fields(site, floods).size,
    keeps_road_dry: keeps_road_dry(site, floods),
    floods,
    low_flows,
  }
}

fn flood_result(
  site: Site,
  crossing: Crossing,
  flow: Flow,
  conditions: FloodConditions,
) -> FloodResult {
  proved require conditions.has_places_of(site)

  claim result.passage.headwater.level >= conditions.tailwater.level
  claim identical(result.passage.flow, flow) and result.field_levels.size == site.fields.size
  claim identical(result.rising_speed, rising_speed(crossing, conditions.rise))
  claim is_result_of(
    site,
    crossing.pass(flow, conditions.tailwater.level),
    conditions.upstream,
    result,
  )

  passage = crossing.pass(flow, conditions.tailwater.level)
  surface = conditions.upstream.trace_from(passage.headwater.level)
  FloodResult {
    passage,
    level_at_road: slack_level(conditions.upstream, surface, conditions.inlet, passage),
    field_levels: conditions.fields.map(
      place => slack_level(conditions.upstream, surface, place, passage)
    ),
    overfull_sections: conditions.upstream.overfull(surface),
    rising_speed: rising_speed(crossing, conditions.rise),
  }
}

fn rising_speed(crossing: Crossing, rise: Rise?) -> F64? {
  if crossing.conduit.gravel_roughness is none { return none }
  (rise else panic("pipes are only sunk at a site with gravel")).top_speed(crossing)
}

// The current dips at a narrows, but the slack water on a field doesn't.
fn slack_level(upstream: Side, surface: Surface, place: Place, passage: Passage) -> F64 {
  max(upstream.level_at(surface, place), passage.headwater.level)
}

fn low_flow_result(crossing: Crossing, flow: Flow, conditions: LowFlowConditions) -> LowFlowResult {
  claim identical(result.passage, crossing.pass(flow, conditions.tailwater.level))
  claim every limits: fish.Limits {
    (water, fall) = (result.passage.profile, conditions.brink - result.passage.headwater.level)
    fish.can_pass(limits, water, result.inlet_drop) == fish.can_pass(limits, water, fall)
  }

  passage = crossing.pass(flow, conditions.tailwater.level)
  LowFlowResult { passage, inlet_drop: max(conditions.brink - passage.headwater.level, 0.0) }
}

pub table Overtopping | label: Str {
  crossing            | "water crosses the road"
  standing            | "water stands above the road"
}

// Water can be above the road though none is worked out to cross it: in a ditch that's too narrow
// to bring the flood in any lower, or as a trickle under a tailwater that drowns the road.
pub fn FloodResult.overtopping(self, site: Site) -> Overtopping? {
  if @passage.over_road > 0.0 { return :crossing }
  if @level_at_road <= F64(site.road.elevation) { none } else { :standing }
}

// The greatest speed anywhere in a sunk pipe, at any flow up to that of one of these floods.
pub fn top_speed(floods: [FloodResult], flow: F64) -> F64 {
  claim every limit: Distance { (result <= limit) == never_runs_faster(floods, flow, limit) }

  var top = 0.0
  for at, flood in floods {
    invariant every limit: Distance {
      (top <= limit) == never_runs_faster(floods[..at], flow, limit)
    }

    if flood.passage.flow <= flow {
      top = max(top, max(flood.rising_speed else 0.0, flood.passage.profile.top_speed()))
    }
  }

  top
}

// Whether the flood at this position washes the gravel out of these pipes. Bare ones have none.
pub fn washes_out(site: Site, layout: Layout, floods: [FloodResult], at: Int) -> Bool {
  if layout.sunk is none { return false }
  not (top_speed(floods, floods[at].passage.flow) <= site.sunk_gravel().max_speed)
}

fn loses_gravel(site: Site, layout: Layout, floods: [FloodResult]) -> Bool {
  claim if covers(site, floods) { result != keeps_gravel(site, layout, floods) }

  for at, flood in site.floods {
    if not flood.check_only and washes_out(site, layout, floods, at) { return true }
  }

  false
}

// The positions of the fields that any design flood puts under water.
pub fn lost_fields(site: Site, floods: [FloodResult]) -> List<Int> {
  claim if covers(site, floods) { result.is_empty() == spares_fields(site, floods) }
  claim if covers(site, floods) { result == flooded_fields(site, floods) }

  var lost = List<Int>()
  for field in 0..site.fields.size {
    if is_lost(site, floods, field) { lost.push(field) }
  }

  lost
}

fn is_lost(site: Site, floods: [FloodResult], field: Int) -> Bool {
  claim if covers(site, floods) and 0 <= field < site.fields.size {
    result != is_spared(site, floods, field)
  }

  for at, flood in site.floods {
    if not flood.check_only and site.fields[field].is_flooded_at(floods[at].field_levels[field]) {
      return true
    }
  }

  false
}

fn keeps_road_dry(site: Site, floods: [FloodResult]) -> Bool {
  claim if covers(site, floods) { result == spares_road(site, floods) }

  for at, flood in site.floods {
    if not flood.check_only and floods[at].overtopping(site) is not none { return false }
  }

  true
}

// The highest headwater in the design floods.
pub fn top_headwater(site: Site, floods: [FloodResult]) -> F64 {
  claim if covers(site, floods) {
    every at, flood in site.floods {
      flood.check_only or floods[at].passage.headwater.level <= result
    }
  }

  claim if covers(site, floods) {
    any at in 0..site.floods.size {
      not site.floods[at].check_only and floods[at].passage.headwater.level == result
    }
  }

  var top = -F64.infinity()
  for at, flood in site.floods {
    invariant if covers(site, floods) {
      (top == -F64.infinity() and every done in 0..at { site.floods[done].check_only })
        or any done in 0..at {
          not site.floods[done].check_only and floods[done].passage.headwater.level == top
        }
    }

    if not flood.check_only { top = max(top, floods[at].passage.headwater.level) }
  }

  top
}
