// Works out the water at one option, in a flood or at a low flow.
import ./conditions { FloodConditions, LowFlowConditions }
import ./crossing { Crossing, Passage }
import ./fish
import ./quantities { Flow }
import ./side { Place, Side, Surface, overfull }
import ./site { Site }

// `level_at_road` is the level that a field at distance 0 would get. `overfull_sections` are those
// upstream where the water is above an end of the survey.
pub type FloodResult {
  pub readonly passage: Passage,
  pub readonly level_at_road: F64,
  pub readonly field_levels: List<F64>,
  pub readonly overfull_sections: List<F64>,
}
  // In any flood, the water at a field is never lower than the pond behind the road.
  claim every level in @field_levels { not (level < @passage.headwater.level) }
  claim @level_at_road.is_nan() or @level_at_road >= @passage.headwater.level

// The level at the road and at each field is that of the backwater from the headwater that governs,
// or that headwater if it's higher.
pub spec fn is_result_of(site: Site, passage: Passage, upstream: Side, flood: FloodResult) -> Bool {
  surface = upstream.trace_from(passage.headwater.level)
  identical(flood.passage, passage)
    and identical(
      flood.level_at_road,
      max(upstream.level_at(surface, upstream.place_at(0.0)), passage.headwater.level),
    )
    and flood.field_levels.size == site.fields.size
    and every at, field in site.fields {
      identical(
        flood.field_levels[at],
        max(upstream.level_at(surface, upstream.place_at(field.distance)), passage.headwater.level),
      )
    }
}

pub fn flood_result(
  site: Site,
  crossing: Crossing,
  flow: Flow,
  conditions: FloodConditions,
) -> FloodResult {
  proved require conditions.has_places_of(site)

  claim result.passage.headwater.level >= conditions.tailwater.level
  claim identical(result.passage.flow, flow) and result.field_levels.size == site.fields.size
  claim is_result_of(
    site,
    crossing.pass(flow, conditions.tailwater.level),
    conditions.upstream,
    result,
  )

  passage = crossing.pass(flow, conditions.tailwater.level)
  surface = conditions.upstream.trace_from(passage.headwater.level)
  FloodResult {
    passage,
    level_at_road: slack_level(conditions.upstream, surface, conditions.inlet, passage),
    field_levels: conditions.fields.map(
      place => slack_level(conditions.upstream, surface, place, passage)
    ),
    overfull_sections: overfull(conditions.upstream.section_levels(surface)),
  }
}

// The current dips at a narrows, but the slack water on a field doesn't.
fn slack_level(upstream: Side, surface: Surface, place: Place, passage: Passage) -> F64 {
  max(upstream.level_at(surface, place), passage.headwater.level)
}

pub table Overtopping | label: Str {
  crossing            | "water crosses the road"
  standing            | "water stands above the road"
}

// Water can be above the road though none is worked out to cross it: in a ditch that's too narrow
// to bring the flood in any lower, or as a trickle under a tailwater that drowns the road.
pub fn FloodResult.overtopping(self, site: Site) -> Overtopping? {
  if @passage.over_road > 0.0 { return :crossing }
  if @level_at_road <= F64(site.road.elevation) { none } else { :standing }
}

// `inlet_drop` is how far the stream falls to the headwater.
pub data LowFlowResult { passage: Passage, inlet_drop: F64 }

pub fn low_flow_result(
  crossing: Crossing,
  flow: Flow,
  conditions: LowFlowConditions,
) -> LowFlowResult {
  claim identical(result.passage, crossing.pass(flow, conditions.tailwater.level))
  claim every limits: fish.Limits {
    (water, fall) = (result.passage.profile, conditions.brink - result.passage.headwater.level)
    fish.can_pass(limits, water, result.inlet_drop) == fish.can_pass(limits, water, fall)
  }

  passage = crossing.pass(flow, conditions.tailwater.level)
  LowFlowResult { passage, inlet_drop: max(conditions.brink - passage.headwater.level, 0.0) }
}
