// The stream on each side of the road, and the rules for the levels that it sets at the pipes' two
// ends. Its water is traced in side.stet.
import json { Json }
import ./season { Season }
import ./section { Section }
import ./side { SectionLevel, Side, Survey }
import ./units { Units }

pub data Stream {
  slope: Slope,  // Past the farthest section downstream, where the flow is taken to be uniform.
  downstream: Sections,
  upstream: Sections,
}

const steepest_slope = 1.0

type Slope = F64 where 1e-6 <= it <= steepest_slope, "must be from 0.000001 to 1"

type Sections = List<Section>
  where it.size > 0 and it[0].distance == 0.0, "must begin with a section at distance 0",
    every i in 1..it.size { it[i - 1].distance < it[i].distance }, "the distances must increase"

pub Stream is Json

// The level that the outlet meets, and the water that was traced at the sections downstream.
pub data Tailwater { level: F64, sections: List<SectionLevel> }

pub spec fn Tailwater.tops_every_section(self) -> Bool {
  @level.is_nan() or every section in @sections { section.level <= @level }
}

// A flood's tailwater is the highest water at any surveyed section. The current dips in a narrow
// ditch at the outlet, but the pond can't drain any lower than the stream beyond that.
pub fn Stream.tailwater(self, flow: F64, units: Units) -> Tailwater {
  claim result.tops_every_section()

  sections = @trace_to_outlet(:flood, flow, units)
  level = sections.map(section => section.level).max() else panic("there are sections")
  Tailwater { level, sections }
}

// The tailwater to judge fish passage by, which is the outlet's own. A traced level is never below
// the critical depth, which is cautious in a flood, but would hide some of the drop into a steep
// stream. Where nothing backs the water up, this lets it run at its normal depth.
pub fn Stream.low_tailwater(self, flow: F64, units: Units) -> Tailwater {
  sections = @trace_to_outlet(:low, flow, units)
  traced = level_at_outlet(sections)
  water = Season.low.water_on(@downstream[0].outline(), flow, units)
  bed = water.ground.bottom
  slope = if @downstream.get(1) is some(next) { (bed - next.bed()) / next.distance } else { @slope }
  is_backed_up = slope <= 0.0 or traced > bed + water.critical_depth * critical_margin
  if is_backed_up { return Tailwater { level: traced, sections } }

  // Two sections that are close together on each side of a fall can make any slope, and so a normal
  // depth of next to nothing. The slope is held to the steepest that a site may give its stream.
  normal = bed + water.normal_depth(min(slope, steepest_slope))
  Tailwater { level: min(traced, normal), sections }
}

// A trace that's within this ratio of the critical depth has run down to it. The margin is well
// above a traced depth's error, and far below any backwater that would matter to a fish.
const critical_margin = 1.001

// From the normal depth at the farthest section, up to the outlet's own section.
fn Stream.trace_to_outlet(self, season: Season, flow: F64, units: Units) -> List<SectionLevel> {
  surveys = @downstream.reversed()
    .map(section => Survey { distance: -section.distance, outline: section.outline() })

  side = Side(surveys, season, flow, units)
  farthest = side.stations[0].water
  side.section_levels(side.trace_from(farthest.ground.bottom + farthest.normal_depth(@slope)))
}

fn level_at_outlet(sections: [SectionLevel]) -> F64 { sections[sections.size - 1].level }

// The level of a low flow's critical depth just above the road. If the headwater is lower, the
// stream falls into it from here.
pub fn Stream.brink(self, flow: F64, units: Units) -> F64 {
  water = Season.low.water_on(@upstream[0].outline(), flow, units)
  water.ground.bottom + water.critical_depth
}

pub fn Stream.upstream_side(self, flow: F64, units: Units) -> Side {
  surveys =
    @upstream.map(section => Survey { distance: section.distance, outline: section.outline() })

  Side(surveys, :flood, flow, units)
}
