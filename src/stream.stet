// The stream on each side of the road, and the rules for the levels that it sets at the pipes' two
// ends. Its water is traced in side.stet.
import json { Json }
import ./outline { Outline }
import ./season { Season }
import ./section { Section }
import ./side { Side, Survey }
import ./units { Units }

pub data Stream {
  slope: Slope,  // Past the farthest section downstream, where the flow is taken to be uniform.
  downstream: Sections,
  upstream: Sections,
}

type Slope = F64 where 1e-6 <= it <= 1.0, "must be from 0.000001 to 1"

type Sections = List<Section>
  where it.size > 0 and it[0].distance == 0.0, "must begin with a section at distance 0",
    every i in 1..it.size { it[i - 1].distance < it[i].distance }, "the distances must increase"

pub Stream is Json

// The level that the outlet meets, the level at each surveyed section from the farthest to the
// outlet's own, and how far from the outlet the sections are that the water stands higher than.
pub data Tailwater { level: F64, section_levels: List<F64>, overfull_sections: List<F64> }

pub spec fn Tailwater.tops_every_section(self) -> Bool {
  @level.is_nan() or every level in @section_levels { level <= @level }
}

// A flood's tailwater is the highest water at any surveyed section. The current dips in a narrow
// ditch at the outlet, but the pond can't drain any lower than the stream beyond that.
pub fn Stream.tailwater(self, flow: F64, units: Units) -> Tailwater {
  claim result.tops_every_section()

  traced = @trace_to_outlet(:flood, flow, units)
  Tailwater { ..traced, level: traced.section_levels.max() else panic("there are sections") }
}

// Its level is that of the outlet's own section.
fn Stream.trace_to_outlet(self, season: Season, flow: F64, units: Units) -> Tailwater {
  surveys = @downstream.reversed()
    .map(section => Survey { distance: -section.distance, outline: Outline(section) })

  side = Side(surveys, season, flow, units)
  farthest = side.stations[0].water
  surface = side.trace_from(farthest.ground.bottom + farthest.normal_depth(@slope))
  Tailwater {
    level: side.level_of(side.stations.size - 1, surface),
    section_levels: side.section_levels(surface),
    overfull_sections: side.overfull(surface),
  }
}

// The tailwater to judge fish passage by. A traced level is never below the critical depth, which
// is cautious in a flood, but would hide some of the drop into a steep stream. Where nothing backs
// the water up, this lets it run at its normal depth.
pub fn Stream.low_tailwater(self, flow: F64, units: Units) -> Tailwater {
  tailwater = @trace_to_outlet(:low, flow, units)
  water = Season.low.water_on(Outline(@downstream[0]), flow, units)
  bed = water.ground.bottom
  slope = if @downstream.get(1) is some(next) { (bed - next.bed()) / next.distance } else { @slope }
  if slope <= 0.0 or tailwater.level > bed + water.critical_depth * 1.001 { return tailwater }
  Tailwater { ..tailwater, level: min(tailwater.level, bed + water.normal_depth(min(slope, 1.0))) }
}

// The level of a low flow's critical depth just above the road. If the headwater is lower, the
// stream falls into it from here.
pub fn Stream.brink(self, flow: F64, units: Units) -> F64 {
  water = Season.low.water_on(Outline(@upstream[0]), flow, units)
  water.ground.bottom + water.critical_depth
}

pub fn Stream.upstream_side(self, flow: F64, units: Units) -> Side {
  surveys =
    @upstream.map(section => Survey { distance: section.distance, outline: Outline(section) })

  Side(surveys, :flood, flow, units)
}
