// The stream on each side of the road. Below it, the stream sets the level at the outlet. Above it,
// the stream carries the culvert's backwater up to the fields.
import json { Json }
import ./outline { Outline }
import ./profile { Hydraulics, Point, Waterway }
import ./section { Section, blend }
import ./section_flow { SectionFlow }
import ./units { Units }

pub data Stream {
  slope: Slope,  // Past the farthest section downstream, where the flow is taken to be uniform.
  downstream: Sections,
  upstream: Sections,
}

type Slope = F64 where 1e-6 <= it <= 1.0, "must be from 0.000001 to 1"

type Sections = List<Section>
  where it.size > 0 and it[0].distance == 0.0, "must begin with a section at distance 0",
    every i in 1..it.size { it[i - 1].distance < it[i].distance }, "the distances must increase"

pub Stream is Json

// The sections on one side of the road, carrying one flow. They're in order, going upstream.
pub type Side { stations: List<Station> }

// Here a distance increases upstream, so below the road it's negative.
data Station { distance: F64, water: SectionFlow }

// Somewhere on a side, with the stream's own shape there. `below` is the section that it's at or
// next above.
pub type Place { below: Size, station: Station }

// A water surface along one side, as the depth at each of its sections.
pub type Surface { depths: List<F64> }

// The level at the outlet, and how far from it the sections are that the water stands higher than.
pub data Tailwater { level: F64, overfull_sections: List<F64> }

// A flood runs in the ditches beyond the banks, but fish are judged by the channel.
type Season = flood | low

fn Season.water_in(self, section: Section, flow: F64, units: Units) -> SectionFlow {
  outline = Outline(section)
  SectionFlow(if self is :low { outline.without_ditches() } else { outline }, flow, units)
}

pub fn Stream.tailwater(self, flow: F64, units: Units) -> Tailwater {
  @tailwater_in(:flood, flow, units)
}

fn Stream.tailwater_in(self, season: Season, flow: F64, units: Units) -> Tailwater {
  stations = @downstream.reversed().map(section => Station {
    distance: -section.distance,
    water: season.water_in(section, flow, units),
  })

  side = Side { stations }
  farthest = side.stations[0].water
  surface = side.trace_from(farthest.ground.bottom + farthest.normal_depth(@slope))
  Tailwater {
    level: side.level_of(side.stations.size - 1, surface),
    overfull_sections: side.overfull(surface),
  }
}

// The tailwater to judge fish passage by. A traced level is never below the critical depth, which
// is cautious in a flood, but would hide some of the drop into a steep stream. Where nothing backs
// the water up, this lets it run at its normal depth.
pub fn Stream.low_tailwater(self, flow: F64, units: Units) -> Tailwater {
  tailwater = @tailwater_in(:low, flow, units)
  water = Season.low.water_in(@downstream[0], flow, units)
  bed = water.ground.bottom
  slope = if @downstream.get(1) is some(next) { (bed - next.bed()) / next.distance } else { @slope }
  if slope <= 0.0 or tailwater.level > bed + water.critical_depth * 1.001 { return tailwater }
  Tailwater { ..tailwater, level: min(tailwater.level, bed + water.normal_depth(min(slope, 1.0))) }
}

// The level of a low flow's critical depth just above the road. If the headwater is lower, the
// stream falls into it from here.
pub fn Stream.brink(self, flow: F64, units: Units) -> F64 {
  water = Season.low.water_in(@upstream[0], flow, units)
  water.ground.bottom + water.critical_depth
}

pub fn Stream.upstream_side(self, flow: F64, units: Units) -> Side {
  stations = @upstream.map(section => Station {
    distance: section.distance,
    water: Season.flood.water_in(section, flow, units),
  })

  Side { stations }
}

// Traces the surface upstream from this level at the lowest section. The stream is never taken to
// be shallower than its critical depth.
pub fn Side.trace_from(self, level: F64) -> Surface {
  first = @stations[0].water
  var depths: List<F64> = [max(level - first.ground.bottom, first.critical_depth)]
  for i in 1..@stations.size {
    depths.push(@stations[i].depth_from(@stations[i - 1], depths[i - 1]))
  }

  Surface { depths }
}

// The place at a distance that's within the sections.
pub fn Side.place_at(self, distance: F64) -> Place {
  below = @stations.find_last_where(station => station.distance <= distance)
    else panic("the distance is within the sections")
  lower = @stations[below]
  if lower.distance == distance { return Place { below, station: lower } }

  upper = @stations[below + 1]
  water = lower.water.toward(upper.water, Reach { lower, upper }.share(distance))
  Place { below, station: Station { distance, water } }
}

pub fn Side.level_at(self, surface: Surface, place: Place) -> F64 {
  place.station.water.ground.bottom
    + place.station.depth_from(@stations[place.below], surface.depths[place.below])
}

// The distances from the road of the sections where the water is above an end of the survey.
pub fn Side.overfull(self, surface: Surface) -> List<F64> {
  var distances = List<F64>()
  for i, station in @stations {
    if @level_of(i, surface) > station.water.ground.brim { distances.push(station.distance.abs()) }
  }

  distances
}

fn Side.level_of(self, station: Int, surface: Surface) -> F64 {
  @stations[station].water.ground.bottom + surface.depths[station]
}

// The depth here, when the water has this depth at a station below.
fn Station.depth_from(self, lower: Station, depth: F64) -> F64 {
  if lower.distance == @distance { return depth }
  start = Point { distance: lower.distance, depth }
  profile.trace_to(Reach { lower, upper: self }, start, @distance).depth
}

// The stream between two stations, which changes evenly from one into the other. It carries the
// water's energy from end to end, but its depths along the way are too low where the stream
// narrows. So a level is only ever read at a station.
data Reach { lower: read Station, upper: read Station }

fn Reach.share(self, distance: F64) -> F64 {
  (distance - @lower.distance) / (@upper.distance - @lower.distance)
}

fn Reach.blend(self, distance: F64, lower: F64, upper: F64) -> F64 {
  blend(lower, upper, @share(distance))
}

Reach is Waterway {
  fn bed(self, distance: F64) -> F64 {
    @blend(distance, @lower.water.ground.bottom, @upper.water.ground.bottom)
  }

  fn critical_depth(self, distance: F64) -> F64 {
    @blend(distance, @lower.water.critical_depth, @upper.water.critical_depth)
  }

  // Blending the velocity heads, and not the areas, keeps the energy from falling as depth rises.
  fn hydraulics(self, distance: F64, depth: F64) -> Hydraulics {
    (lower, upper) = (@lower.water.hydraulics(depth), @upper.water.hydraulics(depth))
    conveyance_per_flow =
      @blend(distance, 1.0 / lower.friction_slope.sqrt(), 1.0 / upper.friction_slope.sqrt())
    Hydraulics {
      velocity_head: @blend(distance, lower.velocity_head, upper.velocity_head),
      friction_slope: conveyance_per_flow.powi(-2),
    }
  }
}
