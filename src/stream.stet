// The stream on each side of the road. Below it, the stream sets the level at the outlet. Above it,
// the stream carries the culvert's backwater up to the fields.
import json { Json }
import ./outline { Outline, blend }
import ./profile { Hydraulics, Point, Waterway }
import ./section { Section }
import ./section_flow { SectionFlow }
import ./units { Units }

pub data Stream {
  slope: Slope,  // Past the farthest section downstream, where the flow is taken to be uniform.
  downstream: Sections,
  upstream: Sections,
}

type Slope = F64 where 1e-6 <= it <= 1.0, "must be from 0.000001 to 1"

type Sections = List<Section>
  where it.size > 0 and it[0].distance == 0.0, "must begin with a section at distance 0",
    every i in 1..it.size { it[i - 1].distance < it[i].distance }, "the distances must increase"

pub Stream is Json

// One side of the road, carrying one flow. It has a station at each surveyed section, and as many
// between them as it takes to follow the ground there. Both lists are in order, going upstream.
pub type Side {
  surveys: List<Survey>,
  stations: List<Station>,
  season: Season,
  flow: F64,
  units: Units,
}

// In these two, a distance increases upstream, so below the road it's negative.
data Survey { distance: F64, outline: Outline }
data Station { distance: F64, water: SectionFlow, is_surveyed: Bool }

// Somewhere on a side, with the stream's own shape there. `below` is the station that it's at or
// next above.
pub type Place { below: Size, station: Station }

// A water surface along one side, as the depth at each of its stations.
pub type Surface { depths: List<F64> }

// The level that the outlet meets, the level at each surveyed section from the farthest to the
// outlet's own, and how far from the outlet the sections are that the water stands higher than.
pub data Tailwater { level: F64, section_levels: List<F64>, overfull_sections: List<F64> }

pub spec fn Tailwater.tops_every_section(self) -> Bool {
  @level.is_nan() or every level in @section_levels { level <= @level }
}

// A flood runs in the ditches beyond the banks, but fish are judged by the channel.
type Season = flood | low

fn Season.water_on(self, outline: Outline, flow: F64, units: Units) -> SectionFlow {
  SectionFlow(if self is :low { outline.without_ditches() } else { outline }, flow, units)
}

// A flood's tailwater is the highest water at any surveyed section. The current dips in a narrow
// ditch at the outlet, but the pond can't drain any lower than the stream beyond that.
pub fn Stream.tailwater(self, flow: F64, units: Units) -> Tailwater {
  claim result.tops_every_section()

  traced = @trace_to_outlet(:flood, flow, units)
  Tailwater { ..traced, level: traced.section_levels.max() else panic("there are sections") }
}

// Its level is that of the outlet's own section.
fn Stream.trace_to_outlet(self, season: Season, flow: F64, units: Units) -> Tailwater {
  surveys = @downstream.reversed()
    .map(section => Survey { distance: -section.distance, outline: Outline(section) })

  side = Side(surveys, season, flow, units)
  farthest = side.stations[0].water
  surface = side.trace_from(farthest.ground.bottom + farthest.normal_depth(@slope))
  Tailwater {
    level: side.level_of(side.stations.size - 1, surface),
    section_levels: side.section_levels(surface),
    overfull_sections: side.overfull(surface),
  }
}

// The tailwater to judge fish passage by. A traced level is never below the critical depth, which
// is cautious in a flood, but would hide some of the drop into a steep stream. Where nothing backs
// the water up, this lets it run at its normal depth.
pub fn Stream.low_tailwater(self, flow: F64, units: Units) -> Tailwater {
  tailwater = @trace_to_outlet(:low, flow, units)
  water = Season.low.water_on(Outline(@downstream[0]), flow, units)
  bed = water.ground.bottom
  slope = if @downstream.get(1) is some(next) { (bed - next.bed()) / next.distance } else { @slope }
  if slope <= 0.0 or tailwater.level > bed + water.critical_depth * 1.001 { return tailwater }
  Tailwater { ..tailwater, level: min(tailwater.level, bed + water.normal_depth(min(slope, 1.0))) }
}

// The level of a low flow's critical depth just above the road. If the headwater is lower, the
// stream falls into it from here.
pub fn Stream.brink(self, flow: F64, units: Units) -> F64 {
  water = Season.low.water_on(Outline(@upstream[0]), flow, units)
  water.ground.bottom + water.critical_depth
}

pub fn Stream.upstream_side(self, flow: F64, units: Units) -> Side {
  surveys =
    @upstream.map(section => Survey { distance: section.distance, outline: Outline(section) })

  Side(surveys, :flood, flow, units)
}

// The way from one section to the next is halved at most this many times. That only ends the
// halving where the ground changes all at once, as when a crack with no width begins to open.
const most_halvings = 20

fn Side.new(surveys: [Survey], season: Season, flow: F64, units: Units) -> Side {
  var side = Side { surveys, stations: [], season, flow, units }
  side.stations.push(side.station_at(surveys[0].distance))
  for survey in surveys[1..] {
    side.extend_to(side.station_at(survey.distance), most_halvings)
  }

  side
}

// Adds this station, and those that are needed before it.
fn Side.extend_to(edit self, take upper: Station, halvings: Int) {
  reach = Reach { lower: @stations[@stations.size - 1], upper }
  halfway = reach.halfway()
  if reach.lower.distance < halfway < upper.distance {
    middle = @station_at(halfway)
    if halvings > 1 and not reach.is_close_to(middle) {
      @extend_to(middle, halvings - 1)
      @extend_to(upper, halvings - 1)
      return
    }

    @stations.push(middle)
  }

  @stations.push(upper)
}

fn Side.station_at(self, distance: F64) -> Station {
  below = @surveys.find_last_where(survey => survey.distance <= distance)
    else panic("the distance is within the sections")
  lower = @surveys[below]
  if lower.distance == distance {
    water = @season.water_on(lower.outline, @flow, @units)
    return Station { distance, water, is_surveyed: true }
  }

  upper = @surveys[below + 1]
  share = (distance - lower.distance) / (upper.distance - lower.distance)
  water = @season.water_on(lower.outline.toward(upper.outline, share), @flow, @units)
  Station { distance, water, is_surveyed: false }
}

// Traces the surface upstream from this level at the lowest section. The stream is never taken to
// be shallower than its critical depth.
pub fn Side.trace_from(self, level: F64) -> Surface {
  first = @stations[0].water
  var depths: List<F64> = [max(level - first.ground.bottom, first.critical_depth)]
  for i in 1..@stations.size {
    depths.push(@stations[i].depth_from(@stations[i - 1], depths[i - 1]))
  }

  Surface { depths }
}

// The place at a distance that's within the sections.
pub fn Side.place_at(self, distance: F64) -> Place {
  below = @stations.find_last_where(station => station.distance <= distance)
    else panic("the distance is within the sections")
  Place { below, station: @station_at(distance) }
}

pub fn Side.level_at(self, surface: Surface, place: Place) -> F64 {
  place.station.water.ground.bottom
    + place.station.depth_from(@stations[place.below], surface.depths[place.below])
}

fn Side.section_levels(self, surface: Surface) -> List<F64> {
  var levels = List<F64>()
  for i, station in @stations {
    if station.is_surveyed { levels.push(@level_of(i, surface)) }
  }

  levels
}

// The distances from the road of the sections where the water is above an end of the survey.
pub fn Side.overfull(self, surface: Surface) -> List<F64> {
  var distances = List<F64>()
  for i, station in @stations {
    if station.is_surveyed and @level_of(i, surface) > station.water.ground.brim {
      distances.push(station.distance.abs())
    }
  }

  distances
}

fn Side.level_of(self, station: Int, surface: Surface) -> F64 {
  @stations[station].water.ground.bottom + surface.depths[station]
}

// Friction takes next to nothing over this length, in feet or meters. Stations crowd together where
// the critical depth leaps, and each of those reaches would otherwise take thousands of steps.
const shortest_step = 0.001

// The depth here, when the water has this depth at a station below.
fn Station.depth_from(self, lower: Station, depth: F64) -> F64 {
  if lower.distance == @distance { return depth }
  start = Point { distance: lower.distance, depth }
  profile.trace_to(Reach { lower, upper: self }, start, @distance, shortest_step).depth
}

// The stream between two stations, taken to change evenly from one into the other. That's only like
// the ground there if they're close together, and a level is only ever read at a station.
data Reach { lower: read Station, upper: read Station }

fn Reach.share(self, distance: F64) -> F64 {
  (distance - @lower.distance) / (@upper.distance - @lower.distance)
}

fn Reach.halfway(self) -> F64 { (@lower.distance + @upper.distance) / 2.0 }

fn Reach.blend(self, distance: F64, lower: F64, upper: F64) -> F64 {
  blend(lower, upper, @share(distance))
}

// A reach is close enough if it would put the water no farther off than this, in feet or meters.
// Its middle is then a station too, which leaves about a quarter of that.
const absolute_tolerance = 1e-4
const relative_tolerance = 3e-4

// Each depth that's compared is this many times the one below.
const depth_ratio = 1.03

// Whether the reach has the energy and the friction of this station within it, at every level from
// the critical one to well above the ground.
fn Reach.is_close_to(self, station: Station) -> Bool {
  (water, distance) = (station.water, station.distance)
  highest = 2.0 * max(water.ground.peak - water.ground.bottom, water.critical_depth)
  var depth = water.critical_depth
  while depth < highest {
    level = water.ground.bottom + depth
    own_depth = max(level - @bed(distance), @critical_depth(distance))
    (own, real) = (@hydraulics(distance, own_depth), water.hydraulics(depth))
    energy_error = @bed(distance) + own_depth + own.velocity_head - (level + real.velocity_head)

    // Wrong friction adds up over many such reaches, until the water is at another normal depth.
    run = min(100.0 * (@upper.distance - @lower.distance), depth / (3.0 * real.friction_slope))
    error = energy_error.abs() + run * (own.friction_slope - real.friction_slope).abs()
    if error > absolute_tolerance + relative_tolerance * depth { return false }
    depth *= depth_ratio
  }

  true
}

Reach is Waterway {
  fn bed(self, distance: F64) -> F64 {
    @blend(distance, @lower.water.ground.bottom, @upper.water.ground.bottom)
  }

  fn critical_depth(self, distance: F64) -> F64 {
    @blend(distance, @lower.water.critical_depth, @upper.water.critical_depth)
  }

  // Blending the velocity heads, and not the areas, keeps the energy from falling as depth rises.
  // Each end is taken as far above its own critical depth, so that neither seems to choke the flow.
  fn hydraulics(self, distance: F64, depth: F64) -> Hydraulics {
    above = depth - @critical_depth(distance)
    lower = @lower.water.hydraulics(@lower.water.critical_depth + above)
    upper = @upper.water.hydraulics(@upper.water.critical_depth + above)
    conveyance_per_flow =
      @blend(distance, 1.0 / lower.friction_slope.sqrt(), 1.0 / upper.friction_slope.sqrt())
    Hydraulics {
      velocity_head: @blend(distance, lower.velocity_head, upper.velocity_head),
      friction_slope: conveyance_per_flow.powi(-2),
    }
  }
}
