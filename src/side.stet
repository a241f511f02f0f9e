// The numerical method for the stream: where along one side of the road to work the water out, and
// its surface through those stations.
import ./outline { Outline }
import ./reach { Reach, Station }
import ./season { Season }
import ./units { Units }

// One side of the road, carrying one flow. It has a station at each surveyed section, and as many
// between them as it takes to follow the ground there. Both lists are in order, going upstream.
pub type Side {
  surveys: List<Survey>,
  pub readonly stations: List<Station>,
  season: Season,
  flow: F64,
  units: Units,
}

// A distance increases upstream, so below the road it's negative.
pub data Survey { distance: F64, outline: Outline }

// Somewhere on a side, with the stream's own shape there. `below` is the station that it's at or
// next above.
pub type Place { below: Size, station: Station }

// A water surface along one side, as the depth at each of its stations.
pub type Surface { depths: List<F64> }

// The way from one section to the next is halved at most this many times. That only ends the
// halving where the ground changes all at once, as when a crack with no width begins to open.
const most_halvings = 20

pub fn Side.new(surveys: [Survey], season: Season, flow: F64, units: Units) -> Side {
  var side = Side { surveys, stations: [], season, flow, units }
  side.stations.push(side.station_at(surveys[0].distance))
  for survey in surveys[1..] {
    side.extend_to(side.station_at(survey.distance), most_halvings)
  }

  side
}

// Adds this station, and those that are needed before it.
fn Side.extend_to(edit self, take upper: Station, halvings: Int) {
  reach = Reach { lower: @stations[@stations.size - 1], upper }
  halfway = reach.halfway()
  if reach.lower.distance < halfway < upper.distance {
    middle = @station_at(halfway)
    if halvings > 1 and not reach.is_close_to(middle) {
      @extend_to(middle, halvings - 1)
      @extend_to(upper, halvings - 1)
      return
    }

    @stations.push(middle)
  }

  @stations.push(upper)
}

fn Side.station_at(self, distance: F64) -> Station {
  below = @surveys.find_last_where(survey => survey.distance <= distance)
    else panic("the distance is within the sections")
  lower = @surveys[below]
  if lower.distance == distance {
    water = @season.water_on(lower.outline, @flow, @units)
    return Station { distance, water, is_surveyed: true }
  }

  upper = @surveys[below + 1]
  share = (distance - lower.distance) / (upper.distance - lower.distance)
  water = @season.water_on(lower.outline.toward(upper.outline, share), @flow, @units)
  Station { distance, water, is_surveyed: false }
}

// Traces the surface upstream from this level at the lowest section. The stream is never taken to
// be shallower than its critical depth.
pub fn Side.trace_from(self, level: F64) -> Surface {
  first = @stations[0].water
  var depths: List<F64> = [max(level - first.ground.bottom, first.critical_depth)]
  for i in 1..@stations.size {
    depths.push(@stations[i].depth_from(@stations[i - 1], depths[i - 1]))
  }

  Surface { depths }
}

// The place at a distance that's within the sections.
pub fn Side.place_at(self, distance: F64) -> Place {
  below = @stations.find_last_where(station => station.distance <= distance)
    else panic("the distance is within the sections")
  Place { below, station: @station_at(distance) }
}

pub fn Side.level_at(self, surface: Surface, place: Place) -> F64 {
  place.station.water.ground.bottom
    + place.station.depth_from(@stations[place.below], surface.depths[place.below])
}

// The water at a surveyed section. It's overfull if it's above an end of the survey.
pub data SectionLevel { from_road: F64, level: F64, is_overfull: Bool }

// They're in order, going upstream.
pub fn Side.section_levels(self, surface: Surface) -> List<SectionLevel> {
  var sections = List<SectionLevel>()
  for i, station in @stations {
    if not station.is_surveyed { continue }
    ground = station.water.ground
    level = ground.bottom + surface.depths[i]
    sections.push(SectionLevel {
      from_road: station.distance.abs(),
      level,
      is_overfull: level > ground.brim,
    })
  }

  sections
}

// How far from the road each overfull section is.
pub fn overfull(sections: [SectionLevel]) -> List<F64> {
  sections.filter(section => section.is_overfull).map(section => section.from_road)
}
