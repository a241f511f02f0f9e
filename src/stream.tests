import ./fixtures { Terrain, valley }
import ./ground { Ground }
import ./quantities { Coordinate }
import ./ranges { OneTo9, OneTo30, OneTo50 }
import ./section { FloodPlain }
import ./side { Surface, overfull }

// A rectangle whose walls are 3 high.
fn flume(distance: F64, bed: F64, width: F64 = 5.0) -> Section {
  top = bed + 3.0
  Section {
    distance,
    points: [(0.0, top), (0.0, bed), (width, bed), (width, top)],
    roughness: 0.03,
    flood_plain: none,
  }
}

// A flume on a slope of 0.002, with its bed at 10 by the road.
fn even_stream() -> Stream {
  Stream {
    slope: 0.002,
    downstream: [flume(0.0, 10.0), flume(100.0, 9.8), flume(500.0, 9.0)],
    upstream: [flume(0.0, 10.0), flume(250.0, 10.5), flume(5000.0, 20.0)],
  }
}

fn Side.level_by_distance(self, surface: Surface, distance: F64) -> F64 {
  @level_at(surface, @place_at(distance))
}

// The outlet's own level on a flood's ground, with neither kind of tailwater's rule applied.
fn Stream.as_traced(self, spill: F64) -> Tailwater {
  sections = @trace_to_outlet(:flood, spill, :si)
  Tailwater { level: level_at_outlet(sections), sections }
}

// The flow that runs 1 deep in that stream.
const flow = 5.0 * (5.0 / 7.0).pow(2.0 / 3.0) / 0.03 * 0.002.sqrt()

// The direct step method, which chooses the depths and works out the distances between them.
fn distance_between_depths(from: F64, to: F64) -> F64 {
  var distance = 0.0
  change = (to - from) / 10_000.0
  for i in 0..10_000 {
    depth = from + (F64(i) + 0.5) * change
    speed = flow / (5.0 * depth)
    friction = (0.03 * speed).powi(2) / (5.0 * depth / (5.0 + 2.0 * depth)).pow(4.0 / 3.0)
    distance += change * (1.0 - speed * speed / (9.80665 * depth)) / (friction - 0.002)
  }

  distance
}

test "an even stream's tailwater is at its normal depth" {
  tailwater = even_stream().tailwater(flow, :si)
  expect tailwater.level.is_near(11.0, 1e-4)
  expect overfull(tailwater.sections).is_empty()
}

test "a sill downstream raises the tailwater" {
  stream = Stream { ..even_stream(), downstream: [flume(0.0, 10.0), flume(1.0, 11.0)] }
  expect 12.0 < stream.tailwater(flow, :si).level < 12.1
}

test "a steep stream's tailwater is at its critical depth" {
  stream = Stream { ..even_stream(), slope: 0.1, downstream: [flume(0.0, 10.0)] }
  critical = ((flow / 5.0).powi(2) / 9.80665).cbrt()
  expect stream.tailwater(flow, :si).level.is_near(10.0 + critical, 1e-6)
}

test "for fish, a steep stream runs at its normal depth, unless something backs it up" {
  shallow_flow = 0.5 * (0.5 / 5.2).pow(2.0 / 3.0) / 0.03 * 0.1.sqrt()
  steep = each(
    Stream { ..even_stream(), slope: 0.1, downstream: [flume(0.0, 10.0)] },
    Stream { ..even_stream(), downstream: [flume(0.0, 10.0), flume(50.0, 5.0)] },
  )
  expect steep.low_tailwater(shallow_flow, :si).level.is_near(10.1, 1e-6)

  pool = Stream { ..steep, downstream: [flume(0.0, 10.0), flume(5.0, 9.5), flume(6.0, 10.5)] }
  expect pool.low_tailwater(shallow_flow, :si) == pool.as_traced(shallow_flow)
}

test "for fish, even a slight backwater on a steep stream counts" {
  // The water stands about a third above its critical depth.
  stream = Stream {
    ..even_stream(),
    slope: 0.006,
    downstream: [flume(0.0, 10.0), flume(0.1, 9.99)],
  }

  expect 10.6 < stream.tailwater(flow, :si).level < 10.75
  expect stream.low_tailwater(flow, :si) == stream.as_traced(flow)
}

test "for fish, a narrows on a gentle slope isn't raised to its normal depth" {
  stream = Stream { ..even_stream(), downstream: [flume(0.0, 10.0, 1.0), flume(1.0, 9.999, 100.0)] }
  expect stream.low_tailwater(1.0, :si).level.is_near(10.0 + (1.0 / 9.80665).cbrt(), 1e-6)
}

test "fish never get a higher tailwater than one that would carry their flow" (
  terrain: Terrain,
  gentleness: OneTo50,
) {
  (section, slope) = (terrain.section(), 0.01 / F64(gentleness))
  stream = Stream { ..even_stream(), slope, downstream: [section] }
  ground = Ground(section.outline().without_ditches(), :si)
  for i in 1..=12 {
    depth = F64(i) * 0.11
    carried = ground.wetted(depth).conveyance * slope.sqrt()
    expect stream.low_tailwater(0.999 * carried, :si).level < depth
  }
}

test "between the sections of a steep stream, the critical depth is that of the width there" {
  stream = Stream { ..even_stream(), upstream: [flume(0.0, 10.0, 2.0), flume(100.0, 30.0, 8.0)] }
  side = stream.upstream_side(4.0, :si)
  depth = ((4.0 / 3.5).powi(2) / 9.80665).cbrt()
  expect side.level_by_distance(side.trace_from(10.0), 25.0).is_near(15.0 + depth, 1e-6)
}

test "a backwater matches the direct step method, between sections too" {
  side = even_stream().upstream_side(flow, :si)
  depth = each(2.4, 2.1, 1.5, 1.05)
  distance = distance_between_depths(2.5, depth)
  level = side.level_by_distance(side.trace_from(12.5), distance)
  expect level.is_near(10.0 + 0.002 * distance + depth, 0.001)
}

test "far upstream, the culvert makes no difference" {
  side = even_stream().upstream_side(flow, :si)
  expect side.level_by_distance(side.trace_from(each(0.0, 11.0, 12.5)), 5000.0).is_near(21.0, 0.001)
}

test "water that speeds up into a narrows is lower there, by its velocity head" {
  stream = Stream { ..even_stream(), upstream: [flume(0.0, 10.0, 2.0), flume(0.001, 10.0, 1e4)] }
  side = stream.upstream_side(4.0, :si)
  expect side.level_by_distance(side.trace_from(12.0), 0.001).is_near(12.0 + 0.5 / 9.80665, 1e-4)
}

// A trapezoid, as its bed's width and how far each side leans out for a unit of height.
data Trough { width: OneTo30, lean: OneTo9 }

fn Trough.area(self, depth: F64) -> F64 { depth * (F64(@width) + F64(@lean - 1) * depth) }

fn Trough.section(self, distance: F64, bed: F64) -> Section {
  (width, side) = (F64(@width), F64(@lean - 1) * 9.0)
  Section {
    ..flume(distance, bed),
    points: [(-side, bed + 9.0), (0.0, bed), (width, bed), (width + side, bed + 9.0)],
  }
}

// The reach is too short for friction to count. A flood may choke at its narrow end, which can only
// raise the water.
test "between unlike sections, the water has the speed of the shape that's there" (
  lower: Trough,
  upper: Trough,
  step: OneTo9,
  flood: OneTo30,
) {
  (rise, spill) = (F64(step - 5) / 10.0, F64(flood) / 2.0)
  upstream = [lower.section(0.0, 0.0), upper.section(0.001, rise)]
  side = Stream { ..even_stream(), upstream }.upstream_side(spill, :si)
  surface = side.trace_from(3.0)
  energy = 3.0 + (spill / lower.area(3.0)).powi(2) / (2.0 * 9.80665)
  is_calm = side.stations.all(station => station.water.critical_depth < 1.5)
  for tenth in 1..10 {
    share = F64(tenth) / 10.0
    level = side.level_by_distance(surface, 0.001 * share)
    depth = level - rise * share
    area = (1.0 - share) * lower.area(depth) + share * upper.area(depth)
    surplus = level + (spill / area).powi(2) / (2.0 * 9.80665) - energy
    expect surplus > -0.001 and (surplus < 0.001 or not is_calm)
  }
}

// A channel between two fields. Its ground is straight from each end to its bank, and on to the
// bed, so the ground between two of them is found by averaging their points.
data Vale { width: OneTo9, depth: OneTo9, field: OneTo9, tilt: OneTo9, roughness: OneTo9 }

fn Vale.points(self, bank: F64) -> [(F64, F64); 6] {
  (half, field) = (F64(@width) / 2.0, 8.0 * F64(@field))
  (bed, edge) = (bank - 0.4 - F64(@depth) / 6.0, bank + F64(@tilt - 1) / 8.0)
  [
    (-half - 1.0 - field, edge),
    (-half - 1.0, bank),
    (-half, bed),
    (half, bed),
    (half + 1.0, bank + 0.1),
    (half + 1.0 + field, edge),
  ]
}

// A reach of 400, surveyed at even intervals, whose banks rise this much away from the road.
fn Vale.survey_to(self, far: Vale, rise: F64, intervals: Int) -> List<Section> {
  (from, to) = (@points(10.0), far.points(10.0 + rise))
  List.filled_by(intervals + 1, at => {
    share = F64(at) / F64(intervals)
    points = List.filled_by(
      6,
      i => (
        Coordinate(from[i].0 + share * (to[i].0 - from[i].0)),
        Coordinate(from[i].1 + share * (to[i].1 - from[i].1)),
      ),
    )
    roughness = 0.02 + 0.004 * (F64(@roughness) + share * F64(far.roughness - @roughness))
    flood_plain = FloodPlain {
      left_bank: points[1].0,
      right_bank: points[4].0,
      roughness: 2.0 * roughness,
    }

    Section { distance: 400.0 * share, points, roughness, flood_plain }
  })
}

// The level at the outlet and at three fields, and the tailwater for fish at a tenth of the flow.
fn Stream.levels(self, spill: F64, headwater: F64) -> List<F64> {
  side = @upstream_side(spill, :si)
  surface = side.trace_from(headwater)
  fields = [70.0, 250.0, 400.0].map(distance => side.level_by_distance(surface, distance))
  [@as_traced(spill).level] + fields + [@low_tailwater(spill / 10.0, :si).level]
}

test "surveying the ground between two sections changes no level, on either side of the road" (
  near: Vale,
  far: Vale,
  grade: OneTo9,
  flood: OneTo30,
  pond: OneTo9,
) {
  [sparse, close] = [1, 50].map(intervals => {
    Stream {
      slope: F64(grade) / 1000.0,
      downstream: near.survey_to(far, -0.4 * F64(grade), intervals),
      upstream: near.survey_to(far, 0.4 * F64(grade), intervals),
    }.levels(F64(flood), 9.0 + F64(pond) / 4.0)
  }) else panic("there are two surveys")

  for at, level in sparse { expect level.is_near(close[at], 0.003) }
}

test "at a low flow, the ground between two sections is filled to its own banks" {
  // The right field is below its bank at the outlet, and above it at the far section.
  near = Vale { width: 1, depth: 1, field: 1, tilt: 1, roughness: 1 }
  levels = [1, 50].map(intervals => {
    downstream = near.survey_to(Vale { ..near, tilt: 3 }, -0.4, intervals)
    Stream { ..even_stream(), slope: 0.001, downstream }.low_tailwater(1.5, :si).level
  })

  expect levels[0].is_near(levels[1], 0.001)
}

// The water at a section is the tailwater of a road that's moved down to it.
test "a flood's tailwater is no lower than it would be at any section downstream" (
  troughs: [Trough; 3],
  gap: OneTo9,
  flood: OneTo30,
) {
  levels = List.filled_by(3, first => {
    downstream =
      List.filled_by(3 - first, at => troughs[first + at].section(F64(at * gap * gap), 0.0))
    Stream { ..even_stream(), downstream }.tailwater(F64(flood), :si).level
  })

  expect levels[0] >= levels[1] - 1e-9 and levels[1] >= levels[2] - 1e-9
}

test "a crack that opens between two sections doesn't choke the stream" {
  var points = flume(100.0, 10.2).points
  points = points[..2] + [(2.0, 10.2), (2.0, 7.2), (2.0, 10.2)] + points[2..]
  upstream = [flume(0.0, 10.0), Section { ..flume(100.0, 10.2), points }]
  side = Stream { ..even_stream(), upstream }.upstream_side(flow, :si)
  expect 11.1 < side.level_by_distance(side.trace_from(11.0), 100.0) < 11.3
}

test "water above the ends of a survey is noticed" {
  side = even_stream().upstream_side(flow, :si)
  expect overfull(side.section_levels(side.trace_from(13.2))) == [0.0]
  expect overfull(even_stream().tailwater(100.0, :si).sections) == [500.0, 100.0, 0.0]
}

test "water just over the banks settles at one depth, whatever the culvert does" {
  (slope, spill) = (each(0.006, 0.008, 0.01, 0.012), each(4.0, 4.5, 5.0, 5.5, 6.0))
  stream = Stream { ..even_stream(), upstream: [valley(0.0, 0.0), valley(1000.0, 1000.0 * slope)] }
  side = stream.upstream_side(spill, :si)
  water = side.stations[0].water
  settled = max(water.normal_depth(slope), water.critical_depth)
  for headwater in [1.0, 1.5, 2.0] {
    surface = side.trace_from(headwater)
    for distance in [700.0, 810.0, 1000.0] {
      expect side.level_by_distance(surface, distance).is_near(slope * distance + settled, 0.001)
    }
  }
}
