import ./conduit { Conduit }
import ./fixtures { Terrain, box_pipe, valley }
import ./gravel { Beds }
import ./quantities { Elevation, least_flow }
import ./road { Road }
import ./section { Section }

fn stream_of(section: Section, slope: F64) -> Stream {
  Stream { slope, downstream: [section], upstream: [section] }
}

test "the tailwater between stages is the stream's own" (terrain: Terrain) {
  stream = stream_of(terrain.section(), 0.001)
  rise = Rise(stream, least_flow, 10.0, :si)
  for step in 0..40 {
    flow = 10.0 * 0.85.powi(step)
    expect rise.tailwater(flow).is_near(stream.tailwater(flow, :si).level, 0.002)
  }
}

// A box that's 2 wide, with an opening that's 0.8 high.
fn box_under(road: Road, inlet: F64) -> Crossing {
  conduit = Conduit.sunk(box_pipe(2, 1), 20, 0.03, 12.0, Beds { inlet, outlet: 0.0 })
  Crossing { conduit, count: 1, road, units: :si }
}

// The fastest of 2,000 even flows from one to another, each with its own tailwater.
fn by_brute_force(stream: Stream, crossing: Crossing, from: F64, to: F64) -> F64 {
  var fastest = 0.0
  for step in 0..=2000 {
    flow = blend(from, to, F64(step) / 2000.0)
    passage = crossing.pass(flow, stream.tailwater(flow, :si).level)
    fastest = max(fastest, passage.profile.top_speed())
  }

  fastest
}

test "a brief peak is found, though the pipe is speeding up again at the flood's own" {
  // The first is where a steep stream's water leaps over its banks, and drowns the fast water in
  // the pipe. The second is where the road begins to spill.
  (slope, inlet, elevation, from, to) =
    each((0.05, 0.3, Elevation(1.2), 1.0, 5.0), (0.001, 0.0, Elevation(0.9), 0.5, 2.0))
  stream = stream_of(valley(0.0, 0.0), slope)
  crossing = box_under(Road { elevation, overflow_length: 50, weir_coefficient: none }, inlet)
  fastest = by_brute_force(stream, crossing, from, to)
  for flood in [to, 4.0 * to] {
    expect Rise(stream, least_flow, flood, :si).top_speed(crossing).is_near(fastest, 0.005)
  }
}

test "the least flood has nothing to rise through" {
  stream = stream_of(valley(0.0, 0.0), 0.001)
  crossing = box_under(Road { elevation: 2, overflow_length: 50, weir_coefficient: none }, 0.0)
  passage = crossing.pass(least_flow, stream.tailwater(least_flow, :si).level)
  expect Rise(stream, least_flow, least_flow, :si).top_speed(crossing)
    == passage.profile.top_speed()
}
