import ./beds { Beds }
import ./conduit { Conduit }
import ./fixtures { Stretch, Terrain, box_pipe, valley }
import ./quantities { Elevation, least_flow }
import ./road { Road }
import ./section { Section }

fn stream_of(section: Section, slope: F64) -> Stream {
  Stream { slope, downstream: [section], upstream: [section] }
}

fn expect_own_tailwater(terrain: Terrain, tolerance: F64) {
  stream = stream_of(terrain.section(), 0.001)
  rise = Rise(stream, least_flow, 10.0, :si)
  for step in 0..40 {
    flow = 10.0 * 0.85.powi(step)
    expect rise.tailwater(flow).is_near(stream.tailwater(flow, :si).level, tolerance)
  }
}

test "the tailwater between stages is the stream's own, to half a printed digit" (
  terrain: Terrain,
) {
  expect_own_tailwater(terrain, 0.005)
}

test "a tailwater that winds about a straight line, turns a corner or leaps is followed" {
  terrains = [
    Terrain { stretches: [level(11), sloping(17, 0)], bank: 0 },
    Terrain { stretches: [sloping(20, 6), level(11)], bank: 0 },
    Terrain { stretches: [level(1), sloping(0, 1), level(2)], bank: 2 },
    Terrain { stretches: [level(13), sloping(3, 10), level(4)], bank: 0 },
    Terrain { stretches: [sloping(18, 10), sloping(20, 1), level(5)], bank: 4 },
  ]
  for terrain in terrains { expect_own_tailwater(terrain, 0.002) }

  stretches: List<Stretch> = [sloping(8, 9), sloping(6, 9), level(9), sloping(7, 8)]
  expect_own_tailwater(Terrain { stretches, bank: 5 }, 0.0021)
}

fn level(run: Int) -> Stretch { Stretch { run, height: 0, is_level: true } }
fn sloping(run: Int, height: Int) -> Stretch { Stretch { run, height, is_level: false } }

// A box that's 2 wide, with an opening that's 0.8 high.
fn box_under(road: Road, inlet: F64) -> Crossing {
  conduit = Conduit.sunk(box_pipe(2, 1), 20, 0.03, 12.0, Beds { inlet, outlet: 0.0 })
  Crossing { conduit, count: 1, road, units: :si }
}

// The fastest of 2,000 even flows from one to another, each with its own tailwater.
fn by_brute_force(stream: Stream, crossing: Crossing, from: F64, to: F64) -> F64 {
  var fastest = 0.0
  for step in 0..=2000 {
    flow = blend(from, to, F64(step) / 2000.0)
    passage = crossing.pass(flow, stream.tailwater(flow, :si).level)
    fastest = max(fastest, passage.profile.top_speed())
  }

  fastest
}

test "a brief peak is found, though the pipe is speeding up again at the flood's own" {
  // The first is where a steep stream's water leaps over its banks, and drowns the fast water in
  // the pipe. The second is where the road begins to spill.
  (slope, inlet, elevation, from, to) =
    each((0.05, 0.3, Elevation(1.2), 1.0, 5.0), (0.001, 0.0, Elevation(0.9), 0.5, 2.0))
  stream = stream_of(valley(0.0, 0.0), slope)
  crossing = box_under(Road { elevation, overflow_length: 50, weir_coefficient: none }, inlet)
  fastest = by_brute_force(stream, crossing, from, to)
  for flood in [to, 4.0 * to] {
    expect Rise(stream, least_flow, flood, :si).fastest_found(crossing).is_near(fastest, 0.005)
  }
}

test "the least flood has nothing to rise through" {
  stream = stream_of(valley(0.0, 0.0), 0.001)
  crossing = box_under(Road { elevation: 2, overflow_length: 50, weir_coefficient: none }, 0.0)
  passage = crossing.pass(least_flow, stream.tailwater(least_flow, :si).level)
  expect Rise(stream, least_flow, least_flow, :si).fastest_found(crossing)
    == passage.profile.top_speed()
}
