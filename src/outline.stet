// The line of the ground across the stream, at a surveyed section or between two.
import ./interpolation { blend }

// Each part runs from left to right, as offsets and elevations, and begins at the point where the
// one before it ends. Without a flood plain, the banks are the ends.
pub data Outline { left: Line, channel: Line, right: Line, roughness: F64, plain_roughness: F64 }

pub type Line = List<(F64, F64)>

pub fn Outline.points(self) -> List<(F64, F64)> { @left + @channel[1..] + @right[1..] }

// The lowest ground from bank to bank.
pub fn Outline.bed(self) -> F64 { lowest(@channel) }

// The lowest ground of all, which may be in a ditch beyond a bank.
pub fn Outline.bottom(self) -> F64 { lowest(@points()) }

// The lowest elevation that can hold water. A crack with no width can't.
fn lowest(line: [(F64, F64)]) -> F64 {
  claim not result.is_nan()

  crack = 1e-9 * min(line[line.size - 1].0 - line[0].0, 1.0)
  var least = F64.infinity()
  for i in 1..line.size {
    (from, to) = (line[i - 1], line[i])
    if to.0 - from.0 > crack { least = least.min_ignoring_nan(min(from.1, to.1)) }
  }

  least
}

// The ground that a low flow runs on, where nothing beyond a bank is lower than that bank.
pub fn Outline.without_ditches(self) -> Outline {
  Outline {
    ..self,
    left: filled_to(@left, @left[@left.size - 1].1),
    right: filled_to(@right, @right[0].1),
  }
}

fn filled_to(line: [(F64, F64)], level: F64) -> Line {
  var filled = Line()
  for i, to in line {
    if line.get(i - 1) is some(from) and min(from.1, to.1) < level < max(from.1, to.1) {
      filled.push((from.0 + (to.0 - from.0) * (level - from.1) / (to.1 - from.1), level))
    }

    filled.push((to.0, max(to.1, level)))
  }

  filled
}

// The ground that's this share of the way to the next section. The ends, the banks and the bed's
// first and last lowest points each run straight to their match.
pub fn Outline.toward(self, next: Outline, share: F64) -> Outline {
  (near, far) = (@channel_parts(), next.channel_parts())
  parts = List.filled_by(3, at => line_between(near[at], far[at], share))
  Outline {
    left: line_between(@left, next.left, share),
    channel: parts[0] + parts[1][1..] + parts[2][1..],
    right: line_between(@right, next.right, share),
    roughness: blend(@roughness, next.roughness, share),
    plain_roughness: blend(@plain_roughness, next.plain_roughness, share),
  }
}

// The channel down to the bed's first lowest point, on to its last, and up to the other bank.
fn Outline.channel_parts(self) -> [Line; 3] {
  bed = @bed()
  first = @channel.find_where(point => point.1 == bed) else panic("the bed is at a point")
  last = @channel.find_last_where(point => point.1 == bed) else panic("the bed is at a point")
  [@channel[..=first], @channel[first..=last], @channel[last..]]
}

// Each point of either line is matched with the place that's as far along the other.
fn line_between(near: Line, far: Line, share: F64) -> Line {
  (near_stops, far_stops) = (shares_of_length(near), shares_of_length(far))
  var stops = (near_stops + far_stops + [1.0]).sorted_by(stop => stop)
  stops.dedup()
  stops.map(stop => {
    (from, to) = (point_along(near, near_stops, stop), point_along(far, far_stops, stop))
    (blend(from.0, to.0, share), blend(from.1, to.1, share))
  })
}

// How far along a line each of its points is, from 0 to 1. If it has no length, they're all at 0.
fn shares_of_length(line: Line) -> List<F64> {
  var lengths: List<F64> = [0.0]
  for i in 1..line.size {
    lengths.push(lengths[i - 1] + (line[i].0 - line[i - 1].0).hypot(line[i].1 - line[i - 1].1))
  }

  whole = lengths[lengths.size - 1]
  if whole == 0.0 { lengths } else { lengths.map(length => length / whole) }
}

fn point_along(line: Line, stops: [F64], stop: F64) -> (F64, F64) {
  next = stops.partition_point(passed => passed <= stop)
  from = line[next - 1]
  to = line.get(next) else return from
  share = (stop - stops[next - 1]) / (stops[next] - stops[next - 1])
  (from.0 + share * (to.0 - from.0), from.1 + share * (to.1 - from.1))
}
