// The line of the ground across the stream, parted at the two banks.
import ./section { Section }

// Each part runs from left to right, as offsets and elevations, and begins at the point where the
// one before it ends. Without a flood plain, the banks are the ends.
pub data Outline { left: Line, channel: Line, right: Line, roughness: F64, plain_roughness: F64 }

type Line = List<(F64, F64)>

pub fn Outline.new(section: Section) -> Outline {
  var points: Line = section.points.map(point => (F64(point.0), F64(point.1)))
  var left = 0, right = points.size - 1
  if section.flood_plain is some(plain) {
    left = mark_bank(edit points, plain.left_bank)
    right = mark_bank(edit points, plain.right_bank)
  }

  Outline {
    left: points[..=left],
    channel: points[left..=right],
    right: points[right..],
    roughness: section.roughness,
    plain_roughness: section.flood_plain?.roughness else section.roughness,
  }
}

// Returns the position of the point at this offset, and adds one if there's none. Where the ground
// is upright, the bank is its top.
fn mark_bank(edit points: Line, offset: F64) -> Int {
  at = points.partition_point(point => point.0 < offset)
  if points[at].0 > offset {
    (from, to) = (points[at - 1], points[at])
    points.insert(at, (offset, from.1 + (to.1 - from.1) * (offset - from.0) / (to.0 - from.0)))
  }

  points.find_max_by(point => (point.0 == offset, point.1)) else panic("there are points")
}

pub fn Outline.points(self) -> List<(F64, F64)> { @left + @channel[1..] + @right[1..] }

// The lowest ground from bank to bank.
pub fn Outline.bed(self) -> F64 { lowest(@channel) }

// The lowest ground of all, which may be in a ditch beyond a bank.
pub fn Outline.bottom(self) -> F64 { lowest(@points()) }

// The lowest elevation that can hold water. A crack with no width can't.
fn lowest(line: [(F64, F64)]) -> F64 {
  claim not result.is_nan()

  crack = 1e-9 * min(line[line.size - 1].0 - line[0].0, 1.0)
  var least = F64.infinity()
  for i in 1..line.size {
    (from, to) = (line[i - 1], line[i])
    if to.0 - from.0 > crack { least = least.min_ignoring_nan(min(from.1, to.1)) }
  }

  least
}

// The ground that a low flow runs on, where nothing beyond a bank is lower than that bank.
pub fn Outline.without_ditches(self) -> Outline {
  Outline {
    ..self,
    left: filled_to(@left, @left[@left.size - 1].1),
    right: filled_to(@right, @right[0].1),
  }
}

fn filled_to(line: [(F64, F64)], level: F64) -> Line {
  var filled = Line()
  for i, to in line {
    if line.get(i - 1) is some(from) and min(from.1, to.1) < level < max(from.1, to.1) {
      filled.push((from.0 + (to.0 - from.0) * (level - from.1) / (to.1 - from.1), level))
    }

    filled.push((to.0, max(to.1, level)))
  }

  filled
}
