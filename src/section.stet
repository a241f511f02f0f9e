// A surveyed cross-section of the stream and its flood plain.
import json { Json }
import ./outline { Line, Outline }
import ./quantities { Coordinate, Distance, Roughness }

pub data Section {
  distance: Distance,                      // Along the stream, away from the culvert.
  points: List<(Coordinate, Coordinate)>,  // Offsets and elevations, from left to right.
  roughness: Roughness,
  flood_plain: FloodPlain?,
}
  where points.size >= 2, "needs at least two points",
    every i in 1..points.size { points[i - 1].0 <= points[i].0 },
    "the points' offsets must not decrease",
    points[0].0 + 0.01 <= points[points.size - 1].0, "must be at least 0.01 wide",
    if flood_plain is some(plain) {
      points[0].0 <= plain.left_bank and plain.right_bank <= points[points.size - 1].0
    }, "the banks must lie within the points' offsets"

// The ground beyond the offsets of the two banks.
pub data FloodPlain { left_bank: Coordinate, right_bank: Coordinate, roughness: Roughness }
  where left_bank < right_bank, "left_bank must be less than right_bank"

pub Section is Json

// The lowest ground from bank to bank.
pub fn Section.bed(self) -> F64 {
  claim not result.is_nan()

  @outline().bed()
}

pub fn Section.outline(self) -> Outline {
  var points: Line = @points.map(point => (F64(point.0), F64(point.1)))
  var left = 0, right = points.size - 1
  if @flood_plain is some(plain) {
    left = mark_bank(edit points, plain.left_bank)
    right = mark_bank(edit points, plain.right_bank)
  }

  Outline {
    left: points[..=left],
    channel: points[left..=right],
    right: points[right..],
    roughness: @roughness,
    plain_roughness: @flood_plain?.roughness else @roughness,
  }
}

// Returns the position of the point at this offset, and adds one if there's none. Where the ground
// is upright, the bank is its top.
fn mark_bank(edit points: Line, offset: F64) -> Int {
  at = points.partition_point(point => point.0 < offset)
  if points[at].0 > offset {
    (from, to) = (points[at - 1], points[at])
    points.insert(at, (offset, from.1 + (to.1 - from.1) * (offset - from.0) / (to.0 - from.0)))
  }

  points.find_max_by(point => (point.0 == offset, point.1)) else panic("there are points")
}
