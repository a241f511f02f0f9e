// The shape of a pipe's inside, and the water in it.
import json { Json }
import math { pi }
import ./quantities { Dimension }
import ./roots
import ./units { Units }

pub type Opening = circle(Circle) | box(Rectangle)
pub data Circle { diameter: Dimension }
pub data Rectangle { span: Dimension, rise: Dimension }

pub Opening is Json { tag = :member("shape") }

pub fn Opening.span(self) -> Dimension {
  match self {
    :circle(circle) => circle.diameter
    :box(box) => box.span
  }
}

pub fn Opening.rise(self) -> Dimension {
  match self {
    :circle(circle) => circle.diameter
    :box(box) => box.rise
  }
}

fn Opening.full_area(self) -> F64 { @wetted(F64(@rise())).area }

pub type Area = Decimal(6)

// The area of several openings together. It's rounded, so that equal areas tie however they're
// made.
pub fn Opening.total_area(self, count: Int) -> Area {
  Area.from_float(F64(count) * @full_area(), :half_even) else panic("the pipes fit in a trench")
}

// `moment` is the area times the depth of its center, which is what the water's pressure goes by.
pub data Wetted { area: F64, perimeter: F64, surface_width: F64, moment: F64 }

// A box's roof starts to drag on the water over this share of its rise. If it did so all at once,
// the headwater would jump as the box filled, and some floods would have no level that balanced.
const roof_zone = 0.02

// A depth that's above the rise is the pressure head in a full pipe.
fn Opening.wetted(self, depth: F64) -> Wetted {
  (span, rise) = (F64(@span()), F64(@rise()))
  filled = min(depth, rise)
  match self {
    :circle(_) => {
      angle = 4.0 * (filled / rise).sqrt().asin()
      area = rise * rise / 8.0 * angle_less_its_sine(angle)
      surface_width = 2.0 * (filled * (rise - filled)).sqrt()
      moment = area * (depth - rise / 2.0) + surface_width.powi(3) / 12.0
      Wetted { area, perimeter: rise * angle / 2.0, surface_width, moment }
    }
    :box(_) => {
      wet_roof = span * max(1.0 - (1.0 - filled / rise) / roof_zone, 0.0)
      area = span * filled
      moment = area * (depth - filled / 2.0)
      Wetted { area, perimeter: span + 2.0 * filled + wet_roof, surface_width: span, moment }
    }
  }
}

// For a trickle, the subtraction would round to nothing, so this uses the series.
fn angle_less_its_sine(angle: F64) -> F64 {
  if angle < 0.01 { angle.powi(3) / 6.0 - angle.powi(5) / 120.0 } else { angle - angle.sin() }
}

// The part of an opening that carries water.
pub data Bore { opening: Opening }

pub fn Bore.height(self) -> F64 { F64(@opening.rise()) }

pub fn Bore.full_area(self) -> F64 { @wetted(@height()).area }

pub fn Bore.wetted(self, depth: F64) -> Wetted { @opening.wetted(depth) }

// The depth at which the flow's Froude number is 1, or the height if that's less.
pub fn Bore.critical_depth(self, flow: F64, units: Units) -> F64 {
  height = @height()
  roots.solve_rising(height / 2.0, 0.0, height, depth => {
    wetted = @wetted(depth)
    1.0 - flow * flow * wetted.surface_width / (units.gravity * wetted.area.powi(3))
  })
}
