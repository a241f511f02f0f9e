// The shape of a pipe's inside, and the water in it.
import json { Json }
import math { pi }
import ./quantities { Dimension }
import ./roots
import ./units { Units }

pub type Opening = circle(Circle) | box(Rectangle)
pub data Circle { diameter: Dimension }
pub data Rectangle { span: Dimension, rise: Dimension }

pub Opening is Json { tag = :member("shape") }

pub fn Opening.span(self) -> Dimension {
  match self {
    :circle(circle) => circle.diameter
    :box(box) => box.span
  }
}

pub fn Opening.rise(self) -> Dimension {
  match self {
    :circle(circle) => circle.diameter
    :box(box) => box.rise
  }
}

pub type Area = Decimal(6)

// The whole area of several openings together, gravel or not. It's rounded, so that equal areas tie
// however they're made.
pub fn Opening.total_area(self, count: Int) -> Area {
  area = Bore { opening: self }.full_area()
  Area.from_float(F64(count) * area, :half_even) else panic("the pipes fit in a trench")
}

// The part of an opening that carries water, which is all that's above any fill.
pub data Bore { opening: Opening, fill: Fill? = none }

// The gravel in the bottom of a sunk pipe.
pub data Fill { depth: F64, roughness: F64 }

// How far the water's floor is above the invert.
pub fn Bore.fill_depth(self) -> F64 { @fill?.depth else 0.0 }

pub fn Bore.height(self) -> F64 { F64(@opening.rise()) - @fill_depth() }

pub fn Bore.full_area(self) -> F64 { @wetted(@height()).area }

// The width of the flat that the water runs on.
pub fn Bore.floor_width(self) -> F64 {
  match @opening {
    :circle(_) => 2.0 * (@fill_depth() * @height()).sqrt()
    :box(box) => F64(box.span)
  }
}

// `moment` is the area times the depth of its center, which is what the water's pressure goes by.
pub data Wetted { area: F64, perimeter: F64, surface_width: F64, moment: F64 }

// A box's roof starts to drag on the water over this share of its height. If it did so all at once,
// the headwater would jump as the box filled, and some floods would have no level that balanced.
const roof_zone = 0.02

// A depth that's above the height is the pressure head in a full pipe.
pub fn Bore.wetted(self, depth: F64) -> Wetted {
  (span, height) = (F64(@opening.span()), @height())
  filled = min(depth, height)
  match @opening {
    :circle(_) if @fill is some(fill) => @wetted_band(fill, depth)
    :circle(_) => {
      angle = 4.0 * (filled / height).sqrt().asin()
      area = height * height / 8.0 * angle_less_its_sine(angle)
      surface_width = 2.0 * (filled * (height - filled)).sqrt()
      moment = area * (depth - height / 2.0) + surface_width.powi(3) / 12.0
      Wetted { area, perimeter: height * angle / 2.0, surface_width, moment }
    }
    :box(_) => {
      wet_roof = span * max(1.0 - (1.0 - filled / height) / roof_zone, 0.0)
      area = span * filled
      moment = area * (depth - filled / 2.0)
      Wetted { area, perimeter: span + 2.0 * filled + wet_roof, surface_width: span, moment }
    }
  }
}

// The water on the gravel in a circle is a trapezoid, with a bulge beyond each of its sides. Taking
// the gravel from the circle's wetted area would round a trickle's to nothing.
fn Bore.wetted_band(self, fill: Fill, depth: F64) -> Wetted {
  diameter = F64(@opening.rise())
  height = diameter - fill.depth
  filled = min(depth, height)
  (bottom, top) = (@floor_width(), 2.0 * ((fill.depth + filled) * (height - filled)).sqrt())
  side_squared = filled * filled + ((top - bottom) / 2.0).powi(2)
  angle = 2.0 * (side_squared.sqrt() / diameter).asin()
  trapezoid = filled * (bottom + top) / 2.0
  bulges = diameter * diameter / 4.0 * angle_less_its_sine(angle)
  moment = trapezoid * depth
    - filled * filled * (bottom + 2.0 * top) / 6.0
    + bulges * (fill.depth + depth - diameter / 2.0)
    + side_squared * (top - bottom) / 12.0
  Wetted {
    area: trapezoid + bulges,
    perimeter: bottom + diameter * angle,
    surface_width: top,
    moment,
  }
}

// For a trickle, the subtraction would round to nothing, so this uses the series.
fn angle_less_its_sine(angle: F64) -> F64 {
  if angle < 0.01 { angle.powi(3) / 6.0 - angle.powi(5) / 120.0 } else { angle - angle.sin() }
}

// The depth at which the flow's Froude number is 1, or the height if that's less.
pub fn Bore.critical_depth(self, flow: F64, units: Units) -> F64 {
  height = @height()
  roots.solve_rising(height / 2.0, 0.0, height, depth => {
    wetted = @wetted(depth)
    1.0 - flow * flow * wetted.surface_width / (units.gravity * wetted.area.powi(3))
  })
}
