// Boxes whose sides are parallel to the axes.

import ./polygon { Point }

pub data Bounds { low: Point, high: Point }

// Returns the smallest box that holds all the points.
pub fn Bounds.around(points: [Point]) -> Bounds {
  require not points.is_empty()

  var low = points[0], high = points[0]
  for point in points {
    low = low.min(point)
    high = high.max(point)
  }

  Bounds { low, high }
}

pub fn Bounds.diagonal(self) -> F64 { (@high - @low).length() }

// Returns a generous bound on how far rounding moves a point that's computed inside the box.
pub fn Bounds.rounding_error(self) -> F64 {
  max(@low.max_abs_component(), @high.max_abs_component()) * 1e-13
}
