// Boxes whose sides are parallel to the axes.

import ./polygon { Plane, Point }

pub data Bounds { low: Point, high: Point }

// Returns the smallest box that holds all the points.
pub fn Bounds.around(points: [Point]) -> Bounds {
  require not points.is_empty()

  var low = points[0], high = points[0]
  for point in points {
    low = low.min(point)
    high = high.max(point)
  }

  Bounds { low, high }
}

pub fn Bounds.union(self, other: Bounds) -> Bounds {
  Bounds { low: @low.min(other.low), high: @high.max(other.high) }
}

pub fn Bounds.middle(self) -> Point { (@low + @high) / 2 }

pub fn Bounds.diagonal(self) -> F64 { (@high - @low).length() }

// Returns the planes of the box's six sides, facing inward.
pub fn Bounds.sides(self) -> List<Plane> {
  axes = [Point { x: 1, y: 0, z: 0 }, Point { x: 0, y: 1, z: 0 }, Point { x: 0, y: 0, z: 1 }]
  axes.flat_map(axis => [
    Plane { anchor: @low, normal: axis },
    Plane { anchor: @high, normal: -axis },
  ])
}

// Returns a generous bound on how far rounding moves a point that's computed inside the box. It's
// hundreds of last digits of the coordinates, so it grows with the distance from the origin.
pub fn Bounds.rounding_error(self) -> F64 {
  max(@low.max_abs_component(), @high.max_abs_component()) * 1e-13
}

// Whether any of the box is above the plane. Rounding keeps numbers in order, so no point in the
// box is computed to be higher than the corner that's tried here.
pub fn Bounds.rises_above(self, plane: Plane) -> Bool {
  highest = Point {
    x: if plane.normal.x > 0.0 { @high.x } else { @low.x },
    y: if plane.normal.y > 0.0 { @high.y } else { @low.y },
    z: if plane.normal.z > 0.0 { @high.z } else { @low.z },
  }

  plane.height(highest) > 0.0
}
