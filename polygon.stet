// Convex polygons in space, and the planes that cut them.

import vectors

pub type Point = vectors.Vec3<F64>

// The side that the normal points to is "above". The normal may have any length.
pub data Plane { anchor: Point, normal: Point }

// Returns how far above the plane a point is, times the length of the normal. Measuring from an
// anchor, and not from the origin, keeps this accurate in a scene that's far from the origin.
pub fn Plane.height(self, point: Point) -> F64 { @normal.dot(point - @anchor) }

pub fn Plane.flipped(self) -> Plane { Plane { anchor: @anchor, normal: -@normal } }

pub data Polygon { corners: List<Point> } where corners.size >= 3

// Returns a corner by its position, counting on around the polygon in either direction.
pub fn Polygon.corner(self, at: Int) -> Point { @corners[at.floor_mod(@corners.size)] }

// Returns a vector as long as the polygon's area. It points to the side from which the corners
// run counterclockwise.
pub fn Polygon.area_vector(self) -> Point {
  first = @corners[0]
  var doubled = Point.zero()
  for at in 2..@corners.size {
    doubled += (@corners[at - 1] - first).cross(@corners[at] - first)
  }

  doubled / 2
}

// Whether some corner is higher than `slack` above the plane.
pub fn Polygon.rises_above(self, plane: Plane, slack: F64) -> Bool {
  @corners.any(corner => plane.height(corner) > slack)
}

pub data Halves { above: Polygon?, below: Polygon? }

// Cuts the polygon in two. A corner whose height is within `slack` of 0 counts as on the plane, so
// that rounding doesn't shave off slivers, and a polygon that lies in the plane counts as below it.
// If no corner is deeper than `seam` below the plane, what's there stays with the part above.
//
// The cut is always one chord, whose ends both halves share. So the halves cover the polygon once,
// even if rounding puts a corner on the wrong side.
pub fn Polygon.split(take self, plane: Plane, slack: F64, seam: F64 = 0.0) -> Halves {
  if not @rises_above(plane, slack) { return Halves { above: none, below: self } }
  if not @rises_above(plane.flipped(), max(slack, seam)) {
    return Halves { above: self, below: none }
  }

  top = @corners.find_max_by(corner => plane.height(corner)) else panic("a polygon has corners")
  start = @descend(top, -1, plane, slack)
  end = @descend(top, 1, plane, slack)
  Halves {
    above: @between(start.point, start.last_above, end.last_above, end.point),
    below: @between(end.point, end.first_below, start.first_below + @corners.size, start.point),
  }
}

// Returns the part that's above all the planes, if there is one.
pub fn Polygon.clip(self, planes: [Plane]) -> Polygon? {
  var left = self
  for plane in planes { left = try left.split(plane, 0.0).above }
  left
}

// Where the boundary meets a plane, and the positions of the corners on either side of that point.
data Crossing { last_above: Int, point: Point, first_below: Int }

// Walks from a corner that's above the plane, forward or backward by `step`, to the plane.
fn Polygon.descend(self, from: Int, step: Int, plane: Plane, slack: F64) -> Crossing {
  for walked in 0..@corners.size {
    at = from + walked * step
    (here, next) = (@corner(at), @corner(at + step))
    (high, low) = (plane.height(here), plane.height(next))
    if low < -slack {
      point = here + (next - here) * high / (high - low)
      return Crossing { last_above: at, point, first_below: at + step }
    }

    if low <= slack {
      return Crossing { last_above: at, point: next, first_below: at + 2 * step }
    }
  }

  panic("a polygon that's being cut has a corner below the plane")
}

// Returns the polygon that runs from `start`, through the corners `first` to `last`, to `end`.
fn Polygon.between(self, start: Point, first: Int, last: Int, end: Point) -> Polygon {
  var corners = List<Point>()
  corners.reserve(last - first + 3)
  corners.push(start)
  for at in first..=last { corners.push(@corner(at)) }
  corners.push(end)
  Polygon { corners }
}
