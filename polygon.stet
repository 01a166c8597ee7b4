// Convex polygons in space, and the planes that cut them.

import vectors

import ./terms/cuts {
  exactly, follows, is_above, is_clipped, is_cut_at, is_kept_from, is_split, is_upper_part, meets,
}

pub type Point = vectors.Vec3<F64>

// A few last digits, as a share of a length. Anything that small beside an offset between two
// corners may be all rounding. Such offsets are accurate however large the coordinates are, so this
// is for them, where `Bounds.rounding_error` would throw away real slivers and short edges.
pub const last_digits = 1e-15

// The side that the normal points to is "above". The normal may have any length.
pub data Plane { anchor: Point, normal: Point }

// Returns the plane along two directions from a point. If they're nearly parallel, their cross
// product is mostly rounding, so they're first put at right angles, which leaves it the same.
pub fn Plane.along(anchor: Point, one: Point, other: Point) -> Plane {
  normal = one.cross(other)
  if normal.length_squared() < 1e-4 * one.length_squared() * other.length_squared() {
    across = one - other * (one.dot(other) / other.length_squared())
    return Plane { anchor, normal: across.cross(other) }
  }

  Plane { anchor, normal }
}

// Returns how far above the plane a point is, times the length of the normal. Measuring from an
// anchor, and not from the origin, keeps this accurate in a scene that's far from the origin.
pub fn Plane.height(self, point: Point) -> F64 { @normal.dot(point - @anchor) }

// Returns the part of a vector that's parallel to the plane. The normal has to have a length of 1.
pub fn Plane.parallel_part(self, vector: Point) -> Point { vector - @normal * @normal.dot(vector) }

pub fn Plane.flipped(self) -> Plane { Plane { anchor: @anchor, normal: -@normal } }

// Returns the parallel plane that's a distance below this one.
pub fn Plane.lowered(self, distance: F64) -> Plane {
  if distance == 0.0 { return self }
  Plane { anchor: @anchor - @normal.normalize_or_zero() * distance, normal: @normal }
}

pub data Polygon { corners: List<Point> } where corners.size >= 3

// Returns a corner by its position, counting on around the polygon in either direction.
pub fn Polygon.corner(self, at: Int) -> Point {
  claim identical(result, @corners[at.floor_mod(@corners.size)])

  // A division is slow, and most positions need none.
  if 0 <= at < @corners.size { @corners[at] } else { @corners[at.floor_mod(@corners.size)] }
}

// Returns a vector as long as the polygon's area. It points to the side from which the corners
// run counterclockwise.
pub fn Polygon.area_vector(self) -> Point {
  first = @corners[0]
  var doubled = Point.zero()
  for at in 2..@corners.size {
    doubled += (@corners[at - 1] - first).cross(@corners[at] - first)
  }

  doubled / 2
}

// Whether some corner is higher than `slack` above the plane.
pub fn Polygon.rises_above(self, plane: Plane, slack: F64) -> Bool {
  @corners.any(corner => plane.height(corner) > slack)
}

pub data Halves { above: Polygon?, below: Polygon? }

// Cuts the polygon in two. A corner whose height is within `slack` of 0 counts as on the plane, so
// that rounding doesn't shave off slivers, and a polygon that lies in the plane counts as below it.
// If no corner is deeper than `seam` below the plane, what's there stays with the part above.
//
// The cut is always one chord, whose ends both halves share. So the halves cover the polygon once,
// even if rounding puts a corner on the wrong side.
pub fn Polygon.split(take self, plane: Plane, slack: F64, seam: F64 = 0.0) -> Halves {
  require not (slack < 0.0)
  claim never panics
  claim terminates
  claim is_split(old self, plane, result)
  claim (result.above is not none) == (old self).rises_above(plane, slack)
  claim if result.above is some(above) {
    is_upper_part(above.corners, old self, plane, if seam > slack { seam } else { slack })
  }

  top = @highest_above(plane, slack) else return Halves { above: none, below: self }
  depth = if seam > slack { seam } else { slack }
  bottom = @corners.find_where(corner => plane.height(corner) < -depth)
    else return Halves { above: self, below: none }

  ahead = if bottom > top { bottom } else { bottom + @corners.size }
  start = @descend(top, ahead - @corners.size, plane, slack)
  end = @descend(top, ahead, plane, slack)
  above = @between(start.point, start.last_above, end.last_above, end.point)
  below = @between(end.point, end.first_below, start.first_below + @corners.size, start.point)
  prove every at in start.last_above..=end.last_above { is_above(@corner(at), plane) }
  prove every at in 1..above.corners.size - 1 { is_above(above.corners[at], plane) } by {
    prove identical(above.corners[at], @corner(start.last_above + at - 1))
  }

  prove every corner in above.corners { is_kept_from(corner, self, plane, depth) }
  prove is_cut_at(self, plane, above, start.last_above, below, end.first_below)
  Halves { above, below }
}

// Returns the part that's above all the planes, if there is one.
pub fn Polygon.clip(self, planes: [Plane]) -> Polygon? {
  claim if result is some(part) { is_clipped(part.corners, self, exactly(planes)) }

  var left = self
  for plane in planes { left = try left.split(plane, 0.0).above }
  left
}

// Returns the position of the highest corner, if it's higher than `slack`.
fn Polygon.highest_above(self, plane: Plane, slack: F64) -> Size? {
  claim if result is some(at) { at < @corners.size and plane.height(@corners[at]) > slack }
  claim (result is not none) == @rises_above(plane, slack)

  var top: Size? = none, highest = slack
  for at, corner in @corners {
    invariant if top is some(found) {
      found < at and plane.height(@corners[found]) > slack and highest > slack
    } else {
      identical(highest, slack)
        and every passed in 0..at { not (plane.height(@corners[passed]) > slack) }
    }

    height = plane.height(corner)
    if height > highest { (top, highest) = (at, height) }
  }

  top
}

// Where the boundary meets a plane, and the positions of the corners on either side of that point.
data Crossing { last_above: Int, point: Point, first_below: Int }

// Walks from a corner that's above the plane toward one that's below it, and stops at the plane.
fn Polygon.descend(self, from: Int, to: Int, plane: Plane, slack: F64) -> Crossing {
  proved require 0 <= from < @corners.size and (to - from).abs() < @corners.size
  proved require plane.height(@corner(from)) > slack >= 0.0
  proved require plane.height(@corner(to)) < -slack
  claim if to > from {
    from <= result.last_above < result.first_below <= to
      and every at in from..=result.last_above { is_above(@corner(at), plane) }
  } else {
    to <= result.first_below < result.last_above <= from
      and every at in result.last_above..=from { is_above(@corner(at), plane) }
  }

  claim meets(self, plane, result.last_above, result.point, result.first_below)
  claim is_kept_from(result.point, self, plane, slack)

  step = if to > from { 1 } else { -1 }
  var at = from
  while plane.height(@corner(at + step)) > slack {
    invariant if to > from { from <= at < to } else { to < at <= from }
    invariant every passed in min(from, at)..=max(from, at) { is_above(@corner(passed), plane) }
    decreases (to - at).abs()

    at += step
  }

  (here, next) = (@corner(at), @corner(at + step))
  (high, low) = (plane.height(here), plane.height(next))
  if low < -slack {
    point = here + (next - here) * high / (high - low)
    return Crossing { last_above: at, point, first_below: at + step }
  }

  Crossing { last_above: at, point: next, first_below: at + 2 * step }
}

// Returns the polygon that runs from `start`, through the corners `first` to `last`, to `end`.
fn Polygon.between(self, start: Point, first: Int, last: Int, end: Point) -> Polygon {
  proved require -@corners.size <= first <= last <= 2 * @corners.size
  claim result.corners.size == last - first + 3
  claim identical(result.corners[0], start) and identical(result.corners[last - first + 2], end)
  claim follows(result, self, first)

  var corners = List<Point>()
  corners.reserve(last - first + 3)
  corners.push(start)
  for at in first..=last { corners.push(@corner(at)) }
  corners.push(end)
  Polygon { corners }
}
