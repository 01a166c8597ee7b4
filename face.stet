// A panel that has been checked to be flat and convex, with the measurements that shading needs.

part fan

import ./bounds { Bounds }
import ./convexity { convex_outline, distance_to_edge, inside_edge, is_thin, without_repeats }
import ./polygon { Plane, Point, Polygon, last_digits }
import ./problem { Problem }
import ./rules { is_outline_of }

pub type Face {
  // Where it comes in the scene, which is what tells it from the other faces.
  pub readonly position: Size,
  pub readonly label: Text,
  pub readonly outline: Polygon,
  // Its normal has a length of 1, and points out of the front. Its anchor is only for measuring
  // heights, and needn't be the middle.
  pub readonly plane: Plane,
  // The mean of its corners, without repeats.
  pub readonly middle: Point,
  // The box around those same corners, which gives the face's size.
  pub readonly bounds: Bounds,
  // All the corners that the caller gave, including those that the outline leaves out.
  pub readonly corners: List<Point>,
  // How far the furthest of those is from the plane.
  pub readonly warp: F64,
  // Roughly how far it is across, the short way.
  pub readonly width: F64,
} where corners.size > 0

// The corners have to be in range. They may be off by `tolerance` from a flat, convex shape.
pub fn Face.new(position: Size, label: Str, corners: [Point], tolerance: F64) -> Face
    fails Problem {
  claim if succeeds {
    result.position == position
      and result.label == label
      and is_outline_of(result, corners, tolerance)
  }

  distinct = without_repeats(corners, tolerance)
  if distinct.size < 3 { fail :no_area(label) }

  given = Polygon { corners: distinct }
  bounds = Bounds.around(given.corners)
  area_vector = steady_area_vector(given)
  area = area_vector.length()
  if area <= tolerance * bounds.diagonal() / 2.0 { fail :no_area(label) }

  middle = mean_corner(given)
  plane = Plane { anchor: middle, normal: area_vector / area }

  // The repeats have no say in whether it's flat.
  unevenness = greatest_distance(given.corners, plane)
  if not (unevenness <= tolerance) { fail :not_flat(label, unevenness) }

  outline = convex_outline(given, plane, tolerance) else fail :not_convex(label)
  if is_thin(outline, plane, tolerance) { fail :no_area(label) }

  Face {
    position,
    label,
    outline,
    plane,
    middle,
    bounds,
    corners: copy corners,
    warp: greatest_distance(corners, plane),
    width: area / bounds.diagonal(),
  }
}

// Whether its corners are further from one plane than the rounding of floats can account for.
pub fn Face.is_warped(self) -> Bool { @warp > @bounds.rounding_error() }

// Returns the box around all that can cast a shadow. Unlike `bounds`, that takes in the repeats,
// which may be up to the tolerance outside it.
pub fn Face.casting_bounds(self) -> Bounds { Bounds.around(@corners) }

// Returns the area of a part of this face.
pub fn Face.area_of(self, part: Polygon) -> F64 { part.area_vector().dot(@plane.normal) }

// Returns how much the height above a plane changes over one unit, measured along this face.
pub fn Face.slope_of(self, plane: Plane) -> F64 { plane.normal.cross(@plane.normal).length() }

// Returns the direction of the line in which a plane meets this face, or zero if they're parallel.
pub fn Face.trace_of(self, plane: Plane) -> Point {
  plane.normal.cross(@plane.normal).normalize_or_zero()
}

// Whether every corner is within the tolerance of a plane whose normal has a length of 1.
pub fn Face.lies_in(self, plane: Plane, tolerance: F64) -> Bool {
  @outline.corners.all(corner => plane.height(corner).abs() <= tolerance)
}

// Whether a place is within the tolerance of the face's plane, and no further outside any edge.
pub fn Face.touches(self, place: Point, tolerance: F64) -> Bool {
  for at in 0..@outline.corners.size {
    if inside_edge(@outline, at, @plane).height(place) < -tolerance { return false }
  }

  @plane.height(place).abs() <= tolerance
}

// Returns the distance from a place to the nearest edge, as seen from above the face's plane.
pub fn Face.distance_to_border(self, place: Point) -> F64 {
  var nearest = F64.infinity()
  for at, corner in @outline.corners {
    nearest = min(nearest, distance_to_edge(place, corner, @outline.corner(at + 1), @plane))
  }

  nearest
}

// Whether moving the two faces' corners by the tolerance could make them parallel.
pub fn Face.is_parallel_to(self, other: Face, tolerance: F64) -> Bool {
  @slope_of(other.plane) <= tolerance / @width + tolerance / other.width
}

// Returns the middle and the direction of an edge of the outline. The direction is kept in the
// face's plane, since even a slight warp could point a short edge almost anywhere.
pub fn Face.edge(self, at: Size) -> (Point, Point) {
  (from, to) = (@outline.corner(at), @outline.corner(at + 1))
  ((from + to) / 2, @plane.parallel_part(to - from))
}

// Returns the polygon's area vector, with a direction that's accurate even if it's a sliver. The
// cross product of two nearly parallel vectors is mostly rounding, so each pair is first put at
// right angles, which leaves its product the same.
fn steady_area_vector(given: Polygon) -> Point {
  first = given.corners[0]
  var doubled = Point.zero()
  for at in 2..given.corners.size {
    (base, side) = (given.corners[at - 1] - first, given.corners[at] - first)
    way = base.normalize_or_zero()
    doubled += base.cross(side - way * way.dot(side))
  }

  doubled / 2
}

fn mean_corner(given: Polygon) -> Point {
  first = given.corners[0]
  var offsets = Point.zero()
  for corner in given.corners { offsets += corner - first }
  first + offsets / F64(given.corners.size)
}

// Returns how far the furthest corner is from a plane whose normal has a length of 1.
fn greatest_distance(corners: [Point], plane: Plane) -> F64 {
  claim every corner in corners { not (plane.height(corner).abs() > result) }

  var greatest = 0.0
  for corner in corners { greatest = max(greatest, plane.height(corner).abs()) }

  greatest
}
