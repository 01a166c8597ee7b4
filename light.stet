// Lights, and whether they see a face's front, its back or its edge.

import ./face { Face }
import ./polygon { Plane, Point }
import ./problem { is_in_range, largest_number }
import ./rules { faces_away, faces_the_light, is_valid_light }
import ./terms/blocking { is_in_front }

pub type Light = toward_sun(Point) | lamp_at(Point)

internal fn Light.is_usable(self) -> Bool {
  claim result == is_valid_light(self)

  match self {
    :toward_sun(way) => is_in_range(way) and way.max_abs_component() >= 1.0 / largest_number
    :lamp_at(lamp) => is_in_range(lamp)
  }
}

// Returns a vector that points from a place to the light.
internal fn Light.seen_from(self, place: Point) -> Point {
  match self {
    :toward_sun(way) => way
    :lamp_at(lamp) => lamp - place
  }
}

// Returns where the line through a place and the light meets a plane.
internal fn Light.slide(self, place: Point, plane: Plane) -> Point {
  ray = @seen_from(place)
  place - ray * (plane.height(place) / plane.normal.dot(ray))
}

// Returns how far the light is above a face's plane. The sun counts as being at the end of its
// direction, from any place.
fn Light.height_over(self, face: Face) -> F64 {
  face.plane.normal.dot(@seen_from(face.plane.anchor))
}

// Returns how far it is from the face's middle. The height over this is the sine of its angle.
fn Light.distance_to(self, face: Face) -> F64 { @seen_from(face.middle).length() }

// Whether the light is a lamp that's within the tolerance of a face's plane.
internal fn Light.is_level_with(self, face: Face, tolerance: F64) -> Bool {
  self is :lamp_at(lamp) and face.plane.height(lamp).abs() <= tolerance
}

// Whether the light is in front of a face's plane, by however little.
internal fn Light.is_before(self, face: Face) -> Bool {
  claim result == is_in_front(self, face)

  @height_over(face) > 0.0
}

pub type Aspect = front | back | edge_on

// Says whether the light sees a face's front or its back. It sees neither if moving the face's
// corners by the tolerance could put it in the face's plane.
internal fn Light.aspect_of(self, face: Face, tolerance: F64) -> Aspect {
  claim if result is not :edge_on { (result is :front) == is_in_front(self, face) }

  height = @height_over(face)
  by_tilting = tolerance * @distance_to(face) / face.bounds.diagonal()
  if height.abs() <= by_tilting or @is_level_with(face, tolerance) { return :edge_on }
  if height > 0.0 { :front } else { :back }
}

const sine_of_one_degree = 0.01745240643728351

// Whether the light can reach a face's front. The tolerance could tilt a small face a long way, so
// that only counts against a light that's up to one degree above its plane.
internal fn Light.shines_on(self, face: Face, tolerance: F64) -> Bool {
  claim if result { is_in_front(self, face) and not faces_away(face, self) }
  claim if faces_the_light(face, self, tolerance) { result }

  height = @height_over(face)
  if not (height > 0.0) or @is_level_with(face, tolerance) { return false }
  height > sine_of_one_degree * @distance_to(face) or @aspect_of(face, tolerance) is :front
}

// A warp can tilt the triangle at a corner by twice the warp over that triangle's width. So 16
// warps over the face's width allows for any triangle that's an eighth as wide as the face. The
// eighth is only a choice of what counts as a sliver. A larger number would look for folds in
// higher lights.
const tilt_in_warps = 16.0

// Whether the light is so low over a warped face that part of the outline is turned from it. One
// edge of a shadow can then cross that outline four times. In a higher light, only a sliver at a
// very blunt corner can be turned away, which doesn't count.
internal fn Light.sees_fold_in(self, face: Face) -> Bool {
  if not face.is_warped() { return false }
  if @height_over(face) * face.width > tilt_in_warps * face.warp * @distance_to(face) {
    return false
  }

  for at, corner in face.outline.corners {
    (before, after) = (face.outline.corner(at - 1), face.outline.corner(at + 1))
    if (corner - before).cross(after - corner).dot(@seen_from(corner)) < 0.0 { return true }
  }

  false
}
