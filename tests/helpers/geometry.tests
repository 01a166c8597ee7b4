// Plain geometry for the tests and their models. It shares no code with the package.

import shadows { Light, Panel, Point }

// Returns a mean of the corners, with a weight for each.
pub fn blend(corners: [Point], weight: fn() -> F64) -> Point {
  var sum = Point.zero(), total = 0.0
  for corner in corners {
    share = weight()
    sum += corner * share
    total += share
  }

  sum / total
}

// Returns the direction of a panel's front, with a length of 1. The panel may be warped.
pub fn front_of(panel: Panel) -> Point {
  spokes = panel.corners.map(corner => corner - panel.corners[0])
  var sum = Point.zero()
  for at in 2..spokes.size { sum += spokes[at - 1].cross(spokes[at]) }
  sum / sum.length()
}

pub fn height_above(panel: Panel, place: Point) -> F64 {
  front_of(panel).dot(place - blend(panel.corners, () => 1.0))
}

// Returns how far a place is inside a convex outline. That's negative if it's outside.
pub fn depth_inside(corners: [Point], normal: Point, place: Point) -> F64 {
  var depth = F64.infinity()
  for at, corner in corners {
    inward = normal.cross(corners[(at + 1) % corners.size] - corner)
    depth = min(depth, inward.dot(place - corner) / inward.length())
  }

  depth
}

pub fn distance_to_segment(place: Point, from: Point, to: Point) -> F64 {
  if from == to { return (place - from).length() }
  share = (place - from).dot(to - from) / (to - from).length_squared()
  (place - from.mix(to, share.clamp(0.0, 1.0))).length()
}

// Returns a vector that points from a place to the light.
pub fn toward(light: Light, place: Point) -> Point {
  match light {
    :toward_sun(direction) => direction
    :lamp_at(position) => position - place
  }
}

// Returns where the line through a place and the light meets the plane through `anchor`.
pub fn projected(place: Point, light: Light, anchor: Point, normal: Point) -> Point {
  ray = toward(light, place)
  place - ray * normal.dot(place - anchor) / normal.dot(ray)
}

pub fn to_millimeter(place: Point) -> Point { place.map(x => x.round_to(3)) }

// The README suggests this for meters that were rounded to millimeters.
pub const advised_tolerance = 0.003
