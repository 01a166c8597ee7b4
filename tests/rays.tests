// A plain model of the spec, which follows one ray from a place to the light. It shares no code
// with the package, and is only meant for panels whose corners are small whole numbers.

import shadows { Exposure, Light, Panel, Point }

pub fn normal_of(panel: Panel) -> Point {
  [a, b, c, ..] = panel.corners else panic("a panel has three corners")
  (b - a).cross(c - a)
}

// Returns how far a place is inside a convex outline. That's negative if it's outside.
pub fn depth_inside(corners: [Point], normal: Point, place: Point) -> F64 {
  var depth = F64.infinity()
  for at, corner in corners {
    inward = normal.cross(corners[(at + 1) % corners.size] - corner)
    depth = min(depth, inward.dot(place - corner) / inward.length())
  }

  depth
}

pub fn distance_to_segment(place: Point, from: Point, to: Point) -> F64 {
  if from == to { return (place - from).length() }
  share = (place - from).dot(to - from) / (to - from).length_squared()
  (place - from.mix(to, share.clamp(0.0, 1.0))).length()
}

// Returns the exposure of a place on a panel, or none if it's within the margin of a shadow's edge.
pub fn exposure_at(
  place: Point,
  receiver: Panel,
  panels: [Panel],
  light: Light,
  margin: F64,
) -> Exposure? {
  (ray, reach) = match light {
    :toward_sun(direction) => (direction, F64.infinity())
    :lamp_at(position) => (position - place, 1.0)
  }

  front = normal_of(receiver)
  if front.dot(ray) <= margin { return :facing_away }

  for panel in panels {
    normal = normal_of(panel)
    is_in_front = panel.corners.any(corner => front.dot(corner - receiver.corners[0]) > 0.0)
    is_edge_on = match light {
      :toward_sun(direction) => normal.dot(direction) == 0.0
      :lamp_at(position) => normal.dot(position - panel.corners[0]) == 0.0
    }

    if not is_in_front or is_edge_on or normal.dot(ray) == 0.0 { continue }

    along = normal.dot(panel.corners[0] - place) / normal.dot(ray)
    depth = min(depth_inside(panel.corners, normal, place + ray * along), min(along, reach - along))
    if depth > margin { return :shaded_by(panel.label) }
    if depth > -margin { return none }
  }

  :lit
}
