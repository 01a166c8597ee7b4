// A plain model of the spec, which follows one ray from a place to the light. It shares no code
// with the package.
//
// It takes any flat panels whose first three corners aren't in a line. But it has no tolerance, so
// it only finds that panels are coplanar, or edge-on to the light, if the arithmetic is exact. For
// scenes with such ties, give it small whole numbers.

import shadows { Exposure, Light, Panel, Point }

import ../helpers/geometry { depth_inside, toward }

pub fn normal_of(panel: Panel) -> Point {
  [a, b, c, ..] = panel.corners else panic("a panel has three corners")
  (b - a).cross(c - a)
}

// Returns the exposure of a place on a panel, or none if it's within the margin of a shadow's edge.
pub fn exposure_at(
  place: Point,
  receiver: Panel,
  panels: [Panel],
  light: Light,
  margin: F64,
) -> Exposure? {
  // The ray ends at a lamp.
  (ray, reach) = (toward(light, place), if light is :lamp_at(_) { 1.0 } else { F64.infinity() })
  front = normal_of(receiver)
  if front.dot(ray) <= margin { return :facing_away }

  for panel in panels {
    normal = normal_of(panel)
    is_in_front = panel.corners.any(corner => front.dot(corner - receiver.corners[0]) > 0.0)
    is_edge_on = normal.dot(toward(light, panel.corners[0])) == 0.0
    if not is_in_front or is_edge_on or normal.dot(ray) == 0.0 { continue }

    along = normal.dot(panel.corners[0] - place) / normal.dot(ray)
    depth = min(depth_inside(panel.corners, normal, place + ray * along), min(along, reach - along))
    if depth > margin { return :shaded_by(panel.label) }
    if depth > -margin { return none }
  }

  :lit
}
