// A plain model of the rule for a lamp that's on a panel. It shares no code with the package.

import shadows { Light, Panel, Point }

import ../helpers/geometry { depth_inside, front_of, height_above }

fn is_on(lamp: Point, panel: Panel, tolerance: F64) -> Bool {
  var low = panel.corners[0], high = panel.corners[0]
  for corner in panel.corners { (low, high) = (low.min(corner), high.max(corner)) }
  height_above(panel, lamp).abs() <= tolerance
    and depth_inside(panel.corners, front_of(panel), lamp) >= -tolerance
    and (lamp - lamp.max(low).min(high)).max_abs_component() < 2.0 * tolerance
}

// Returns the light that the answers are for, or none if it's refused. A lamp has to end up more
// than `clearance` tolerances from the panels.
pub fn placed(light: Light, panels: [Panel], tolerance: F64, clearance: F64 = 1.0) -> Light? {
  :lamp_at(lamp) = light else return light
  mounts = panels.filter(panel => is_on(lamp, panel, tolerance))
  first = mounts.first() else return light
  moved = lamp + front_of(first) * (2.0 * tolerance - height_above(first, lamp))
  if mounts.any(mount => height_above(mount, moved) <= clearance * tolerance) { return none }
  if panels.any(panel => is_on(moved, panel, clearance * tolerance)) { return none }
  :lamp_at(moved)
}
