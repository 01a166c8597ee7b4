// Turns, scales and moves a scene, so that rounding spoils its coincidences slightly.

import shadows { Light, Panel, Point, point }

// Two places in a national map grid, where a coordinate's last bit is about a nanometer. The first
// is for corners that are written out by hand, and ground at z = 0. The second isn't round, so that
// nothing near it comes out exact by luck.
pub const on_the_map = point(500_000, 5_000_000, 0)
pub const surveyed_place = point(512_345.678, 5_432_109.876, 321.0)

// Takes a test's own coordinates to those that the package is given. By default they're the same.
pub data Pose {
  axes: [Point; 3] = [point(1, 0, 0), point(0, 1, 0), point(0, 0, 1)],
  scale: F64 = 1.0,
  origin: Point = Point.zero(),
}

fn Pose.turn(self, way: Point) -> Point { @axes[0] * way.x + @axes[1] * way.y + @axes[2] * way.z }

pub fn Pose.place(self, place: Point) -> Point { @origin + @turn(place) * @scale }

pub fn Pose.place_panels(self, panels: [Panel]) -> List<Panel> {
  moved(panels, corner => @place(corner))
}

pub fn Pose.place_light(self, light: Light) -> Light {
  match light {
    :toward_sun(direction) => :toward_sun(@turn(direction))
    :lamp_at(position) => :lamp_at(@place(position))
  }
}

pub fn Pose.undo(self, placed: Point) -> Point {
  offset = (placed - @origin) / @scale
  point(offset.dot(@axes[0]), offset.dot(@axes[1]), offset.dot(@axes[2]))
}

// Returns the panels with each corner moved.
pub fn moved(panels: [Panel], move: fn(Point) -> Point) -> List<Panel> {
  panels.map(panel => Panel { ..panel, corners: panel.corners.map(corner => move(corner)) })
}
