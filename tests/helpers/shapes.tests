// Panels and lights that several tests use.

import math { tau }
import shadows { Light, Panel, Point, point }

// Returns a level panel at the height z.
pub fn level(label: Str, z: F64, corners: [(F64, F64)]) -> Panel {
  Panel { label, corners: corners.map(((x, y)) => point(x, y, z)) }
}

// Returns a level rectangle that faces up.
pub fn tile(label: Str, x: (F64, F64), y: (F64, F64), z: F64) -> Panel {
  level(label, z, [(x.0, y.0), (x.1, y.0), (x.1, y.1), (x.0, y.1)])
}

pub fn turned_over(panel: Panel) -> Panel { Panel { ..panel, corners: panel.corners.reversed() } }

pub fn floor() -> Panel { tile("floor", (0, 10), (0, 10), 0) }

pub fn sun(x: F64, y: F64, z: F64) -> Light { :toward_sun(point(x, y, z)) }

pub fn lamp(x: F64, y: F64, z: F64) -> Light { :lamp_at(point(x, y, z)) }

// Returns an upright rectangle at x, which faces toward larger x.
pub fn wall(label: Str, x: F64, y: (F64, F64), z: (F64, F64)) -> Panel {
  Panel {
    label,
    corners: [point(x, y.0, z.0), point(x, y.1, z.0), point(x, y.1, z.1), point(x, y.0, z.1)],
  }
}

// Returns the corners of an oval around the origin, whose half axes are u and v. The first corner
// is `start` of a lap from u.
pub fn oval(u: Point, v: Point, count: Int, start: F64 = 0.0) -> List<Point> {
  List.filled_by(count, at => {
    angle = tau * (start + F64(at) / F64(count))
    u * angle.cos() + v * angle.sin()
  })
}
