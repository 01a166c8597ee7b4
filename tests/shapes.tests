// Panels that several tests use.

import shadows { Panel, point }

// Returns a level panel at the height z.
pub fn level(label: Str, z: F64, corners: [(F64, F64)]) -> Panel {
  Panel { label, corners: corners.map(((x, y)) => point(x, y, z)) }
}

// Returns a level rectangle that faces up.
pub fn tile(label: Str, x: (F64, F64), y: (F64, F64), z: F64) -> Panel {
  level(label, z, [(x.0, y.0), (x.1, y.0), (x.1, y.1), (x.0, y.1)])
}
