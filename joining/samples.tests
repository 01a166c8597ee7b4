// Loops on a level plane, for the tests in this folder.

import ../polygon { Point }
import ./spot { Flat, Spot }

pub fn through(corners: [(F64, F64)]) -> List<Spot> {
  corners.map(((x, y)) => Spot { flat: Flat { x, y }, place: Point { x, y, z: 0 } })
}

// Returns a loop that runs counterclockwise.
pub fn rectangle(x: (F64, F64), y: (F64, F64)) -> List<Spot> {
  through([(x.0, y.0), (x.1, y.0), (x.1, y.1), (x.0, y.1)])
}
