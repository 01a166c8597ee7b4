// What the benchmark shares with the scripts in test/: a few shapes, a timer and a check of areas.

import math { tau }
import shadows { Panel, Point, point }

pub fn rectangle(label: Str, corner: Point, u: Point, v: Point) -> Panel {
  Panel { label, corners: [corner, corner + u, corner + u + v, corner + v] }
}

pub fn ground(side: F64) -> Panel {
  rectangle("ground", point(0, 0, 0), point(side, 0, 0), point(0, side, 0))
}

// Returns a level circle over the middle of a ground whose side is 100.
pub fn ring(count: Size, radius: F64, z: F64) -> List<Point> {
  List.filled_by(count, at => {
    angle = tau * F64(at) / F64(count)
    point(50.0 + radius * angle.cos(), 50.0 + radius * angle.sin(), z)
  })
}

// Returns a call's answer, and the time that it took.
pub fn timed<T: Owned, E>(call: fn() -> T fails E) -> (T, Duration) {
  start = Clock.monotonic()
  answer = call()
  (answer, Clock.monotonic() - start)
}

pub type Fault = too_slow(Text, Duration) | wrong_answer(Text)

pub fn check_area(name: Str, area: F64, expected: F64, allowance: F64) {
  if not area.is_near(expected, allowance) {
    fail Fault.wrong_answer("{name} has {area}, and not {expected}")
  }
}
