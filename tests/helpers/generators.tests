// Random directions, and random panels and lights on a small grid.

import random { Rng }
import shadows { Light, Panel, Point, point }

pub fn grid_point(edit rng: Rng, reach: Int) -> Point {
  [x, y, z] = List.filled_by(3, _ => F64(rng.between(-reach, reach))) else panic("three numbers")
  point(x, y, z)
}

// Returns three directions of length 1 that are at right angles, like x, y and z.
pub fn random_axes(edit rng: Rng) -> [Point; 3] {
  x = point(rng.normal(), rng.normal(), rng.normal()).normalize_or_zero()
  y = x.cross(point(rng.normal(), rng.normal(), rng.normal())).normalize_or_zero()
  [x, y, x.cross(y)]
}

// Returns a step of up to `reach` along each axis.
pub fn jitter(edit rng: Rng, reach: F64) -> Point {
  point(rng.float() - 0.5, rng.float() - 0.5, rng.float() - 0.5) * 2.0 * reach
}

pub fn random_panel(edit rng: Rng, label: Str) -> Panel {
  steps: List<(F64, F64)> = match rng.below(3) {
    0 => [(0, 0), (2, 0), (0, 2)]
    1 => [(-1, -1), (1, -1), (1, 1), (-1, 1)]
    else => [(1, 0), (1, 1), (0, 1), (-1, 0), (-1, -1), (0, -1)]
  }

  reach = rng.between(1, 2)
  loop {
    (origin, u, v) =
      (grid_point(edit rng, 2), grid_point(edit rng, reach), grid_point(edit rng, reach))
    if u.cross(v) == Point.zero() { continue }
    return Panel { label, corners: steps.map(((i, j)) => origin + u * i + v * j) }
  }
}

pub fn random_light(edit rng: Rng) -> Light {
  place = grid_point(edit rng, 3)
  if place == Point.zero() or rng.chance(0.5) { :lamp_at(place) } else { :toward_sun(place) }
}
