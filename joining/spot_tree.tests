import random { Rng }

import ../polygon { Point }

fn random_flat(edit rng: Rng) -> Flat { Flat { x: F64(rng.below(20)), y: F64(rng.below(20)) } }

test "the tree finds what trying every spot does" (seed: u64, count: u8) {
  var rng = random.new(seed)
  spots = List.filled_by(count, _ => Spot { flat: random_flat(edit rng), place: Point.zero() })
  (from, reach) = (random_flat(edit rng), 0.01 + 3.0 * rng.float())
  to = if rng.chance(0.3) { from } else { random_flat(edit rng) }

  var expected = List<Size>(), found = List<Size>()
  for at, spot in spots {
    outside_box = spot.flat - spot.flat.max(from.min(to)).min(from.max(to))
    is_near_line = (to - from).cross(spot.flat - from).abs() <= reach * (to - from).length()
    if is_near_line and outside_box.max_abs_component() <= reach { expected.push(at) }
  }

  SpotTree.new(spots).find_near(from, to, reach, edit found)
  expect found.sorted() == expected
}
