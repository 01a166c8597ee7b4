// However near a lamp is to a panel, it doesn't shine through.

import random { Rng }
import shadows { Light, Panel, Point, point }

import ./helpers/generators { random_axes }
import ./helpers/geometry { blend }
import ./helpers/grounds { check_roof_shades, on_floor, on_unit_floor, roof_over }
import ./helpers/poses { on_the_map }
import ./helpers/shapes { lamp, oval, tile, turned_over, wall }
import ./models/mounts { placed }

test "a lamp that's just behind a warped roof doesn't shine through it" {
  corners: List<Point> = [
    point(-5.702149, -0.943655, 3.121672),
    point(3.746894, -4.217122, 3.121672),
    point(4.76607, 1.779651, 7.121672),
    point(-1.84826, 4.071077, 7.121672),
  ]

  // With the larger tolerance, the lamp is on the roof, and is moved to its front.
  light = lamp(-0.899594, 1.918751, 5.972872)
  check_roof_shades(roof_over(Point.zero(), corners), light, 4212.54, 2)
  check_roof_shades(roof_over(Point.zero(), corners, 0.000003), light, 5787.45, 2)
}

test "a lamp that's just behind a warped roof at map coordinates doesn't shine through it" {
  corners: List<Point> = [
    point(500001.121809, 5000005.780524, 3.713763),
    point(499994.650121, 4999998.157057, 3.713763),
    point(499999.871369, 4999995.036391, 7.713763),
    point(500004.401552, 5000000.372817, 7.713763),
  ]

  light = lamp(499998.792016, 5000001.047905, 4.571558)
  check_roof_shades(roof_over(on_the_map, corners), light, 3898.11, 2)
}

test "a lamp that's a hair from a wall lights only its own side" {
  shading = on_floor([wall("wall", 4, (4, 6), (0, 2))], lamp(4.0000001, 5, 1))
  expect shading.shaded_area().is_near(40.0, 1e-5)
}

test "a lamp that's nearly level with a wall, but isn't on it, doesn't shine through it" {
  // The wall runs from 0.1 to 1 away from the lamp, and the floor from 1 to 2.
  screen = wall("screen", 0.5, (-0.9, 0), (0, 2))
  height = each(1.0, 3.0)  // The lamp is on the lower ceiling.
  ceiling = turned_over(tile("ceiling", (0, 1), (-2, -0.95), height))
  shading = on_unit_floor([screen, ceiling], lamp(each(0.498, 0.502), -1, 1))
  expect shading.shaded_area().is_near(1.5 * (0.002 / 0.1 - 0.002 / 1.0), 1e-12)
}

test "a lamp that's just beside a flat wall, and nearly in its plane, doesn't shine through it" {
  // The default tolerance is 1.4e-7. The shadow runs from the wall to a line with a slope of 1
  // in 2.
  corners = [point(0, 0, 0), point(9, 0, 0), point(9, 0, 9), point(0, 0, 9)]
  check_roof_shades(roof_over(Point.zero(), corners), lamp(-2e-7, -1e-7, 5), 50.0 * 25.0 / 2.0, 3)
}

test "a lamp that's a last digit from a roof's plane keeps the shadows of all its triangles" {
  corners: List<Point> = [
    point(499999.25756839116, 4999999.345911886, 7.476874540575923),
    point(499999.8437099493, 4999999.263508047, 7.6103873425551605),
    point(500000.8987216582, 5000001.390580068, 2.912738114731059),
    point(499999.2575683925, 4999999.345911885, 7.476874542713781),
    point(499999.2575683925, 4999999.345911885, 7.476874542713777),
    point(499999.2575683925, 4999999.345911885, 7.476874542712588),
    point(499999.2575683925, 4999999.345911884, 7.47687454271378),
  ]

  // The area was worked out in exact fractions.
  light = lamp(499999.4726731896, 4999999.61391138, 6.878642773449213)
  check_roof_shades(roof_over(on_the_map, corners), light, 0.1488, 4)
}

// Whether a ray from the origin meets the fan of triangles from the first corner.
fn meets_fan(way: Point, corners: [Point]) -> Bool {
  for at in 2..corners.size {
    (a, b, c) = (corners[0], corners[at - 1], corners[at])

    // Measured from any edge but its shortest, a sliver's volume would be mostly rounding.
    (from, to, tip) = [(a, b, c), (b, c, a), (c, a, b)].min_by(turn => (turn.1 - turn.0).length())
      else panic("there are three")
    volume = from.cross(to - from).dot(tip)
    if [a.cross(b), b.cross(c), c.cross(a)].all(side => side.dot(way) * volume > 0.0) {
      return true
    }
  }

  false
}

// Returns a roof's corners around the origin, and a place that's a few tolerances from its plane.
// That's over the roof, one of its diagonals or its middle, or is near an edge or a corner.
fn roof_and_spot(edit rng: Rng, tolerance: F64) -> (List<Point>, Point) {
  [u, v, front] = random_axes(edit rng)
  (count, start) = (rng.between(3, 6), rng.float())
  warp = rng.choice([0.0, 0.01, 0.7, 0.7]) else panic("there are choices")
  corners = oval(u * 4, v * 3, count, start)
    .map(corner => corner + front * tolerance * warp * F64(rng.between(-1, 1)))

  beside = random_axes(edit rng)[0].cross(front) * tolerance * 4.0 * rng.float()
  spots = [
    blend(corners, () => rng.float()),
    corners[0].mix(corners[2], rng.float()),
    Point.zero(),
    corners[1].mix(corners[2], rng.float()) + beside,
    corners[1] + beside,
  ]

  spot = rng.choice(spots) else panic("there are choices")
  (corners, spot + front * tolerance * 5.0 * (rng.float() - 0.5))
}

fn check_lamp_near_roof(seed: u64) {
  var rng = random.new(seed)
  middle = if rng.chance(0.5) { Point.zero() } else { on_the_map }
  given: F64? = if rng.chance(0.7) { none } else { 0.003 }
  precision = max(1e-9 * 100.0 * 2.0.sqrt(), 1e-13 * middle.y)
  tolerance = given else precision
  (outline, spot) = roof_and_spot(edit rng, tolerance)
  (origin, light) = (middle + point(0, 0, 5), middle + point(0, 0, 5) + spot)

  // A corner that nearly repeats puts a sliver in the fan, which a near lamp sees as wide.
  var corners = List<Point>()
  for corner in outline {
    corners.push(origin + corner)
    if rng.chance(0.2) {
      corners.push(origin + corner + random_axes(edit rng)[0] * tolerance / 3)
    }
  }

  // The model can't say whether a lamp that's at just the tolerance is on the roof.
  roof = [Panel { label: "roof", corners: outline }]
  is_moved = placed(:lamp_at(spot), roof, 1.05 * tolerance) != Light.lamp_at(spot)
  if is_moved and placed(:lamp_at(spot), roof, 0.95 * tolerance) == Light.lamp_at(spot) { return }
  some(:lamp_at(moved)) = placed(:lamp_at(spot), roof, tolerance) else panic("it's clear")

  // A lamp that was moved is rounded again, so there the rays around a place have to be hidden too.
  seen = corners.map(corner => corner - light - (moved - spot))
  blur = if is_moved { 0.01 } else { 1e-6 }
  for piece in roof_over(middle, corners, given).shade_panel("ground", :lamp_at(light)).pieces {
    // Shade that's thinner than the default tolerance may be dropped.
    is_hairline =
      piece.corners.any(corner => piece.area < precision * (corner - piece.corners[0]).length())

    if piece.exposure is not :lit or is_hairline { continue }
    for _ in 0..10 {
      way = blend(piece.corners.map(corner => corner - light), () => rng.float().powi(3))
      steps = [Point.zero()] + random_axes(edit rng).flat_map(axis => [axis, -axis])
      expect steps.any(step => not meets_fan(way + step * way.length() * blur, seen))
    }
  }
}

test "no lit place is hidden from a lamp that's within a few tolerances of a roof" (seed: u64) {
  check_lamp_near_roof(seed)
}

test "rounding may leave a lit speck between the shadows of a fan's triangles" {
  check_lamp_near_roof(9102827904117168873)
}

test "a lamp may be nearly in the plane of a sliver in the fan" {
  check_lamp_near_roof(2383016708944416)
}

test "a corner that nearly repeats may leave a narrow notch of light in the fan's shadow" {
  check_lamp_near_roof(13053611494503957619)
}

test "a lamp by a flat roof's corner, and a few last digits from its plane, casts a shadow" {
  check_lamp_near_roof(8602756207016427067)
}
