// Panels that are only a few tolerances wide, in a low light.

import random { Rng }
import shadows { Light, Panel, Point, Scene }

import ./helpers/generators { random_axes }
import ./helpers/geometry { blend, front_of, to_millimeter }
import ./helpers/shapes { oval, sun, tile, wall }

fn sensor() -> Panel { tile("sensor", (0, 0.01), (0, 0.01), 0) }

test "a small sensor faces a sun that's more than one degree up" {
  shading = Scene.new([sensor()], 0.003).shade(sun(each(5.0, 50.0), 0, 1))[0]
  expect shading.lit_area() == 0.0001
}

test "a small sensor faces away from a sun that's lower" {
  shading = Scene.new([sensor()], 0.003).shade(each(sun(100, 0, 1), sun(5, 0, -1)))[0]
  expect shading.pieces.map(piece => piece.exposure) == [:facing_away]
}

test "a fence shades half of a small sensor in a low sun" {
  scene = Scene.new([sensor(), wall("fence", 1, (-1, 0.005), (0, 1))], 0.003)
  pieces = scene.shade_panel("sensor", sun(5, 0, 1)).pieces
  expect pieces.map(piece => (piece.exposure, piece.area.round_to(12)))
    == [(:lit, 0.00005), (:shaded_by("fence"), 0.00005)]
}

// Returns a panel at the origin that's from 1 to 10 cm across, and was warped by rounding.
fn random_sensor(edit rng: Rng) -> Panel {
  (axes, count) = (random_axes(edit rng), rng.between(3, 6))
  radius = 0.005 + 0.045 * rng.float().powi(4)
  corners = oval(axes[0], axes[1], count).map(corner => to_millimeter(corner * radius))

  Panel { label: "sensor", corners }
}

// Returns a direction of length 1 that's some degrees above a panel's plane.
fn random_way(edit rng: Rng, panel: Panel, degrees: F64) -> Point {
  level = front_of(panel).cross(random_axes(edit rng)[0]).normalize_or_zero()
  level * degrees.to_radians().cos() + front_of(panel) * degrees.to_radians().sin()
}

test "a small panel faces a light just if it's over one degree up, and clear of its plane" (
  seed: u64,
) {
  var rng = random.new(seed)
  panel = random_sensor(edit rng)
  (degrees, distance) = (1.0 + 10.0 * rng.normal().clamp(-2.0, 2.0).powi(3), 0.1 + rng.float())
  if degrees.is_near(1.0, 1e-9) { return }

  (way, is_sun) = (random_way(edit rng, panel, degrees) * distance, rng.chance(0.5))
  light: Light = if is_sun {
    :toward_sun(way)
  } else {
    :lamp_at(blend(panel.corners, () => 1.0) + way)
  }

  is_lit = degrees > 1.0 and (is_sun or front_of(panel).dot(way) > 0.003)
  [piece] = Scene.new([panel], 0.003).shade(light)[0].pieces else panic("nothing divides it")
  expect piece.exposure == if is_lit { :lit } else { :facing_away }
}

test "a warped sensor behind a wall gets none of a low sun" {
  var warped = sensor()
  for at in [0, 2] { warped.corners[at].z = 0.001 }
  seam = each(0.0002, 0.0005, 0.0009) + 1.0 / 50.0
  walls = [wall("lower", 1, (-1, 1), (-1, seam)), wall("upper", 1, (-1, 1), (seam, 1))]
  scene = Scene.new([warped, walls[0], walls[1]], 0.003)
  expect scene.shade_panel("sensor", sun(50, 0, 1)).lit_area() == 0.0
}

fn light_behind_wall(edit rng: Rng) -> F64 {
  panel = random_sensor(edit rng)
  degrees = 1.0 + 20.0 * rng.float().powi(3)
  way = random_way(edit rng, panel, degrees)

  // The wall's four parts often meet right in front of the sensor.
  u = way.cross(random_axes(edit rng)[0]).normalize_or_zero()
  rim = [u, way.cross(u), -u, u.cross(way)].map(spoke => way + spoke)
  hub = way + random_axes(edit rng)[0] * 0.2 * rng.float().powi(4)
  parts =
    List.filled_by(4, at => Panel { label: "{at}", corners: [hub, rim[at], rim[(at + 1) % 4]] })
  light: Light = if rng.chance(0.5) { :toward_sun(way) } else { :lamp_at(way * 2) }
  Scene.new([panel] + parts, 0.003).shade_panel("sensor", light).lit_area()
}

test "no low light gets through a wall to a rounded sensor" (seed: u64) {
  var rng = random.new(seed)
  for _ in 0..20 { expect light_behind_wall(edit rng) == 0.0 }
}
