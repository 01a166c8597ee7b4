// However close a panel's corners are to one another, no shadow is lost.

import random { Rng }
import shadows { Light, Panel, Point, Scene, point }

import ./helpers/generators { random_axes }
import ./helpers/geometry { projected, toward }
import ./helpers/grounds { check_roof_shades, ground_around, roof_over }
import ./helpers/poses { Pose, on_the_map }
import ./helpers/shapes { floor, oval, sun, tile }

test "a last corner that nearly repeats the first doesn't erase a shadow" {
  corners: List<Point> = [
    point(500000, 5000000, 3),
    point(500000.72, 5000000.35, 2.4),
    point(499999.9, 5000000.03, 2.33),
    point(499999.99999999953, 4999999.999999999, 3),
  ]

  check_roof_shades(roof_over(on_the_map, corners, each(none, 0.003)), sun(1, 1, 1), 0.19125, 5)
}

test "a last corner that's one float from the first doesn't cut off part of a shadow" {
  corners: List<Point> = [
    point(500000, 5000000, 3),
    point(499999.44, 5000000.14, 2.18),
    point(499999.91, 5000000.63, 2.16),
    point(500000, 5000000.000000001, 3),
  ]

  check_roof_shades(roof_over(on_the_map, corners, each(none, 0.003)), sun(1, 2, 2), 0.26865, 5)
}

test "a short edge on a finely rounded roof doesn't cut off part of its shadow" {
  corners: List<Point> = [
    point(500000, 5000000, 3),
    point(499990.225814, 4999997.886877, 3),
    point(499991.071063, 4999993.977203, 6),
    point(500000.845239, 4999996.090323, 6),
    point(500000.845249, 4999996.090326, 6),
  ]

  scene = roof_over(on_the_map, corners, each(none, 0.000003, 0.003))
  check_roof_shades(scene, sun(0, -2, 1), 18.6451, 4)
}

test "a short edge on a finely rounded roof doesn't lose a shadow that falls on it" {
  roof: List<Point> = [
    point(500000.845249, 4999996.090326, 6),
    point(500000.845239, 4999996.090323, 6),
    point(499991.071063, 4999993.977203, 6),
    point(499990.225814, 4999997.886877, 3),
    point(500000, 5000000, 3),
  ]

  // The sun is on the roof's underside, and a kite hides the top corner that's far from that edge.
  way = point(0, -2, 1)
  kite = [roof[2], roof[2].mix(roof[3], 0.1), roof[2].mix(roof[1], 0.1)].map(c => c + way)
  scene =
    Scene.new([Panel { label: "roof", corners: roof }, Panel { label: "kite", corners: kite }])
  expect scene.shade_panel("roof", :toward_sun(way)).shaded_area().round_to(4) == 0.25
}

test "a short edge that's warped within the tolerance doesn't cut the shadow" {
  var roof = tile("roof", (4, 6), (4, 6), 1)
  roof.corners.insert(1, point(4.0011, 3.9999999, 1.0009))
  scene = Scene.new([floor(), roof], 0.001)
  expect scene.shade(sun(0, each(-1.0, 1.0), 1))[0].shaded_area().is_near(4.0, 0.01)
}

// A roof over the origin or the map, and a light above it. Both are measured from the middle of the
// ground, so that the model doesn't suffer the rounding that it's looking for.
data Site { middle: Point, corners: List<Point>, light: Light, tolerance: F64? }

fn Site.random(edit rng: Rng) -> Site {
  [u, v, _] = random_axes(edit rng)
  (count, size, start) = (rng.between(3, 6), 0.3 + 4.0 * rng.float(), rng.float())
  corners = oval(u, v / 2, count, start).map(corner => point(0, 0, 5) + corner * size)

  way = point(F64(rng.between(-2, 2)), F64(rng.between(-2, 2)), 1)
  Site {
    middle: if rng.chance(0.3) { Point.zero() } else { on_the_map },
    corners,
    light: if rng.chance(0.5) { :toward_sun(way) } else { :lamp_at(way * point(9, 9, 30)) },
    tolerance: if rng.chance(0.5) { none } else { 0.003 },
  }
}

// Returns the area inside the shadows of the roof's corners.
fn Site.true_area(self) -> F64 {
  places = @corners.map(corner => projected(corner, @light, Point.zero(), point(0, 0, 1)))
  var doubled = 0.0
  for at, place in places { doubled += place.cross(places[(at + 1) % places.size]).z }
  doubled.abs() / 2.0
}

// Returns the area that's shaded on one of the panels, or on the ground under them.
fn Site.shaded_area(self, label: Str, panels: List<Panel>) -> F64 {
  pose = Pose { origin: @middle }
  scene = Scene.new(pose.place_panels([ground_around(Point.zero())] + panels), @tolerance)
  scene.shade_panel(label, pose.place_light(@light)).shaded_area()
}

// The package gets other corners for the same roof, which stray from it by no more than `stray`.
// The roof has to cast its whole shadow, and to receive that of a kite over any of its tips.
fn Site.check(self, given: [Point], stray: F64) {
  roof = Panel { label: "roof", corners: copy given }
  (allowance, seam) = (200.0 * (stray + 1e-7), @tolerance else 0.0)

  // A shadow may take in a strip as wide as the tolerance, along a border of up to 70.
  gained = @shaded_area("ground", [roof]) - @true_area()
  expect -allowance <= gained <= allowance + 70.0 * seam

  // The kites are as small as the tolerance allows, so that a thin wedge can lose one.
  share = if @tolerance == 0.003 { 0.5 } else { 0.001 }
  front = (@corners[1] - @corners[0]).cross(@corners[2] - @corners[0]).normalize_or_zero()
  for at, tip in @corners {
    if front.dot(toward(@light, tip).normalize_or_zero()) < 0.3 { continue }
    (before, after) =
      (@corners[(at - 1).floor_mod(@corners.size)], @corners[(at + 1) % @corners.size])
    patch = [tip, tip.mix(after, share), tip.mix(before, share)]
    area = (patch[1] - tip).cross(patch[2] - tip).length() / 2.0
    kite = Panel {
      label: "kite",
      corners: patch.map(corner => corner + toward(@light, corner) / 10),
    }

    // The roof's own outline may leave out a tip that's within the tolerance of the corner before.
    expect @shaded_area("roof", [roof, kite]).is_near(area, share * (allowance + 10.0 * seam))
  }
}

test "corners that nearly repeat, in any direction, leave a shadow as it was" (seed: u64) {
  var rng = random.new(seed)
  for _ in 0..20 {
    site = Site.random(edit rng)
    stray = (site.tolerance else 1e-7) / 3.0 * F64(0.1).pow(8.0 * rng.float().powi(2))
    var given = List<Point>()
    for corner in site.corners + [site.corners[0]] {
      given.push(corner)
      while rng.chance(0.4) {
        ways = [random_axes(edit rng)[0], toward(site.light, corner), point(0, 0, 5) - corner]
        way = rng.choice(ways) else panic("there are choices")
        given.push(corner + way.normalize_or_zero() * stray * (2.0 * rng.float() - 1.0))
      }
    }

    site.check(given, stray)
  }
}

test "corners along an edge, however near its ends, leave a shadow as it was" (seed: u64) {
  var rng = random.new(seed)
  for _ in 0..20 {
    var site = Site.random(edit rng)
    decimals = rng.choice([3, 6, 6, 7, 8, 10]) else panic("there are choices")
    step = F64(0.1).powi(decimals)
    if decimals == 3 { site.tolerance = 0.003 }
    if decimals == 6 or (decimals == 7 and site.middle == Point.zero()) { site.tolerance = 3e-6 }

    var given = List<Point>()
    for at, corner in site.corners {
      next = site.corners[(at + 1) % site.corners.size]
      given.push(corner)
      if rng.chance(0.3) {
        given.push(corner.mix(next, 0.5 * F64(0.1).pow(7.0 * rng.float())))
      }

      if rng.chance(0.3) {
        given.push(next.mix(corner, 0.5 * F64(0.1).pow(7.0 * rng.float())))
      }
    }

    site.check(given.map(corner => corner.map(x => x.round_to(decimals))), step)
  }
}
