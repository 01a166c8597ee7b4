// Lamps that are on a panel, which are moved to its front or refused.

import random
import shadows { Exposure, Light, Panel, Point, Problem, Sample, Scene, point }

import ./helpers/generators { random_axes, random_panel }
import ./helpers/geometry { blend, front_of, height_above }
import ./helpers/grounds { on_unit_floor }
import ./helpers/poses { Pose, surveyed_place }
import ./helpers/shapes { lamp, level, tile, turned_over, wall }

fn storey(label: Str, z: F64) -> Panel { tile(label, (0, 4), (0, 4), z) }

fn house() -> List<Panel> {
  [storey("floor", 0), turned_over(storey("ceiling", 3)), turned_over(storey("roof", 5))]
}

test "a lamp on a ceiling lights its own room, and not the one above" {
  [floor, ceiling, roof] = Scene.new(house()).shade(lamp(2, 2, 3)) else panic("three panels")
  expect (floor.lit_area(), ceiling.lit_area(), roof.lit_area()) == (16.0, 16.0, 0.0)
  expect roof.pieces.map(piece => (piece.exposure, piece.area)) == [(:shaded_by("ceiling"), 16.0)]
}

test "a lamp on either side of a ceiling gives the answer for one twice the tolerance under it" {
  scene = Scene.new(house() + [tile("table", (1.5, 2.5), (1.5, 2.5), 1)], 0.003)
  shadings = scene.shade(lamp(2, 2, each(2.998, 3.002)))
  expect shadings == scene.shade(lamp(2, 2, 2.994))
  expect shadings[0].shaded_area().round_to(6) == 2.254516 and shadings[2].lit_area() == 0.0
}

test "a lamp that's within the tolerance of a wall shines only to its front" {
  screen = wall("screen", 0.5, (0, 1), (0, 2))
  expect on_unit_floor([screen], lamp(each(0.498, 0.502), 0.5, 1))
    == on_unit_floor([screen], lamp(0.506, 0.5, 1))
  expect on_unit_floor([screen], lamp(each(0.496, 0.504, 0.506), 0.5, 1))
    .lit_area()
    .is_near(0.5, 1e-12)
}

test "a lamp that's on one part of a wall doesn't shine through the rest" {
  parts: List<Panel> = [wall("near", 0.5, (0, 0.51), (0, 2)), wall("far", 0.5, (0.51, 1), (0, 2))]
  expect on_unit_floor(parts, lamp(each(0.498, 0.502), 0.5, 1)).lit_area().is_near(0.5, 1e-12)
}

test "a lamp may be on the seam between two parts of a ceiling" {
  panels: List<Panel> = [
    house()[0],
    level("north", 3, [(0, 0), (0, 4), (4, 4)]),
    level("south", 3, [(0, 0), (4, 4), (4, 0)]),
    house()[2],
  ]

  totals = Scene.new(panels, 0.003).totals([Sample { light: lamp(2, 2, 3) }])
  expect totals[0].lit == 16.0
  expect totals[3].shaded_by == Map.of_pairs([("north", 8.0), ("south", 8.0)])
}

test "a lamp on a ceiling that was given both ways round has to be moved clear" {
  scene = Scene.new(house() + [storey("loft", 3)], 0.003)
  expect scene.shade(lamp(2, 2, 3)) fails :lamp_on_panel("ceiling")
  expect scene.shade_panel("floor", lamp(2, 2, 3)) fails :lamp_on_panel("ceiling")

  (z, on_floor, on_roof) = each((2.996, 16.0, 0.0), (3.004, 0.0, 16.0))
  shadings = scene.shade(lamp(2, 2, z))
  expect (shadings[0].lit_area(), shadings[2].lit_area()) == (on_floor, on_roof)
}

test "a lamp in a room's corner is refused with its position in the series, whatever its weight" {
  scene = Scene.new(house() + [wall("wall", 0, (0, 4), (0, 3))], 0.003)
  samples = [
    Sample { light: lamp(2, 2, 3) },
    Sample { light: lamp(0, 2, 3), weight: each(0.0, 1.0) },
  ]
  expect scene.panel_totals("floor", samples) fails :lamp_on_panel_in_sample(1, "ceiling")
  expect scene.totals(samples) fails :lamp_on_panel_in_sample(1, "ceiling")
}

test "a lamp is refused if moving it would put it on another panel" {
  scene = Scene.new(house() + [turned_over(storey("lining", 2.993))], 0.003)
  expect scene.shade(lamp(2, 2, 3)) fails :lamp_on_panel("ceiling")
}

test "a lamp is refused if moving it would put it out of range" {
  scene = Scene.new([tile("lid", (0, 1e49), (0, 1e49), 1e50)])
  expect scene.shade(lamp(1e48, 1e48, 1e50)) fails :bad_light
}

test "a lamp on a shallow fold is moved along the normal of the panel that's listed first" {
  flat = tile("flat", (-4, 0), (0, 4), 0)
  ramp = Panel {
    label: "ramp",
    corners: [point(0, 0, 0), point(4, 0, 3), point(4, 4, 3), point(0, 4, 0)],
  }

  (first, second, moved) =
    each((flat, ramp, lamp(0, 2, 0.006)), (ramp, flat, lamp(-0.0036, 2, 0.0048)))
  scene = Scene.new([first, second, tile("kite", (-1, 1), (1, 3), 4), house()[2]], 0.003)
  expected = scene.shade_panel("roof", moved).shaded_area()
  expect scene.shade_panel("roof", lamp(0, 2, 0)).shaded_area().is_near(expected, 1e-12)
}

test "a lamp beyond a sharp tip is on the panel only within twice the tolerance of its box" {
  scene = Scene.new([level("spike", 2, [(0, 0), (10, -0.1), (10, 0.1)])], 0.003)
  (x, exposure) = each((-0.005, Exposure.lit), (-0.007, Exposure.facing_away))
  pieces = scene.shade_panel("spike", lamp(x, 0, 2)).pieces
  expect pieces.map(piece => (piece.exposure, piece.area.round_to(6))) == [(exposure, 1.0)]
}

test "a lamp on a rug lights the floor under it only if they're coplanar" {
  (tolerance, exposure) = each<(F64?, Exposure)>((0.003, :lit), (none, :shaded_by("rug")))
  shadings =
    Scene.new([storey("rug", 0.002), storey("floor", 0)], tolerance).shade(lamp(2, 2, 0.002))
  expect shadings.map(
    shading => shading.pieces.map(piece => (piece.exposure, piece.area.round_to(6)))
  ) == [[(:lit, 16.0)], [(exposure, 16.0)]]
}

test "a lamp on a wall shines along it through a hairline gap" {
  (gap, shaded) = each((0.0, 9.0), (0.001, 5.4))
  corners = [point(0, 0, 0), point(0, 0, 3), point(10, 0, 3), point(10, 0, 0)]
  scene =
    Scene.new([Panel { label: "wall", corners }, wall("partition", 7, (gap, 4), (0, 3))], 0.003)
  expect scene.shade_panel("wall", lamp(1, 0, 2)).shaded_area().round_to(6) == shaded
}

test "a refusal names the panel, and says to move the lamp clear" {
  problem: Problem = each(:lamp_on_panel("wall"), :lamp_on_panel_in_sample(1, "wall"))
  expect "{problem}".contains("'wall'") and "{problem}".contains("move the lamp clear")
}

test "a lamp on a panel lights what's in front of it, and nothing behind it" (seed: u64) {
  var rng = random.new(seed)
  origin = if rng.chance(0.5) { Point.zero() } else { surveyed_place }
  tolerance: F64? = if rng.chance(0.5) { none } else { 0.003 }
  var mount = random_panel(edit rng, "mount")
  if tolerance is not none and rng.chance(0.5) {
    lift = front_of(mount) * 0.003
    for edit corner in mount.corners { corner += lift * (rng.float() - 0.5) }
  }

  (front, near) = (front_of(mount), blend(mount.corners, () => 1.0 + rng.float()))
  spot = near - front * height_above(mount, near)

  // Two targets of any size face the lamp from opposite sides.
  way = (front + random_axes(edit rng)[0] * 0.9).normalize_or_zero()
  u = way.cross(random_axes(edit rng)[0]).normalize_or_zero() * (0.004 + rng.float().powi(8))
  (v, ahead, behind) = (way.cross(u), spot + way * 20, spot - way * 20)
  panels = [
    mount,
    Panel { label: "ahead", corners: [ahead + u, ahead - v, ahead - u, ahead + v] },
    Panel { label: "behind", corners: [behind + u, behind + v, behind - u, behind - v] },
  ]

  scene = Scene.new(Pose { origin }.place_panels(panels), tolerance)
  light = Light.lamp_at(origin + spot + front * scene.tolerance() * 1.9 * (rng.float() - 0.5))
  (shadings, totals) = (scene.shade(light), scene.totals([Sample { light }]))
  expect shadings.map(shading => shading.pieces.map(piece => piece.exposure))
    == [[:lit], [:lit], [:shaded_by("mount")]]
  for at, panel in panels {
    expect totals[at].lit == shadings[at].lit_area()
    expect scene.shade_panel(panel.label, light) == shadings[at]
    expect scene.panel_totals(panel.label, [Sample { light }]) == totals[at]
  }
}

test "a lamp on a seam doesn't shine through either part, at any tilt" (seed: u64) {
  var rng = random.new(seed)
  ([u, v, front], spot) = (random_axes(edit rng), random_axes(edit rng)[0])
  (from, to, behind) = (spot - u * (0.1 + rng.float()), spot + u * 9, spot - front * 2)
  panels: List<Panel> = [
    Panel { label: "left", corners: [from, to, spot + v] },
    Panel { label: "right", corners: [to, from, spot - v] },
    Panel { label: "behind", corners: [u, v, -u, -v].map(spoke => behind + spoke / 10) },
  ]

  tolerance: F64? = if rng.chance(0.5) { none } else { 0.003 }
  expect Scene.new(panels, tolerance).shade_panel("behind", :lamp_at(spot)).lit_area() == 0.0
}
