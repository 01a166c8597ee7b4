// Lamps that are on a panel, which are moved to its front or refused.

import random
import shadows { Light, Panel, Point, Sample, Scene, point }

import ./generators { blend, random_axes, random_panel }
import ./mounts { front_of }
import ./shapes { lamp, tile, turned_over }

fn storey(label: Str, z: F64) -> Panel { tile(label, (0, 4), (0, 4), z) }

fn house() -> List<Panel> {
  [storey("floor", 0), turned_over(storey("ceiling", 3)), turned_over(storey("roof", 5))]
}

test "a lamp on a ceiling lights its own room, and not the one above" {
  [floor, ceiling, roof] = Scene.new(house()).shade(lamp(2, 2, 3)) else panic("three panels")
  expect (floor.lit_area(), ceiling.lit_area(), roof.lit_area()) == (16.0, 16.0, 0.0)
  expect roof.pieces.map(piece => (piece.exposure, piece.area)) == [(:shaded_by("ceiling"), 16.0)]
}

test "a lamp on a panel lights what's in front of it, and nothing behind it" (seed: u64) {
  var rng = random.new(seed)
  origin = if rng.chance(0.5) { Point.zero() } else { point(512_345.678, 5_432_109.876, 321.0) }
  tolerance: F64? = if rng.chance(0.5) { none } else { 0.003 }
  mount = random_panel(edit rng, "mount")
  (front, spot) = (front_of(mount), blend(mount.corners, () => 1.0 + rng.float()))

  // Two targets of any size face the lamp from opposite sides.
  way = (front + random_axes(edit rng)[0] * 0.9).normalize_or_zero()
  u = way.cross(random_axes(edit rng)[0]).normalize_or_zero() * (0.004 + rng.float().powi(8))
  (v, ahead, behind) = (way.cross(u), spot + way * 20, spot - way * 20)
  panels = [
    mount,
    Panel { label: "ahead", corners: [ahead + u, ahead - v, ahead - u, ahead + v] },
    Panel { label: "behind", corners: [behind + u, behind + v, behind - u, behind - v] },
  ].map(panel => Panel { ..panel, corners: panel.corners.map(corner => origin + corner) })

  scene = Scene.new(panels, tolerance)
  light = Light.lamp_at(origin + spot + front * scene.tolerance() * 1.9 * (rng.float() - 0.5))
  (shadings, totals) = (scene.shade(light), scene.totals([Sample { light }]))
  expect shadings.map(shading => shading.pieces.map(piece => piece.exposure))
    == [[:lit], [:lit], [:shaded_by("mount")]]
  for at, panel in panels {
    expect totals[at].lit == shadings[at].lit_area()
    expect scene.shade_panel(panel.label, light) == shadings[at]
    expect scene.panel_totals(panel.label, [Sample { light }]) == totals[at]
  }
}
