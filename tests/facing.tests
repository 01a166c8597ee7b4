// Which lights can reach a panel's front.

import shadows { Piece, Scene }

import ./helpers/grounds { on_unit_floor }
import ./helpers/shapes { floor, lamp, sun, tile, turned_over }

test "a lone panel that faces the light is one lit piece" {
  light = each(sun(0, 0, 1), sun(1e-40, 0, 1e-40), sun(1, 0, 1e-6), lamp(50, 5, 0.001))
  shading = Scene.new([floor()]).shade(light)[0]
  expect shading.label == "floor" and shading.area == 100.0 and shading.lit_area() == 100.0
  expect shading.pieces == [Piece { exposure: :lit, corners: floor().corners, area: 100.0 }]
}

test "a light that's behind a panel or in its plane leaves it wholly unlit" {
  light = each(sun(1, 1, -1), sun(1, 0, 0), sun(1, 0, 1e-12), lamp(5, 5, -1), lamp(11, 5, 1e-12))
  shading = Scene.new([floor()]).shade(light)[0]
  expect shading.lit_area() == 0.0
  expect shading.pieces == [Piece { exposure: :facing_away, corners: floor().corners, area: 100.0 }]
}

test "a panel is edge-on only if tilting or moving it by the tolerance could make it so" {
  // The floor's diagonal is 1.41, so the tolerance can tilt it by 0.0021.
  expect on_unit_floor([], each(sun(1, 0, 0.002), lamp(1.1, 0.5, 0.0029))).lit_area() == 0.0
  expect on_unit_floor([], each(sun(1, 0, 0.0022), lamp(each(0.5, 1.1), 0.5, 0.0031))).lit_area()
    == 1.0
}

test "the order of the corners decides which side is the front" {
  expect Scene.new([turned_over(floor())]).shade(sun(0, 0, 1))[0].lit_area() == 0.0
  expect Scene.new([turned_over(floor())]).shade(sun(0, 0, -1))[0].lit_area() == 100.0
}

test "a light needs numbers in range, and the sun needs a direction" {
  light = each(sun(0, 0, 0), sun(0, F64.nan(), 1), sun(0, 0, 1e51), lamp(F64.infinity(), 0, 1))
  expect Scene.new([floor()]).shade(light) fails :bad_light
  expect Scene.new([]).shade(light) fails :bad_light
}

test "the sun's direction needs a coordinate of at least 1e-50" {
  scene = Scene.new([tile("floor", (0, 1), (0, 1), 0)])
  expect scene.shade(sun(0, 0, 1e-50))[0].lit_area() == 1.0
  expect scene.shade(sun(0, 0, 9e-51)) fails :bad_light
}
