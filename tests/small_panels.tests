// Panels that are only a few tolerances wide, in a low light.

import shadows { Panel, Scene }

import ./shapes { sun, tile, wall }

fn sensor() -> Panel { tile("sensor", (0, 0.01), (0, 0.01), 0) }

test "a small sensor faces a sun that's more than one degree up" {
  shading = Scene.new([sensor()], 0.003).shade(sun(each(5.0, 50.0), 0, 1))[0]
  expect shading.lit_area() == 0.0001
}

test "a small sensor faces away from a sun that's lower" {
  shading = Scene.new([sensor()], 0.003).shade(each(sun(100, 0, 1), sun(5, 0, -1)))[0]
  expect shading.pieces.map(piece => piece.exposure) == [:facing_away]
}

test "a fence shades half of a small sensor in a low sun" {
  scene = Scene.new([sensor(), wall("fence", 1, (-1, 0.005), (0, 1))], 0.003)
  pieces = scene.shade_panel("sensor", sun(5, 0, 1)).pieces
  expect pieces.map(piece => (piece.exposure, piece.area.round_to(12)))
    == [(:lit, 0.00005), (:shaded_by("fence"), 0.00005)]
}
