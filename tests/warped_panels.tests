// A warped panel blocks all the light that the fan of triangles from its first corner would.

import shadows { Panel, Scene, point }

import ./shapes { lamp }

test "a warped shelf that's level with a lamp shades the wall behind it" {
  scene = Scene.new(
    [
      Panel {
        label: "wall",
        corners: [point(-3, 5, 0), point(3, 5, 0), point(3, 5, 4), point(-3, 5, 4)],
      },
      Panel {
        label: "shelf",
        corners: [
          point(-0.5, 0.02, 2),
          point(0.5, 0.02, 2.001),
          point(0.5, 0.3, 2.001),
          point(-0.5, 0.3, 2.001),
        ],
      },
    ],
    0.003,
  )

  [wall, _] = scene.shade(lamp(0, 0, 2)) else panic("each panel has one result")
  expect 0.64 < wall.shaded_area() < 0.70
  expect (wall.lit_area() + wall.shaded_area()).is_near(24.0, 1e-12)
  expect wall.pieces.all(piece => piece.exposure is :lit or piece.exposure == :shaded_by("shelf"))
}
