// However near a lamp is to a panel, it doesn't shine through.

import shadows { Point, point }

import ./grounds { check_roof_shades, on_the_map, roof_over }
import ./shapes { lamp }

test "a lamp that's just behind a warped roof doesn't shine through it" {
  corners: List<Point> = [
    point(-5.702149, -0.943655, 3.121672),
    point(3.746894, -4.217122, 3.121672),
    point(4.76607, 1.779651, 7.121672),
    point(-1.84826, 4.071077, 7.121672),
  ]

  // With the larger tolerance, the lamp is on the roof, and is moved to its front.
  light = lamp(-0.899594, 1.918751, 5.972872)
  check_roof_shades(roof_over(Point.zero(), corners), light, 4212.54, 2)
  check_roof_shades(roof_over(Point.zero(), corners, 0.000003), light, 5787.45, 2)
}

test "a lamp that's just behind a warped roof at map coordinates doesn't shine through it" {
  corners: List<Point> = [
    point(500001.121809, 5000005.780524, 3.713763),
    point(499994.650121, 4999998.157057, 3.713763),
    point(499999.871369, 4999995.036391, 7.713763),
    point(500004.401552, 5000000.372817, 7.713763),
  ]

  light = lamp(499998.792016, 5000001.047905, 4.571558)
  check_roof_shades(roof_over(on_the_map(), corners), light, 3898.11, 2)
}

test "a lamp that's just beside a flat wall, and nearly in its plane, doesn't shine through it" {
  // The default tolerance is 1.4e-7. The shadow runs from the wall to a line with a slope of 1
  // in 2.
  wall = [point(0, 0, 0), point(9, 0, 0), point(9, 0, 9), point(0, 0, 9)]
  check_roof_shades(roof_over(Point.zero(), wall), lamp(-2e-7, -1e-7, 5), 50.0 * 25.0 / 2.0, 3)
}
