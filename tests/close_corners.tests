// However close a panel's corners are to one another, no shadow is lost.

import shadows { Point, point }

import ./grounds { check_roof_shades, on_the_map, roof_over }
import ./shapes { sun }

test "a last corner that nearly repeats the first doesn't erase a shadow" {
  corners: List<Point> = [
    point(500000, 5000000, 3),
    point(500000.72, 5000000.35, 2.4),
    point(499999.9, 5000000.03, 2.33),
    point(499999.99999999953, 4999999.999999999, 3),
  ]

  check_roof_shades(roof_over(on_the_map(), corners, each(none, 0.003)), sun(1, 1, 1), 0.19125, 5)
}

test "a last corner that's one float from the first doesn't cut off part of a shadow" {
  corners: List<Point> = [
    point(500000, 5000000, 3),
    point(499999.44, 5000000.14, 2.18),
    point(499999.91, 5000000.63, 2.16),
    point(500000, 5000000.000000001, 3),
  ]

  check_roof_shades(roof_over(on_the_map(), corners, each(none, 0.003)), sun(1, 2, 2), 0.26865, 5)
}
