// Shadows whose areas can be worked out by hand.

import shadows { Panel, Scene, Shading, point }

import ./helpers/geometry { depth_inside }
import ./helpers/grounds { on_floor }
import ./helpers/shapes { floor, lamp, sun, tile, turned_over, wall }

fn area_by(shading: Shading, blocker: Str) -> F64 {
  shading.pieces.filter(piece => piece.exposure == :shaded_by(blocker)).sum(piece => piece.area)
}

test "the sun shifts a shadow, whichever way the blocker faces" {
  roof = tile("roof", (4, 6), (4, 7), 2)
  shading = on_floor([each(roof, turned_over(roof))], sun(1, 0, 1))
  [shadow] = shading.pieces.filter(piece => piece.exposure is not :lit) else panic("one shadow")
  expect shadow.exposure == :shaded_by("roof") and shadow.area == 6.0 and shadow.corners.size == 4
  expect tile("", (2, 4), (4, 7), 0).corners.all(corner => shadow.corners.has(corner))
  expect shading.lit_area() == 94.0
}

test "a lamp enlarges a shadow" {
  expect on_floor([tile("roof", (4, 6), (4, 6), 2)], lamp(5, 5, 4)).shaded_area() == 16.0
}

test "a shadow stops at the receiver's edge" {
  expect on_floor([tile("roof", (8, 30), (-9, 3), 1)], sun(0, 0, 1)).shaded_area() == 6.0
}

test "a panel behind the receiver, beyond the lamp or off to one side casts no shadow" {
  blocker = each(
    tile("a", (0, 10), (0, 10), -1),
    tile("a", (0, 10), (0, 10), 5),
    turned_over(tile("a", (0, 10), (0, 10), 4)),  // The lamp is on this, and so goes under it.
    tile("a", (8, 10), (0, 10), 3),
  )

  expect on_floor([blocker], lamp(5, 5, 4)).pieces.map(piece => piece.exposure) == [:lit]
}

test "a wall that goes through the floor shades it only with the part above" {
  expect on_floor([wall("wall", 5, (2, 6), (-3, 2))], sun(1, 0, 1)).shaded_area() == 8.0
}

test "a wall that's taller than the lamp shades all the way to the floor's edge" {
  // The shadow widens from 2 at the wall to 7 at the edge, which is 5 away.
  expect on_floor([wall("wall", 5, (4, 6), (0, 9))], lamp(3, 5, 1)).shaded_area() == 22.5
}

test "a panel that's edge-on to the light casts no shadow" {
  light = each(sun(0, 1, 1), lamp(5, 7, 1), lamp(5, 5, 9), lamp(5, 3, 2))
  expect on_floor([wall("wall", 5, (4, 6), (0, 2))], light).pieces.size == 1
}

test "an overlap is counted once, and goes to the blocker that's listed first" {
  (low, high) = (tile("low", (1, 5), (1, 5), 1), tile("high", (3, 7), (3, 7), 2))
  shading = on_floor([low, high], sun(0, 0, 1))
  expect (shading.lit_area(), area_by(shading, "low"), area_by(shading, "high"))
    == (72.0, 16.0, 12.0)
  swapped = on_floor([high, low], sun(0, 0, 1))
  expect (swapped.lit_area(), area_by(swapped, "low"), area_by(swapped, "high"))
    == (72.0, 12.0, 16.0)
}

test "a coplanar neighbor casts no shadow, even where it overlaps" {
  neighbor = each(
    tile("a", (10, 20), (0, 10), 0),
    tile("a", (2, 4), (2, 4), 1e-12),
    turned_over(tile("a", (0, 10), (0, 10), 0)),
  )

  expect on_floor([neighbor], each(sun(1, 0, 1e-6), lamp(15, 5, 1))).lit_area() == 100.0
}

test "a panel that's just over the tolerance away does cast one" {
  expect on_floor([tile("rug", (2, 4), (2, 4), 1e-7)], sun(0, 0, 1)).shaded_area() == 4.0
}

test "a neighbor that pokes through by less than the tolerance casts no shadow" {
  scene = Scene.new([floor(), wall("side", 9, (0, 10), (-5, 0.0005))], 0.001)
  expect scene.shade(sun(1, 0, 0.01))[0].lit_area() == 100.0
}

test "a low sun doesn't leak in at the foot of a wall" {
  step = tile("step", (4.95, 5), (0, 10), 0)
  scene = Scene.new([step, wall("wall", 5, (-1, 11), (0, 2))], 0.001)
  expect scene.shade(sun(1, 0, 0.01))[0].lit_area() == 0.0
}

test "a small panel that lies in a large one isn't shaded by it, though it's slightly tilted" {
  var patch = tile("patch", (5, 5.1), (5, 5.1), -0.0005)
  patch.corners[1].z = -0.0009
  patch.corners[2].z = -0.0009
  expect Scene.new([patch, floor()], 0.001).shade(sun(0, 0, 1))[0].shaded_area() == 0.0
}

test "a shadow that no earlier one overlaps is one polygon" {
  // The lines through the small shadow's edges run through both of the long ones.
  blockers: List<Panel> = [
    tile("small", (4, 6), (4, 6), 1),
    tile("north", (1, 9), (7, 9), 1),
    tile("west", (1, 3), (0.5, 6.5), 1),
  ]

  shading = on_floor(blockers, each(sun(0, 0, 1), sun(0.1, 0.3, 0.7), lamp(5.1, 4.7, 30)))
  shaded = shading.pieces.filter(piece => piece.exposure is not :lit)
  expect shaded.map(piece => piece.corners.size) == [4, 4, 4]
  expect (shading.lit_area() + shading.shaded_area()).is_near(100.0, 1e-12)
}

test "a shadow that's overlapped even slightly isn't made whole" {
  blockers: List<Panel> = [tile("a", (1, 4.001), (1, 4.001), 1), tile("b", (4, 8), (4, 8), 1)]
  expect area_by(on_floor(blockers, sun(0, 0, 1)), "b").is_near(16.0 - 1e-6, 1e-12)
}

test "a speck of shadow inside a vast one isn't counted twice" {
  speck = tile("speck", (5, 5.0000005), (5, 5.0000005), 1)
  shading = on_floor([speck, tile("roof", (1, 9), (1, 9), 2)], sun(0, 0, 1))
  expect area_by(shading, "speck") > 0.0
  for piece in shading.pieces.filter(piece => piece.exposure == :shaded_by("roof")) {
    expect depth_inside(piece.corners, point(0, 0, 1), point(5.00000025, 5.00000025, 0)) < 0.0
  }
}

test "a needle that's partly in two shadows is covered once" {
  scene = Scene.new([
    Panel { label: "a", corners: [point(1, 13, 0), point(0, 0, 1), point(0, 0, 0)] },
    Panel { label: "needle", corners: [point(0, 15625000, 0), point(0, 0, 1), point(0.1, 0, 0)] },
    Panel { label: "b", corners: [point(4, 0, 0), point(0, 0, 1), point(0, 1, 0)] },
  ])

  shading = scene.shade_panel("needle", lamp(3, 0, 0))
  expect shading.pieces.sum(piece => piece.area).is_near(shading.area, 1e-6)
}
