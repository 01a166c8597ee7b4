// How far a tolerance from the caller may move the answer.

import shadows { Light, Panel, Point, Scene, Shading, point }

import ./helpers/geometry { depth_inside }
import ./helpers/shapes { lamp, oval, sun, tile, turned_over, wall }

// The README suggests this for meters that were rounded to millimeters.
const millimeters = 0.003

fn on_unit_floor(blockers: List<Panel>, light: Light) -> Shading {
  floor = tile("floor", (0, 1), (0, 1), 0)
  Scene.new([floor] + blockers, millimeters).shade_panel("floor", light)
}

// Returns 40 rows of upright slats, which are 0.1 high and 0.025 apart.
fn slats(per_row: Int) -> List<Panel> {
  List.filled_by(40 * per_row, at => {
    y = 0.035 + 0.025 * F64(at / per_row)
    (from, to) = (F64(at % per_row) / F64(per_row), F64(at % per_row + 1) / F64(per_row))
    Panel {
      label: "slat {at}",
      corners: [point(from, y, 1), point(to, y, 1), point(to, y, 1.1), point(from, y, 1.1)],
    }
  })
}

test "shadows that are thinner than the tolerance all count" {
  // Tilting one of the short slats by the tolerance would turn it edge-on.
  shading = on_unit_floor(slats(each(1, 10)), sun(0, 0.02, 1))
  expect shading.shaded_area().is_near(0.08, 1e-9) and shading.lit_area().is_near(0.92, 1e-9)
}

test "a gap that's narrower than the tolerance is closed, and a wider one isn't" {
  (gap, lit) = each((0.002, 0.0), (0.004, 0.004))
  roofs: List<Panel> = [tile("a", (0, 0.5), (0, 1), 1), tile("b", (0.5 + gap, 1), (0, 1), 1)]
  expect on_unit_floor(roofs, sun(0, 0, 1)).lit_area().is_near(lit, 1e-12)
}

test "a grille whose gaps are all narrower than the tolerance lets no light through" {
  bars =
    List.filled_by(100, at => tile("bar", (F64(at) / 100.0, F64(at) / 100.0 + 0.008), (0, 1), 1))
  (tolerance, lit) = each<(F64?, F64)>((none, 0.2), (0.003, 0.0))
  scene = Scene.new([tile("floor", (0, 1), (0, 1), 0)] + bars, tolerance)
  expect scene.shade_panel("floor", sun(0, 0, 1)).lit_area().round_to(6) == lit
}

test "the shadow of a needle isn't drawn out by the tolerance" {
  kite = Panel {
    label: "kite",
    corners: [point(0.4, 0.5, 1), point(0.5, 0.5, 0.9), point(0.6, 0.5, 1), point(0.5, 0.5, 1.1)],
  }

  shading = on_unit_floor([kite], sun(0, 0.001, 1))
  expect shading.shaded_area().is_near(0.2 * 0.0002 / 2.0, 1e-12)
}

test "the shadow of a sign that's nearly edge-on is as long as the sign" {
  corners = oval(point(0.25, 0, 0), point(0, 0, 0.25), 8).map(corner => point(0.5, 0.5, 1) + corner)

  pieces = on_unit_floor([Panel { label: "sign", corners }], sun(0, 0.01, 1)).pieces
  [shadow] = pieces.filter(piece => piece.exposure is not :lit) else panic("one shadow")
  ends = shadow.corners.map(corner => corner.x.round_to(3))
  expect (ends.min(), ends.max()) == (0.25, 0.75)
}

test "a lamp that's within the tolerance of a wall shines only to its front" {
  screen = wall("screen", 0.5, (0, 1), (0, 2))
  expect on_unit_floor([screen], lamp(each(0.498, 0.502), 0.5, 1))
    == on_unit_floor([screen], lamp(0.506, 0.5, 1))
  expect on_unit_floor([screen], lamp(each(0.496, 0.504, 0.506), 0.5, 1))
    .lit_area()
    .is_near(0.5, 1e-12)
}

test "a lamp that's on one part of a wall doesn't shine through the rest" {
  parts: List<Panel> = [wall("near", 0.5, (0, 0.51), (0, 2)), wall("far", 0.5, (0.51, 1), (0, 2))]
  expect on_unit_floor(parts, lamp(each(0.498, 0.502), 0.5, 1)).lit_area().is_near(0.5, 1e-12)
}

test "a lamp that's nearly level with a wall, but isn't on it, doesn't shine through it" {
  // The wall runs from 0.1 to 1 away from the lamp, and the floor from 1 to 2.
  screen = wall("screen", 0.5, (-0.9, 0), (0, 2))
  height = each(1.0, 3.0)  // The lamp is on the lower ceiling.
  ceiling = turned_over(tile("ceiling", (0, 1), (-2, -0.95), height))
  shading = on_unit_floor([screen, ceiling], lamp(each(0.498, 0.502), -1, 1))
  expect shading.shaded_area().is_near(1.5 * (0.002 / 0.1 - 0.002 / 1.0), 1e-12)
}

test "a shadow isn't made whole if that would move a closed gap from one side to the other" {
  // The tiles of "wide" close the gap beside "east". Made whole, it would cover the same area of
  // "west" instead.
  (west_ends, wide_starts) = each((0.002, 0.002), (0.102, 0.1))
  roofs: List<Panel> = [
    turned_over(tile("speck", (0.3, 0.4), (0.8, 0.9), 1)),
    tile("west", (-1, west_ends), (0, 1), 1),
    tile("east", (0.702, 1), (0, 1), 1),
    tile("wide", (wide_starts, 0.7), (0.2, 0.6), 1),
  ]

  pieces = on_unit_floor(roofs, sun(0, 0, 1)).pieces
  place = point(each(west_ends - 0.001, 0.701), 0.4, 0)
  expect pieces.count(piece => depth_inside(piece.corners, point(0, 0, 1), place) > 0.0) == 1
}

test "a panel is edge-on only if tilting or moving it by the tolerance could make it so" {
  // The floor's diagonal is 1.41, so the tolerance can tilt it by 0.0021.
  expect on_unit_floor([], each(sun(1, 0, 0.002), lamp(1.1, 0.5, 0.0029))).lit_area() == 0.0
  expect on_unit_floor([], each(sun(1, 0, 0.0022), lamp(each(0.5, 1.1), 0.5, 0.0031))).lit_area()
    == 1.0
}

test "a seam is closed beside a shadow that's only a few tolerances wide" {
  roofs: List<Panel> = [tile("a", (0, 0.5), (0, 1), 1), tile("b", (0.502, 0.512), (0, 1), 1)]
  expect on_unit_floor(roofs, sun(0, 0, 1)).shaded_area().is_near(0.512, 1e-12)
}

test "a low sun doesn't make a wide gap count as a seam" {
  roofs: List<Panel> = [tile("a", (1, 1.5), (0, 1), 0.01), tile("b", (1.55, 2), (0, 1), 0.01)]
  expect on_unit_floor(roofs, sun(1, 0, 0.01)).lit_area().is_near(0.05, 1e-12)
}

test "a panel that's edge-on to within its own warp casts the shadow of its two triangles" {
  var screen = wall("screen", 0.5, (0.2, 0.8), (1, 2))
  screen.corners[0].x += 0.001
  screen.corners[2].x += 0.001
  (both, overlap) = (0.6 * (0.0009 + 0.0011) / 2.0, 0.6 * 0.000495 / 2.0)
  expect on_unit_floor([screen], sun(0.0001, 0, 1)).shaded_area().is_near(both - overlap, 1e-12)
  expect on_unit_floor([screen], sun(0.002, 0, 1)).shaded_area().is_near(0.6 * 0.002, 1e-5)
}

test "slats that cross in one plane don't shade each other, though rounding has tilted them" {
  var one = tile("one", (-1, 1), (0, 0.1), 0), other = tile("other", (0, 0.1), (-1, 1), 0)
  for at in [2, 3] { one.corners[at].z = 0.001 }
  for at in [1, 2] { other.corners[at].z = 0.001 }
  for shading in Scene.new([one, other], millimeters).shade(sun(0, 0, 1)) {
    expect shading.shaded_area() == 0.0
  }
}

test "the shadow of a warped blade is as long as the blade" {
  corners: List<Point> = [
    point(0.25, 0.5, 1),
    point(0.7, 0.5, 0.95),
    point(0.75, 0.501, 0.97),
    point(0.75, 0.5, 1.03),
    point(0.7, 0.501, 1.05),
  ]

  pieces = on_unit_floor([Panel { label: "blade", corners }], sun(0, 0.005, 1)).pieces
  [shadow] = pieces.filter(piece => piece.exposure is not :lit) else panic("one shadow")
  ends = shadow.corners.map(corner => corner.x.round_to(3))
  expect (ends.min(), ends.max()) == (0.25, 0.75)
}
