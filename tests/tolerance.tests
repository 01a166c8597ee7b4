// How far a tolerance from the caller may move the answer.

import shadows { Panel, Scene, point }

import ./helpers/geometry { advised_tolerance, depth_inside }
import ./helpers/grounds { on_unit_floor }
import ./helpers/shapes { oval, sun, tile, turned_over }

// Returns 40 rows of upright slats, which are 0.1 high and 0.025 apart.
fn slats(per_row: Int) -> List<Panel> {
  List.filled_by(40 * per_row, at => {
    y = 0.035 + 0.025 * F64(at / per_row)
    (from, to) = (F64(at % per_row) / F64(per_row), F64(at % per_row + 1) / F64(per_row))
    Panel {
      label: "slat {at}",
      corners: [point(from, y, 1), point(to, y, 1), point(to, y, 1.1), point(from, y, 1.1)],
    }
  })
}

test "shadows that are thinner than the tolerance all count" {
  // Tilting one of the short slats by the tolerance would turn it edge-on.
  shading = on_unit_floor(slats(each(1, 10)), sun(0, 0.02, 1))
  expect shading.shaded_area().is_near(0.08, 1e-9) and shading.lit_area().is_near(0.92, 1e-9)
}

test "a gap that's narrower than the tolerance is closed, and a wider one isn't" {
  (gap, lit) = each((0.002, 0.0), (0.004, 0.004))
  roofs: List<Panel> = [tile("a", (0, 0.5), (0, 1), 1), tile("b", (0.5 + gap, 1), (0, 1), 1)]
  expect on_unit_floor(roofs, sun(0, 0, 1)).lit_area().is_near(lit, 1e-12)
}

test "a grille whose gaps are all narrower than the tolerance lets no light through" {
  bars =
    List.filled_by(100, at => tile("bar", (F64(at) / 100.0, F64(at) / 100.0 + 0.008), (0, 1), 1))
  (tolerance, lit) = each<(F64?, F64)>((none, 0.2), (0.003, 0.0))
  scene = Scene.new([tile("floor", (0, 1), (0, 1), 0)] + bars, tolerance)
  expect scene.shade_panel("floor", sun(0, 0, 1)).lit_area().round_to(6) == lit
}

test "the shadow of a needle isn't drawn out by the tolerance" {
  kite = Panel {
    label: "kite",
    corners: [point(0.4, 0.5, 1), point(0.5, 0.5, 0.9), point(0.6, 0.5, 1), point(0.5, 0.5, 1.1)],
  }

  shading = on_unit_floor([kite], sun(0, 0.001, 1))
  expect shading.shaded_area().is_near(0.2 * 0.0002 / 2.0, 1e-12)
}

test "the shadow of a sign that's nearly edge-on is as long as the sign" {
  corners = oval(point(0.25, 0, 0), point(0, 0, 0.25), 8).map(corner => point(0.5, 0.5, 1) + corner)

  pieces = on_unit_floor([Panel { label: "sign", corners }], sun(0, 0.01, 1)).pieces
  [shadow] = pieces.filter(piece => piece.exposure is not :lit) else panic("one shadow")
  ends = shadow.corners.map(corner => corner.x.round_to(3))
  expect (ends.min(), ends.max()) == (0.25, 0.75)
}

test "a shadow isn't made whole if that would move a closed gap from one side to the other" {
  // The tiles of "wide" close the gap beside "east". Made whole, it would cover the same area of
  // "west" instead.
  (west_ends, wide_starts) = each((0.002, 0.002), (0.102, 0.1))
  roofs: List<Panel> = [
    turned_over(tile("speck", (0.3, 0.4), (0.8, 0.9), 1)),
    tile("west", (-1, west_ends), (0, 1), 1),
    tile("east", (0.702, 1), (0, 1), 1),
    tile("wide", (wide_starts, 0.7), (0.2, 0.6), 1),
  ]

  pieces = on_unit_floor(roofs, sun(0, 0, 1)).pieces
  place = point(each(west_ends - 0.001, 0.701), 0.4, 0)
  expect pieces.count(piece => depth_inside(piece.corners, point(0, 0, 1), place) > 0.0) == 1
}

test "a seam is closed beside a shadow that's only a few tolerances wide" {
  roofs: List<Panel> = [tile("a", (0, 0.5), (0, 1), 1), tile("b", (0.502, 0.512), (0, 1), 1)]
  expect on_unit_floor(roofs, sun(0, 0, 1)).shaded_area().is_near(0.512, 1e-12)
}

test "a low sun doesn't make a wide gap count as a seam" {
  roofs: List<Panel> = [tile("a", (1, 1.5), (0, 1), 0.01), tile("b", (1.55, 2), (0, 1), 0.01)]
  expect on_unit_floor(roofs, sun(1, 0, 0.01)).lit_area().is_near(0.05, 1e-12)
}

test "slats that cross in one plane don't shade each other, though rounding has tilted them" {
  var one = tile("one", (-1, 1), (0, 0.1), 0), other = tile("other", (0, 0.1), (-1, 1), 0)
  for at in [2, 3] { one.corners[at].z = 0.001 }
  for at in [1, 2] { other.corners[at].z = 0.001 }
  for shading in Scene.new([one, other], advised_tolerance).shade(sun(0, 0, 1)) {
    expect shading.shaded_area() == 0.0
  }
}
