// Lamps that are on a panel, which are moved to its front or refused.

import shadows { Panel, Scene }

import ./shapes { lamp, tile, turned_over }

fn storey(label: Str, z: F64) -> Panel { tile(label, (0, 4), (0, 4), z) }

fn house() -> List<Panel> {
  [storey("floor", 0), turned_over(storey("ceiling", 3)), turned_over(storey("roof", 5))]
}

test "a lamp on a ceiling lights its own room, and not the one above" {
  [floor, ceiling, roof] = Scene.new(house()).shade(lamp(2, 2, 3)) else panic("three panels")
  expect (floor.lit_area(), ceiling.lit_area(), roof.lit_area()) == (16.0, 16.0, 0.0)
  expect roof.pieces.map(piece => (piece.exposure, piece.area)) == [(:shaded_by("ceiling"), 16.0)]
}
