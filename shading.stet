// Divides one face into its lit and shaded pieces.

import ./face { Face }
import ./layout { Layout }
import ./light { Light }
import ./mosaic { Mosaic, subtract }
import ./polygon { Point, Polygon }
import ./rules { keeps_the_rules }
import ./shadow { Shadow }
import ./terms/blocking { a_tile_has_its_blocker, is_in_the_way, names_a_blocker }
import ./terms/covering { are_made_of, is_covered_once }

pub type Exposure =
  | lit
  | shaded_by(Text)  // It holds the blocker's label.
  | facing_away      // The light is behind the panel, or in its plane.

// A convex part of a panel. Its corners run the same way around as the panel's.
pub data Piece { exposure: Exposure, corners: List<Point>, area: F64 }

// What one light does to one panel. The pieces cover the panel once. The lit ones come first, and
// then the shaded ones in the order of their blockers.
pub data Shading { label: Text, area: F64, pieces: List<Piece> }

pub fn Shading.lit_area(self) -> F64 {
  @pieces.sum(piece => if piece.exposure is :lit { piece.area } else { 0.0 })
}

// Returns the area that other panels shade, which is 0 if the panel faces away.
pub fn Shading.shaded_area(self) -> F64 {
  @pieces.sum(piece => if piece.exposure is :shaded_by(_) { piece.area } else { 0.0 })
}

pub fn shade_face(layout: Layout, receiver: Face, light: Light) -> Shading {
  claim keeps_the_rules(result, receiver, light, layout.faces, layout.tolerance)

  var pieces = List<Piece>()
  if light.shines_on(receiver, layout.tolerance) {
    shadows = layout.shadows_on(receiver, light)
    mosaic = mosaic_of(receiver, shadows, light)
    add_pieces(edit pieces, receiver, mosaic.lit, :lit)
    for at, shadow in shadows {
      invariant are_made_of(
        pieces,
        mosaic.lit + mosaic.shaded[..at].flat_map(tiles => tiles),
        receiver,
      )
      invariant every piece in pieces {
        piece.exposure is :lit
          or (piece.exposure is :shaded_by(label)
            and names_a_blocker(
              label, piece.corners, receiver, light, layout.faces, layout.tolerance,
            ))
      }

      blocker = layout.faces[shadow.blocker]
      prove every tile in mosaic.shaded[at] {
        is_in_the_way(blocker, tile.corners, receiver, light, layout.tolerance)
      } by {
        a_tile_has_its_blocker(tile, shadow, blocker, receiver, light, layout.tolerance)
      }

      add_pieces(edit pieces, receiver, mosaic.shaded[at], :shaded_by(blocker.label))
    }

    prove is_covered_once(receiver, pieces)
  } else {
    pieces.push(piece_of(receiver, receiver.outline, :facing_away))
  }

  Shading { label: receiver.label, area: receiver.area_of(receiver.outline), pieces }
}

pub fn mosaic_of(receiver: Face, shadows: [Shadow], light: Light) -> Mosaic {
  is_creased = not shadows.is_empty() and light.sees_fold_in(receiver)
  subtract(receiver, shadows, if is_creased { receiver.creases() } else { [] })
}

fn add_pieces(edit pieces: List<Piece>, receiver: Face, tiles: [Polygon], exposure: Exposure) {
  claim pieces.size >= old pieces.size and identical(pieces[..old pieces.size], old pieces)
  claim are_made_of(pieces[old pieces.size..], tiles, receiver)
  claim every piece in pieces[old pieces.size..] {
    piece.exposure == exposure and any tile in tiles { identical(tile.corners, piece.corners) }
  }

  for tile in tiles {
    piece = piece_of(receiver, tile, exposure)

    // The tip of a needle can be so thin that its corners are rounded onto one line.
    if piece.area > 0.0 { pieces.push(piece) }
  }
}

fn piece_of(receiver: Face, part: Polygon, take exposure: Exposure) -> Piece {
  Piece { exposure, corners: part.corners, area: receiver.area_of(part) }
}
