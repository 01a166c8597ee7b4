// Divides one face into its lit and shaded pieces.

import ./face { Face }
import ./light { Light }
import ./polygon { Point, Polygon }

pub type Exposure =
  | lit
  | facing_away  // The light is behind the panel, or in its plane.

// A convex part of a panel. Its corners run the same way around as the panel's.
pub data Piece { exposure: Exposure, corners: List<Point>, area: F64 }

// What one light does to one panel. The pieces cover the panel once.
pub data Shading { label: Text, area: F64, pieces: List<Piece> }

pub fn Shading.lit_area(self) -> F64 {
  @pieces.sum(piece => if piece.exposure is :lit { piece.area } else { 0.0 })
}

pub fn shade_face(receiver: Face, light: Light, tolerance: F64) -> Shading {
  exposure: Exposure = if light.side_of(receiver, tolerance) is :front {
    :lit
  } else {
    :facing_away
  }

  pieces: List<Piece> = [piece_of(receiver, receiver.outline, exposure)]
  Shading { label: receiver.label, area: receiver.area_of(receiver.outline), pieces }
}

fn piece_of(receiver: Face, part: Polygon, take exposure: Exposure) -> Piece {
  Piece { exposure, corners: part.corners, area: receiver.area_of(part) }
}
