// Lights, and which side of a face they shine on.

import ./face { Face }
import ./polygon { Point }
import ./problem { Problem, is_in_range, largest_number }

pub type Light = toward_sun(Point) | lamp_at(Point)

internal fn Light.check(self) fails Problem {
  is_usable = match self {
    :toward_sun(way) => is_in_range(way) and way.max_abs_component() >= 1.0 / largest_number
    :lamp_at(lamp) => is_in_range(lamp)
  }

  if not is_usable { fail :bad_light }
}

// Returns a vector that points from a place to the light.
internal fn Light.seen_from(self, place: Point) -> Point {
  match self {
    :toward_sun(way) => way
    :lamp_at(lamp) => lamp - place
  }
}

pub type Side = front | back | edge_on

// Says which side of a face the light is on. It's on neither if moving the face's corners by the
// tolerance could put it in the face's plane.
internal fn Light.side_of(self, face: Face, tolerance: F64) -> Side {
  way = @seen_from(face.plane.anchor)
  height = face.plane.normal.dot(way)
  by_tilting = tolerance * way.length() / face.bounds.diagonal()
  margin = match self {
    :toward_sun(_) => by_tilting
    :lamp_at(_) => max(by_tilting, tolerance)
  }

  if height.abs() <= margin { :edge_on } else if height > 0.0 { :front } else { :back }
}
