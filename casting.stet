// Decides what a blocker casts its shadow by: its silhouette, the triangles of its fan, both or
// neither.

import ./face { Face }
import ./light { Light }
import ./polygon { Point }

pub table Casting | uses_silhouette: Bool | uses_fan: Bool {
  silhouette      | true                  | false
  fan             | false                 | true
  both            | true                  | true
  neither         | false                 | false
}

pub fn casting_of(blocker: Face, receiver: Face, light: Light, precision: F64) -> Casting {
  claim if result.uses_fan { blocker.is_warped() or light is :lamp_at(_) }

  // A face that's edge-on has no silhouette.
  match light {
    // A flat one hides nothing from the sun, but a warped one's triangles still can.
    :toward_sun(_) => if is_edge_on(blocker, light, precision) {
      return if blocker.is_warped() { :fan } else { :neither }
    }
    // Even a flat one can hide a wide angle from a lamp that's near it. A lamp also has to be well
    // clear of the warp, or its ray to a corner could miss the face's plane.
    :lamp_at(_) => if is_edge_on(blocker, light, precision)
        or light.is_level_with(blocker, 2.0 * blocker.warp) {
      return :fan
    }
  }

  if blocker.is_warped() and slides_behind(blocker, receiver, light) { :both } else { :silhouette }
}

// Whether the face's warp, or the precision if it's flat, leaves it unclear whether the light sees
// its front or its back. The tolerance has no say, since a shadow counts however much thinner than
// that it is.
fn is_edge_on(face: Face, light: Light, precision: F64) -> Bool {
  light.aspect_of(face, max(face.warp, precision)) is :edge_on
}

// A warped face's silhouette is slid along the rays onto its plane. It then blocks all that the fan
// does, unless that takes a corner behind the receiver.
fn slides_behind(blocker: Face, receiver: Face, light: Light) -> Bool {
  blocker.corners.any(
    corner => receiver.plane.height(light.slide(corner, blocker.plane)) < receiver.warp
  )
}

// Whether a triangle of a fan is left out, because its shadow would be thinner than the precision.
// That shadow's sides could be mostly rounding, and not enclose it.
pub fn is_too_thin(triangle: Face, receiver: Face, light: Light, precision: F64) -> Bool {
  match light {
    :toward_sun(_) =>
      triangle.width <= triangle.bounds.rounding_error() or is_edge_on(triangle, light, precision)
    :lamp_at(lamp) => is_too_thin_for_lamp(triangle, receiver, lamp, precision)
  }
}

// A lamp magnifies. Something that's `gap` from it, and looks `thickness` thick from there, has a
// shadow that's `thickness * reach / gap` wide at the distance `reach`.
fn is_too_thin_for_lamp(triangle: Face, receiver: Face, lamp: Point, precision: F64) -> Bool {
  (height, gap) = (triangle.plane.height(lamp).abs(), triangle.distance_to_border(lamp))
  thickness = if triangle.touches(lamp, height) {
    // A lamp that's over a triangle sees its whole width, however near it is to the plane.
    triangle.width
  } else {
    // From beside it, the rays slope by `height / gap`. They fall by that for each unit of the
    // triangle's length, and never by more than the whole height.
    min(triangle.width, height * min(1.0, triangle.bounds.diagonal() / gap))
  }

  // No part of the receiver is further from the lamp than this.
  reach = (lamp - receiver.middle).length() + receiver.bounds.diagonal()
  thickness * reach <= precision * gap
}
