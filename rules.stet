// The terms in which the spec's rules are claimed. None of this is compiled.

import ./face { Face }
import ./light { Light }
import ./shading { Shading }

// All the corners of one face are within the tolerance of the other's plane.
pub spec fn are_coplanar(a: Face, b: Face, tolerance: F64) -> Bool {
  (every corner in a.outline.corners { b.plane.height(corner).abs() <= tolerance })
    or every corner in b.outline.corners { a.plane.height(corner).abs() <= tolerance }
}

// The blocker is another panel, isn't coplanar, and isn't wholly behind the receiver.
pub spec fn may_shade(blocker: Face, receiver: Face, tolerance: F64) -> Bool {
  blocker.label != receiver.label
    and not are_coplanar(blocker, receiver, tolerance)
    and any corner in blocker.outline.corners { receiver.plane.height(corner) > tolerance }
}

pub spec fn faces_away(face: Face, light: Light) -> Bool {
  match light {
    :toward_sun(direction) => face.plane.normal.dot(direction) <= 0.0
    :lamp_at(position) => face.plane.height(position) <= 0.0
  }
}

pub spec fn is_wholly_unlit(shading: Shading, face: Face) -> Bool {
  shading.pieces.size == 1
    and shading.pieces[0].exposure is :facing_away
    and identical(shading.pieces[0].corners, face.outline.corners)
    and identical(shading.pieces[0].area, shading.area)
}

pub spec fn names_a_blocker(label: Str, receiver: Face, faces: [Face], tolerance: F64) -> Bool {
  any blocker in faces {
    blocker.label == label and may_shade(blocker, receiver, tolerance)
  }
}

// What's proved of each panel's shading.
pub spec fn keeps_the_rules(
  shading: Shading,
  receiver: Face,
  light: Light,
  faces: [Face],
  tolerance: F64,
) -> Bool {
  shading.label == receiver.label
    and (not faces_away(receiver, light) or is_wholly_unlit(shading, receiver))
    and every piece in shading.pieces {
      match piece.exposure {
        :lit => not faces_away(receiver, light)
        :shaded_by(label) => names_a_blocker(label, receiver, faces, tolerance)
        :facing_away => is_wholly_unlit(shading, receiver)
      }
    }
}
