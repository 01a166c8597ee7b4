// What becomes of a lamp that's on a panel. These terms are for claims, and aren't compiled.

import ../layout { Layout }
import ../light { Light }
import ../rules { is_valid_light }
import ../series { Sample }

// A lamp goes along the normal of the first panel that it's on, to twice the tolerance in front of
// it. Any other light stays as it is.
pub spec fn as_placed(layout: Layout, light: Light) -> Light {
  :lamp_at(lamp) = light else return light
  first = layout.mounts_of(lamp).first() else return light
  plane = layout.faces[first].plane
  :lamp_at(lamp + plane.normal * (2.0 * layout.tolerance - plane.height(lamp)))
}

// The light is in range, before and after it's placed. A lamp ends up on no panel, and more than
// the tolerance in front of each one that it was on.
pub spec fn is_accepted(layout: Layout, light: Light) -> Bool {
  placed = as_placed(layout, light)
  is_valid_light(light) and is_valid_light(placed) and match (light, placed) {
    (:lamp_at(given), :lamp_at(moved)) => layout.mounts_of(moved).is_empty()
      and every at in layout.mounts_of(given) {
        layout.faces[at].plane.height(moved) > layout.tolerance
      }
    else => true
  }
}

pub spec fn all_as_placed(layout: Layout, samples: [Sample]) -> [Sample] {
  samples.map(sample => Sample { ..sample, light: as_placed(layout, sample.light) })
}
