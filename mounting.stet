// Moves a lamp that's on a panel to that panel's front, since its coordinates can't say which side
// was meant.

import ./layout { Layout }
import ./light { Light }
import ./rules { is_valid_light }
import ./terms/mounts { as_placed, is_accepted }

pub type Placement =
  | placed(Light)  // All the answers are those of this light.
  | unusable
  | hemmed_in(Text)  // It holds the label of the first panel that the lamp is on.

pub fn place(layout: Layout, light: Light) -> Placement {
  claim (result is :placed(_)) == is_accepted(layout, light)
  claim if result is :placed(placed) {
    identical(placed, as_placed(layout, light)) and is_valid_light(placed)
  }

  if not light.is_usable() { return :unusable }
  :lamp_at(lamp) = light else return :placed(light)
  mounts = layout.mounts_of(lamp)
  first = layout.faces[mounts.first() else return :placed(light)]

  moved = lamp + first.plane.normal * (2.0 * layout.tolerance - first.plane.height(lamp))
  is_clear = mounts.all(at => layout.faces[at].plane.height(moved) > layout.tolerance)
    and layout.mounts_of(moved).is_empty()
  if not is_clear { return :hemmed_in(first.label) }
  if Light.lamp_at(moved).is_usable() { :placed(:lamp_at(moved)) } else { :unusable }
}
