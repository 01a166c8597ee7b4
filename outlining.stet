// Outlines a chosen part of one face.

import ./face { Face }
import ./joining/join { Region, join }
import ./layout { Layout }
import ./light { Light }
import ./shading { mosaic_of }

pub type Part = lit | shaded

// The regions of one panel's chosen part, with the largest first.
pub data Outlines { label: Text, regions: List<Region> }

// Each part is worked out from lit tiles alone, which in a low light are far fewer than the shaded.
pub fn outline_face(layout: Layout, receiver: Face, light: Light, part: Part) -> List<Region> {
  if not light.shines_on(receiver, layout.tolerance) { return [] }

  lit = mosaic_of(receiver, layout.shadows_on(receiver, light), light).lit
  match part {
    :lit => join(receiver, lit, [], layout.precision)
    :shaded => join(receiver, [receiver.outline], lit, layout.precision)
  }
}
