// Outlines a chosen part of one face.

import ./face { Face }
import ./joining/join { Region, join }
import ./layout { Layout }
import ./light { Light }
import ./polygon { Polygon }
import ./rules { are_largest_first, are_positions_of, has_whole_rings, keeps_the_region_rules }
import ./shading { mosaic_of }
import ./shadow { Shadow }

pub type Part =
  | lit
  | shaded
  | cast_by(List<Text>)  // Every place that these panels hide from the light, even where others do.
  | added_by(List<Text>)  // The shade that would be lit without these panels.

internal fn Part.labels(self) -> [Text] {
  match self {
    :lit | :shaded => []
    :cast_by(labels) | :added_by(labels) => labels
  }
}

// The regions of one panel's chosen part, with the largest first.
pub data Outlines { label: Text, regions: List<Region> }

// `listed` has the positions of the faces that the part names.
pub fn outline_face(
  layout: Layout,
  receiver: Face,
  light: Light,
  part: Part,
  listed: Set<Size>,
) -> List<Region> {
  proved require are_positions_of(listed, part.labels(), layout.faces)
  claim keeps_the_region_rules(result, receiver, light, part, layout.faces, layout.tolerance)

  if not light.shines_on(receiver, layout.tolerance) { return [] }

  shadows = layout.shadows_on(receiver, light)
  theirs = shadows.filter(shadow => listed.has(shadow.blocker))
  match part {
    :lit => join(receiver, mosaic_of(receiver, shadows, light).lit, [], layout.precision)
    :shaded => shade_added(layout, receiver, light, [], shadows)
    :cast_by(_) => shade_added(layout, receiver, light, [], theirs)
    :added_by(_) => {
      others = shadows.filter(shadow => not listed.has(shadow.blocker))
      shade_added(layout, receiver, light, others, theirs)
    }
  }
}

// Returns what's lit under the earlier shadows, and isn't once the later ones fall too. That only
// takes lit tiles, which in a low light are far fewer than the shaded ones.
fn shade_added(
  layout: Layout,
  receiver: Face,
  light: Light,
  earlier: [Shadow],
  later: [Shadow],
) -> List<Region> {
  claim result.is_empty() or not later.is_empty()
  claim are_largest_first(result)
  claim every region in result { has_whole_rings(region) }

  if later.is_empty() { return [] }

  // In this order, the second mosaic begins with the cuts of the first, and closes the same seams.
  before = mosaic_of(receiver, earlier, light).lit
  after = mosaic_of(receiver, earlier + later, light).lit

  // One new building leaves most tiles as they were, and those would only cancel.
  join(receiver, not_among(before, after), not_among(after, before), layout.precision)
}

fn not_among(tiles: [Polygon], others: [Polygon]) -> List<Polygon> {
  keys = Set.of(others.map(key_of))
  tiles.filter(tile => not keys.has(key_of(tile)))
}

fn key_of(tile: Polygon) -> List<(u64, u64, u64)> {
  tile.corners.map(corner => (corner.x.bits(), corner.y.bits(), corner.z.bits()))
}
