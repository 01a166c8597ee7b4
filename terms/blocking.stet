// What it means for a panel to be in the way. These terms are for claims, and aren't compiled.

import ../bounds { Bounds }
import ../cutting_order { in_cutting_order }
import ../face { Face }
import ../light { Light }
import ../polygon { Plane, Point, Polygon }
import ../shadow { Shadow, flattened }
import ../silhouette { silhouette }
import ./cuts { Border, exactly, is_above, is_clipped }

// All the corners of one face are within the tolerance of the other's plane.
pub spec fn are_coplanar(a: Face, b: Face, tolerance: F64) -> Bool {
  (every corner in a.outline.corners { b.plane.height(corner).abs() <= tolerance })
    or every corner in b.outline.corners { a.plane.height(corner).abs() <= tolerance }
}

// The blocker is another panel, isn't coplanar, and isn't wholly behind the receiver.
pub spec fn may_shade(blocker: Face, receiver: Face, tolerance: F64) -> Bool {
  blocker.position != receiver.position
    and not are_coplanar(blocker, receiver, tolerance)
    and any corner in blocker.outline.corners { receiver.plane.height(corner) > tolerance }
}

// The plane through the light and an edge of a face, facing the middle of its shadow.
pub spec fn side_of_shadow(from: Point, to: Point, face: Face, light: Light) -> Plane {
  opaque
  side = Plane.along((from + to) / 2, (toward(light, from) + toward(light, to)) / 2, to - from)
  if is_in_front(light, face) { side } else { side.flipped() }
}

// Those planes for each edge of the face's silhouette. Putting them in order loses none.
pub spec fn sides_of_shadow(face: Face, receiver: Face, light: Light) -> [Plane] {
  opaque
  outline = silhouette(face, light)
  sides = range_list(0, outline.corners.size)
    .map(at => side_of_shadow(outline.corner(at), outline.corner(at + 1), face, light))

  in_cutting_order(sides, outline, receiver)
}

// The face's own plane, facing away from the light.
pub spec fn far_side(face: Face, light: Light) -> Plane {
  if is_in_front(light, face) { face.plane.flipped() } else { face.plane }
}

pub spec fn is_in_front(light: Light, face: Face) -> Bool {
  opaque
  face.plane.normal.dot(toward(light, face.plane.anchor)) > 0.0
}

spec fn toward(light: Light, place: Point) -> Point {
  match light {
    :toward_sun(direction) => direction
    :lamp_at(position) => position - place
  }
}

// The planes around the space between the light and the receiver. They allow for its warp, and a
// lamp's for rounding.
pub spec fn beam_of(receiver: Face, light: Light) -> [Plane] {
  for_rounding = match light {
    :toward_sun(_) => 0.0
    :lamp_at(lamp) => receiver.bounds.union(Bounds { low: lamp, high: lamp }).rounding_error()
  }

  warp = receiver.warp
  sides = range_list(0, receiver.outline.corners.size).map(at => {
    (middle, direction) = receiver.edge(at)
    Plane.along(middle, toward(light, middle), direction)
  })

  sides.map(side => side.lowered(for_rounding + 2.0 * warp)) + [receiver.plane.lowered(warp)]
}

// Some of the blocker is left after clipping it to that space.
pub spec fn enters_the_beam(blocker: Face, receiver: Face, light: Light) -> Bool {
  whole = flattened(silhouette(blocker, light), blocker, light)
  any part: Polygon {
    is_clipped(part.corners, whole, exactly(beam_of(receiver, light)))
  }
}

// A shadow's borders, which may be overstepped by their leeways, measured along the receiver.
pub spec fn borders_of(
  sides: [Plane],
  side_leeway: F64,
  behind: Plane,
  foot_leeway: F64,
  receiver: Face,
) -> [Border] {
  sides.map(plane => Border { plane, depth: side_leeway * receiver.slope_of(plane) })
    + [Border { plane: behind, depth: foot_leeway * receiver.slope_of(behind) }]
}

// The piece was clipped to the blocker's shadow: inside the plane through the light and each of its
// edges, and on its far side from the light. It oversteps those by the tolerance at most.
pub spec fn is_in_shadow(
  corners: [Point],
  blocker: Face,
  receiver: Face,
  light: Light,
  tolerance: F64,
) -> Bool {
  sides = sides_of_shadow(blocker, receiver, light)
  any beside: F64 {
    any at_foot: F64 {
      beside <= tolerance and at_foot <= tolerance and any patch: Polygon {
        is_clipped(
          corners,
          patch,
          borders_of(sides, beside, far_side(blocker, light), at_foot, receiver),
        )
      }
    }
  }
}

// What casts a shadow is a whole panel. If that's warped, or the light is a lamp, it may be a
// triangle of the panel's fan.
pub spec fn is_part_of(caster: Face, blocker: Face, light: Light) -> Bool {
  opaque
  identical(caster, blocker)
    or ((blocker.is_warped() or light is :lamp_at(_)) and any at in 2..blocker.corners.size {
      blocker.fan_triangle(at) is some(triangle) and identical(caster, triangle)
    })
}

pub spec fn is_cast_by(
  shadow: Shadow,
  caster: Face,
  receiver: Face,
  light: Light,
  tolerance: F64,
) -> Bool {
  opaque
  enters_the_beam(caster, receiver, light)
    and identical(shadow.sides, sides_of_shadow(caster, receiver, light))
    and identical(shadow.behind, far_side(caster, light))
    and shadow.side_seam <= tolerance
    and shadow.foot_seam <= tolerance
}

pub spec fn is_shadow_of(
  shadow: Shadow,
  blocker: Face,
  receiver: Face,
  light: Light,
  tolerance: F64,
) -> Bool {
  may_shade(blocker, receiver, tolerance) and any caster: Face {
    is_part_of(caster, blocker, light) and is_cast_by(shadow, caster, receiver, light, tolerance)
  }
}

pub spec fn are_shadows_on(
  shadows: [Shadow],
  receiver: Face,
  light: Light,
  faces: [Face],
  tolerance: F64,
) -> Bool {
  every shadow in shadows {
    shadow.blocker < faces.size
      and is_shadow_of(shadow, faces[shadow.blocker], receiver, light, tolerance)
  }
}

pub spec fn is_cut_to(tile: Polygon, shadow: Shadow, receiver: Face) -> Bool {
  any beside: F64 {
    any at_foot: F64 {
      beside <= shadow.side_seam and at_foot <= shadow.foot_seam and any patch: Polygon {
        is_clipped(
          tile.corners,
          patch,
          borders_of(shadow.sides, beside, shadow.behind, at_foot, receiver),
        )
      }
    }
  }
}

pub spec fn are_in_their_shadows(
  shaded: [List<Polygon>],
  shadows: [Shadow],
  receiver: Face,
) -> Bool {
  shaded.size == shadows.size and every at, tiles in shaded {
    every tile in tiles { is_cut_to(tile, shadows[at], receiver) }
  }
}

// The piece names a panel that's in the way.
pub spec fn names_a_blocker(
  label: Str,
  corners: [Point],
  receiver: Face,
  light: Light,
  faces: [Face],
  tolerance: F64,
) -> Bool {
  any blocker in faces {
    blocker.label == label and is_in_the_way(blocker, corners, receiver, light, tolerance)
  }
}

pub spec fn is_in_the_way(
  blocker: Face,
  corners: [Point],
  receiver: Face,
  light: Light,
  tolerance: F64,
) -> Bool {
  opaque
  may_shade(blocker, receiver, tolerance) and any caster: Face {
    is_part_of(caster, blocker, light)
      and enters_the_beam(caster, receiver, light)
      and is_in_shadow(corners, caster, receiver, light, tolerance)
      // So a panel that's beyond the lamp, or behind the piece, is never named.
      and any corner in corners { is_above(corner, far_side(caster, light)) }
  }
}

pub proof fn a_tile_has_its_blocker(
  tile: Polygon,
  shadow: Shadow,
  blocker: Face,
  receiver: Face,
  light: Light,
  tolerance: F64,
) {
  require is_shadow_of(shadow, blocker, receiver, light, tolerance),
    is_cut_to(tile, shadow, receiver)
  claim is_in_the_way(blocker, tile.corners, receiver, light, tolerance)
}
