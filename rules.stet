// The terms in which the spec's rules are claimed. None of this is compiled.

import ./bounds { Bounds }
import ./cuts { Border, Ledger, copies, exactly, gained, is_above, is_clipped, is_sound, one_if }
import ./face { Face }
import ./light { Light }
import ./mosaic { Mosaic }
import ./polygon { Plane, Point, Polygon }
import ./shading { Piece, Shading }
import ./shadow { Shadow }

// How a mosaic was made: its cuts, and each shadow's tiles before any were joined.
pub spec data History { ledger: Ledger, unjoined: List<List<Polygon>> }

// The tiles are just what the cuts leave of the face's outline. Each half of a cut was either cut
// again or became a tile, exactly once. Then some shadows' tiles were joined.
pub spec fn covers_once(mosaic: Mosaic, face: Face) -> Bool {
  unjoined = mosaic.history.unjoined
  is_sound(mosaic.history.ledger)
    and (every shape: Polygon {
      one_if(face.outline, shape) + gained(mosaic.history.ledger, shape)
        == copies(mosaic.lit, shape) + unjoined.sum(tiles => copies(tiles, shape))
    })
    and unjoined.size == mosaic.shaded.size
    and every at, tiles in mosaic.shaded { is_joined_from(tiles, unjoined[at], face) }
}

// The tiles are unchanged, or several have become one polygon with their area, to within rounding.
pub spec fn is_joined_from(joined: [Polygon], tiles: [Polygon], face: Face) -> Bool {
  identical(joined, tiles)
    or (joined.size == 1 and tiles.size > 1 and has_area_of(joined[0], tiles, face))
}

spec fn has_area_of(whole: Polygon, tiles: [Polygon], face: Face) -> Bool {
  opaque
  (face.area_of(whole) - tiles.sum(tile => face.area_of(tile))).abs()
    <= face.bounds.rounding_error() * Bounds.around(whole.corners).diagonal()
}

// The pieces are a mosaic's tiles, each once and in order.
pub spec fn is_covered_once(face: Face, pieces: [Piece]) -> Bool {
  any mosaic: Mosaic {
    covers_once(mosaic, face)
      and are_made_of(pieces, mosaic.lit + mosaic.shaded.flat_map(tiles => tiles), face)
  }
}

// Each tile is a piece with the tile's corners and area, unless it has no area.
pub spec fn are_made_of(pieces: [Piece], tiles: [Polygon], face: Face) -> Bool {
  kept = tiles.filter(tile => has_area(tile, face))
  pieces.size == kept.size and every at, piece in pieces { is_made_of(piece, kept[at], face) }
}

spec fn has_area(tile: Polygon, face: Face) -> Bool {
  opaque
  face.area_of(tile) > 0.0
}

spec fn is_made_of(piece: Piece, tile: Polygon, face: Face) -> Bool {
  opaque
  identical(piece.corners, tile.corners) and identical(piece.area, face.area_of(tile))
}

// All the corners of one face are within the tolerance of the other's plane.
pub spec fn are_coplanar(a: Face, b: Face, tolerance: F64) -> Bool {
  (every corner in a.outline.corners { b.plane.height(corner).abs() <= tolerance })
    or every corner in b.outline.corners { a.plane.height(corner).abs() <= tolerance }
}

// The blocker is another panel, isn't coplanar, and isn't wholly behind the receiver.
pub spec fn may_shade(blocker: Face, receiver: Face, tolerance: F64) -> Bool {
  blocker.label != receiver.label
    and not are_coplanar(blocker, receiver, tolerance)
    and any corner in blocker.outline.corners { receiver.plane.height(corner) > tolerance }
}

pub spec fn faces_away(face: Face, light: Light) -> Bool {
  match light {
    :toward_sun(direction) => face.plane.normal.dot(direction) <= 0.0
    :lamp_at(position) => face.plane.height(position) <= 0.0
  }
}

// The light is in front, and moving the face's corners by the tolerance couldn't make it edge-on.
pub spec fn faces_the_light(face: Face, light: Light, tolerance: F64) -> Bool {
  match light {
    :toward_sun(direction) => {
      height = face.plane.normal.dot(direction)
      height > 0.0 and height > tolerance * direction.length() / face.bounds.diagonal()
    }
    :lamp_at(position) => {
      (height, distance) = (face.plane.height(position), (position - face.plane.anchor).length())
      height > 0.0 and height > tolerance and height > tolerance * distance / face.bounds.diagonal()
    }
  }
}

pub spec fn is_wholly_unlit(shading: Shading, face: Face) -> Bool {
  shading.pieces.size == 1
    and shading.pieces[0].exposure is :facing_away
    and identical(shading.pieces[0].corners, face.outline.corners)
    and identical(shading.pieces[0].area, shading.area)
}

// The planes through the light and each of a face's edges, facing the middle of its shadow.
pub spec fn sides_of_shadow(face: Face, light: Light) -> [Plane] {
  opaque
  range_list(0, face.outline.corners.size).map(at => {
    (middle, direction) = face.edge(at)
    side = Plane { anchor: middle, normal: toward(light, middle).cross(direction) }
    if is_in_front(light, face) { side } else { side.flipped() }
  })
}

// The face's own plane, facing away from the light.
pub spec fn far_side(face: Face, light: Light) -> Plane {
  if is_in_front(light, face) { face.plane.flipped() } else { face.plane }
}

pub spec fn is_in_front(light: Light, face: Face) -> Bool {
  opaque
  face.plane.normal.dot(toward(light, face.plane.anchor)) > 0.0
}

spec fn toward(light: Light, place: Point) -> Point {
  match light {
    :toward_sun(direction) => direction
    :lamp_at(position) => position - place
  }
}

// Some of the blocker is left after clipping it to the space between the light and the receiver.
pub spec fn enters_the_beam(blocker: Face, receiver: Face, light: Light) -> Bool {
  beam = sides_of_shadow(receiver, light) + [receiver.plane]
  any part: Polygon { is_clipped(part.corners, blocker.outline, exactly(beam)) }
}

// Borders that may be overstepped by the leeway, measured along the receiver.
pub spec fn loosely(planes: [Plane], leeway: F64, receiver: Face) -> [Border] {
  planes.map(plane => Border { plane, depth: leeway * receiver.slope_of(plane) })
}

// The piece was clipped to the blocker's shadow: inside the plane through the light and each of its
// edges, and on its far side from the light. It oversteps those by the tolerance at most.
pub spec fn is_in_shadow(
  corners: [Point],
  blocker: Face,
  receiver: Face,
  light: Light,
  tolerance: F64,
) -> Bool {
  planes = sides_of_shadow(blocker, light) + [far_side(blocker, light)]
  any leeway: F64 {
    leeway <= tolerance and any region: Polygon {
      is_clipped(corners, region, loosely(planes, leeway, receiver))
    }
  }
}

pub spec fn is_shadow_of(
  shadow: Shadow,
  blocker: Face,
  receiver: Face,
  light: Light,
  tolerance: F64,
) -> Bool {
  may_shade(blocker, receiver, tolerance)
    and enters_the_beam(blocker, receiver, light)
    and identical(shadow.sides, sides_of_shadow(blocker, light))
    and identical(shadow.behind, far_side(blocker, light))
    and shadow.seam <= tolerance
}

pub spec fn is_cut_to(tile: Polygon, shadow: Shadow, receiver: Face) -> Bool {
  any leeway: F64 {
    leeway <= shadow.seam and any region: Polygon {
      is_clipped(tile.corners, region, loosely(shadow.sides + [shadow.behind], leeway, receiver))
    }
  }
}

pub spec fn are_in_their_shadows(
  shaded: [List<Polygon>],
  shadows: [Shadow],
  receiver: Face,
) -> Bool {
  shaded.size == shadows.size and every at, tiles in shaded {
    every tile in tiles { is_cut_to(tile, shadows[at], receiver) }
  }
}

// The piece names a panel that's in the way.
pub spec fn names_a_blocker(
  label: Str,
  corners: [Point],
  receiver: Face,
  light: Light,
  faces: [Face],
  tolerance: F64,
) -> Bool {
  any blocker in faces {
    blocker.label == label and is_in_the_way(blocker, corners, receiver, light, tolerance)
  }
}

pub spec fn is_in_the_way(
  blocker: Face,
  corners: [Point],
  receiver: Face,
  light: Light,
  tolerance: F64,
) -> Bool {
  opaque
  may_shade(blocker, receiver, tolerance)
    and enters_the_beam(blocker, receiver, light)
    and is_in_shadow(corners, blocker, receiver, light, tolerance)
    // So a panel that's beyond the lamp, or behind the piece, is never named.
    and any corner in corners { is_above(corner, far_side(blocker, light)) }
}

pub proof fn a_tile_has_its_blocker(
  tile: Polygon,
  shadow: Shadow,
  blocker: Face,
  receiver: Face,
  light: Light,
  tolerance: F64,
) {
  require is_shadow_of(shadow, blocker, receiver, light, tolerance),
    is_cut_to(tile, shadow, receiver)
  claim is_in_the_way(blocker, tile.corners, receiver, light, tolerance)
}

// What's proved of each panel's shading.
pub spec fn keeps_the_rules(
  shading: Shading,
  receiver: Face,
  light: Light,
  faces: [Face],
  tolerance: F64,
) -> Bool {
  shading.label == receiver.label
    and identical(shading.area, receiver.area_of(receiver.outline))
    and (not faces_away(receiver, light) or is_wholly_unlit(shading, receiver))
    and (is_wholly_unlit(shading, receiver) or is_covered_once(receiver, shading.pieces))
    and every piece in shading.pieces {
      match piece.exposure {
        :lit => not faces_away(receiver, light)
        :shaded_by(label) =>
          names_a_blocker(label, piece.corners, receiver, light, faces, tolerance)
        :facing_away =>
          is_wholly_unlit(shading, receiver) and not faces_the_light(receiver, light, tolerance)
      }
    }
}
