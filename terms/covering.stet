// What it means for pieces to cover a face once. These terms are for claims, and aren't compiled.

import ../bounds { Bounds }
import ../face { Face }
import ../mosaic { Mosaic }
import ../polygon { Halves, Plane, Polygon }
import ../shading { Piece }
import ./cuts { is_cut, is_split }

pub spec data Cut { whole: Polygon, plane: Plane, above: Polygon, below: Polygon }

// A record of cuts, each of which turned one polygon into two.
pub spec data Ledger { cuts: List<Cut> }

pub spec fn is_sound(ledger: Ledger) -> Bool {
  every cut in ledger.cuts { is_cut(cut.whole, cut.plane, cut.above, cut.below) }
}

// Returns how many copies of a shape the cuts made, less how many they used up.
pub spec fn gained(ledger: Ledger, shape: Polygon) -> Int {
  ledger.cuts.sum(
    cut => one_if(cut.above, shape) + one_if(cut.below, shape) - one_if(cut.whole, shape)
  )
}

pub spec fn copies(polygons: [Polygon], shape: Polygon) -> Int {
  polygons.sum(polygon => one_if(polygon, shape))
}

pub spec fn one_if(polygon: Polygon, shape: Polygon) -> Int {
  opaque
  if identical(polygon.corners, shape.corners) { 1 } else { 0 }
}

// Adds a split to the ledger, if it cut anything.
pub spec fn with_split(ledger: Ledger, whole: Polygon, plane: Plane, halves: Halves) -> Ledger {
  opaque

  claim if is_sound(ledger) and is_split(whole, plane, halves) { is_sound(result) }
  claim if is_split(whole, plane, halves) {
    every shape: Polygon {
      gained(result, shape) + one_if(whole, shape)
        == gained(ledger, shape) + one_if_any(halves.above, shape) + one_if_any(halves.below, shape)
    }
  }

  if halves.above is some(above) and halves.below is some(below) {
    Ledger { cuts: ledger.cuts + [Cut { whole, plane, above, below }] }
  } else {
    ledger
  }
}

pub spec fn one_if_any(polygon: Polygon?, shape: Polygon) -> Int {
  if polygon is some(found) { one_if(found, shape) } else { 0 }
}

pub spec fn merged(first: Ledger, second: Ledger) -> Ledger {
  opaque

  claim if is_sound(first) and is_sound(second) { is_sound(result) }
  claim every shape: Polygon {
    gained(result, shape) == gained(first, shape) + gained(second, shape)
  }

  Ledger { cuts: first.cuts + second.cuts }
}

// How a mosaic was made: its cuts, and each shadow's tiles before any were joined.
pub spec data History { ledger: Ledger, unjoined: List<List<Polygon>> }

// The tiles are just what the cuts leave of the face's outline. Each half of a cut was either cut
// again or became a tile, exactly once. Then some shadows' tiles were joined.
pub spec fn covers_once(mosaic: Mosaic, face: Face) -> Bool {
  unjoined = mosaic.history.unjoined
  is_sound(mosaic.history.ledger)
    and (every shape: Polygon {
      one_if(face.outline, shape) + gained(mosaic.history.ledger, shape)
        == copies(mosaic.lit, shape) + unjoined.sum(tiles => copies(tiles, shape))
    })
    and unjoined.size == mosaic.shaded.size
    and every at, tiles in mosaic.shaded { is_joined_from(tiles, unjoined[at], face) }
}

// The tiles are unchanged, or several have become one polygon with their area, to within rounding.
pub spec fn is_joined_from(joined: [Polygon], tiles: [Polygon], face: Face) -> Bool {
  identical(joined, tiles)
    or (joined.size == 1 and tiles.size > 1 and has_area_of(joined[0], tiles, face))
}

spec fn has_area_of(whole: Polygon, tiles: [Polygon], face: Face) -> Bool {
  opaque
  (face.area_of(whole) - tiles.sum(tile => face.area_of(tile))).abs()
    <= face.bounds.rounding_error() * Bounds.around(whole.corners).diagonal()
}

// The pieces are a mosaic's tiles, each once and in order.
pub spec fn is_covered_once(face: Face, pieces: [Piece]) -> Bool {
  any mosaic: Mosaic {
    covers_once(mosaic, face)
      and are_made_of(pieces, mosaic.lit + mosaic.shaded.flat_map(tiles => tiles), face)
  }
}

// Each tile is a piece with the tile's corners and area, unless it has no area.
pub spec fn are_made_of(pieces: [Piece], tiles: [Polygon], face: Face) -> Bool {
  kept = tiles.filter(tile => has_area(tile, face))
  pieces.size == kept.size and every at, piece in pieces { is_made_of(piece, kept[at], face) }
}

spec fn has_area(tile: Polygon, face: Face) -> Bool {
  opaque
  face.area_of(tile) > 0.0
}

spec fn is_made_of(piece: Piece, tile: Polygon, face: Face) -> Bool {
  opaque
  identical(piece.corners, tile.corners) and identical(piece.area, face.area_of(tile))
}
