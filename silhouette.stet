// A face's outline as a light sees it.
//
// A shadow is bounded by the whole plane through the light and each edge. The least warp or
// rounding can point a short edge anywhere, and its plane would then cut across the shadow. So
// what's convex is judged from the light, by those same planes, and no corner is moved first.

import ./face { Face }
import ./light { Light }
import ./polygon { Plane, Point, Polygon, last_digits }
import ./rules { is_among }
import ./terms/blocking { side_of_shadow }

// Returns the corners whose shadows are the corners of the face's. The light mustn't be edge-on.
pub fn silhouette(face: Face, light: Light) -> Polygon {
  claim if is_plainly_convex(face, light) { identical(result, face.outline) }
  claim identical(result, face.outline)
    or every corner in result.corners { is_among(corner, face.corners) }

  if is_plainly_convex(face, light) { return face.outline }

  var kept = Deque<Spoke>()
  for spoke in spokes_of(face, light) {
    invariant every at in 0..kept.size { is_among(kept[at].corner, face.corners) }

    while kept.size >= 2 {
      invariant every at in 0..kept.size { is_among(kept[at].corner, face.corners) }

      if sticks_out(kept[kept.size - 2], kept[kept.size - 1], spoke, face, light) { break }
      kept.pop_back()
    }

    kept.push_back(spoke)
  }

  // That walk never tried the corners at its two ends.
  while kept.size >= 3 {
    invariant every at in 0..kept.size { is_among(kept[at].corner, face.corners) }

    if not sticks_out(kept[kept.size - 2], kept[kept.size - 1], kept[0], face, light) {
      kept.pop_back()
    } else if not sticks_out(kept[kept.size - 1], kept[0], kept[1], face, light) {
      kept.pop_front()
    } else {
      return Polygon { corners: kept.map(spoke => spoke.corner) }
    }
  }

  // The light sees nothing wider than rounding, so any outline will do.
  face.outline
}

// Returns the plane through the light and an edge of a face's silhouette, facing into its shadow.
pub fn side_through(from: Point, to: Point, face: Face, light: Light) -> Plane {
  claim identical(result, side_of_shadow(from, to, face, light))

  // The middle is rounded, so a ray from there would tilt the plane if a lamp were near.
  ray = (light.seen_from(from) + light.seen_from(to)) / 2
  side = Plane.along((from + to) / 2, ray, to - from)
  if light.is_before(face) { side } else { side.flipped() }
}

// The least turn that's beyond doubt, as a share of the three vectors that measure it. Those are
// offsets, so they go by `last_digits`, and this is a thousand times that. It can be so wary
// because a turn that's in doubt only sends the face on the slower walk.
const plain_turn = 1e-12

// Whether the outline has all the corners that the caller gave, and the light sees it turn the same
// way at each, by far more than rounding could account for. Most are like that.
fn is_plainly_convex(face: Face, light: Light) -> Bool {
  outline = face.outline
  if outline.corners.size != face.corners.size { return false }
  if outline.corners.size == 3 { return true }

  facing = if light.is_before(face) { 1.0 } else { -1.0 }
  var corner = outline.corner(-1), arriving = corner - outline.corner(-2)
  for next in outline.corners {
    (leaving, ray) = (next - corner, light.seen_from(corner))
    scale = arriving.max_abs_component() * leaving.max_abs_component() * ray.max_abs_component()
    if not (facing * arriving.cross(leaving).dot(ray) > plain_turn * scale) { return false }
    (corner, arriving) = (next, leaving)
  }

  true
}

// A corner, its offset from the middle of them all, and where the light sees that in the face's
// plane. Offsets are accurate even where the coordinates are large.
data Spoke { corner: Point, offset: Point, seen: Point }

// Returns a spoke for each corner, in order around the middle.
fn spokes_of(face: Face, light: Light) -> List<Spoke> {
  claim every spoke in result { is_among(spoke.corner, face.corners) }

  (first, normal) = (face.corners[0], face.plane.normal)
  var to_middle = Point.zero()
  for corner in face.corners { to_middle += (corner - first) / F64(face.corners.size) }

  var spokes = face.corners.map(corner => {
    (offset, ray) = (corner - first - to_middle, light.seen_from(corner))
    Spoke { corner, offset, seen: offset - ray * (normal.dot(offset) / normal.dot(ray)) }
  })

  east = normal.cross(face.outline.corners[1] - face.middle)
  north = normal.cross(east)
  spokes.sort_by(spoke => north.dot(spoke.seen).atan2(east.dot(spoke.seen)))
  spokes
}

// Whether the silhouette needs a corner, going by its two neighbors. If two corners are in line
// with the middle, to within rounding, it only needs the outer one.
fn sticks_out(before: Spoke, spoke: Spoke, after: Spoke, face: Face, light: Light) -> Bool {
  reach = spoke.seen.length()
  arriving = side_between(before, spoke, face, light) else return reach > before.seen.length()
  leaving = side_between(spoke, after, face, light) else return reach > after.seen.length()
  arriving.normal.dot(after.corner - spoke.corner) > 0.0
    and leaving.normal.dot(before.corner - spoke.corner) > 0.0
}

// Returns the side along an edge, if that edge goes forward around the middle. One that's so short
// that its plane could underflow doesn't count.
fn side_between(from: Spoke, to: Spoke, face: Face, light: Light) -> Plane? {
  if (to.corner - from.corner).length() <= last_digits * from.offset.length() { return none }
  side = side_through(from.corner, to.corner, face, light)
  if side.normal.dot(from.offset) < 0.0 { side } else { none }
}
