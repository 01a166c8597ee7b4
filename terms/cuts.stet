// What it means to cut a polygon in two. These terms are for claims, and aren't compiled.

import ../polygon { Halves, Plane, Point, Polygon }

// The polygon is either left whole on one side of the plane, or cut in two.
pub spec fn is_split(whole: Polygon, plane: Plane, halves: Halves) -> Bool {
  match (halves.above, halves.below) {
    (some(above), some(below)) => is_cut(whole, plane, above, below)
    (some(above), none) => identical(above, whole) and reaches_above(whole, plane)
    (none, some(below)) => identical(below, whole)
    (none, none) => false
  }
}

pub spec fn is_above(point: Point, plane: Plane) -> Bool {
  opaque
  plane.height(point) > 0.0
}

pub spec fn reaches_above(polygon: Polygon, plane: Plane) -> Bool {
  any corner in polygon.corners { is_above(corner, plane) }
}

pub spec fn is_cut(whole: Polygon, plane: Plane, above: Polygon, below: Polygon) -> Bool {
  opaque
  any above_from: Int {
    any below_from: Int {
      is_cut_at(whole, plane, above, above_from, below, below_from)
    }
  }
}

// The halves share one chord, and between them they go around the whole's outline exactly once.
// Each has the chord's ends as its first and last corners. In between, it has the whole's corners
// from the given position on, and those of the upper half are all above the plane.
pub spec fn is_cut_at(
  whole: Polygon,
  plane: Plane,
  above: Polygon,
  above_from: Int,
  below: Polygon,
  below_from: Int,
) -> Bool {
  lap = whole.corners.size
  above_to = above_from + above.corners.size - 3
  below_to = below_from + below.corners.size - 3
  (start, end) = (above.corners[0], below.corners[0])

  above_to < below_from
    and below_to < above_from + lap
    and follows(above, whole, above_from)
    and follows(below, whole, below_from)
    and identical(above.corners[above.corners.size - 1], end)
    and identical(below.corners[below.corners.size - 1], start)
    and meets(whole, plane, above_to, end, below_from)
    and meets(whole, plane, above_from, start, below_to - lap)
    and every at in 1..above.corners.size - 1 { is_above(above.corners[at], plane) }
}

// Apart from its first and last, the half's corners are the whole's, starting at `from`.
pub spec fn follows(half: Polygon, whole: Polygon, from: Int) -> Bool {
  every at in 1..half.corners.size - 1 {
    identical(half.corners[at], corner_of(whole, from + at - 1))
  }
}

// The point is the only one on the outline between two corners. It's either the corner that's
// between them, or the place where the edge that joins them goes down through the plane.
pub spec fn meets(whole: Polygon, plane: Plane, upper: Int, point: Point, lower: Int) -> Bool {
  match (upper - lower).abs() {
    1 => crosses(whole, plane, upper, point, lower)
    2 => identical(point, corner_of(whole, (upper + lower) / 2))
    else => false
  }
}

spec fn crosses(whole: Polygon, plane: Plane, upper: Int, point: Point, lower: Int) -> Bool {
  (here, next) = (corner_of(whole, upper), corner_of(whole, lower))
  (high, low) = (plane.height(here), plane.height(next))
  high > 0.0 > low and identical(point, here + (next - here) * high / (high - low))
}

spec fn corner_of(polygon: Polygon, at: Int) -> Point {
  polygon.corners[at.floor_mod(polygon.corners.size)]
}

// What's above the plane is kept. So may a strip be that's no deeper than `depth` below it.
pub spec data Border { plane: Plane, depth: F64 }

pub spec fn exactly(planes: [Plane]) -> [Border] {
  planes.map(plane => Border { plane, depth: 0.0 })
}

// The part is what's left of the whole after it has been cut back to each border in turn.
pub spec fn is_clipped(part: [Point], whole: Polygon, borders: [Border]) -> Bool {
  last = borders.last() else return identical(part, whole.corners)
  any rest: Polygon {
    is_clipped(rest.corners, whole, borders[..borders.size - 1])
      and is_upper_part(part, rest, last.plane, last.depth)
  }
}

// Some of the part is above the plane. Each of its corners is either one of the whole's that's no
// deeper than `depth` below the plane, or a place where one of the whole's edges crosses it.
pub spec fn is_upper_part(part: [Point], whole: Polygon, plane: Plane, depth: F64) -> Bool {
  opaque
  (any corner in part { is_above(corner, plane) })
    and every corner in part { is_kept_from(corner, whole, plane, depth) }
}

pub spec fn is_kept_from(point: Point, whole: Polygon, plane: Plane, depth: F64) -> Bool {
  opaque
  (not (plane.height(point) < -depth) and any at: Int { identical(point, corner_of(whole, at)) })
    or any upper: Int {
      crosses(whole, plane, upper, point, upper - 1)
        or crosses(whole, plane, upper, point, upper + 1)
    }
}

pub proof fn is_kept_whole(whole: Polygon, plane: Plane, slack: F64, depth: F64) {
  require not (slack < 0.0) and not (depth < 0.0)
  require every corner in whole.corners { plane.height(corner) > slack }
  claim is_upper_part(whole.corners, whole, plane, depth)

  prove every at, corner in whole.corners { is_kept_from(corner, whole, plane, depth) } by {
    prove identical(corner, corner_of(whole, at))
  }
}
