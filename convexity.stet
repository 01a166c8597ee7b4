// Checks that a panel's corners make a convex outline, and finds the ones that it needs.
//
// Turns, and distances from edges, are as they're seen from above the panel's plane, whose normal
// has to have a length of 1.

import math { pi }

import ./polygon { Plane, Point, Polygon }
import ./rules { is_among }

// Drops each corner that repeats the one before it. Many formats repeat the first one at the end.
pub fn without_repeats(corners: [Point], tolerance: F64) -> List<Point> {
  claim every corner in result { is_among(corner, corners) }

  var kept = List<Point>()
  for corner in corners {
    if kept.last() is some(last) and (corner - last).length() <= tolerance { continue }
    kept.push(corner)
  }

  while kept.size > 1 and (kept[kept.size - 1] - kept[0]).length() <= tolerance { _ = kept.pop() }
  kept
}

// Returns the polygon without the corners where it doesn't turn left, or none if it isn't convex.
// Even a dent that's within the tolerance has to go, because a shadow is bounded by the whole line
// through each edge, and the line through a short, crooked edge would cut across the panel.
pub fn convex_outline(given: Polygon, plane: Plane, tolerance: F64) -> Polygon? {
  claim if result is some(outline) {
    every corner in outline.corners { is_among(corner, given.corners) }
  }

  // The corner that's furthest from the middle can't be in a dent.
  start = try furthest_from(plane.anchor, given)
  end = start + given.corners.size
  if outline_through(left_turns(given, start, end, plane), given, plane, tolerance)
      is some(outline) {
    return outline
  }

  // At a sharp tip, rounding can take one side across the other, so that the tip seems to turn
  // right. Such a tip is at one of the two far ends, so walk from end to end and back.
  opposite = try furthest_from(given.corners[start], given)
  tip = if opposite > start { opposite } else { opposite + given.corners.size }
  kept = left_turns(given, start, tip, plane) + left_turns(given, tip, end, plane)[1..]
  outline_through(kept, given, plane, tolerance)
}

fn furthest_from(place: Point, given: Polygon) -> Int? {
  given.corners.find_max_by(corner => (corner - place).length())
}

// Returns the positions along a path from one corner to another that only turns left. It skips any
// corners in between that it has to.
fn left_turns(given: Polygon, from: Int, to: Int, plane: Plane) -> List<Int> {
  proved require 0 <= from <= to < 2 * given.corners.size
  claim result.size > 0 and every at in result { from <= at <= to }

  var kept: List<Int> = [from]
  for at in from + 1..=to {
    while kept is [.., before, last] {
      decreases kept.size

      if turn(given.corner(before), given.corner(last), given.corner(at), plane) > 0.0 { break }
      _ = kept.pop()
    }

    kept.push(at)
  }

  kept
}

// Returns the outline of the corners that one lap kept, if that's convex, and the others are within
// the tolerance of its edges.
fn outline_through(kept: [Int], given: Polygon, plane: Plane, tolerance: F64) -> Polygon? {
  proved require kept.size > 0 and every at in kept { at < 2 * given.corners.size }
  claim if result is some(outline) {
    every corner in outline.corners { is_among(corner, given.corners) }
  }

  for edge in 1..kept.size {
    (from, to) = (kept[edge - 1], kept[edge])
    direction = plane.parallel_part(given.corner(to) - given.corner(from)).normalize_or_zero()
    var reached = 0.0
    for dropped in from + 1..to {
      gap = distance_to_edge(given.corner(dropped), given.corner(from), given.corner(to), plane)
      if not (gap <= tolerance) { return none }

      // The corners along an edge have to be in order too.
      progress = direction.dot(given.corner(dropped) - given.corner(from))
      if progress < reached - tolerance { return none }
      reached = max(reached, progress)
    }
  }

  // The walk passed its first corner twice. The outline begins where the caller's did.
  positions = kept[1..].map(at => at.floor_mod(given.corners.size)).sorted()
  if positions.size < 3 { return none }
  outline = Polygon { corners: positions.map(at => given.corners[at]) }
  if goes_around_once(outline, plane) { outline } else { none }
}

// Whether the outline turns left at every corner, and goes around only once, as a star doesn't. The
// walks above never try their ends, where an outline that crosses itself can turn right.
fn goes_around_once(outline: Polygon, plane: Plane) -> Bool {
  var turned = 0.0
  for at, corner in outline.corners {
    angle = turn(outline.corner(at - 1), corner, outline.corner(at + 1), plane)
    if angle <= 0.0 { return false }
    turned += angle
  }

  turned < 3.0 * pi
}

// Whether a convex outline has an edge with all its corners within the tolerance of that edge's
// line.
pub fn is_thin(outline: Polygon, plane: Plane, tolerance: F64) -> Bool {
  for at in 0..outline.corners.size {
    if not outline.rises_above(inside_edge(outline, at, plane), tolerance) { return true }
  }

  false
}

// Returns the plane whose height is how far a place is inside one of an outline's edges.
pub fn inside_edge(outline: Polygon, at: Size, plane: Plane) -> Plane {
  from = outline.corner(at)
  Plane {
    anchor: from,
    normal: plane.normal.cross(outline.corner(at + 1) - from).normalize_or_zero(),
  }
}

// Returns the angle by which a path turns left at `corner`.
fn turn(before: Point, corner: Point, after: Point, plane: Plane) -> F64 {
  (arriving, leaving) = (plane.parallel_part(corner - before), plane.parallel_part(after - corner))
  arriving.cross(leaving).dot(plane.normal).atan2(arriving.dot(leaving))
}

// Returns the distance from a point to an edge.
pub fn distance_to_edge(point: Point, from: Point, to: Point, plane: Plane) -> F64 {
  (edge, offset) = (plane.parallel_part(to - from), plane.parallel_part(point - from))
  if offset.dot(edge) <= 0.0 { return offset.length() }
  (offset - edge * min(offset.dot(edge) / edge.length_squared(), 1.0)).length()
}
