// The shadow that one face casts on another.

import ./bounds { Bounds }
import ./face { Face }
import ./light { Light }
import ./polygon { Plane, Polygon }
import ./terms/blocking { beam_of, is_in_front, is_shadow_of, sides_of_shadow }

pub type Precision = F64 where it > 0.0

// The shadow is the part of the receiver that's above all of `sides`, and above `behind`.
//
// A blocker is projected edge by edge, as planes, and not corner by corner. A corner that's close
// to a lamp has no accurate projection, but a plane needs no division. And blockers that share an
// edge share its plane, so no light leaks between their shadows.
pub data Shadow {
  // The blocker's position in the scene.
  blocker: Size,
  // The part of the blocker that's between the light and the receiver.
  in_the_way: Polygon,
  // The planes through the light and each of the blocker's edges.
  sides: List<Plane>,
  // The blocker's own plane, facing away from the light.
  behind: Plane,
  // A corner that's this close to the shadow's edge counts as on it.
  precision: Precision,
  // The widest strip of light that's taken for a seam, and is closed: beside one of the sides, and
  // at the blocker's foot, where it meets the receiver.
  side_seam: F64,
  foot_seam: F64,
} where precision <= side_seam and precision <= foot_seam

// Returns the planes that enclose the space between the light and a face that's turned toward it.
pub fn beam_to(receiver: Face, light: Light) -> List<Plane> {
  proved require is_in_front(light, receiver)
  claim identical(result, beam_of(receiver, light))

  // A beam comes to a point at a lamp, where rounding could clip away all of a panel that's close.
  margin = if light is :lamp_at(lamp) {
    receiver.bounds.union(Bounds { low: lamp, high: lamp }).rounding_error()
  } else {
    0.0
  }

  var planes = edge_planes(receiver, receiver.outline, light).map(side => side.lowered(margin))
  planes.push(receiver.plane)
  planes
}

// Returns the shadow that `faces[blocker]` casts within the receiver's beam, if it casts one.
pub fn cast(
  faces: [Face],
  blocker: Size,
  receiver: Face,
  beam: [Plane],
  light: Light,
  tolerance: F64,
  precision: Precision,
) -> Shadow? {
  proved require blocker < faces.size and faces[blocker].label != receiver.label
  proved require identical(beam, beam_of(receiver, light))
  proved require precision <= tolerance
  claim if result is some(shadow) {
    shadow.blocker == blocker and is_shadow_of(shadow, faces[blocker], receiver, light, tolerance)
  }

  face = faces[blocker]

  // A coplanar neighbor, or one that only touches as the side of a box does its lid, may poke
  // through by a rounding error, which a low light would draw out into a shadow.
  if not face.outline.rises_above(receiver.plane, tolerance) { return none }

  // A small receiver's plane is too uncertain to judge a large neighbor by, so ask the other way
  // too.
  if receiver.lies_in(face.plane, tolerance) { return none }

  // However thin a shadow is, it counts, unless the blocker is too warped to say where it falls.
  // A lamp has to be well clear of the warp, or a corner's ray could miss the plane.
  side = light.side_of(face, max(face.warp, precision))
  if side is :edge_on or light.is_level_with(face, 2.0 * face.warp) { return none }

  outline = silhouette(face, light)
  in_the_way = try outline.clip(beam)

  // If both are narrow, neither plane can judge the other's far end, so go by where they overlap.
  if not in_the_way.rises_above(receiver.plane, tolerance)
      and face.is_parallel_to(receiver, tolerance) {
    return none
  }

  (sides, behind) = if side is :front {
    (edge_planes(face, outline, light), face.plane.flipped())
  } else {
    (edge_planes(face, outline, light).map(plane => plane.flipped()), face.plane)
  }

  foot_seam = max(widest_seam(face, sides, receiver, tolerance), precision)
  side_seam = if foot_seam > precision {
    max(narrowed_for_tips(foot_seam, sides, receiver, tolerance), precision)
  } else {
    precision
  }

  Shadow { blocker, in_the_way, sides, behind, precision, side_seam, foot_seam }
}

// Returns a flat, convex outline whose shadow is the face's. The corners of a warped face are slid
// onto its plane along their rays, which leaves their shadows where they were. Moved any other way,
// they'd open a seam beside each neighbor, which a near lamp or a low sun would widen.
pub fn silhouette(face: Face, light: Light) -> Polygon {
  claim if face.is_exact() { identical(result, face.outline) }
  claim identical(result, face.outline) or every corner in result.corners {
    any given in face.corners { identical(corner, light.slide(given, face.plane)) }
  }

  if face.is_exact() { return face.outline }
  face.hull_of(face.corners.map(corner => light.slide(corner, face.plane))) else face.outline
}

// A seam is no wider than the tolerance. Nor is it wider than half the shadow, since a needle whose
// sides all moved out by the tolerance could reach right across the receiver.
fn widest_seam(face: Face, sides: [Plane], receiver: Face, tolerance: F64) -> F64 {
  claim if tolerance > 0.0 { result <= tolerance }

  var seam = tolerance
  for side in sides {
    to_middle = side.height(face.plane.anchor) / receiver.slope_of(side)
    if to_middle < seam { seam = to_middle }
  }

  seam
}

// Moving two sides out by a seam takes their corner much further if it's sharp. This narrows the
// seam until no corner moves by more than twice the tolerance.
fn narrowed_for_tips(seam: F64, sides: [Plane], receiver: Face, tolerance: F64) -> F64 {
  claim if seam > 0.0 { result <= seam }

  var narrowed = seam
  for at, side in sides {
    next = sides[(at + 1) % sides.size]

    // The length is twice the sine of half the corner's angle.
    limit = tolerance * (receiver.trace_of(side) + receiver.trace_of(next)).length()
    if limit < narrowed { narrowed = limit }
  }

  narrowed
}

// Returns the plane through the light and each edge. They face inward if the light is in front.
fn edge_planes(face: Face, outline: Polygon, light: Light) -> List<Plane> {
  claim identical(
    if is_in_front(light, face) { result[..] } else { result.map(side => side.flipped()) },
    sides_of_shadow(face, outline, light),
  )

  List.filled_by(outline.corners.size, at => {
    (middle, direction) = face.edge(outline, at)
    Plane.along(middle, light.seen_from(middle), direction)
  })
}
