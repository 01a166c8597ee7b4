// The shadow that one face casts on another.

import ./bounds { Bounds }
import ./casting { casting_of, is_too_thin }
import ./cutting_order { in_cutting_order }
import ./face { Face }
import ./light { Light }
import ./polygon { Plane, Polygon }
import ./silhouette { side_through, silhouette }
import ./terms/blocking {
  are_shadows_on, beam_of, is_cast_by, is_in_front, is_part_of, sides_of_shadow,
}

pub type Precision = F64 where it > 0.0

// The shadow is the part of the receiver that's above all of `sides`, and above `behind`.
//
// A blocker is projected edge by edge, as planes, and not corner by corner. A corner that's close
// to a lamp has no accurate projection, but a plane needs no division. And blockers that share an
// edge share its plane, so no light leaks between their shadows.
pub data Shadow {
  // The blocker's position in the scene.
  blocker: Size,
  // The part of the blocker that's between the light and the receiver.
  in_the_way: Polygon,
  // How far rounding may have moved that part, if a lamp could magnify the error.
  blur: F64,
  // The planes through the light and each of the blocker's edges, in the order to cut them.
  sides: List<Plane>,
  // The blocker's own plane, facing away from the light.
  behind: Plane,
  // A corner that's this close to the shadow's edge counts as on it.
  precision: Precision,
  // The widest strip of light that's taken for a seam, and is closed: beside one of the sides, and
  // at the blocker's foot, where it meets the receiver.
  side_seam: F64,
  foot_seam: F64,
} where precision <= side_seam and precision <= foot_seam

// Whether the shadow may fall above a plane that passes through the light.
pub fn Shadow.may_reach_above(self, side: Plane) -> Bool {
  @in_the_way.rises_above(side, -@blur * side.normal.max_abs_component())
}

// The space between the light and a face that's turned toward it, with all else that's the same
// for each of that face's blockers.
pub type Beam {
  pub readonly receiver: read Face,
  pub readonly light: Light,
  // The space is what's above all of these.
  pub readonly planes: List<Plane>,
  pub readonly tolerance: F64,
  precision: Precision,
}
  claim identical(@planes, beam_of(@receiver, @light))
  claim @precision <= @tolerance

pub fn Beam.new(receiver: Face, light: Light, tolerance: F64, precision: Precision) -> Beam {
  proved require is_in_front(light, receiver)
  proved require precision <= tolerance

  Beam { receiver, light, planes: enclosing_planes(receiver, light), tolerance, precision }
}

fn enclosing_planes(receiver: Face, light: Light) -> List<Plane> {
  proved require is_in_front(light, receiver)
  claim identical(result, beam_of(receiver, light))

  // A beam comes to a point at a lamp, where rounding could clip away all of a panel that's close.
  for_rounding = if light is :lamp_at(lamp) {
    receiver.bounds.union(Bounds { low: lamp, high: lamp }).rounding_error()
  } else {
    0.0
  }

  // The corners stick out of the face's plane by its warp, and so out of those along its edges.
  warp = receiver.warp
  var planes = List.filled_by(receiver.outline.corners.size, at => {
    (middle, direction) = receiver.edge(at)
    Plane.along(middle, light.seen_from(middle), direction).lowered(for_rounding + 2.0 * warp)
  })

  planes.push(receiver.plane.lowered(warp))
  planes
}

// Adds the shadows that `faces[blocker]` casts on the receiver. Only a face that casts by its fan
// can have more than one.
pub fn Beam.add_shadows(self, edit shadows: List<Shadow>, faces: [Face], blocker: Size) {
  spec were_sound = are_shadows_on(old shadows, @receiver, @light, faces, @tolerance)

  proved require blocker < faces.size and faces[blocker].position == blocker
  proved require blocker != @receiver.position
  claim if were_sound {
    are_shadows_on(shadows, @receiver, @light, faces, @tolerance)
  }

  face = faces[blocker]

  // A coplanar neighbor, or one that only touches as the side of a box does its lid, may poke
  // through by a rounding error, which a low light would draw out into a shadow.
  if not face.outline.rises_above(@receiver.plane, @tolerance) { return }

  // A small receiver's plane is too uncertain to judge a large neighbor by, so ask the other way
  // too.
  if @receiver.lies_in(face.plane, @tolerance) { return }

  prove is_part_of(face, face, @light)
  casting = casting_of(face, @receiver, @light, @precision)
  if casting.uses_silhouette and @cast(face) is some(shadow) {
    if not @lies_on_receiver(face, shadow.in_the_way) { shadows.push(shadow) }
  }

  if not casting.uses_fan { return }
  for at in 2..face.corners.size {
    // Each triangle's shadow counts as the whole face's.
    invariant if were_sound {
      are_shadows_on(shadows, @receiver, @light, faces, @tolerance)
    }

    triangle = face.fan_triangle(at) else continue
    if is_too_thin(triangle, @receiver, @light, @precision) { continue }
    prove is_part_of(triangle, face, @light)
    shadow = @cast(triangle) else continue
    if not @lies_on_receiver(face, shadow.in_the_way) { shadows.push(shadow) }
  }
}

// If both are narrow, neither plane can judge the other's far end, so go by where they overlap.
fn Beam.lies_on_receiver(self, face: Face, in_the_way: Polygon) -> Bool {
  not in_the_way.rises_above(@receiver.plane, @tolerance)
    and face.is_parallel_to(@receiver, @tolerance)
}

// Returns the shadow of a face's silhouette, if it falls on the receiver. The face is a blocker, or
// a triangle of its fan.
fn Beam.cast(self, face: Face) -> Shadow? {
  claim if result is some(shadow) {
    shadow.blocker == face.position and is_cast_by(shadow, face, @receiver, @light, @tolerance)
  }

  // Most faces that are near the beam miss it, and needn't have a silhouette worked out.
  if @planes.any(plane => face.corners.all(corner => plane.height(corner) <= 0.0)) { return none }

  outline = silhouette(face, @light)
  in_the_way = try flattened(outline, face, @light).clip(@planes)
  sides = List.filled_by(outline.corners.size, at => {
    side_through(outline.corner(at), outline.corner(at + 1), face, @light)
  })

  behind = if @light.is_before(face) { face.plane.flipped() } else { face.plane }
  foot_seam = max(widest_seam(face, sides, @receiver, @tolerance), @precision)
  side_seam = if foot_seam > @precision {
    max(narrowed_for_tips(foot_seam, sides, @receiver, @tolerance), @precision)
  } else {
    @precision
  }

  Shadow {
    blocker: face.position,
    in_the_way,
    blur: if @light is :lamp_at(_) { face.bounds.rounding_error() } else { 0.0 },
    sides: in_cutting_order(sides, outline, @receiver),
    behind,
    precision: @precision,
    side_seam,
    foot_seam,
  }
}

// Slides a warped face's silhouette along the rays onto its plane, which doesn't move the shadow.
pub fn flattened(outline: Polygon, face: Face, light: Light) -> Polygon {
  if not face.is_warped() { return outline }
  Polygon { corners: outline.corners.map(corner => light.slide(corner, face.plane)) }
}

// A seam is no wider than the tolerance. Nor is it wider than half the shadow, since a needle whose
// sides all moved out by the tolerance could reach right across the receiver.
fn widest_seam(face: Face, sides: [Plane], receiver: Face, tolerance: F64) -> F64 {
  claim if tolerance > 0.0 { result <= tolerance }

  var seam = tolerance
  for side in sides {
    to_middle = side.height(face.middle) / receiver.slope_of(side)
    if to_middle < seam { seam = to_middle }
  }

  seam
}

// Moving two sides out by a seam takes their corner much further if it's sharp. This narrows the
// seam until no corner moves by more than twice the tolerance.
fn narrowed_for_tips(seam: F64, sides: [Plane], receiver: Face, tolerance: F64) -> F64 {
  claim if seam > 0.0 { result <= seam }

  var narrowed = seam
  for at, side in sides {
    next = sides[(at + 1) % sides.size]

    // The length is twice the sine of half the corner's angle.
    limit = tolerance * (receiver.trace_of(side) + receiver.trace_of(next)).length()
    if limit < narrowed { narrowed = limit }
  }

  narrowed
}
