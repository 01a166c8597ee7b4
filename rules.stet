// The spec's rules, as they're claimed. terms/ defines their words. None of this is compiled.

import ./face { Face }
import ./joining/join { Region }
import ./layout { Layout }
import ./light { Light }
import ./outlining { Part }
import ./polygon { Point }
import ./series { Sample }
import ./shading { Shading }
import ./terms/blocking { may_shade, names_a_blocker }
import ./terms/covering { is_covered_once }
import ./terms/mounts { is_accepted }

pub spec fn is_within_limits(point: Point) -> Bool {
  point.x.abs() <= 1e50 and point.y.abs() <= 1e50 and point.z.abs() <= 1e50
}

pub spec fn is_valid_light(light: Light) -> Bool {
  match light {
    :toward_sun(way) =>
      is_within_limits(way) and max(way.x.abs(), max(way.y.abs(), way.z.abs())) >= 1.0 / 1e50
    :lamp_at(position) => is_within_limits(position)
  }
}

pub spec fn is_valid_sample(layout: Layout, sample: Sample) -> Bool {
  is_accepted(layout, sample.light) and 0.0 <= sample.weight <= 1e50
}

// The face's outline has only corners that the caller gave, and is flat to within the tolerance.
pub spec fn is_outline_of(face: Face, given: [Point], tolerance: F64) -> Bool {
  opaque
  every corner in face.outline.corners {
    is_among(corner, given) and not (face.plane.height(corner).abs() > tolerance)
  }
}

pub spec fn is_among(point: Point, points: [Point]) -> Bool {
  any other in points { identical(other, point) }
}

pub spec fn faces_away(face: Face, light: Light) -> Bool {
  match light {
    :toward_sun(direction) => face.plane.normal.dot(direction) <= 0.0
    :lamp_at(position) => face.plane.height(position) <= 0.0
  }
}

// The light is in front, and a lamp is more than the tolerance in front. It's either more than one
// degree up, or so far up that tilting the face by the tolerance couldn't make it edge-on.
pub spec fn faces_the_light(face: Face, light: Light, tolerance: F64) -> Bool {
  (height, distance) = match light {
    :toward_sun(direction) => (face.plane.normal.dot(direction), direction.length())
    :lamp_at(position) => (face.plane.height(position), (position - face.middle).length())
  }

  is_over_one_degree = height > 0.01745240643728351 * distance
  height > 0.0
    and (light is :toward_sun(_) or height > tolerance)
    and (is_over_one_degree or height > tolerance * distance / face.bounds.diagonal())
}

pub spec fn is_wholly_unlit(shading: Shading, face: Face) -> Bool {
  shading.pieces.size == 1
    and shading.pieces[0].exposure is :facing_away
    and identical(shading.pieces[0].corners, face.outline.corners)
    and identical(shading.pieces[0].area, shading.area)
}

// What's proved of each panel's shading.
pub spec fn keeps_the_rules(
  shading: Shading,
  receiver: Face,
  light: Light,
  faces: [Face],
  tolerance: F64,
) -> Bool {
  shading.label == receiver.label
    and identical(shading.area, receiver.area_of(receiver.outline))
    and (not faces_away(receiver, light) or is_wholly_unlit(shading, receiver))
    and (is_wholly_unlit(shading, receiver) or is_covered_once(receiver, shading.pieces))
    and every piece in shading.pieces {
      match piece.exposure {
        :lit => not faces_away(receiver, light)
        :shaded_by(label) =>
          names_a_blocker(label, piece.corners, receiver, light, faces, tolerance)
        :facing_away =>
          is_wholly_unlit(shading, receiver) and not faces_the_light(receiver, light, tolerance)
      }
    }
}

pub spec fn count_labeled(label: Str, faces: [Face]) -> Int {
  faces.count(face => face.label == label)
}

// The set has the positions of just the faces that have one of the labels.
pub spec fn are_positions_of(listed: Set<Size>, labels: [Text], faces: [Face]) -> Bool {
  every at, face in faces { listed.has(at) == labels.has(face.label) }
}

// Whether shade that's cast by a panel can be in the part.
pub spec fn counts_toward(part: Part, blocker: Face) -> Bool {
  match part {
    :lit => false
    :shaded => true
    :cast_by(labels) | :added_by(labels) => labels.has(blocker.label)
  }
}

pub spec fn has_whole_rings(region: Region) -> Bool {
  region.outer.size >= 3 and every hole in region.holes { hole.size >= 3 }
}

pub spec fn are_largest_first(regions: [Region]) -> Bool {
  every at in 1..regions.size { not (regions[at].area > regions[at - 1].area) }
}

// What's proved of each panel's regions.
pub spec fn keeps_the_region_rules(
  regions: [Region],
  receiver: Face,
  light: Light,
  part: Part,
  faces: [Face],
  tolerance: F64,
) -> Bool {
  (regions.is_empty() or not faces_away(receiver, light))
    and (regions.is_empty() or part is :lit or any blocker in faces {
      counts_toward(part, blocker) and may_shade(blocker, receiver, tolerance)
    })
    and are_largest_first(regions)
    and every region in regions { has_whole_rings(region) }
}
