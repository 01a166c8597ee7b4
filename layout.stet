// A scene's faces, arranged for finding those that shade one another.

import ./bounds { Bounds }
import ./box_tree { BoxTree }
import ./face { Face }
import ./light { Light }
import ./polygon { Point }
import ./shadow { Beam, Precision, Shadow }
import ./terms/blocking { are_shadows_on, is_in_front }

pub type Layout {
  pub readonly faces: List<Face>,
  pub readonly tolerance: F64,
  // How finely shadows are cut. It stays fine when the tolerance is coarse, or else every thin
  // shadow would be lost, and many of those can add up to a large area.
  pub readonly precision: Precision,
  tree: BoxTree,
}
  claim @tree.box_count == @faces.size
  claim @precision <= @tolerance
  claim every at, face in @faces { face.position == at }

pub fn Layout.new(take faces: List<Face>, tolerance: F64, precision: Precision) -> Layout {
  proved require precision <= tolerance
  proved require every at, face in faces { face.position == at }

  tree = BoxTree.new(faces.map(face => face.casting_bounds()))
  Layout { faces, tolerance, precision, tree }
}

// Returns the shadows that fall on a face that's turned toward the light, in their blockers' order.
pub fn Layout.shadows_on(self, receiver: Face, light: Light) -> List<Shadow> {
  proved require is_in_front(light, receiver)
  claim are_shadows_on(result, receiver, light, @faces, @tolerance)

  beam = Beam.new(receiver, light, @tolerance, @precision)
  var shadows = List<Shadow>()
  for blocker in @tree.above_all(beam.planes) {
    if blocker == receiver.position { continue }
    beam.add_shadows(edit shadows, @faces, blocker)
  }

  shadows
}

// Returns the positions of the faces that a lamp is on, in order.
pub fn Layout.mounts_of(self, lamp: Point) -> List<Size> {
  claim every at in result { at < @faces.size and @faces[at].touches(lamp, @tolerance) }

  reach = 2.0 * @tolerance
  nearby = Bounds { low: lamp.map(x => x - reach), high: lamp.map(x => x + reach) }
  @tree.above_all(nearby.sides()).filter(at => @faces[at].touches(lamp, @tolerance))
}
