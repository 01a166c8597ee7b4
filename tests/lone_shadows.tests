// Compares the shadow of one rounded panel with the places where its corners' shadows fall.
//
// The light is often near the panel or nearly edge-on to it, so that it magnifies any error.

import math { tau }
import random { Rng }
import shadows { Light, Panel, Point, Scene }

import ./helpers/generators { random_axes }
import ./helpers/geometry { depth_inside, distance_to_segment, projected, to_millimeter }
import ./helpers/shapes { oval }

const tolerance = 0.003

// The screen is this far behind the origin, and faces `way`.
const screen_distance = 2.0

// A blocker at the origin, and a light that's in the direction `way` from it.
data Projector { corners: List<Point>, way: Point, light: Light }

fn Projector.random(edit rng: Rng) -> Projector {
  axes = random_axes(edit rng)
  (count, length, width) = (rng.between(3, 12), 0.1 + 0.4 * rng.float(), 0.02 + 0.08 * rng.float())
  start = rng.float()
  outline = oval(axes[0] * length, axes[1] * width, count, start).map(to_millimeter)

  // A corner that's this close to the last is taken for a repeat, but a neighbor may still share
  // it.
  var corners = List<Point>()
  for corner in outline {
    corners.push(corner)
    if rng.chance(0.1) {
      corners.push((corner + axes[2] * 0.001).map(x => x.round_to(3)))
    }
  }

  // The light stays further from the panel's plane than the warp can account for, so that the
  // shadow is one piece. warped_panels.tests has the other directions.
  var doubled = Point.zero()
  for at, corner in outline { doubled += corner.cross(outline[(at + 1) % count]) }
  normal = doubled.normalize_or_zero()
  heading = tau * rng.float()
  level = normal.cross(axes[0] * heading.cos() + axes[1] * heading.sin())
  slope = (0.005 / length + rng.float().powi(8)) * if rng.chance(0.5) { 1.0 } else { -1.0 }
  way = (level + normal * slope).normalize_or_zero()
  light: Light = if rng.chance(0.5) { :toward_sun(way) } else { :lamp_at(way * length * 2.0) }
  Projector { corners, way, light }
}

// Returns the outline that the package gives for the shadow.
fn Projector.shadow(self) -> List<Point> {
  u = (@way.unit_perpendicular() else panic("the way has a length")) * 99.0
  v = @way.cross(u)
  middle = @way * -screen_distance
  screen = Panel { label: "screen", corners: [middle + u, middle + v, middle - u, middle - v] }
  scene = Scene.new([screen, Panel { label: "blocker", corners: @corners }], tolerance)
  [shaded] = scene.shade_panel("screen", @light).pieces.filter(piece => piece.exposure is not :lit)
    else panic("a lone shadow is one piece")
  shaded.corners
}

// Returns where the shadow of one place falls on the screen.
fn Projector.project(self, place: Point) -> Point {
  projected(place, @light, @way * -screen_distance, @way)
}

// So panels that share an edge leave no light between their shadows.
test "a shadow covers those of its blocker's corners and edges" (seed: u64) {
  var rng = random.new(seed)
  projector = Projector.random(edit rng)
  shadow = projector.shadow()
  for corner in projector.corners {
    expect depth_inside(shadow, projector.way, projector.project(corner)) > -1e-6
  }
}

test "a shadow reaches no more than twice the tolerance beyond those of its corners" (seed: u64) {
  var rng = random.new(seed)
  projector = Projector.random(edit rng)
  places = projector.corners.map(corner => projector.project(corner))
  for corner in projector.shadow() {
    expect places.any(
      from => places.any(to => distance_to_segment(corner, from, to) <= 2.0 * tolerance)
    )
  }
}
