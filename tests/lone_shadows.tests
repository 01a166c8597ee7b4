// Compares the shadow of one rounded panel with the places where its corners' shadows fall.
//
// The light is often near the panel or nearly edge-on to it, so that it magnifies any error.

import math { tau }
import random { Rng }
import shadows { Panel, Point }

import ./helpers/geometry {
  advised_tolerance, depth_inside, distance_to_segment, front_of, to_millimeter,
}
import ./helpers/stages { Blocker, Screen, Stage }

// The screen is behind the blocker, and faces the light.
fn random_stage(edit rng: Rng) -> Stage {
  blocker = Blocker.random(edit rng, most_corners: 12, mid_edge_chance: 0.0)

  // The light stays further from the panel's plane than the warp can account for, so that the
  // shadow is one piece. warped_panels.tests has the other directions.
  normal = front_of(Panel { label: "blocker", corners: blocker.outline.map(to_millimeter) })
  heading = tau * rng.float()
  level = normal.cross(blocker.axes[0] * heading.cos() + blocker.axes[1] * heading.sin())
  slope = (0.005 / blocker.length + rng.float().powi(8)) * if rng.chance(0.5) { 1.0 } else { -1.0 }
  way = (level + normal * slope).normalize_or_zero()
  screen = Screen { middle: way * -2.0, normal: way, reach: 99.0 }
  Stage { corners: blocker.corners, light: blocker.light_from(edit rng, way), screen }
}

// Returns the outline that the package gives for the shadow.
fn shadow_on(stage: Stage) -> List<Point> {
  [shadow] = stage.outlines(is_lit: false) else panic("a lone shadow is one piece")
  shadow
}

// So panels that share an edge leave no light between their shadows.
test "a shadow covers those of its blocker's corners and edges" (seed: u64) {
  var rng = random.new(seed)
  stage = random_stage(edit rng)
  shadow = shadow_on(stage)
  for corner in stage.corners {
    expect depth_inside(shadow, stage.screen.normal, stage.project(corner)) > -1e-6
  }
}

test "a shadow reaches no more than twice the tolerance beyond those of its corners" (seed: u64) {
  var rng = random.new(seed)
  stage = random_stage(edit rng)
  places = stage.corners.map(corner => stage.project(corner))
  for corner in shadow_on(stage) {
    expect places.any(
      from => places.any(to => distance_to_segment(corner, from, to) <= 2.0 * advised_tolerance)
    )
  }
}
