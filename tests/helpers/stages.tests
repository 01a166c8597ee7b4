// One thin, rounded blocker at the origin, with a light and a screen for its shadow.

import random { Rng }
import shadows { Light, Panel, Point, Scene }

import ./generators { random_axes }
import ./geometry { advised_tolerance, projected, to_millimeter }
import ./shapes { oval }

// `outline` is an oval along the first two axes, and `corners` is what the package gets for it.
pub data Blocker { axes: [Point; 3], length: F64, outline: List<Point>, corners: List<Point> }

// Some corners nearly repeat the last, and an edge may have one in its middle.
pub fn Blocker.random(edit rng: Rng, most_corners: Int, mid_edge_chance: F64) -> Blocker {
  axes = random_axes(edit rng)
  (count, length, width) =
    (rng.between(3, most_corners), 0.1 + 0.4 * rng.float(), 0.02 + 0.08 * rng.float())
  outline = oval(axes[0] * length, axes[1] * width, count, rng.float())

  var corners = List<Point>()
  for at, corner in outline {
    corners.push(corner)

    // A corner that's this close to the last is taken for a repeat, but a neighbor may share it.
    if rng.chance(0.1) { corners.push(corner + axes[2] * 0.001) }
    if rng.chance(mid_edge_chance) { corners.push(corner.mix(outline[(at + 1) % count], 0.5)) }
  }

  Blocker { axes, length, outline, corners: corners.map(to_millimeter) }
}

// Returns the sun, or a lamp that's near, in a direction that has a length of 1.
pub fn Blocker.light_from(self, edit rng: Rng, way: Point) -> Light {
  if rng.chance(0.5) { :toward_sun(way) } else { :lamp_at(way * @length * 2.0) }
}

// A square whose corners are `reach` from its middle. Its normal has a length of 1.
pub data Screen { middle: Point, normal: Point, reach: F64 }

pub data Stage { corners: List<Point>, light: Light, screen: Screen }

// Returns the outlines of the screen's lit pieces, or of its shaded ones.
pub fn Stage.outlines(self, is_lit: Bool) -> List<List<Point>> {
  u = (@screen.normal.unit_perpendicular() else panic("the normal has a length")) * @screen.reach
  v = @screen.normal.cross(u)
  panels = [
    Panel { label: "screen", corners: [u, v, -u, -v].map(spoke => @screen.middle + spoke) },
    Panel { label: "blocker", corners: @corners },
  ]

  pieces = Scene.new(panels, advised_tolerance).shade_panel("screen", @light).pieces
  pieces.filter(piece => (piece.exposure is :lit) == is_lit).map(piece => piece.corners)
}

// Returns where the shadow of one place falls on the screen.
pub fn Stage.project(self, place: Point) -> Point {
  projected(place, @light, @screen.middle, @screen.normal)
}
