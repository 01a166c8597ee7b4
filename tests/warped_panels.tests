// A warped panel blocks all the light that the fan of triangles from its first corner would.

import math { tau }
import random { Rng }
import shadows { Light, Panel, Point, Scene, point }

import ./helpers/generators { random_axes }
import ./helpers/geometry { blend, depth_inside, distance_to_segment, front_of, projected }
import ./helpers/shapes { lamp, oval, sun, tile, wall }

test "a warped shelf that's level with a lamp shades the wall behind it" {
  scene = Scene.new(
    [
      Panel {
        label: "wall",
        corners: [point(-3, 5, 0), point(3, 5, 0), point(3, 5, 4), point(-3, 5, 4)],
      },
      Panel {
        label: "shelf",
        corners: [
          point(-0.5, 0.02, 2),
          point(0.5, 0.02, 2.001),
          point(0.5, 0.3, 2.001),
          point(-0.5, 0.3, 2.001),
        ],
      },
    ],
    0.003,
  )

  [wall, _] = scene.shade(lamp(0, 0, 2)) else panic("each panel has one result")
  expect 0.64 < wall.shaded_area() < 0.70
  expect (wall.lit_area() + wall.shaded_area()).is_near(24.0, 1e-12)
  expect wall.pieces.all(piece => piece.exposure is :lit or piece.exposure == :shaded_by("shelf"))
}

test "a corner that nearly repeats the last still shades a target that only it can reach" {
  var shelf = tile("shelf", (1, 2), (-1, 1), 0)
  shelf.corners.insert(2, point(2, -1, 0.002))
  scene = Scene.new([wall("target", 0, (-1, 1), (0.001, 1)), shelf], 0.003)
  expect scene.shade_panel("target", sun(1, 0, 0)).shaded_area().is_near(0.001 / 2.0, 1e-12)
}

const tolerance = 0.003

// A warped blocker at the origin, and a screen that faces the light.
data Stage { corners: List<Point>, light: Light, screen: List<Point>, normal: Point }

fn Stage.random(edit rng: Rng) -> Stage {
  [x, y, z] = random_axes(edit rng)
  (count, length, width) = (rng.between(3, 8), 0.1 + 0.4 * rng.float(), 0.02 + 0.08 * rng.float())
  start = rng.float()
  outline = oval(x * length, y * width, count, start)

  // Some corners nearly repeat the last, and some are in the middle of an edge.
  var corners = List<Point>()
  for at, corner in outline {
    corners.push(corner)
    if rng.chance(0.1) { corners.push(corner + z * 0.001) }
    if rng.chance(0.1) { corners.push(corner.mix(outline[(at + 1) % count], 0.5)) }
  }

  // The light is edge-on about half the time.
  heading = tau * rng.float()
  slope = rng.normal() * F64(10).powi(-rng.between(0, 4))
  way = (x * heading.cos() + y * heading.sin() + z * slope).normalize_or_zero()
  light: Light = if rng.chance(0.5) { :toward_sun(way) } else { :lamp_at(way * length * 2.0) }

  // The screen is behind the blocker, or passes through it. A blocker that only poked through by
  // the tolerance would count as touching.
  normal = (way + random_axes(edit rng)[0] * 0.7).normalize_or_zero()
  reach = outline.map(corner => normal.dot(corner)).max() else panic("there are corners")
  through = min(reach - 2.0 * tolerance, length * (rng.float() - 0.5))
  middle = normal * if rng.chance(0.5) { -2.0 } else { through }
  u = (normal.unit_perpendicular() else panic("the normal has a length")) * 9.0
  screen = [u, normal.cross(u), -u, u.cross(normal)].map(spoke => middle + spoke)
  Stage { corners: corners.map(corner => corner.map(c => c.round_to(3))), light, screen, normal }
}

// Returns the outlines of the screen's lit pieces, or of its shaded ones.
fn Stage.outlines(self, is_lit: Bool) -> List<List<Point>> {
  panels = [
    Panel { label: "screen", corners: @screen },
    Panel { label: "blocker", corners: @corners },
  ]
  pieces = Scene.new(panels, tolerance).shade_panel("screen", @light).pieces
  pieces.filter(piece => (piece.exposure is :lit) == is_lit).map(piece => piece.corners)
}

fn Stage.height(self, place: Point) -> F64 { @normal.dot(place - @screen[0]) }

// Returns where the line through a place and the light meets the screen.
fn Stage.project(self, place: Point) -> Point { projected(place, @light, @screen[0], @normal) }

// Returns how deep the light gets into the shadows of the fan's triangles, at some random places.
fn Stage.worst_leak(self, edit rng: Rng) -> F64 {
  lit = @outlines(is_lit: true)

  // Where a blocker is nearly parallel to the screen and within the tolerance, they're coplanar.
  tilt = front_of(Panel { label: "blocker", corners: @corners }).cross(@normal).length()
  least_height = if tilt < 0.2 { tolerance } else { 1e-6 }
  var worst = 0.0
  for at in 2..@corners.size {
    triangle = [@corners[0], @corners[at - 1], @corners[at]]
    shadow = triangle.map(corner => @project(corner))
    for _ in 0..20 {
      source = blend(triangle, () => rng.float().powi(3))
      place = @project(source)
      depth = max(depth_inside(shadow, @normal, place), depth_inside(shadow, -@normal, place))
      is_lit = lit.any(piece => depth_inside(piece, @normal, place) > 1e-6)
      if is_lit and @height(source) > least_height and depth > worst { worst = depth }
    }
  }

  worst
}

test "a warped panel's shadow covers its fan's, from any direction" (seed: u64) {
  var rng = random.new(seed)
  stage = Stage.random(edit rng)
  expect stage.worst_leak(edit rng) < 1e-6
}

// Whether a place is inside the smallest convex shape around some others, or near its outline.
fn is_near_hull(place: Point, others: [Point], normal: Point, near: F64) -> Bool {
  others.any(a => others.any(b => {
    distance_to_segment(place, a, b) <= near or depth_inside([others[0], a, b], normal, place) > 0.0
  }))
}

test "a warped panel's shadow stays within its corners', give or take the seams" (seed: u64) {
  var rng = random.new(seed)
  stage = Stage.random(edit rng)
  places = stage.corners.map(corner => stage.project(corner))
  for outline in stage.outlines(is_lit: false) {
    expect outline.all(corner => is_near_hull(corner, places, stage.normal, 2.0 * tolerance))
  }
}
