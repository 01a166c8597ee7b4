// A warped panel blocks all the light that the fan of triangles from its first corner would.

import math { tau }
import random { Rng }
import shadows { Panel, Point, Scene, point }

import ./helpers/generators { random_axes }
import ./helpers/geometry { advised_tolerance, blend, depth_inside, distance_to_segment, front_of }
import ./helpers/grounds { on_unit_floor }
import ./helpers/shapes { lamp, sun, tile, wall }
import ./helpers/stages { Blocker, Screen, Stage }

test "a warped shelf that's level with a lamp shades the wall behind it" {
  scene = Scene.new(
    [
      Panel {
        label: "wall",
        corners: [point(-3, 5, 0), point(3, 5, 0), point(3, 5, 4), point(-3, 5, 4)],
      },
      Panel {
        label: "shelf",
        corners: [
          point(-0.5, 0.02, 2),
          point(0.5, 0.02, 2.001),
          point(0.5, 0.3, 2.001),
          point(-0.5, 0.3, 2.001),
        ],
      },
    ],
    0.003,
  )

  [back, _] = scene.shade(lamp(0, 0, 2)) else panic("each panel has one result")
  expect 0.64 < back.shaded_area() < 0.70
  expect (back.lit_area() + back.shaded_area()).is_near(24.0, 1e-12)
  expect back.pieces.all(piece => piece.exposure is :lit or piece.exposure == :shaded_by("shelf"))
}

test "a corner that nearly repeats the last still shades a target that only it can reach" {
  var shelf = tile("shelf", (1, 2), (-1, 1), 0)
  shelf.corners.insert(2, point(2, -1, 0.002))
  scene = Scene.new([wall("target", 0, (-1, 1), (0.001, 1)), shelf], 0.003)
  expect scene.shade_panel("target", sun(1, 0, 0)).shaded_area().is_near(0.001 / 2.0, 1e-12)
}

test "a panel that's edge-on to within its own warp casts the shadow of its two triangles" {
  var screen = wall("screen", 0.5, (0.2, 0.8), (1, 2))
  screen.corners[0].x += 0.001
  screen.corners[2].x += 0.001
  (both, overlap) = (0.6 * (0.0009 + 0.0011) / 2.0, 0.6 * 0.000495 / 2.0)
  expect on_unit_floor([screen], sun(0.0001, 0, 1)).shaded_area().is_near(both - overlap, 1e-12)
  expect on_unit_floor([screen], sun(0.002, 0, 1)).shaded_area().is_near(0.6 * 0.002, 1e-5)
}

test "the shadow of a warped blade is as long as the blade" {
  corners: List<Point> = [
    point(0.25, 0.5, 1),
    point(0.7, 0.5, 0.95),
    point(0.75, 0.501, 0.97),
    point(0.75, 0.5, 1.03),
    point(0.7, 0.501, 1.05),
  ]

  pieces = on_unit_floor([Panel { label: "blade", corners }], sun(0, 0.005, 1)).pieces
  [shadow] = pieces.filter(piece => piece.exposure is not :lit) else panic("one shadow")
  ends = shadow.corners.map(corner => corner.x.round_to(3))
  expect (ends.min(), ends.max()) == (0.25, 0.75)
}

fn random_stage(edit rng: Rng) -> Stage {
  blocker = Blocker.random(edit rng, most_corners: 8, mid_edge_chance: 0.1)

  // The light is edge-on about half the time.
  ([x, y, z], heading) = (blocker.axes, tau * rng.float())
  slope = rng.normal() * F64(10).powi(-rng.between(0, 4))
  way = (x * heading.cos() + y * heading.sin() + z * slope).normalize_or_zero()
  light = blocker.light_from(edit rng, way)

  // The screen is behind the blocker, or passes through it. A blocker that only poked through by
  // the tolerance would count as touching.
  normal = (way + random_axes(edit rng)[0] * 0.7).normalize_or_zero()
  highest = blocker.outline.map(corner => normal.dot(corner)).max() else panic("there are corners")
  through = min(highest - 2.0 * advised_tolerance, blocker.length * (rng.float() - 0.5))
  middle = normal * if rng.chance(0.5) { -2.0 } else { through }
  Stage { corners: blocker.corners, light, screen: Screen { middle, normal, reach: 9.0 } }
}

// Returns how deep the light gets into the shadows of the fan's triangles, at some random places.
fn Stage.worst_leak(self, edit rng: Rng) -> F64 {
  (lit, normal) = (@outlines(is_lit: true), @screen.normal)

  // Where a blocker is nearly parallel to the screen and within the tolerance, they're coplanar.
  tilt = front_of(Panel { label: "blocker", corners: @corners }).cross(normal).length()
  least_height = if tilt < 0.2 { advised_tolerance } else { 1e-6 }
  var worst = 0.0
  for at in 2..@corners.size {
    triangle = [@corners[0], @corners[at - 1], @corners[at]]
    shadow = triangle.map(corner => @project(corner))
    for _ in 0..20 {
      source = blend(triangle, () => rng.float().powi(3))
      place = @project(source)
      depth = max(depth_inside(shadow, normal, place), depth_inside(shadow, -normal, place))
      is_lit = lit.any(piece => depth_inside(piece, normal, place) > 1e-6)
      if is_lit and normal.dot(source - @screen.middle) > least_height and depth > worst {
        worst = depth
      }
    }
  }

  worst
}

test "a warped panel's shadow covers its fan's, from any direction" (seed: u64) {
  var rng = random.new(seed)
  stage = random_stage(edit rng)
  expect stage.worst_leak(edit rng) < 1e-6
}

// Whether a place is inside the smallest convex shape around some others, or near its outline.
fn is_near_hull(place: Point, others: [Point], normal: Point, near: F64) -> Bool {
  others.any(a => others.any(b => {
    distance_to_segment(place, a, b) <= near or depth_inside([others[0], a, b], normal, place) > 0.0
  }))
}

test "a warped panel's shadow stays within its corners', give or take the seams" (seed: u64) {
  var rng = random.new(seed)
  stage = random_stage(edit rng)
  places = stage.corners.map(corner => stage.project(corner))
  for outline in stage.outlines(is_lit: false) {
    expect outline.all(
      corner => is_near_hull(corner, places, stage.screen.normal, 2.0 * advised_tolerance)
    )
  }
}
