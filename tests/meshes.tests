// Surfaces of many panels that meet edge to edge, where rounding could let light through a seam or
// make a panel shade its neighbor.

import math { pi, tau }
import random
import shadows { Light, Panel, Point, Scene, Shading, point }

import ./helpers/generators { random_axes }
import ./helpers/geometry { to_millimeter }
import ./helpers/poses { Pose, moved, surveyed_place }
import ./helpers/shapes { oval, tile, turned_over }

// Returns a closed, convex surface with a radius of 1, whose panels face outward.
fn globe(center: Point) -> List<Panel> {
  (bands, sectors) = (9, 14)
  var panels = List<Panel>()
  for band in 0..bands {
    for sector in 0..sectors {
      steps: List<(Int, Int)> = [(0, 0), (1, 0), (1, 1), (0, 1)]
      corners = steps.map(((down, around)) => {
        polar = pi * F64(band + down) / F64(bands)
        azimuth = tau * F64(sector + around) / F64(sectors)
        center + point(polar.sin() * azimuth.cos(), polar.sin() * azimuth.sin(), polar.cos())
      })

      panels.push(Panel { label: "{band}/{sector}", corners })
    }
  }

  panels
}

fn rounded(panels: [Panel]) -> List<Panel> { moved(panels, corner => to_millimeter(corner)) }

// Returns a globe of any size, with its coordinates rounded.
fn lampshade(center: Point, radius: F64) -> List<Panel> {
  rounded(Pose { scale: radius, origin: center }.place_panels(globe(Point.zero())))
}

// Returns the lit area as it's seen from a direction.
fn lit_cross_section(shading: Shading, direction: Point) -> F64 {
  var doubled = Point.zero()
  for piece in shading.pieces.filter(piece => piece.exposure is :lit) {
    for at in 2..piece.corners.size {
      doubled += (piece.corners[at - 1] - piece.corners[0]).cross(
        piece.corners[at] - piece.corners[0]
      )
    }
  }

  doubled.dot(direction) / direction.length() / 2.0
}

type Small = Int where -5 <= it <= 5

test "a convex surface never shades itself" (x: Small, y: Small, z: Small, is_far: Bool) {
  center = if is_far { surveyed_place } else { Point.zero() }
  way = point(F64(x), F64(y), F64(z) + 0.5)
  scene = Scene.new(globe(center))
  for shading in scene.shade(:toward_sun(way)) + scene.shade(:lamp_at(center + way * 3)) {
    expect shading.pieces.size == 1 and shading.shaded_area() == 0.0
  }
}

test "no light gets out of a closed surface" (x: Small, y: Small, z: Small, is_far: Bool) {
  center = if is_far { surveyed_place } else { Point.zero() }
  (low, high) = (center - 9, center + 9)
  floor = tile("floor", (low.x, high.x), (low.y, high.y), center.z - 2.0)
  scene = Scene.new([floor] + globe(center).map(turned_over))
  shadings = scene.shade(:lamp_at(center + point(F64(x), F64(y), F64(z)) / 10))
  expect shadings[0].lit_area() == 0.0
  expect shadings[1..].all(shading => shading.lit_area() == shading.area)
}

test "the light that the ground loses is what the blockers catch" (x: Small, y: Small) {
  way = point(F64(x), F64(y), 4)
  globes = globe(point(0, 0, 0.5))
    + globe(point(0.7, 0.4, 1.6)).map(panel => { Panel { ..panel, label: "upper {panel.label}" } })

  shadings = Scene.new([tile("ground", (-9, 9), (-9, 9), 0)] + globes).shade(:toward_sun(way))
  caught = shadings.sum(shading => lit_cross_section(shading, way))
  expect caught.is_near(18.0 * 18.0 * 4.0 / way.length(), 1e-7)
}

test "rounded coordinates give nearly the same shadow, with no light in its seams" (
  x: Small,
  y: Small,
) {
  panels = [tile("ground", (-9, 9), (-9, 9), 0)] + globe(point(0, 0, 2))
  way = point(F64(x), F64(y), 4)
  exact = Scene.new(panels).shade_panel("ground", :toward_sun(way))
  shadings = Scene.new(rounded(panels), 0.003).shade(:toward_sun(way))
  expect shadings[0].shaded_area().is_near(exact.shaded_area(), 0.05)
  expect (shadings[0].shaded_area() + shadings[0].lit_area()).is_near(18.0 * 18.0, 1e-9)

  // The ray from a lit corner to the sun has to pass outside the globe's panels.
  for piece in shadings[0].pieces.filter(piece => piece.exposure is :lit) {
    for corner in piece.corners {
      expect (corner - point(0, 0, 2)).cross(way).length() / way.length() > 0.9
    }
  }
}

test "no light gets out of a closed surface whose coordinates were rounded" {
  offset = point(each(-0.31, 0.2), each(-0.13, 0.27), each(-0.4, 0.1, 0.3))
  center = point(0.123, each(0.456, 0.7891), 1.2)
  scene = Scene.new([tile("floor", (-4, 4), (-4, 4), 0)] + rounded(globe(center)), 0.003)
  expect scene.shade_panel("floor", :lamp_at(center + offset)).lit_area() == 0.0
}

test "no light gets out of a small lampshade whose panels were warped by rounding" {
  center = point(0.1234, 0.4567, 2.5)
  shade = lampshade(center, 0.1)
  scene = Scene.new([tile("floor", (-5, 5), (-5, 5), 0)] + shade, 0.003)
  expect scene.shade_panel("floor", :lamp_at(center)).lit_area() == 0.0
}

test "no light gets out of a rounded lampshade, wherever the lamp is in it" (seed: u64) {
  var rng = random.new(seed)
  (center, radius) = (point(rng.float(), rng.float(), 2.0 + rng.float()), 0.1 + rng.float().powi(4))
  shade = lampshade(center, radius)
  scene = Scene.new([tile("floor", (-5, 5), (-5, 5), 0)] + shade, 0.003)
  lamp = center + random_axes(edit rng)[0] * radius * 0.9 * rng.float()
  expect scene.shade_panel("floor", :lamp_at(lamp)).lit_area() == 0.0
}

test "no light gets out of a crumpled surface, though some of its panels are edge-on" (seed: u64) {
  var rng = random.new(seed), panels: List<Panel> = [tile("floor", (-9, 9), (-9, 9), -2)]
  ripple = random_axes(edit rng)[0] * 20
  for panel in rounded(globe(Point.zero())) {
    corners = panel.corners.map(corner => corner * (1.0 + 0.4 * corner.dot(ripple).sin()))
    for at in 2..4 {
      (a, b, c) = (corners[0], corners[at - 1], corners[at])
      if a == b or b == c or c == a { continue }
      panels.push(Panel { label: "{panel.label}/{at}", corners: [a, b, c] })
    }
  }

  lamp = random_axes(edit rng)[0] * 0.4
  expect Scene.new(panels, 0.003).shade_panel("floor", :lamp_at(lamp)).lit_area() == 0.0
}

test "no sun gets into a closed room whose coordinates were rounded" (seed: u64) {
  var rng = random.new(seed), walls = List<Panel>()
  (axes, near) = (random_axes(edit rng), random_axes(edit rng)[0])
  for at in 0..3 {
    (u, v, w) = (axes[at] * 3, axes[(at + 1) % 3] * 3, axes[(at + 2) % 3] * 3)
    corners: List<Point> = [near, near + u, near + u + v, near + v]
    walls.push(Panel { label: "near {at}", corners })
    walls.push(turned_over(Panel { label: "far {at}", corners: corners.map(c => c + w) }))
  }

  // Half the time, the sun is nearly edge-on to two of the walls.
  var way = random_axes(edit rng)[0]
  if rng.chance(0.5) { way += axes[0] * (0.001 * rng.normal() - axes[0].dot(way)) }
  for shading in Scene.new(rounded(walls), 0.003).shade(:toward_sun(way)) {
    expect shading.lit_area() == 0.0
  }
}

test "the tiles of a sloping roof don't shade one another in a grazing light" {
  origin = each(Point.zero(), surveyed_place)
  (u, v) = (point(0.3, 0.1, 0.17), point(-0.1, 0.3, 0))
  tiles = List.filled_by(100, at => {
    corner = origin + u * F64(at / 10) + v * F64(at % 10)
    Panel { label: "{at}", corners: [corner, corner + u, corner + u + v, corner + v] }
  })

  for shading in Scene.new(tiles).shade(:toward_sun(u + v * 0.3 + u.cross(v) * 1e-4)) {
    expect shading.pieces.map(piece => piece.exposure) == [:lit]
  }
}

test "panels that were in one plane don't shade one another once they're rounded" (seed: u64) {
  var rng = random.new(seed)
  axes = random_axes(edit rng)
  panels = List.filled_by(8, at => {
    (heading, width, count) = (tau * rng.float(), 0.05 + rng.float().powi(4), rng.between(3, 6))
    middle = axes[0] * rng.normal() + axes[1] * rng.normal()
    u = axes[0] * heading.cos() + axes[1] * heading.sin()
    corners = oval(u * 2.0, axes[2].cross(u) * width, count, 0.5 / F64(count))
    Panel { label: "{at}", corners: corners.map(corner => middle + corner) }
  })

  // In a light that's as low as their tilts, they really are in one another's way.
  way = axes[0] + axes[2] * (0.2 + 3.0 * rng.float())
  light: Light = if rng.chance(0.5) { :toward_sun(way) } else { :lamp_at(way * 30) }
  for shading in Scene.new(rounded(panels), 0.003).shade(light) {
    expect shading.pieces.map(piece => piece.exposure) == [:lit]
  }
}
