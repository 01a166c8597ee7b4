// Compares random scenes with the model in models/rays.tests.
//
// The corners and lights are on a small grid, so panels often touch, cross, share a plane or line
// up with the light. The package gets the scene turned, scaled and moved, so that rounding spoils
// all of those coincidences slightly.

import random { Rng }
import shadows { Exposure, Light, Panel, Piece, Point, Scene, Shading }

import ./helpers/generators { grid_point, random_axes, random_light, random_panel }
import ./helpers/geometry { blend, depth_inside }
import ./helpers/poses { Pose }
import ./models/mounts { placed }
import ./models/rays { exposure_at, normal_of }

fn random_pose(edit rng: Rng) -> Pose {
  if rng.chance(0.2) { return Pose {} }

  axes = random_axes(edit rng)
  scale = rng.choice([1e-35, 0.001, 1.0, 1000.0, 1e40]) else panic("there are choices")
  Pose { axes, scale, origin: grid_point(edit rng, 100) * scale }
}

// Shades a scene that's in this pose, and brings the results back to the grid.
fn Pose.shade(self, scene: Scene, light: Light) -> List<Shading> {
  var shadings = scene.shade(@place_light(light))
  for edit shading in shadings {
    shading.area /= @scale * @scale
    for edit piece in shading.pieces {
      piece.area /= @scale * @scale
      for edit corner in piece.corners { corner = @undo(corner) }
    }
  }

  shadings
}

fn area_within(corners: [Point], normal: Point) -> F64 {
  var doubled = 0.0
  for at, corner in corners {
    doubled += corner.cross(corners[(at + 1) % corners.size]).dot(normal)
  }

  doubled / normal.length() / 2.0
}

// The light is the one that was given, or where that lamp was moved to.
data Model { panels: List<Panel>, given: Light, light: Light }

// A lamp that was moved is off the grid by a hair, so it makes real slivers, and edges that are too
// short to have an accurate direction.
fn Model.is_moved(self) -> Bool { @light != @given }

// How close to a piece's border is too close to call.
fn Model.blur(self) -> F64 {
  if @is_moved() { 1e-4 } else { 1e-7 }
}

fn Model.depth_in(self, piece: Piece, panel: Panel, place: Point) -> F64 {
  if not @is_moved() { return depth_inside(piece.corners, normal_of(panel), place) }

  // The two corners at the end of a sliver may be rounded to one.
  var distinct = List<Point>()
  for corner in piece.corners { distinct.push_unique(corner) }
  depth_inside(distinct, normal_of(panel), place)
}

// A panel that a lamp was level with, but not on, may still face away once the lamp has moved.
fn Model.agrees(self, exposure: Exposure, place: Point, panel: Panel) -> Bool {
  if exposure is :facing_away and @given is :lamp_at(lamp) {
    normal = normal_of(panel)
    is_level = normal.dot(lamp - panel.corners[0]) == 0.0
    if is_level and depth_inside(panel.corners, normal, lamp) < 0.0 { return true }
  }

  margin = if @is_moved() { 1e-15 } else { 1e-9 }
  exposure_at(place, panel, @panels, @light, margin) == exposure
}

// Each piece is a convex part of the panel, with the right area and exposure. A sliver that
// rounding made would fail too, since the model finds its middle too close to call.
fn Model.check_pieces(self, edit rng: Rng, shading: Shading, panel: Panel) {
  normal = normal_of(panel)
  expect shading.label == panel.label
  expect shading.area.is_near(area_within(panel.corners, normal), 1e-9)
  expect shading.pieces.sum(piece => piece.area).is_near(shading.area, 1e-9)
  for piece in shading.pieces {
    expect piece.area > 0.0 and piece.area.is_near(area_within(piece.corners, normal), 1e-9)

    // The exact middle could be on the grid, and so on a panel that's edge-on.
    middle = blend(piece.corners, () => 1.0 + rng.float())
    is_sliver = @is_moved() and @depth_in(piece, panel, middle) <= @blur()
    expect is_sliver or @agrees(piece.exposure, middle, panel)
    for corner in piece.corners {
      expect normal.dot(corner - panel.corners[0]).abs() < 1e-9
      expect depth_inside(panel.corners, normal, corner) > -1e-9
      expect is_sliver or @depth_in(piece, panel, corner) > -@blur()
    }
  }
}

// A place is in one piece, unless it's on a border between pieces, and the model agrees with it.
fn Model.check_place(self, place: Point, shading: Shading, panel: Panel) {
  depths = shading.pieces.map(piece => @depth_in(piece, panel, place))
  expect depths.count(depth => depth > 1e-7) <= 1
  holder = depths.find_max_by(depth => depth) else panic("a panel has pieces")
  expect depths[holder] > -@blur()
  if depths[holder] > @blur() {
    expect @agrees(shading.pieces[holder].exposure, place, panel)
  }
}

fn check_random_scene(seed: u64, count: Size) {
  var rng = random.new(seed)
  panels = List.filled_by(count, at => random_panel(edit rng, "panel {at}"))
  var given = random_light(edit rng)
  pose = random_pose(edit rng)
  scene = Scene.new(pose.place_panels(panels))
  tolerance = scene.tolerance() / pose.scale

  // On a fold of 60 degrees, a lamp ends up at just the tolerance, so rounding decides.
  while placed(given, panels, tolerance, 1.001) is none {
    if placed(given, panels, tolerance, 0.999) is none {
      expect pose.shade(scene, given) fails :lamp_on_panel(_)
    }

    given = random_light(edit rng)
  }

  model = Model { panels, given, light: placed(given, panels, tolerance) else panic("it's clear") }
  shadings = pose.shade(scene, given)
  expect shadings.size == count
  for at, panel in panels {
    model.check_pieces(edit rng, shadings[at], panel)
    for _ in 0..20 {
      model.check_place(blend(panel.corners, () => rng.float().powi(3)), shadings[at], panel)
    }
  }
}

test "a few panels are shaded as rays say" (seed: u64) { check_random_scene(seed, 6) }

test "a thicket of panels is shaded as rays say" {
  for seed in 0..40 { check_random_scene(u64(seed), 40) }
}

test "a lamp that was moved may cast a needle whose end is rounded to a point" {
  check_random_scene(3350049812512804363, 6)
}

test "a lamp that was moved may be edge-on to a panel that crosses a piece's middle" {
  check_random_scene(7520974374500878811, 6)
}

test "a lamp that was moved may be a hair from the line through an edge" {
  check_random_scene(5191354369682284700, 6)
}

// Here the model can't say what's lit, since that turns on the tolerance.
test "near misses about as large as the tolerance still leave each panel covered once" {
  for seed in 0..300 {
    var rng = random.new(u64(seed))
    jitter = F64(10).powi(-rng.between(6, 10))
    panels = List.filled_by(12, at => {
      panel = random_panel(edit rng, "panel {at}")
      Panel { ..panel, corners: panel.corners[..3].map(c => c + grid_point(edit rng, 9) * jitter) }
    })

    for at, shading in Scene.new(panels).shade(random_light(edit rng)) {
      expect shading.pieces.sum(piece => piece.area).is_near(shading.area, 1e-10)
      for _ in 0..20 {
        place = blend(panels[at].corners, () => rng.float())
        depths =
          shading.pieces.map(piece => depth_inside(piece.corners, normal_of(panels[at]), place))
        expect depths.count(depth => depth > 0.0) == 1
      }
    }
  }
}

test "any numbers are either refused or shaded" (triangles: List<[Point; 3]>, light: Light) {
  var panels: List<Panel> = []
  for at, corners in triangles {
    panel = Panel { label: "panel {at}", corners: copy corners[..] }
    _ = Scene.new(panels + [panel]) catch _ { continue }
    panels.push(panel)
  }

  shadings = Scene.new(panels).shade(light) catch problem {
    expect problem is :bad_light or (problem is :lamp_on_panel(_) and light is :lamp_at(_))
    return
  }

  for shading in shadings {
    expect shading.area > 0.0 and shading.area.is_finite()
    expect shading.pieces.sum(piece => piece.area).is_near(shading.area, shading.area * 1e-6)
  }
}
