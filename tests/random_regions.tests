// Compares the regions of random scenes with their pieces, which other tests compare with rays.

import random { Rng }
import shadows { Exposure, Light, Panel, Part, Point, Scene, point }

import ./helpers/generators { jitter, random_axes, random_light, random_panel }
import ./helpers/poses { Pose, moved, surveyed_place }
import ./helpers/shapes { tile }
import ./models/mounts { placed }
import ./models/ring_checks { Cover, check_form }

// How many default tolerances a border may move by.
const few = 6.0

fn is_chosen(exposure: Exposure, part: Part) -> Bool {
  match part {
    :lit => exposure is :lit
    :shaded => exposure is :shaded_by(_)
    :cast_by(labels) | :added_by(labels) => exposure is :shaded_by(label) and labels.has(label)
  }
}

// An overlap goes to the first blocker. So panels that come first are named for all the shade that
// they cast, and those that come last are named for just what they add.
fn in_order_for(part: Part, panels: [Panel]) -> List<Panel> {
  panels.sorted_by(panel => match part {
    :lit | :shaded => false
    :cast_by(labels) => not labels.has(panel.label)
    :added_by(labels) => labels.has(panel.label)
  })
}

fn size_of(panels: [Panel]) -> F64 {
  var low = panels[0].corners[0], high = panels[0].corners[0]
  for corner in panels.flat_map(panel => panel.corners) {
    (low, high) = (low.min(corner), high.max(corner))
  }

  (high - low).length()
}

// Checks each part of the first few panels.
fn check_regions(edit rng: Rng, panels: [Panel], given: Light, tolerance: F64?) {
  scene = Scene.new(panels, tolerance)
  standard = if tolerance is none { scene.tolerance() } else { 1e-9 * size_of(panels) }

  // The lamp is moved here, so that the order of the panels has no say in where to.
  light = placed(given, panels, scene.tolerance(), 1.001) else return
  labels = panels.filter(_ => rng.chance(0.5)).map(panel => panel.label)
  for part in [Part.lit, :shaded, :cast_by(labels), :added_by(labels)] {
    reordered = Scene.new(in_order_for(part, panels), tolerance)
    for panel in panels[..3] {
      regions = scene.panel_regions(panel.label, light, part)
      check_form(regions, panel, standard)

      var cover = Cover { panel, light }
      for piece in reordered.shade_panel(panel.label, light).pieces {
        edit pieces = if is_chosen(piece.exposure, part) { cover.chosen } else { cover.others }
        pieces.push(piece.corners)
      }

      cover.check(edit rng, regions, few * standard)
    }
  }
}

fn random_panels(edit rng: Rng, count: Size) -> List<Panel> {
  List.filled_by(count, at => random_panel(edit rng, "panel {at}"))
}

// Half the scenes are at `far_place`, which is scaled with them.
fn check_turned_scene(seed: u64, far_place: Point = surveyed_place) {
  var rng = random.new(seed)
  axes = random_axes(edit rng)
  scale = rng.choice([1e-35, 1.0, 1e40]) else panic("there are choices")
  pose = Pose { axes, scale, origin: far_place * if rng.chance(0.5) { scale } else { 0.0 } }
  panels = pose.place_panels(random_panels(edit rng, 10))
  check_regions(edit rng, panels, pose.place_light(random_light(edit rng)), none)
}

test "regions follow the pieces, at any angle, scale and distance from the origin" (seed: u64) {
  check_turned_scene(seed)
}

test "a needle's tip may be further along than its piece's" {
  // The place is part of the scene that this seed found.
  check_turned_scene(5939, point(500_000, 5_400_000, 100))
}

test "a needle may end in an edge that's only a few last digits long" {
  check_turned_scene(17723898600646625329)
}

fn check_near_misses(seed: u64) {
  var rng = random.new(seed)
  triangles = random_panels(edit rng, 14).map(p => Panel { ..p, corners: p.corners[..3] })
  reach = 1e-9 * F64(100).pow(rng.float())
  panels = moved(triangles, corner => corner + jitter(edit rng, reach))
  check_regions(edit rng, panels, random_light(edit rng), none)
}

test "regions follow the pieces where edges miss by about the default tolerance" (seed: u64) {
  check_near_misses(seed)
}

fn check_warped_scene(seed: u64) {
  var rng = random.new(seed)
  panels = moved(random_panels(edit rng, 10), corner => corner + jitter(edit rng, 0.0005))
  check_regions(edit rng, panels, random_light(edit rng), 0.003)
}

test "regions follow the pieces of warped panels, and close no other gaps" (seed: u64) {
  check_warped_scene(seed)
}

test "a shadow on a warped panel may have been moved along the light, to be one piece" {
  check_warped_scene(each(u64(47606), 121883))
}

// A distant panel raises the default tolerance to 1, so that many borders are within it of others.
fn check_crowded_scene(seed: u64) {
  var rng = random.new(seed)
  (side, size) = (20.0 + 60.0 * rng.float(), 3.0 + 40.0 * rng.float())
  var panels =
    List.filled_by(3, at => tile("floor {at}", (0, side), (0, side), -10.0 * F64(at * at)))
  for at in 0..rng.between(1, 40) {
    middle = point(side * rng.float(), side * rng.float(), 50)
    leaf = Panel { label: "{at}", corners: List.filled_by(3, _ => middle + jitter(edit rng, size)) }
    _ = Scene.new([leaf], 1.01) catch _ { continue }
    panels.push(leaf)
  }

  panels.push(tile("distant", (1e9, 1e9 + 9.0), (0, 9), 0))
  check_regions(edit rng, panels, :toward_sun(point(0, 0, 1) + jitter(edit rng, 0.1)), none)
}

test "regions are still simple where many borders crowd together" (seed: u64) {
  check_crowded_scene(seed)
}

test "straightening a ring doesn't take it across one that touches it" {
  check_crowded_scene(each(u64(21953), 48120, 71836))
}

test "a corner isn't kept for the sake of one that was dropped" {
  check_turned_scene(8725)
  check_crowded_scene(each(u64(500), 11780, 18789))
}

test "crowded borders that cross once they're welded are mended" {
  check_crowded_scene(each(u64(369), 1461, 2687, 3655))
}

test "any numbers are either refused or outlined" (triangles: List<[Point; 3]>, light: Light) {
  var panels: List<Panel> = []
  for at, corners in triangles {
    panel = Panel { label: "panel {at}", corners: copy corners[..] }
    _ = Scene.new(panels + [panel]) catch _ { continue }
    panels.push(panel)
  }

  scene = Scene.new(panels)
  shadings = scene.shade(light) catch _ {
    expect scene.regions(light, :lit) fails _
    return
  }

  (lit, shaded) = (scene.regions(light, :lit), scene.regions(light, :shaded))
  for at, shading in shadings {
    blur = few * scene.tolerance() * size_of([panels[at]]) * F64(shading.pieces.size)
    expect lit[at].regions.sum(region => region.area).is_near(shading.lit_area(), blur)
    expect shaded[at].regions.sum(region => region.area).is_near(shading.shaded_area(), blur)
  }
}
