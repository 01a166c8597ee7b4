// Bounds the error in random scenes whose tolerance comes from the caller.
//
// The scenes start on a grid, and are then disturbed by about the tolerance. So they're full of
// thin shadows, narrow gaps, and lights that are nearly edge-on. Like those in models/, the model
// here shares no code with the package.

import random { Rng }
import shadows { Light, Panel, Point, Scene, Shading }

import ./helpers/generators { jitter, random_light, random_panel }
import ./helpers/geometry { blend, depth_inside, projected, toward }
import ./models/mounts { placed }

// What the package and the model may differ by, where they should agree.
const margin = 1e-7

// A panel, with the plane that fits it and its furthest corner's distance from that.
data Sheet { label: Text, corners: List<Point>, middle: Point, normal: Point, area: F64, warp: F64 }

fn Sheet.new(panel: Panel) -> Sheet {
  middle = blend(panel.corners, () => 1.0)
  var sum = Point.zero()
  for at, corner in panel.corners {
    sum += corner.cross(panel.corners[(at + 1) % panel.corners.size])
  }

  normal = sum / sum.length()
  warp = panel.corners.map(corner => normal.dot(corner - middle).abs()).max() else panic("corners")
  Sheet {
    label: panel.label,
    corners: panel.corners,
    middle,
    normal,
    area: sum.length() / 2.0,
    warp,
  }
}

fn Sheet.height(self, place: Point) -> F64 { @normal.dot(place - @middle) }

fn Sheet.width(self) -> F64 {
  @corners.flat_map(a => @corners.map(b => (a - b).length())).max() else panic("corners")
}

// Returns how far a place is inside the sheet's shadow, which is negative if it's outside. A lamp
// magnifies, so it's measured at the place and at the sheet, and the smaller is taken.
fn Sheet.shadow_depth(self, place: Point, light: Light) -> F64 {
  side = @normal.dot(toward(light, @middle)).sign()
  ray = toward(light, place)
  var depth = -side * @height(place)

  // A warped edge that points at the light has no inner side, so the sheet is flattened first.
  flat = @corners.map(corner => corner - @normal * @height(corner))
  for at, corner in flat {
    edge = flat[(at + 1) % flat.size] - corner
    scale = max(ray.cross(edge).length(), toward(light, corner).cross(edge).length())
    depth = min(depth, side * ray.cross(edge).dot(place - corner) / scale)
  }

  depth
}

// Returns how far a place is inside the shadow of any triangle of the sheet's fan.
fn Sheet.fan_depth(self, place: Point, light: Light) -> F64 {
  var depth = -F64.infinity()
  for at in 2..@corners.size {
    triangle = Panel { label: @label, corners: [@corners[0], @corners[at - 1], @corners[at]] }
    depth = max(depth, Sheet.new(triangle).shadow_depth(place, light))
  }

  depth
}

// Whether NOTES.md says that the tolerance stops this sheet from shading the receiver.
fn Sheet.is_excused(self, receiver: Sheet, study: Study) -> Bool {
  near = study.tolerance + margin
  @corners.all(corner => receiver.height(corner) <= near)
    or receiver.corners.all(corner => @height(corner).abs() <= near)
}

// Whether the sheet is parallel to the receiver to within the tolerance, and is that close to it
// where it blocks the place's light.
fn Sheet.lies_on(self, receiver: Sheet, place: Point, light: Light, tolerance: F64) -> Bool {
  most_tilt = 2.0 * tolerance * (@width() / @area + receiver.width() / receiver.area)
  blocked_at = projected(place, light, @middle, @normal)
  @normal.cross(receiver.normal).length() <= most_tilt
    and receiver.height(blocked_at) <= margin + tolerance + 2.0 * @warp
}

data Study { sheets: List<Sheet>, light: Light, tolerance: F64 }

// A panel is only said to face away if it does, or if the tolerance could make it edge-on.
fn Study.check_facing(self, receiver: Sheet, shading: Shading) {
  ray = toward(@light, receiver.middle)
  height = receiver.normal.dot(ray)
  if shading.pieces.any(piece => piece.exposure is :facing_away) {
    expect height <= margin + @tolerance * ray.length() / receiver.width()
      or (@light is :lamp_at(_) and height <= margin + @tolerance)
  } else {
    expect height > 0.0
  }
}

// A place is in one piece. If it's lit, it's in no shadow, however thin, except by the blocker's
// own warp, and never in its fan's. If it's shaded, it's within the tolerance of the named
// blocker's shadow.
fn Study.check_place(self, place: Point, receiver: Sheet, shading: Shading) {
  depths = shading.pieces.map(piece => depth_inside(piece.corners, receiver.normal, place))
  expect depths.count(depth => depth > margin) <= 1
  holder = depths.find_max_by(depth => depth) else panic("a panel has pieces")
  expect depths[holder] > -margin
  for sheet in @sheets {
    (depth, in_fan) = (sheet.shadow_depth(place, @light), sheet.fan_depth(place, @light))
    is_excused =
      sheet.is_excused(receiver, self) or sheet.lies_on(receiver, place, @light, @tolerance)
    match shading.pieces[holder].exposure {
      :lit => expect is_excused or not (depth > margin + 2.0 * sheet.warp or in_fan > margin)
      :shaded_by(label) => if label == sheet.label {
        expect max(depth, in_fan) > -(margin + @tolerance + 2.0 * sheet.warp)
      }
      :facing_away => {}
    }
  }
}

// Tries places near each piece's corners, and places in each shadow, since random ones would
// seldom land in a thin one.
fn Study.places_to_try(self, edit rng: Rng, receiver: Sheet, shading: Shading) -> List<Point> {
  var places = List<Point>()
  for piece in shading.pieces {
    for _ in 0..3 { places.push(blend(piece.corners, () => rng.float().powi(8))) }
  }

  for sheet in @sheets {
    for _ in 0..3 {
      source = blend(sheet.corners, () => rng.float())
      place = projected(source, @light, receiver.middle, receiver.normal)
      if depth_inside(receiver.corners, receiver.normal, place) > 0.0 { places.push(place) }
    }
  }

  places
}

// Triangles stay flat, so they can be disturbed by more than the tolerance. Other panels are moved
// as a whole, and their corners are then warped by up to a third of it.
fn disturbed_panel(edit rng: Rng, label: Str, tolerance: F64) -> Panel {
  panel = random_panel(edit rng, label)
  shift = jitter(edit rng, tolerance)
  reach = if panel.corners.size == 3 { 2.0 * tolerance } else { tolerance / 6.0 }
  Panel { label, corners: panel.corners.map(corner => corner + shift + jitter(edit rng, reach)) }
}

fn check_rounded_scene(seed: u64, count: Size) {
  var rng = random.new(seed)
  tolerance = rng.choice([1e-5, 0.003, 0.02]) else panic("there are choices")
  panels = List.filled_by(count, at => disturbed_panel(edit rng, "panel {at}", tolerance))
  given: Light = match random_light(edit rng) {
    :toward_sun(direction) => :toward_sun(direction + jitter(edit rng, tolerance))
    :lamp_at(position) => :lamp_at(position + jitter(edit rng, 3.0 * tolerance))
  }

  scene = Scene.new(panels, tolerance)
  light = placed(given, panels, tolerance) else {
    expect scene.shade(given) fails _
    return
  }

  study = Study { sheets: panels.map(panel => Sheet.new(panel)), light, tolerance }
  for at, shading in scene.shade(given) {
    receiver = study.sheets[at]
    study.check_facing(receiver, shading)
    expect shading.pieces.sum(piece => piece.area).is_near(shading.area, 1e-9)

    // A place on a warped panel is only defined to within the warp.
    if receiver.corners.size > 3 { continue }
    for place in study.places_to_try(edit rng, receiver, shading) {
      study.check_place(place, receiver, shading)
    }
  }
}

test "a few disturbed panels are shaded to within the tolerance" (seed: u64) {
  check_rounded_scene(seed, 8)
}

test "a thicket of disturbed panels is shaded to within the tolerance" {
  for seed in 0..40 { check_rounded_scene(u64(seed), 30) }
}

test "a warped blocker may have an edge that points at the sun" {
  check_rounded_scene(18420979657751708178, 8)
}

test "a panel may lie on another where they overlap, and rise above it elsewhere" {
  check_rounded_scene(34359738372, 8)
}

test "a warped panel that's edge-on to a lamp may shade either side of its plane" {
  check_rounded_scene(1048592, 8)
}
