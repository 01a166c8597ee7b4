// Fails if a round wall of 10,000 panels that are listed in order is slow, or gets a wrong area.

import math { tau }
import random
import shadows { Light, Panel, Part, Point, Sample, Scene, point }

const count = 10_000

// Each call takes 3 s or less. This leaves room for a slow machine, but not for the cube of the
// count.
const limit = 15s

data TooSlow { name: Text, taken: Duration }
data WrongAnswer { name: Text }

fn ring(radius: F64, z: F64) -> List<Point> {
  List.filled_by(count, at => {
    angle = tau * F64(at) / F64(count)
    point(50.0 + radius * angle.cos(), 50.0 + radius * angle.sin(), z)
  })
}

fn wall(feet: [Point], tops: [Point]) -> List<Panel> {
  List.filled_by(count, at => {
    next = (at + 1) % count
    Panel { label: "wall", corners: [feet[at], feet[next], tops[next], tops[at]] }
  })
}

fn on_ground(panels: List<Panel>) -> Scene {
  corners = [point(0, 0, 0), point(100, 0, 0), point(100, 100, 0), point(0, 100, 0)]
  Scene.new([Panel { label: "ground", corners }] + panels)
}

fn timed<T: Owned, E>(name: Str, call: fn() -> T fails E) -> T {
  start = Clock.monotonic()
  answer = call()
  taken = Clock.monotonic() - start
  Console.print("{name}: {taken.ms()} ms")
  if taken > limit { fail TooSlow { name, taken } }
  answer
}

fn check_area(name: Str, area: F64, expected: F64) {
  if not area.is_near(expected, 0.0005) { fail WrongAnswer { name: "{name} has {area}" } }
}

fn check_region(name: Str, scene: Scene, light: Light, part: Part, area: F64, holes: Size) {
  [region] = timed(name, () => scene.panel_regions("ground", light, part))
    else fail WrongAnswer { name: "{name} isn't one region" }
  if region.holes.size != holes { fail WrongAnswer { name: "{name} has other holes" } }
  check_area(name, region.area, area)
}

fn check_tower() {
  (walls, sun) = (wall(ring(20, 0), ring(20, 10)), Light.toward_sun(point(0.3, -1, 0.8)))
  open = on_ground(walls)
  check_area("wall", timed("wall", () => open.shade_panel("ground", sun)).shaded_area(), 1034.616)
  check_region("wall's shade", open, sun, :shaded, 1034.616, holes: 1)

  roofed = on_ground(walls + [Panel { label: "roof", corners: ring(20, 10) }])
  totals = timed("totals", () => roofed.panel_totals("ground", [Sample { light: sun }]))
  check_area("wall's share", totals.shaded_by.get("wall") else 0.0, 1034.616)
  check_area("roof's share", totals.shaded_by.get("roof") else 0.0, 744.036)
  check_region("tower's shade", roofed, sun, :shaded, 1778.652, holes: 0)
  check_region("added by the roof", roofed, sun, :added_by(["roof"]), 744.036, holes: 0)
}

// The order decides who's named, and mustn't decide the area, or whether a call is slow.
fn check_in_order(name: Str, take panels: List<Panel>, light: Light) {
  scene = on_ground(panels)
  area = timed(name, () => scene.shade_panel("ground", light)).shaded_area()
  var rng = random.new(1)
  rng.shuffle(edit panels)
  check_area(name, area, on_ground(panels).shade_panel("ground", light).shaded_area())
}

fn check_other_curves() {
  (walls, sun) = (wall(ring(20, 0), ring(20, 10)), Light.toward_sun(point(0.3, -1, 0.8)))
  check_in_order("lamp inside", walls, :lamp_at(point(55, 52, 5)))
  check_in_order("lamp outside", walls, :lamp_at(point(5, 12, 30)))
  check_in_order("high sun", walls, :toward_sun(point(0.001, -0.002, 1)))
  check_in_order("low sun", walls, :toward_sun(point(1, 0.2, 0.1)))
  check_in_order("backward", wall(ring(20, 0).reversed(), ring(20, 10).reversed()), sun)
  check_in_order("raised and tapered", wall(ring(20, 3), ring(15, 10)), sun)
  triangles =
    walls.map(panel => Panel { ..panel, corners: panel.corners[..2] + [point(50, 50, 40)] })
  check_in_order("cone", triangles, sun)

  [feet, tops] = [0.0, 10.0].map(z => ring(20, z).map(corner => corner * point(1, 0.4, 1)))
    else panic("two rings")
  check_in_order(
    "oval, roof first",
    [Panel { label: "roof", corners: tops }] + wall(feet, tops),
    sun,
  )
}

fn main() {
  check_other_curves()
  check_tower()
}
