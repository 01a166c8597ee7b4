// Fails if a round wall of 10,000 panels that are listed in order is slow, or gets a wrong area.

import random
import shadows { Light, Panel, Part, Point, Sample, Scene, point }

import ../bench/measuring { Fault, check_area, ground, ring, timed }

const count = 10_000

// Each call takes 3 s or less. This leaves room for a slow machine, but not for the cube of the
// count.
const limit = 15s

// How far an area may be from the one that's expected, which is given to three decimals.
const allowance = 0.0005

fn wall(feet: [Point], tops: [Point]) -> List<Panel> {
  List.filled_by(count, at => {
    next = (at + 1) % count
    Panel { label: "wall", corners: [feet[at], feet[next], tops[next], tops[at]] }
  })
}

fn on_ground(panels: List<Panel>) -> Scene { Scene.new([ground(100)] + panels) }

fn in_time<T: Owned, E>(name: Str, call: fn() -> T fails E) -> T {
  (answer, taken) = timed(call)
  Console.print("{name}: {taken.ms()} ms")
  if taken > limit { fail Fault.too_slow(name, taken) }
  answer
}

fn check_region(name: Str, scene: Scene, light: Light, part: Part, area: F64, holes: Size) {
  [region] = in_time(name, () => scene.panel_regions("ground", light, part))
    else fail Fault.wrong_answer("{name} isn't one region")
  if region.holes.size != holes { fail Fault.wrong_answer("{name} has other holes") }
  check_area(name, region.area, area, allowance)
}

fn check_tower() {
  (walls, sun) =
    (wall(ring(count, 20, 0), ring(count, 20, 10)), Light.toward_sun(point(0.3, -1, 0.8)))
  open = on_ground(walls)
  shading = in_time("wall", () => open.shade_panel("ground", sun))
  check_area("wall", shading.shaded_area(), 1034.616, allowance)
  check_region("wall's shade", open, sun, :shaded, 1034.616, holes: 1)

  roofed = on_ground(walls + [Panel { label: "roof", corners: ring(count, 20, 10) }])
  totals = in_time("totals", () => roofed.panel_totals("ground", [Sample { light: sun }]))
  check_area("wall's share", totals.shaded_by.get("wall") else 0.0, 1034.616, allowance)
  check_area("roof's share", totals.shaded_by.get("roof") else 0.0, 744.036, allowance)
  check_region("tower's shade", roofed, sun, :shaded, 1778.652, holes: 0)
  check_region("added by the roof", roofed, sun, :added_by(["roof"]), 744.036, holes: 0)
}

// The order decides who's named, and mustn't decide the area, or whether a call is slow.
fn check_in_order(name: Str, take panels: List<Panel>, light: Light) {
  scene = on_ground(panels)
  area = in_time(name, () => scene.shade_panel("ground", light)).shaded_area()
  var rng = random.new(1)
  rng.shuffle(edit panels)
  shuffled = on_ground(panels).shade_panel("ground", light).shaded_area()
  check_area(name, area, shuffled, allowance)
}

fn check_other_curves() {
  (walls, sun) =
    (wall(ring(count, 20, 0), ring(count, 20, 10)), Light.toward_sun(point(0.3, -1, 0.8)))
  check_in_order("lamp inside", walls, :lamp_at(point(55, 52, 5)))
  check_in_order("lamp outside", walls, :lamp_at(point(5, 12, 30)))
  check_in_order("high sun", walls, :toward_sun(point(0.001, -0.002, 1)))
  check_in_order("low sun", walls, :toward_sun(point(1, 0.2, 0.1)))
  check_in_order(
    "backward",
    wall(ring(count, 20, 0).reversed(), ring(count, 20, 10).reversed()),
    sun,
  )
  check_in_order("raised and tapered", wall(ring(count, 20, 3), ring(count, 15, 10)), sun)
  triangles =
    walls.map(panel => Panel { ..panel, corners: panel.corners[..2] + [point(50, 50, 40)] })
  check_in_order("cone", triangles, sun)

  [feet, tops] = [0.0, 10.0].map(z => ring(count, 20, z).map(corner => corner * point(1, 0.4, 1)))
    else panic("two rings")
  check_in_order(
    "oval, roof first",
    [Panel { label: "roof", corners: tops }] + wall(feet, tops),
    sun,
  )
}

fn main() {
  check_other_curves()
  check_tower()
}
