// Times large scenes of several kinds, and checks that their pieces and regions still add up.

import random
import shadows { Light, Panel, Part, Scene, point }

import ./measuring { check_area, ground, rectangle, ring, timed }

// Houses in rows, with a roof and four walls each.
fn town(count: Size) -> List<Panel> {
  rows = (count / 5).isqrt() + 1
  var rng = random.new(1), panels: List<Panel> = [ground(F64(rows) * 20.0)]
  for house in 0..count / 5 {
    near =
      point(F64(house / rows), F64(house % rows), 0) * 20 + point(rng.float(), rng.float(), 0) * 8
    (x, y, z) = (point(10, 0, 0), point(0, 8, 0), point(0, 0, 5.0 + 20.0 * rng.float()))
    panels.push(rectangle("roof {house}", near + z, x, y))
    panels.push(rectangle("south {house}", near, x, z))
    panels.push(rectangle("east {house}", near + x, y, z))
    panels.push(rectangle("north {house}", near + y, z, x))
    panels.push(rectangle("west {house}", near, z, y))
  }

  panels
}

// Leaves at all angles, whose shadows overlap several deep.
fn canopy(count: Size) -> List<Panel> {
  side = F64(count).sqrt()
  var rng = random.new(2), panels: List<Panel> = [ground(side)]
  for leaf in 0..count {
    stem = point(rng.float() * side, rng.float() * side, 3.0 + 5.0 * rng.float())
    corners = List.filled_by(3, _ => stem + point(rng.normal(), rng.normal(), rng.normal()))
    panels.push(Panel { label: "leaf {leaf}", corners })
  }

  panels
}

// The canopy, with one label for all its leaves. A list of every panel's label then repeats it.
fn tree(count: Size) -> List<Panel> {
  panels = canopy(count)
  [panels[0]] + panels[1..].map(leaf => Panel { ..leaf, label: "tree" })
}

// Slats that each cross the whole ground, in order. Every cut leaves all the rest on one side.
fn louvers(count: Size) -> List<Panel> {
  side = F64(count)
  slats = List.filled_by(count, at => {
    rectangle("slat {at}", point(F64(at), 0, 2), point(0.4, 0, -0.2), point(0, side, 0))
  })

  [ground(side)] + slats
}

// One blocker with very many corners.
fn disk(count: Size) -> List<Panel> {
  [ground(100), Panel { label: "disk", corners: ring(count, 30, 5) }]
}

fn time(name: Str, panels: [Panel], light: Light) {
  (shadings, taken) = timed(() => Scene.new(panels).shade(light))
  for shading in shadings {
    covered = shading.pieces.sum(piece => piece.area)
    check_area(shading.label, covered, shading.area, shading.area * 1e-9)
  }

  pieces = shadings.sum(shading => shading.pieces.size)
  Console.print("{name}: {panels.size} panels, {pieces} pieces, {taken.ms()} ms")
}

// Times each part of the ground. The list has the last five labels, which in a town are one house.
fn time_regions(name: Str, panels: [Panel], light: Light) {
  (scene, labels) = (Scene.new(panels), panels[1..].last_items(5).map(panel => panel.label))
  (shading, for_pieces) = timed(() => scene.shade_panel("ground", light))
  var line = "{name}: {shading.pieces.size} pieces, {for_pieces.ms()} ms"

  // Panels that are listed last are named for the shade that they add.
  added = shading.pieces.sum(piece => {
    if piece.exposure is :shaded_by(label) and labels.has(label) { piece.area } else { 0.0 }
  })

  parts: List<(Text, Part, F64)> = [
    ("lit", :lit, shading.lit_area()),
    ("shaded", :shaded, shading.shaded_area()),
    ("cast by all", :cast_by(panels.map(panel => panel.label)), shading.shaded_area()),
    ("added by five", :added_by(labels), added),
  ]

  for (title, part, expected) in parts {
    (regions, taken) = timed(() => scene.panel_regions("ground", light, part))
    line.add("; {title} {taken.ms()} ms")
    check_area("{name}, {title}", regions.sum(region => region.area), expected, shading.area * 1e-8)
  }

  Console.print(line)
}

pub fn time_all(count: Size) {
  sun = Light.toward_sun(point(2, -3, 2))
  time("town, sun", town(count), sun)
  time("town, lamp", town(count), :lamp_at(point(99, 99, 60)))
  time("canopy", canopy(count), sun)
  time("tree", tree(count), sun)
  time("louvers", louvers(count), sun)
  time("disk", disk(count), sun)
  time_regions("town's ground, low sun", town(count), :toward_sun(point(-1, 3, 1.5)))
  time_regions("canopy's ground", canopy(count), sun)
  time_regions("tree's ground", tree(count), sun)
  time_regions("fewer louvers' ground", louvers(count / 4), sun)
  time_regions("disk's ground", disk(count), sun)
}
