// Panels that share a label.

import shadows { Exposure, Panel, Part, Problem, Region, Sample, Scene, Shading, point }

import ./helpers/shapes { floor, lamp, level, sun, tile, turned_over, wall }

fn ground() -> Panel { tile("ground", (0, 10), (0, 10), 0) }

// An upright rectangle of the house at y, which faces toward smaller y.
fn house_wall_at(y: F64) -> Panel {
  Panel {
    label: "house",
    corners: [point(4, y, 0), point(6, y, 0), point(6, y, 2), point(4, y, 2)],
  }
}

// The roof and the walls at x = 4 and y = 4 come first.
fn ground_and_house() -> List<Panel> {
  [
    ground(),
    tile("house", (4, 6), (4, 6), 2),
    turned_over(wall("house", 4, (4, 6), (0, 2))),
    house_wall_at(4),
    wall("house", 6, (4, 6), (0, 2)),
    turned_over(house_wall_at(6)),
  ]
}

fn village() -> Scene { Scene.new(ground_and_house()) }

fn awnings() -> Scene {
  Scene.new([
    ground(),
    tile("a", (1, 4), (1, 3), 2),
    tile("b", (3, 6), (1, 3), 2),
    tile("a", (5, 9), (1, 3), 2),
  ])
}

// Returns the exposure and the area of each run of pieces that have the same exposure.
fn runs_of(shading: Shading) -> List<(Exposure, F64)> {
  shading.pieces
    .chunks_by(piece => piece.exposure)
    .map(run => { (run[0].exposure, run.sum(piece => piece.area).round_to(9)) })
}

fn areas_of(regions: [Region]) -> List<F64> { regions.map(region => region.area.round_to(9)) }

test "each panel of a house gets its own result, and its shadow has the house's label" {
  shadings = village().shade(sun(-1, -1, 1))
  labels: List<Text> = ["ground", "house", "house", "house", "house", "house"]
  expect shadings.map(shading => shading.label) == labels
  expect runs_of(shadings[0]) == [(:lit, 88.0), (:shaded_by("house"), 12.0)]
  for shading in shadings[1..4] { expect runs_of(shading) == [(:lit, 4.0)] }
  for shading in shadings[4..] { expect runs_of(shading) == [(:facing_away, 4.0)] }

  expect village().totals([]).map(totals => totals.label) == labels
  expect village().regions(sun(-1, -1, 1), :lit).map(outlines => outlines.label) == labels
}

test "a label has one share of the totals" {
  samples = [Sample { light: sun(-1, -1, 1), weight: 2.0 }, Sample { light: sun(0, 0, 1) }]
  totals = village().panel_totals("ground", samples)
  expect totals.lit.is_near(272.0, 1e-9) and totals.shaded.is_near(28.0, 1e-9)
  expect totals.shaded_by.map((label, share) => (label, share.round_to(9))) == [("house", 28.0)]
  expect village().totals(samples)[0] == totals
}

test "one label gives a house's whole shadow" {
  part = each(Part.cast_by(["house"]), :added_by(["house"]), :cast_by(["house", "house"]))
  regions = village().panel_regions("ground", sun(-1, -1, 1), part)
  expect areas_of(regions) == [12.0] and regions[0].holes.is_empty()

  var ring = regions[0].outer.map(corner => (corner.x.round_to(9), corner.y.round_to(9)))
  ring.rotate_left(ring.find_min_by(corner => corner) else panic("a ring has corners"))
  expect ring == [(4.0, 4.0), (6.0, 4.0), (8.0, 6.0), (8.0, 8.0), (6.0, 8.0), (4.0, 6.0)]
}

test "an overlap goes to the first panel, and not to the first label" {
  expect runs_of(awnings().shade_panel("ground", sun(0, 0, 1)))
    == [(:lit, 84.0), (:shaded_by("a"), 6.0), (:shaded_by("b"), 4.0), (:shaded_by("a"), 6.0)]
  expect awnings().panel_totals("ground", [Sample { light: sun(0, 0, 1) }]).shaded_by
    == Map.of_pairs([("a", 12.0), ("b", 4.0)])
}

test "a listed label stands for all its panels, wherever they come" {
  expect areas_of(awnings().panel_regions("ground", sun(0, 0, 1), :cast_by(["a"]))) == [8.0, 6.0]
  expect areas_of(awnings().panel_regions("ground", sun(0, 0, 1), :added_by(["a"]))) == [6.0, 4.0]
  expect areas_of(awnings().panel_regions("ground", sun(0, 0, 1), :added_by(["b"]))) == [2.0]
}

test "a panel is shaded by another that has its label" {
  scene = Scene.new([tile("house", (0, 10), (0, 10), 0), tile("house", (1, 3), (1, 3), 2)])
  expect scene.shade(sun(0, 0, 1)).map(runs_of)
    == [[(:lit, 96.0), (:shaded_by("house"), 4.0)], [(:lit, 4.0)]]
  expect scene.totals([Sample { light: sun(0, 0, 1) }])[0].shaded_by
    == Map.of_pairs([("house", 4.0)])

  part = each(Part.shaded, :cast_by(["house"]), :added_by(["house"]))
  expect scene.regions(sun(0, 0, 1), part).map(found => areas_of(found.regions)) == [[4.0], []]
}

test "asking for one panel by a shared label is refused" {
  (scene, light) = (village(), sun(-1, -1, 1))
  expect scene.shade_panel("house", light) fails :shared_label("house")
  expect scene.panel_totals("house", [Sample { light }]) fails :shared_label("house")
  expect scene.panel_totals("house", []) fails :shared_label("house")
  expect scene.panel_regions("house", light, :lit) fails :shared_label("house")
  expect scene.shade_panel("shed", light) fails :unknown_label("shed")
  expect Scene.new([floor(), floor()]).shade_panel("floor", light) fails :shared_label("floor")
  expect "{Problem.shared_label("house")}"
    == "the label 'house' is shared, so it doesn't name just one panel"
}

test "a shared label is reported after a bad light, and before the list's unknown label" {
  (scene, bad) = (village(), sun(0, 0, 0))
  expect scene.shade_panel("house", bad) fails :bad_light
  expect scene.panel_totals("house", [Sample { light: bad }]) fails :bad_light_in_sample(0)
  expect scene.panel_regions("house", bad, :lit) fails :bad_light
  expect scene.panel_regions("house", sun(-1, -1, 1), :cast_by(["shed"])) fails :shared_label(
    "house"
  )
  expect scene.panel_regions(
    "ground",
    sun(-1, -1, 1),
    :cast_by(["house", "house", "shed"]),
  ) fails :unknown_label("shed")
}

test "other problems name a panel by its label, even if that's shared" {
  dented = level("house", 5, [(0, 0), (4, 0), (1, 1), (0, 4)])
  expect Scene.new(ground_and_house() + [dented]) fails :not_convex("house")
  expect Scene.new([floor(), turned_over(floor())]).shade(lamp(5, 5, 0)) fails :lamp_on_panel(
    "floor"
  )
}
