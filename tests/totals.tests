// Weighted totals over a series of lights.

import shadows { Light, Sample, Scene, Totals }

import ./helpers/shapes { floor, lamp, sun, tile, wall }

fn yard() -> Scene {
  Scene.new([floor(), tile("roof", (1, 3), (1, 3), 2), wall("fence", 10, (0, 10), (0, 1))])
}

test "each light's areas count by its weight" {
  totals = yard().totals([
    Sample { light: sun(0, 0, 1), weight: 2.0 },  // The roof shades 4.
    Sample { light: sun(1, 0, 1), weight: 0.5 },  // The roof shades 2, and the fence 10.
    Sample { light: lamp(2, 2, 4) },              // The roof shades 16.
    Sample { light: sun(0, 0, -1), weight: 3.0 },
  ])

  expect totals.map(each_panel => each_panel.label) == ["floor", "roof", "fence"]
  expect totals[0] == Totals {
    label: "floor",
    area: 100.0,
    lit: 96.0 * 2.0 + 88.0 * 0.5 + 84.0,
    shaded: 30.0,
    facing_away: 300.0,
    shaded_by: Map.of_pairs([("roof", 25.0), ("fence", 5.0)]),
  }

  expect totals[2] == Totals { label: "fence", area: 10.0, lit: 5.0, facing_away: 60.0 }
}

test "an empty series gives zeros" {
  expect yard().totals([])[0] == Totals { label: "floor", area: 100.0 }
}

test "a bad light or weight is refused with its position" {
  good = Sample { light: sun(0, 0, 1), weight: 0.0 }
  expect yard().totals([good, Sample { light: sun(0, 0, 0) }]) fails :bad_light_in_sample(1)
  weight = each(-1.0, F64.nan(), F64.infinity())
  expect yard().totals([good, good, Sample { ..good, weight }]) fails :bad_weight_in_sample(2)
}

test "a weight may be as large as 1e50, and no larger" {
  (scene, light) = (Scene.new([tile("floor", (0, 1), (0, 1), 0)]), sun(0, 0, 1))
  expect scene.totals([Sample { light, weight: 1e50 }])[0].lit == 1e50
  expect scene.totals([Sample { light, weight: 1.1e50 }]) fails :bad_weight_in_sample(0)
}

type Small = Int where -4 <= it <= 12

fn is_at_foot_of_fence(light: Light) -> Bool {
  light is :lamp_at(place) and place.x == 10.0 and 0.0 <= place.y <= 10.0 and place.z == 0.0
}

test "the totals agree with shading each light alone" (lamps: List<(Small, Small, Small, u8)>) {
  var samples = lamps.map(((x, y, z, weight)) => {
    Sample { light: lamp(F64(x), F64(y), F64(z)), weight: F64(weight) }
  })

  scene = yard()
  while samples.find_where(sample => is_at_foot_of_fence(sample.light)) is some(at) {
    expect scene.totals(samples) fails :lamp_on_panel_in_sample(at, "floor")
    expect scene.shade(samples.remove(at).light) fails :lamp_on_panel("floor")
  }

  for at, totals in scene.totals(samples) {
    lit = samples.sum(sample => scene.shade(sample.light)[at].lit_area() * sample.weight)
    shaded = samples.sum(sample => scene.shade(sample.light)[at].shaded_area() * sample.weight)
    whole = totals.area * samples.sum(sample => sample.weight)
    expect totals.lit.is_near(lit, 1e-6) and totals.shaded.is_near(shaded, 1e-6)
    expect totals.shaded_by.values().sum().is_near(shaded, 1e-6)
    expect (totals.lit + totals.shaded + totals.facing_away).is_near(whole, 1e-6)
  }
}

test "one panel can be asked for by its label" {
  (at, label) = each((0, "floor"), (1, "roof"), (2, "fence"))
  light = lamp(12, 2, 5)
  expect yard().shade_panel(label, light) == yard().shade(light)[at]
  expect yard().panel_totals(label, [Sample { light }]) == yard().totals([Sample { light }])[at]
}

test "asking for one panel refuses an unknown label or a bad light" {
  expect yard().shade_panel("gate", sun(0, 0, 1)) fails :unknown_label("gate")
  expect yard().panel_totals("gate", []) fails :unknown_label("gate")
  expect yard().shade_panel("roof", sun(0, 0, 0)) fails :bad_light
  expect yard().panel_totals("roof", [Sample { light: sun(0, 0, 0) }]) fails :bad_light_in_sample(0)
}
