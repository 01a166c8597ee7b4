// Compares random scenes whose panels share labels with the same scenes when each has its own.
// Other tests compare those with rays and cells.

import random { Rng }
import shadows { Light, Panel, Part, Sample, Scene, Totals }

import ./helpers/generators { random_light, random_panel }

const names: List<Text> = ["a", "b", "c", "d", "e"]

// `apart` has the same panels, labeled by their positions. `labels` has those that they share.
data Twins { sharing: Scene, apart: Scene, labels: List<Text> }

fn random_twins(edit rng: Rng) -> Twins {
  panels = List.filled_by(rng.between(1, 10), at => random_panel(edit rng, "{at}"))
  labels = panels.map(_ => names[rng.below(names.size)])
  sharing = List.filled_by(panels.size, at => Panel { ..panels[at], label: labels[at] })
  Twins { sharing: Scene.new(sharing), apart: Scene.new(panels), labels }
}

fn Twins.shared_for(self, own: Str) -> Text { @labels[own.to_int() else panic("it's a position")] }

fn Twins.positions_of(self, listed: [Text]) -> List<Size> {
  List.filled_by(@labels.size, at => Size(at)).filter(at => listed.has(@labels[at]))
}

// Returns a light that's accepted. One that isn't has to be refused by both scenes.
fn Twins.light(self, edit rng: Rng) -> Light {
  loop {
    light = random_light(edit rng)
    _ = @apart.shade(light) catch :lamp_on_panel(own) {
      expect @sharing.shade(light) fails :lamp_on_panel(label) and label == @shared_for(own)
      continue
    }

    return light
  }
}

test "sharing labels changes nothing about the pieces but their names" (seed: u64) {
  var rng = random.new(seed)
  twins = random_twins(edit rng)
  light = twins.light(edit rng)
  var expected = twins.apart.shade(light)
  for edit shading in expected {
    shading.label = twins.shared_for(shading.label)
    for edit piece in shading.pieces {
      :shaded_by(own) = piece.exposure else continue
      piece.exposure = :shaded_by(twins.shared_for(own))
    }
  }

  expect twins.sharing.shade(light) == expected
}

test "a label's share is the sum of its panels' shares" (seed: u64) {
  var rng = random.new(seed)
  twins = random_twins(edit rng)
  samples = List.filled_by(3, _ => Sample { light: twins.light(edit rng), weight: rng.float() })
  found = twins.sharing.totals(samples)
  for at, apart in twins.apart.totals(samples) {
    var shares = Map<Text, F64>()
    for own, share in apart.shaded_by { shares.get_or_insert(twins.shared_for(own), 0.0) += share }

    expect found[at] == Totals { ..apart, label: twins.labels[at], shaded_by: found[at].shaded_by }
    expect found[at].shaded_by.keys() == shares.keys()
    for label, share in shares { expect found[at].shaded_by[label].is_near(share, 1e-9) }
  }
}

test "listing a label is the same as listing each of its panels" (seed: u64) {
  var rng = random.new(seed)
  twins = random_twins(edit rng)
  light = twins.light(edit rng)
  listed = twins.labels.filter(_ => rng.chance(0.3))
  own: List<Text> = twins.positions_of(listed).map(at => "{at}")
  parts: List<(Part, Part)> = [
    (:cast_by(listed), :cast_by(own)),
    (:added_by(listed), :added_by(own)),
  ]

  for (by_label, by_panel) in parts {
    expect twins.sharing.regions(light, by_label).map(found => found.regions)
      == twins.apart.regions(light, by_panel).map(found => found.regions)
  }
}

test "a call for one panel answers just when one has the label" (seed: u64) {
  var rng = random.new(seed)
  twins = random_twins(edit rng)
  (scene, light) = (twins.sharing, twins.light(edit rng))
  samples = [Sample { light }]
  for label in names {
    match twins.positions_of([label]) {
      [] => {
        expect scene.shade_panel(label, light) fails :unknown_label(_)
        expect scene.panel_totals(label, samples) fails :unknown_label(_)
        expect scene.panel_regions(label, light, :lit) fails :unknown_label(_)
      }
      [at] => {
        expect scene.shade_panel(label, light) == scene.shade(light)[at]
        expect scene.panel_totals(label, samples) == scene.totals(samples)[at]
        expect scene.panel_regions(label, light, :lit) == scene.regions(light, :lit)[at].regions
      }
      else => {
        expect scene.shade_panel(label, light) fails :shared_label(_)
        expect scene.panel_totals(label, samples) fails :shared_label(_)
        expect scene.panel_regions(label, light, :lit) fails :shared_label(_)
      }
    }
  }
}
