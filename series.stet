// Adds up a face's areas over a series of lights.

import ./layout { Layout }
import ./light { Light }
import ./mounting { place }
import ./problem { Problem, largest_number }
import ./rules { is_valid_sample }
import ./shading { Shading }
import ./terms/mounts { all_as_placed }
import ./terms/sums { Share, share_of, with_pieces }

// One position of the light. The weight might be the hours that it stands for, or its power.
pub data Sample { light: Light, weight: F64 = 1.0 }

// Checks the samples, and returns them with each lamp moved off any panel that it's on.
pub fn place_samples(layout: Layout, samples: [Sample]) -> List<Sample> fails Problem {
  claim succeeds == every sample in samples { is_valid_sample(layout, sample) }
  claim if succeeds { identical(result, all_as_placed(layout, samples)) }

  var placed = List<Sample>()
  for at, sample in samples {
    match place(layout, sample.light) {
      :placed(light) => placed.push(Sample { ..sample, light })
      :unusable => fail :bad_light_in_sample(at)
      :hemmed_in(label) => fail :lamp_on_panel_in_sample(at, label)
    }

    if not (0.0 <= sample.weight <= largest_number) { fail :bad_weight_in_sample(at) }
  }

  placed
}

// Apart from `area`, each number is a sum of area times weight. So `lit`, `shaded` and
// `facing_away` add up to `area` times the total weight.
pub data Totals {
  label: Text,
  area: F64,
  lit: F64 = 0.0,
  shaded: F64 = 0.0,
  facing_away: F64 = 0.0,
  // Each label's share of `shaded`, for all the blockers that have it.
  shaded_by: Map<Text, F64> = Map(),
}

internal fn Totals.add(edit self, shading: Shading, weight: F64) {
  claim @label == old @label and identical(@area, old @area)
  claim every share: Share {
    identical(
      share_of(self, share),
      with_pieces(share_of(old self, share), shading.pieces, weight, share),
    )
  }

  for at, piece in shading.pieces {
    invariant every share: Share {
      identical(
        share_of(self, share),
        with_pieces(share_of(old self, share), shading.pieces[..at], weight, share),
      )
    }

    amount = piece.area * weight
    match piece.exposure {
      :lit => @lit += amount
      :facing_away => @facing_away += amount
      :shaded_by(blocker) => {
        @shaded += amount
        @shaded_by.get_or_insert(blocker, 0.0) += amount
      }
    }
  }
}
