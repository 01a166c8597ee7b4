// What the totals should be. These terms are for claims, and aren't compiled.

import ../face { Face }
import ../layout { Layout }
import ../series { Sample, Totals }
import ../shading { Exposure, Piece, shade_face }

// Which pieces a total counts.
pub spec type Share = only(Exposure) | all_shaded

pub spec fn share_of(totals: Totals, share: Share) -> F64 {
  match share {
    :only(:lit) => totals.lit
    :only(:facing_away) => totals.facing_away
    :only(:shaded_by(label)) => totals.shaded_by.get(label) else 0.0
    :all_shaded => totals.shaded
  }
}

// Adds area times weight to `start`, for each piece of the share in turn. Floats give different
// sums in different orders, so the order is part of the claim.
pub spec fn with_pieces(start: F64, pieces: [Piece], weight: F64, share: Share) -> F64 {
  last = pieces.last() else return start
  before = with_pieces(start, pieces[..pieces.size - 1], weight, share)
  counts = match share {
    :only(exposure) => last.exposure == exposure
    :all_shaded => last.exposure is :shaded_by(_)
  }

  if counts { before + last.area * weight } else { before }
}

// Adds up a share of the face's pieces under each light in turn, with that light's weight.
pub spec fn over_series(layout: Layout, face: Face, samples: [Sample], share: Share) -> F64 {
  last = samples.last() else return 0.0
  before = over_series(layout, face, samples[..samples.size - 1], share)
  with_pieces(before, shade_face(layout, face, last.light).pieces, last.weight, share)
}

pub spec fn are_totals_of(totals: Totals, layout: Layout, face: Face, samples: [Sample]) -> Bool {
  totals.label == face.label
    and identical(totals.area, face.area_of(face.outline))
    and every share: Share {
      identical(share_of(totals, share), over_series(layout, face, samples, share))
    }
}
