// The order in which a shadow's sides are cut. It decides how the rest of the receiver is divided,
// and so the time that later shadows take, but not who shades what.
//
// A cut runs on past the ends of its edge. Along a finely divided curve, the cuts by the short
// edges would fan out through thousands of later shadows, and slice each into thousands of tiles.

import ./face { Face }
import ./polygon { Plane, Polygon }

// The sides are those through each of the outline's edges. The order mustn't depend on any other
// shadow, since added shade compares two mosaics that have to begin with the same cuts.
pub fn in_cutting_order(take sides: List<Plane>, outline: Polygon, receiver: Face) -> List<Plane> {
  proved require sides.size == outline.corners.size
  claim result.size == old sides.size
  claim every side in old sides {
    any same in result { identical(same, side) }
  }

  // Unless hundreds of some edge would fit across the receiver, too few can line up to matter.
  (shortest, longest) = extreme_edges(outline)
  if shortest >= receiver.bounds.diagonal() / 512.0 { return sides }

  // The long edges come first, and fence in the cuts by the short ones. Where there are many alike,
  // as around a disk, each comes halfway between two that are done.
  ranks = List.filled_by(sides.size, at => {
    ((outline.corner(at + 1) - outline.corner(at)).length() < longest / 2.0, -at.trailing_zeros())
  })

  ranks.sorted_indexes((one, other) => one < other).map(at => sides[at])
}

// Returns the lengths of the shortest edge and the longest.
fn extreme_edges(outline: Polygon) -> (F64, F64) {
  var least = F64.infinity(), most = 0.0, last = outline.corner(-1)
  for corner in outline.corners {
    squared = (corner - last).length_squared()
    (least, most, last) = (min(least, squared), max(most, squared), corner)
  }

  (least.sqrt(), most.sqrt())
}
