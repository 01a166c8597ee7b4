// Subtracts shadows from a face's lit area.
//
// The face is only ever cut in two, and each half ends up in exactly one tile. That's why the tiles
// cover it once, however the shadows overlap. Afterward, a shadow's tiles may be joined into one.

part proofs/mosaic

import ./bounds { Bounds }
import ./face { Face }
import ./polygon { Halves, Plane, Polygon }
import ./shadow { Precision, Shadow }
import ./terms/blocking { are_in_their_shadows, borders_of, is_cut_to }
import ./terms/covering {
  History, Ledger, copies, covers_once, gained, is_joined_from, is_sound, merged, one_if,
  one_if_any, with_split,
}
import ./terms/cuts { is_clipped, is_kept_whole, is_split, is_upper_part }

// Convex tiles that cover a face. `shaded[i]` has those that are put down to shadow i.
pub data Mosaic { lit: List<Polygon>, shaded: List<List<Polygon>>, history: ProofOnly<History> }

// A part of the face that's lit so far, and the positions of the shadows that may yet fall on it.
data Patch { polygon: Polygon, pending: List<Size> }

fn Patch.new(take polygon: Polygon, shadows: [Shadow]) -> Patch {
  Patch { polygon, pending: List.filled_by(shadows.size, at => at) }
}

// The face is first cut along any creases. Where shadows overlap, the first of them gets the tile.
pub fn subtract(receiver: Face, shadows: [Shadow], creases: [Plane]) -> Mosaic {
  claim result.shaded.size == shadows.size
  claim covers_once(result, receiver)
  claim are_in_their_shadows(result.shaded, shadows, receiver)

  var lit = List<Polygon>(), shaded = List.filled(shadows.size, List<Polygon>())
  var is_overlapped = List.filled(shadows.size, false)
  var patches = List<Patch>()
  spec var ledger = Ledger { cuts: [] }
  var rest = receiver.outline
  for crease in creases {
    invariant is_sound(ledger)
    invariant every waiting in patches { are_positions(waiting.pending, shadows) }
    invariant every shape: Polygon {
      one_if(receiver.outline, shape) + gained(ledger, shape)
        == one_if(rest, shape) + waiting_copies(patches, shape)
    }

    halves = (copy rest).split(crease, receiver.bounds.rounding_error())
    (some(triangle), some(others)) = (halves.above, halves.below) else continue
    spec ledger = with_split(ledger, rest, crease, halves)
    patches.push(Patch.new(triangle, shadows))
    rest = others
  }

  patches.push(Patch.new(rest, shadows))
  while patches.pop() is some(patch) {
    invariant shaded.size == shadows.size and is_sound(ledger)
    invariant are_in_their_shadows(shaded, shadows, receiver)
    invariant every shape: Polygon {
      one_if(receiver.outline, shape) + gained(ledger, shape)
        == copies(lit, shape)
          + shaded.sum(tiles => copies(tiles, shape))
          + waiting_copies(patches, shape)
    }

    invariant every waiting in patches { are_positions(waiting.pending, shadows) }
    decreases work_left(patches, shadows)

    (at, carving) = first_carving(patch, shadows, receiver) else {
      lit.push(patch.polygon)
      continue
    }

    proof work_grows(patch.pending.size - at, patch.pending.size, shadows)
    for later in hand_on(carving, patch.pending[at + 1..], shadows, edit patches) {
      if is_overlapped[later] { continue }
      is_overlapped[later] = carve(carving.shaded, shadows[later], receiver) is not none
    }

    spec ledger = merged(ledger, carving.ledger)
    shaded[patch.pending[at]].push(carving.shaded)
  }

  spec unjoined = shaded
  for at, shadow in shadows {
    invariant shaded.size == shadows.size
    invariant are_in_their_shadows(shaded, shadows, receiver)
    invariant every done in 0..at { is_joined_from(shaded[done], unjoined[done], receiver) }

    invariant every left in at..shadows.size { identical(shaded[left], unjoined[left]) }

    if not is_overlapped[at] { rejoin(edit shaded[at], shadow, receiver) }
  }

  Mosaic { lit, shaded, history: proof_only(History { ledger, unjoined }) }
}

// A cut runs on past the end of the edge that it follows, so it can divide a later shadow that
// nothing overlaps. This makes such a shadow's tiles one again, unless the tolerance has moved
// their borders, in which case the whole wouldn't fit the hole that they leave.
fn rejoin(edit tiles: List<Polygon>, shadow: Shadow, receiver: Face) {
  claim is_joined_from(tiles, old tiles, receiver)
  claim identical(tiles, old tiles) or every tile in tiles { is_cut_to(tile, shadow, receiver) }

  if tiles.size < 2 { return }

  // The whole closes no seams. It could close other ones than the tiles did, of the same area.
  seamless = Shadow { ..shadow, side_seam: shadow.precision, foot_seam: shadow.precision }
  whole = carve(receiver.outline, seamless, receiver)?.shaded else return
  missing = receiver.area_of(whole) - tiles.sum(tile => receiver.area_of(tile))
  allowance = receiver.bounds.rounding_error() * Bounds.around(whole.corners).diagonal()
  if missing.abs() <= allowance { tiles = [whole] }
}

// A polygon that has been cut along a shadow's outline.
data Carving {
  shaded: Polygon,
  // What each of the shadow's sides cut off, in order, with that side.
  beside: List<(Plane, Polygon)>,
  // What was left on the light's side of the blocker.
  before: Polygon?,
  ledger: ProofOnly<Ledger>,
}

// Finds the first pending shadow that falls on a patch, and cuts it out.
fn first_carving(patch: Patch, shadows: [Shadow], receiver: Face) -> (Size, Carving)? {
  proved require are_positions(patch.pending, shadows)
  claim if result is some((at, carving)) {
    at < patch.pending.size
      and carving.beside.size <= shadows[patch.pending[at]].sides.size
      and is_carved_from(carving, patch.polygon)
      and is_cut_to(carving.shaded, shadows[patch.pending[at]], receiver)
  }

  for at, pending in patch.pending {
    if carve(patch.polygon, shadows[pending], receiver) is some(carving) { return (at, carving) }
  }

  none
}

// Returns none if the shadow misses the polygon, which then stays in one piece.
fn carve(polygon: Polygon, shadow: Shadow, receiver: Face) -> Carving? {
  spec borders =
    borders_of(shadow.sides, shadow.side_seam, shadow.behind, shadow.foot_seam, receiver)

  claim if result is some(carving) { carving.beside.size <= shadow.sides.size }
  claim if result is some(carving) { is_carved_from(carving, polygon) }
  claim if result is some(carving) { is_clipped(carving.shaded.corners, polygon, borders) }

  var inside = polygon, beside = List<(Plane, Polygon)>()
  spec var ledger = Ledger { cuts: [] }
  for at, side in shadow.sides {
    invariant is_clipped(inside.corners, polygon, borders[..at])
    invariant every shape: Polygon {
      one_if(polygon, shape) + gained(ledger, shape)
        == one_if(inside, shape) + beside_copies(beside, shape)
    }

    // Of a round shadow's thousands of sides, most cut nothing off, which this finds sooner.
    slack = shadow.precision * receiver.slope_of(side)
    if inside.corners.all(corner => side.height(corner) > slack) {
      proof is_kept_whole(inside, side, slack, borders[at].depth)
      continue
    }

    spec whole = inside
    halves = cut(inside, side, shadow.precision, shadow.side_seam, receiver)
    spec ledger = with_split(ledger, whole, side, halves)
    inside = try halves.above
    if halves.below is some(offcut) { beside.push((side, offcut)) }
  }

  spec whole = inside
  halves = cut(inside, shadow.behind, shadow.precision, shadow.foot_seam, receiver)
  spec ledger = with_split(ledger, whole, shadow.behind, halves)
  Carving { shaded: try halves.above, beside, before: halves.below, ledger: proof_only(ledger) }
}

// Cuts along one of a shadow's planes. The precision and the seam are measured along the receiver.
// Measured straight from the plane, they'd cover a wide strip in a low light.
fn cut(
  take polygon: Polygon,
  plane: Plane,
  precision: Precision,
  seam: F64,
  receiver: Face,
) -> Halves {
  proved require precision <= seam
  claim is_split(old polygon, plane, result)
  claim if result.above is some(above) {
    is_upper_part(above.corners, old polygon, plane, seam * receiver.slope_of(plane))
  }

  slope = receiver.slope_of(plane)
  polygon.split(plane, precision * slope, seam * slope)
}

// Makes a patch of each part that a carving left lit, with just the later shadows that can reach
// it. A side passes through the light, so a blocker on one side of it shades only that side.
// Returns the later shadows that may reach the shaded part.
fn hand_on(
  carving: Carving,
  later: [Size],
  shadows: [Shadow],
  edit patches: List<Patch>,
) -> List<Size> {
  spec most = work_for(later.size, shadows)

  proved require are_positions(later, shadows)
  proved require every patch in patches { are_positions(patch.pending, shadows) }
  claim are_positions(result, shadows)
  claim every patch in patches { are_positions(patch.pending, shadows) }
  claim work_left(patches, shadows)
    <= work_left(old patches, shadows) + (carving.beside.size + 1) * most
  claim every shape: Polygon {
    waiting_copies(patches, shape)
      == waiting_copies(old patches, shape)
        + beside_copies(carving.beside, shape)
        + one_if_any(carving.before, shape)
  }

  var inside = copy later
  for done, (side, offcut) in carving.beside {
    invariant inside.size <= later.size and are_positions(inside, shadows)
    invariant every patch in patches { are_positions(patch.pending, shadows) }
    invariant work_left(patches, shadows) <= work_left(old patches, shadows) + done * most
    invariant every shape: Polygon {
      waiting_copies(patches, shape)
        == waiting_copies(old patches, shape) + beside_copies(carving.beside[..done], shape)
    }

    pending = inside.filter(at => shadows[at].may_reach_above(side.flipped()))
    proof work_grows(pending.size, later.size, shadows)
    patches.push(Patch { polygon: offcut, pending })
    inside.retain(at => shadows[at].may_reach_above(side))
  }

  proof work_grows(inside.size, later.size, shadows)
  if carving.before is some(polygon) { patches.push(Patch { polygon, pending: inside }) }
  inside
}
