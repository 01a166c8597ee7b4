// The terms of the proofs that the subtraction loses nothing, and that it ends.

part of mosaic

spec fn waiting_copies(patches: [Patch], shape: Polygon) -> Int {
  patches.sum(patch => one_if(patch.polygon, shape))
}

spec fn beside_copies(beside: [(Plane, Polygon)], shape: Polygon) -> Int {
  beside.sum(offcut => one_if(offcut.1, shape))
}

// The carving's parts are just what its cuts leave of the polygon.
spec fn is_carved_from(carving: Carving, polygon: Polygon) -> Bool {
  is_sound(carving.ledger) and every shape: Polygon {
    one_if(polygon, shape) + gained(carving.ledger, shape)
      == one_if(carving.shaded, shape)
        + beside_copies(carving.beside, shape)
        + one_if_any(carving.before, shape)
  }
}

spec fn are_positions(pending: [Size], shadows: [Shadow]) -> Bool {
  every at in pending { at < shadows.size }
}

// A patch gives way to fewer patches than this, each of which has fewer shadows pending.
spec fn branching(shadows: [Shadow]) -> Int {
  claim result >= 2
  claim every shadow in shadows { result >= shadow.sides.size + 2 }

  2 + shadows.sum(shadow => shadow.sides.size)
}

// Bounds how many patches can come of one that has this many shadows pending.
spec fn work_for(pending: Int, shadows: [Shadow]) -> Int {
  claim result >= 1

  if pending <= 0 { 1 } else { branching(shadows) * work_for(pending - 1, shadows) }
}

spec fn work_left(patches: [Patch], shadows: [Shadow]) -> Int {
  patches.sum(patch => work_for(patch.pending.size, shadows))
}

proof fn work_grows(fewer: Int, more: Int, shadows: [Shadow]) {
  require fewer <= more
  claim work_for(fewer, shadows) <= work_for(more, shadows)
}
