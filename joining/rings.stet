// Follows a net's edges around, and leaves out the corners where they don't turn.

import ../polygon { Point }
import ./net { Edge, Net, stay_under }
import ./spot { Spot, SpotKey }

// Returns loops that use each edge once, and have no spot twice. As many of the edges have to leave
// each spot as arrive at it.
//
// Around one connected part, no edge is in two such loops, or the places on its two sides would
// both be cut off from the part. So it doesn't matter which way the walk goes where loops touch.
pub fn loops_of(net: Net, edges: [Edge]) -> List<List<Spot>> {
  proved require stay_under(net.spots.size, edges)

  // Each edge that's still to be walked, with the one that comes after it.
  leaving = edges.sorted_by(edge => edge.from)
  var unwalked = Map<Int, Int>()
  for next, at in leaving.sorted_indexes((one, other) => one.to < other.to) {
    invariant every from, to in unwalked { 0 <= from < leaving.size and 0 <= to < leaving.size }

    if leaving[at].to != leaving[next].from { panic("an edge leaves for each that arrives") }
    unwalked[at] = next
  }

  var loops = List<List<Spot>>(), path = List<Size>(), on_path = Set<Size>()
  for start in 0..leaving.size {
    invariant every from, to in unwalked { 0 <= from < leaving.size and 0 <= to < leaving.size }
    invariant every spot in path { spot < net.spots.size }

    var at = start
    while unwalked.swap_remove(at) is some(next) {
      invariant every from, to in unwalked { 0 <= from < leaving.size and 0 <= to < leaving.size }
      invariant every spot in path { spot < net.spots.size }
      decreases unwalked.size

      edge = leaving[at]
      at = next
      path.push(edge.from)
      on_path.add(edge.from)
      if not on_path.has(edge.to) { continue }

      closed = path.split_off(path.find_last(edge.to) else panic("it's on the path"))
      for spot in closed { on_path.swap_remove(spot) }
      loops.push(closed.map(spot => net.spots[spot]))
    }
  }

  loops
}

// Returns the spots that more than one of a net's edges leave, which is where its loops touch.
pub fn junctions_of(net: Net) -> Set<SpotKey> {
  var is_left = List.filled(net.spots.size, false), junctions = Set<SpotKey>()
  for edge in net.edges {
    if is_left[edge.from] { junctions.add(net.spots[edge.from].key()) }
    is_left[edge.from] = true
  }

  junctions
}

// Returns a loop without the corners where it runs straight on in space, unless they're pinned. No
// corner that's left out is further than `slack` from the edge that passes it, so a fine curve
// isn't flattened bit by bit.
pub fn straightened(corners: [Spot], slack: F64, pinned: Set<SpotKey> = Set()) -> List<Spot> {
  claim result.size >= min(corners.size, 3)

  var kept = Deque<Size>(), tried = 0
  for at in 0..corners.size { kept.push_back(at) }

  while kept.size > 3 and tried < kept.size {
    invariant kept.all(position => position < corners.size)
    decreases (kept.size, kept.size - tried)

    is_straight = runs_straight(corners, kept[kept.size - 1], kept[1], slack)
    if is_straight and not pinned.has(corners[kept[0]].key()) {
      _ = kept.pop_front()
      tried = 0
    } else {
      tried += 1
    }

    // After a corner is dropped, this passes over the next. A long run is then halved on each lap,
    // and isn't measured again for each of its corners.
    passed = kept.pop_front() else panic("there are three or more")
    kept.push_back(passed)
  }

  kept.map(at => corners[at])
}

// Straightens a ring for good. Where another touches it, it only gives way by a little, or that one
// would poke through. A pass can also keep a corner that's in line with its neighbors, for the sake
// of one that it dropped, so the finer passes go on until there's none.
pub fn without_kinks(corners: [Spot], slack: F64, junctions: Set<SpotKey>) -> List<Spot> {
  var ring = straightened(corners, slack, junctions)
  loop {
    decreases ring.size

    straighter = straightened(ring, slack / 8.0)
    if straighter.size >= ring.size { return ring }
    ring = straighter
  }
}

fn runs_straight(corners: [Spot], from: Size, to: Size, slack: F64) -> Bool {
  proved require from < corners.size and to < corners.size

  (start, end) = (corners[from].place, corners[to].place)
  (early, late) = if from < to {
    (corners[from + 1..to], corners[..0])
  } else {
    (corners[from + 1..], corners[..to])
  }

  early.all(corner => is_near_edge(corner.place, start, end, slack))
    and late.all(corner => is_near_edge(corner.place, start, end, slack))
}

fn is_near_edge(place: Point, start: Point, end: Point, slack: F64) -> Bool {
  (edge, offset) = (end - start, place - start)
  share = (offset.dot(edge) / edge.length_squared()).clamp(0.0, 1.0)
  (offset - edge * share).length_squared() <= slack * slack
}
