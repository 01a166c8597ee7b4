// The borders of an area on a face, as edges between spots.
//
// The area is wherever the edges wind around counterclockwise. Every change here sends an edge by
// another way, or drops two that undo each other, so as many edges leave a spot as arrive at it.

import ./spot { Flat, Spot }
import ./spot_tree { SpotTree }

// It has the positions of two spots. The area is on its left.
pub data Edge { from: Size, to: Size }

pub spec fn stay_under(limit: Int, edges: [Edge]) -> Bool {
  every edge in edges { edge.from < limit and edge.to < limit }
}

pub type Net { pub readonly spots: List<Spot>, pub readonly edges: List<Edge> }
  claim stay_under(@spots.size, @edges)

// Returns the net whose edges go around each of the loops.
pub fn Net.around(loops: [List<Spot>]) -> Net {
  var spots = List<Spot>(), edges = List<Edge>()
  for corners in loops {
    first = spots.size
    spots.extend(corners)
    for at in first..spots.size {
      edges.push(Edge { from: at, to: if at + 1 < spots.size { at + 1 } else { first } })
    }
  }

  Net { spots, edges }
}

// Makes one spot of those that are within reach of each other, and bends each edge through the
// spots that are within reach beside it. Two borders that ran together then have the same edges,
// which cancel. Returns whether anything moved, which may have brought something else within reach.
//
// If nothing did, no spot is closer than reach / √2 to an edge that doesn't end there.
pub fn Net.weld(edit self, reach: F64) -> Bool {
  tree = SpotTree.new(@spots)
  leaders = leaders_of(@spots, tree, reach)
  var has_moved = false, edges = List<Edge>(), stops = List<Size>()
  for edge in @edges {
    (from, to) = (leaders[edge.from], leaders[edge.to])
    (start, end) = (@spots[from].flat, @spots[to].flat)
    tree.find_near(start, end, reach, edit stops)
    stops.retain(at => leaders[at] == at and is_between(@spots[at].flat, start, end))
    stops.sort_by(at => (@spots[at].flat - start).dot(end - start))
    if from != edge.from or not stops.is_empty() { has_moved = true }

    var last = from
    for stop in stops {
      edges.push(Edge { from: last, to: stop })
      last = stop
    }

    if last != to { edges.push(Edge { from: last, to }) }
  }

  self = without_loose_spots(@spots, without_opposites(edges))
  has_moved
}

// Bends two edges that cross through a new spot where they do.
pub fn Net.add_crossing(edit self, one: Size, other: Size) {
  proved require one < @edges.size and other < @edges.size
  claim @edges.size >= old @edges.size

  (start, end) = (@spots[@edges[one].from], @spots[@edges[one].to])
  (from, to) = (@spots[@edges[other].from].flat, @spots[@edges[other].to].flat)
  (before, after) = ((to - from).cross(start.flat - from), (to - from).cross(end.flat - from))
  crossing = @spots.size
  @spots.push(start.toward(end, before / (before - after)))
  for at in [one, other] {
    @edges.push(Edge { from: crossing, to: @edges[at].to })
    @edges[at].to = crossing
  }
}

// Returns the position of the spot that stands for each one, which is the first within reach that
// stands for itself. So a row of spots that are each near the next doesn't shrink to a point.
fn leaders_of(spots: [Spot], tree: SpotTree, reach: F64) -> List<Size> {
  proved require tree.spot_count == spots.size
  claim result.size == spots.size and every leader in result { leader < spots.size }

  var leaders = List.filled_by(spots.size, at => Size(at)), nearby = List<Size>()
  for at, spot in spots {
    if leaders[at] != at { continue }
    tree.find_near(spot.flat, spot.flat, reach, edit nearby)
    for other in nearby {
      is_near = (spots[other].flat - spot.flat).length_squared() <= reach * reach
      if is_near and leaders[other] > at { leaders[other] = at }
    }
  }

  leaders
}

// Whether a place is inside the circle that has an edge for its diameter. Bending the edge through
// such places only makes shorter ones, so that can't go on forever.
fn is_between(place: Flat, start: Flat, end: Flat) -> Bool {
  (start - place).dot(end - place) < 0.0
}

// Drops each pair of edges that run opposite ways between the same spots.
fn without_opposites(take edges: List<Edge>) -> List<Edge> {
  claim every edge in result { (old edges).has(edge) }

  edges.sort_by_int(edge => max(edge.from, edge.to))
  edges.sort_by_int(edge => min(edge.from, edge.to))
  var kept = List<Edge>()
  for edge in edges {
    is_undone = kept.last() == Edge { from: edge.to, to: edge.from }
    if is_undone { _ = kept.pop() } else { kept.push(edge) }
  }

  kept
}

// A spot that has lost its edges is no longer on a border, and mustn't bend one that's near.
fn without_loose_spots(spots: [Spot], edges: [Edge]) -> Net {
  proved require stay_under(spots.size, edges)

  var kept = List<Spot>(), positions = List<Size?>.filled(spots.size, none)
  var renumbered = List<Edge>()
  for edge in edges {
    from = keep(spots[edge.from], edit positions[edge.from], edit kept)
    to = keep(spots[edge.to], edit positions[edge.to], edit kept)
    renumbered.push(Edge { from, to })
  }

  Net { spots: kept, edges: renumbered }
}

// Returns a spot's position among those that are kept, and adds it if it has none yet.
fn keep(spot: Spot, edit position: Size?, edit kept: List<Spot>) -> Size {
  if position is some(found) { return found }
  position = kept.size
  kept.push(spot)
  kept.size - 1
}
