// Finds what's on either side of a net's edges, by moving a line across it from west to east.
//
// The net has to be welded until nothing moves. Each spot is then well clear of the edges that
// don't end there, so rounding can't put it on the wrong side of one.

import graph { UnionFind }

import ./net { Edge, Net, stay_under }
import ./spot { Flat }

pub type Survey =
  | borders(List<List<Edge>>)      // It has the edges around each connected part of the area.
  | crossings(List<(Size, Size)>)  // It has the positions of some edges that cross, each once.

pub spec fn are_under(limit: Int, pairs: [(Size, Size)]) -> Bool {
  every pair in pairs { pair.0 < limit and pair.1 < limit }
}

pub fn survey(net: Net) -> Survey {
  claim if result is :borders(borders) {
    every border in borders { stay_under(net.spots.size, border) }
  }

  claim if result is :crossings(crossings) { are_under(net.edges.size, crossings) }

  if net.edges.size > 1 << 32 { panic("memory runs out before there are this many edges") }
  line = swept_across(net)
  if not line.crossings.is_empty() { return :crossings(line.crossings) }

  // How many times the net winds around the places just north of each edge.
  var windings = List.filled(net.edges.size, 0), parts = UnionFind.new()
  var is_border = List.filled(net.edges.size, false)
  for gap in line.gaps {
    south = if gap.south is some(edge) { windings[edge] } else { 0 }
    north = if runs_east(net, net.edges[gap.north]) { south + 1 } else { south - 1 }
    windings[gap.north] = north
    is_border[gap.north] = (south > 0) != (north > 0)
    if south > 0 and gap.south is some(edge) { _ = parts.union(edge, gap.north) }
  }

  var borders = Map<Size, List<Edge>>()
  for at, edge in net.edges {
    if is_border[at] { borders.get_or_insert(parts.find(at), []).push(edge) }
  }

  :borders(borders.values())
}

// The line leans a little, so of two places that are equally far east, it meets the southern first.
fn comes_first(one: Flat, other: Flat) -> Bool { (one.x, one.y) < (other.x, other.y) }

fn runs_east(net: Net, edge: Edge) -> Bool {
  proved require edge.from < net.spots.size and edge.to < net.spots.size

  comes_first(net.spots[edge.from].flat, net.spots[edge.to].flat)
}

// An edge, by its position, with its ends in the order that the line meets them.
data Strand { edge: Size, west: Flat, east: Flat }

fn Strand.slope(self) -> F64 { (@east.y - @west.y) / (@east.x - @west.x).abs() }

// The line has to meet the place between the strand's ends. It's 0 at an end.
fn Strand.northing(self, place: Flat) -> F64 { (@east - @west).cross(place - @west) }

// Whether two strands that are in order now have changed places by the time that either ends.
fn will_cross(south: Strand, north: Strand) -> Bool {
  if comes_first(south.east, north.east) {
    north.northing(south.east) > 0.0
  } else {
    south.northing(north.east) < 0.0
  }
}

// Two edges that had nothing between them at some time. The southernmost has none to its south.
data Gap { south: Size?, north: Size }

type Line {
  edge_count: Size,
  // The edges that the line is on, from south to north.
  strands: List<Strand> = [],
  // Each gap's southern edge is the northern one of an earlier gap.
  gaps: List<Gap> = [],
  crossings: List<(Size, Size)> = [],
}
  claim every strand in @strands { strand.edge < @edge_count }
  claim every gap in @gaps {
    gap.north < @edge_count and if gap.south is some(edge) { edge < @edge_count }
  }
  claim are_under(@edge_count, @crossings)

fn swept_across(net: Net) -> Line {
  claim result.edge_count == net.edges.size

  var leaving = List.filled(net.spots.size, List<Strand>())
  for at, edge in net.edges {
    invariant every strands in leaving {
      every strand in strands { strand.edge < net.edges.size }
    }

    (west, east) = if runs_east(net, edge) { (edge.from, edge.to) } else { (edge.to, edge.from) }
    leaving[west].push(Strand { edge: at, west: net.spots[west].flat, east: net.spots[east].flat })
  }

  var line = Line { edge_count: net.edges.size }
  for at in net.spots.sorted_indexes((one, other) => comes_first(one.flat, other.flat)) {
    line.pass(net.spots[at].flat, leaving[at].sorted_by(strand => strand.slope()))
  }

  line
}

// Replaces the strands that end at a place with those that leave it.
fn Line.pass(edit self, place: Flat, take leaving: List<Strand>) {
  proved require every strand in leaving { strand.edge < @edge_count }

  first = @strands.partition_point(strand => strand.northing(place) > 0.0)
  var end = first
  while end < @strands.size and @strands[end].east == place { end += 1 }

  count = leaving.size
  @strands.replace_range(first, end, leaving)
  for at in first..min(first + count + 1, @strands.size) {
    south = if at > 0 { @strands[at - 1].edge } else { none }
    @gaps.push(Gap { south, north: @strands[at].edge })
  }

  @drop_crossings(first + count)
  @drop_crossings(first)
}

// Takes out the strand at a position and the one before it if they cross, and so on outward. They'd
// spoil the order, and hide the crossings that are further east.
fn Line.drop_crossings(edit self, position: Size) {
  var at = position
  while 0 < at < @strands.size and will_cross(@strands[at - 1], @strands[at]) {
    @crossings.push((@strands[at - 1].edge, @strands[at].edge))
    @strands.remove_range(at - 1, at + 1)
    at -= 1
  }
}
