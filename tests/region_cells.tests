// Compares regions with an exact model, in which the floor is divided into small triangles.
//
// The blockers' edges follow the triangles', so shadows often share an edge or meet at a point. The
// package gets the scene turned and moved, so that rounding spoils all of those slightly.

import graph
import random { Rng }
import shadows { Panel, Part, Point, Region, Scene, point }

import ./helpers/generators { random_axes }
import ./helpers/geometry { blend, depth_inside }
import ./helpers/poses { Pose, surveyed_place }
import ./helpers/shapes { level, sun, tile }

const side = 6

// Twice the coordinates, so that the middle of a square is whole too.
type Node = (Int, Int)

// A quarter of a square, with its corners running counterclockwise.
type Cell = [Node; 3]

fn all_cells() -> List<Cell> {
  var cells = List<Cell>()
  for x in 0..2 * side by 2 {
    for y in 0..2 * side by 2 {
      around = [(x, y), (x + 2, y), (x + 2, y + 2), (x, y + 2)]
      for at in 0..4 {
        cells.push([around[at], around[(at + 1) % 4], (x + 1, y + 1)])
      }
    }
  }

  cells
}

fn edges_of(cell: Cell) -> List<(Node, Node)> {
  List.filled_by(3, at => (cell[at], cell[(at + 1) % 3]))
}

fn is_under(cell: Cell, panel: Panel) -> Bool {
  middle = blend(cell[..].map(((x, y)) => point(F64(x), F64(y), 0) / 2), () => 1.0)
  depth_inside(panel.corners, point(0, 0, 1), middle) > 0.0
}

fn is_chosen(cell: Cell, blockers: [Panel], part: Part) -> Bool {
  over = blockers.filter(panel => is_under(cell, panel)).map(panel => panel.label)
  match part {
    :lit => over.is_empty()
    :shaded => not over.is_empty()
    :cast_by(labels) => over.any(label => labels.has(label))
    :added_by(labels) => not over.is_empty() and over.all(label => labels.has(label))
  }
}

// A region's area in cells, its number of holes, and its edges, in steps from node to node.
type Summary = (Int, Int, List<(Node, Node)>)

fn expected_regions(cells: [Cell]) -> List<Summary> {
  owners = Map.of_pairs(cells.flat_map(cell => edges_of(cell).map(edge => (edge, cell))))
  var seen = Set<Cell>(), found = List<Summary>()
  for start in cells {
    if seen.has(start) { continue }
    region = graph
      .reachable([start], cell => {
        edges_of(cell).filter_map(((from, to)) => owners.get((to, from)))
      })
      .keys()

    seen.extend(region)
    edges = region.flat_map(edges_of)
    border = edges.filter(((from, to)) => not owners.has((to, from)))

    // By Euler's formula, in which the outside and each hole count as faces.
    nodes = Set.of(edges.map(edge => edge.0)).size
    holes = 1 - nodes + (edges.size + border.size) / 2 - region.size
    found.push((region.size, holes, border.sorted()))
  }

  found.sorted()
}

// Returns a ring's steps, and expects it to turn at each corner and to visit no node twice.
fn steps_of(ring: [Node]) -> List<(Node, Node)> {
  var steps = List<(Node, Node)>()
  for at, from in ring {
    (to, after) = (ring[(at + 1) % ring.size], ring[(at + 2) % ring.size])
    (x, y) = (to.0 - from.0, to.1 - from.1)
    expect x * (after.1 - to.1) != y * (after.0 - to.0)

    count = if x == 0 or y == 0 { (x + y).abs() / 2 } else { x.abs() }
    nodes = List.filled_by(count + 1, n => (from.0 + x * n / count, from.1 + y * n / count))
    for n in 0..count { steps.push((nodes[n], nodes[n + 1])) }
  }

  expect Set.of(steps.map(step => step.0)).size == steps.size
  steps
}

fn doubled_area(ring: [Node]) -> Int {
  steps_of(ring).sum(((from, to)) => from.0 * to.1 - from.1 * to.0)
}

fn whole(number: F64) -> Int {
  expect number.is_near(number.round(), 1e-5)
  number.round().to_int() else panic("it's small")
}

fn nodes_of(ring: [Point], pose: Pose) -> List<Node> {
  ring.map(corner => pose.undo(corner)).map(place => (whole(2.0 * place.x), whole(2.0 * place.y)))
}

fn summary_of(region: Region, pose: Pose) -> Summary {
  (outer, holes) = (nodes_of(region.outer, pose), region.holes.map(hole => nodes_of(hole, pose)))
  expect doubled_area(outer) > 0 and holes.all(hole => doubled_area(hole) < 0)
  expect holes.is_sorted_by(hole => doubled_area(hole))

  steps = steps_of(outer) + holes.flat_map(hole => steps_of(hole))
  (whole(4.0 * region.area), holes.size, steps.sorted())
}

fn random_blocker(edit rng: Rng, label: Str) -> Panel {
  (x, y) = (F64(rng.between(0, side)), F64(rng.between(0, side)))
  (z, size) = (F64(rng.between(1, 3)), F64(rng.between(1, 2)))
  match rng.below(4) {
    0 => level(label, z, [(x + 1.0, y), (x, y + 1.0), (x - 1.0, y), (x, y - 1.0)])
    1 => level(label, z, [(x, y), (x - size, y), (x, y - size)])
    else => tile(label, (x, x + size), (y, y + F64(rng.between(1, 2))), z)
  }
}

test "the regions are just the connected cells of the chosen part" (seed: u64) {
  var rng = random.new(seed)
  blockers = List.filled_by(rng.between(1, 16), at => random_blocker(edit rng, "panel {at}"))
  labels = blockers.filter(_ => rng.chance(0.6)).map(panel => panel.label)
  axes = random_axes(edit rng)
  pose = Pose { axes, origin: if rng.chance(0.5) { Point.zero() } else { surveyed_place } }
  floor = tile("floor", (0, F64(side)), (0, F64(side)), 0)
  scene = Scene.new(pose.place_panels([floor] + blockers))
  for part in [Part.lit, :shaded, :cast_by(labels), :added_by(labels)] {
    regions = scene.panel_regions("floor", pose.place_light(sun(0, 0, 1)), part)
    found = regions.map(region => summary_of(region, pose))
    expect found.is_sorted_by(summary => -summary.0)
    expect found.sorted() == expected_regions(all_cells().filter(c => is_chosen(c, blockers, part)))
  }
}
