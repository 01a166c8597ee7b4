// Compares which outlines are accepted with an exact model of what's convex.

import math { tau }
import random { Rng }
import shadows { Panel, Point, Scene, point }

import ./helpers/generators { random_axes }
import ./helpers/geometry { to_millimeter }
import ./helpers/shapes { oval, sun }

type Coordinate = Int where 0 <= it <= 3
type Spot = (Coordinate, Coordinate)

// Returns twice the area of a triangle, which is negative if it runs clockwise.
fn doubled_area(a: Spot, b: Spot, c: Spot) -> Int {
  (b.0 - a.0) * (c.1 - a.1) - (b.1 - a.1) * (c.0 - a.0)
}

// Returns the area of a convex outline, or none for any other. It's exact, and shares nothing with
// the package: an outline is convex if it visits no place twice, and no three corners that are
// taken in order turn the other way from three others.
fn convex_area(given: [Spot]) -> F64? {
  var spots = copy given
  spots.dedup()
  if spots.size > 1 and spots.first() == spots.last() { _ = spots.pop() }
  if Set.of(spots).size < spots.size { return none }

  var turns = Set<Int>(), doubled = 0
  for c in 0..spots.size {
    for b in 0..c {
      for a in 0..b { turns.add(doubled_area(spots[a], spots[b], spots[c]).sign()) }
    }

    if c > 0 { doubled += doubled_area(spots[0], spots[c - 1], spots[c]) }
  }

  if turns.has(1) == turns.has(-1) { none } else { F64(doubled.abs()) / 2.0 }
}

fn check_outline(spots: [Spot]) {
  // This tilts the grid without stretching it, and makes its coordinates inexact.
  corners = spots.map(((x, y)) => point(0.6 * F64(x), F64(y) + 0.1, 0.8 * F64(x)))
  scene = Scene.new([Panel { label: "a", corners }]) catch problem {
    expect convex_area(spots) is none and problem is :no_area("a") | :not_convex("a")
    return
  }

  area = scene.shade_panel("a", sun(0, 0, 1)).area
  expect convex_area(spots) is some(expected) and area.is_near(expected, 1e-12)
}

test "every outline of five corners on a small grid is accepted just if it's convex" {
  for code in 0..9.pow(5) {
    check_outline(List.filled_by(5, at => (code / 9.pow(at) % 3, code / 9.pow(at) / 3 % 3)))
  }
}

test "any outline on a small grid is accepted just if it's convex" (spots: List<Spot>) {
  check_outline(spots)
}

test "a round panel that's been rounded is accepted, however many corners it has" (seed: u64) {
  var rng = random.new(seed)
  (count, width, start) = (rng.between(3, 400), 0.05 + rng.float(), rng.float())
  corners = oval(point(0.6, 0, 0.8), point(0, width, 0), count, start).map(to_millimeter)

  area = Scene.new([Panel { label: "a", corners }], 0.003).shade(sun(0, 0, 1))[0].area
  expect area.is_near(width * F64(count) * (tau / F64(count)).sin() / 2.0, 0.01)
}

test "a flat panel that's thicker than the tolerance is accepted, however it's turned" (seed: u64) {
  var rng = random.new(seed)
  axes = random_axes(edit rng)
  tolerance = F64(10).powi(-rng.between(6, 12))
  (count, width, start) =
    (rng.between(3, 6), tolerance * F64(3).powi(rng.between(2, 12)), rng.float())
  corners = oval(axes[0], axes[1] * width, count, start)

  area = Scene.new([Panel { label: "a", corners }], tolerance).shade(sun(0, 0, 1))[0].area
  expect area.is_near(width * F64(count) * (tau / F64(count)).sin() / 2.0, 1e-14)
}

// Returns a convex outline that's 10 long, with one or two sharp tips, and with extra corners along
// its edges at any distance from their ends.
fn pointed_outline(edit rng: Rng) -> List<Point> {
  (width, widest) = (0.03 * F64(60).pow(rng.float()), if rng.chance(0.5) { 10.0 } else { 6.0 })
  var tips: List<Point> = [Point.zero(), point(widest, -width, 0), point(10, 0, 0)]
  if widest < 10.0 and rng.chance(0.5) { tips.push(point(4, width, 0)) }

  var corners = List<Point>()
  for at, tip in tips {
    shares = List.filled_by(rng.between(0, 4), _ => {
      share = 0.5 * F64(0.1).pow(4.0 * rng.float())
      if rng.chance(0.5) { share } else { 1.0 - share }
    })

    corners += [tip] + shares.sorted().map(share => tip.mix(tips[(at + 1) % tips.size], share))
  }

  corners
}

// Returns the outline turned at random and rounded, from any corner and either way round.
fn rounded(edit rng: Rng, corners: [Point]) -> Panel {
  ([u, v, _], first) = (random_axes(edit rng), rng.below(corners.size))
  given =
    (corners[first..] + corners[..first]).map(corner => to_millimeter(u * corner.x + v * corner.y))

  Panel { label: "a", corners: if rng.chance(0.5) { given } else { given.reversed() } }
}

test "a convex panel that's been rounded is accepted, however sharp its tips are" (seed: u64) {
  var rng = random.new(seed)
  for _ in 0..20 {
    panel = rounded(edit rng, pointed_outline(edit rng))
    expect Scene.new([panel], 0.003) succeeds
  }
}

test "a sharp tip doesn't hide a dent, or an edge that doubles back" (seed: u64) {
  var rng = random.new(seed)
  var corners = pointed_outline(edit rng)
  near = 0.02 + rng.float().powi(4)

  // The last edge comes from the upper side to the first tip.
  along = corners[corners.size - 1].normalize_or_zero()
  corners.retain(corner => corner == Point.zero() or corner.x > 3.0)
  if rng.chance(0.5) {
    corners += [along * near, along * (near + 0.007)]
  } else {
    corners.push(along * (near + 1.0) - point(0, 0.007, 0))
  }

  expect Scene.new([rounded(edit rng, corners)], 0.003) fails :not_convex("a")
}
