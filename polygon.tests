fn at(x: F64, y: F64) -> Point { Point { x, y, z: 0.0 } }

fn square() -> Polygon {
  Polygon { corners: [at(0, 0), at(4, 0), at(4, 4), at(0, 4)] }
}

fn right_of(x: F64) -> Plane { Plane { anchor: at(x, 0), normal: at(1, 0) } }

fn area(half: Polygon?) -> F64 {
  if half is some(polygon) { polygon.area_vector().z } else { 0.0 }
}

test "the area vector points to the side where the corners run counterclockwise" {
  expect square().area_vector() == Point { x: 0.0, y: 0.0, z: 16.0 }
  expect Polygon { corners: square().corners.reversed() }.area_vector().z == -16.0
}

test "a cut through two edges adds the same two corners to each half" {
  halves = square().split(right_of(1), 0.0)
  expect halves.above == Polygon { corners: [at(1, 0), at(4, 0), at(4, 4), at(1, 4)] }
  expect halves.below == Polygon { corners: [at(1, 4), at(0, 4), at(0, 0), at(1, 0)] }
}

test "a cut that passes within the slack of two corners goes through them" {
  halves = square().split(Plane { anchor: at(0.001, 0), normal: at(1, -1) }, 0.01)
  expect halves.above == Polygon { corners: [at(0, 0), at(4, 0), at(4, 4)] }
  expect halves.below == Polygon { corners: [at(4, 4), at(0, 4), at(0, 0)] }
}

test "a plane that only grazes an edge cuts nothing off" {
  expect square().split(right_of(0.001), 0.01) == Halves { above: square(), below: none }
  expect square().split(right_of(3.999), 0.01) == Halves { above: none, below: square() }
}

test "a seam stays with the part above, however thin that part is" {
  expect square().split(right_of(0.001), 0.0, 0.01) == Halves { above: square(), below: none }
  expect area(square().split(right_of(3.999), 0.0, 0.01).above).is_near(0.004, 1e-12)
}

test "clipping keeps what's above every plane" {
  expect area(square().clip([right_of(1), right_of(3).flipped()])) == 8.0
  expect square().clip([right_of(3), right_of(1).flipped()]) is none
}

type Small = Int where -6 <= it <= 6

test "the halves add up to the whole, whatever the slack" (x: Small, a: Small, b: Small, s: Small) {
  octagon = Polygon {
    corners: [at(1, 0), at(3, 0), at(4, 1), at(4, 3), at(3, 4), at(1, 4), at(0, 3), at(0, 1)],
  }

  plane = Plane { anchor: at(F64(x), 2), normal: at(F64(a), F64(b)) }
  halves = octagon.split(plane, F64(s.abs()))
  expect (area(halves.above) + area(halves.below)).is_near(14.0, 1e-12)
  expect halves.above is none or area(halves.above) > 0.0
  expect halves.below is none or area(halves.below) > 0.0
}
