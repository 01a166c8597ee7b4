import ./polygon { Point }

type Small = Int where -4 <= it <= 4
type Spot = (Small, Small, Small)

fn point_at(spot: Spot) -> Point { Point { x: F64(spot.0), y: F64(spot.1), z: F64(spot.2) } }

fn has_corner_above(box: Bounds, plane: Plane) -> Bool {
  [box.low.x, box.high.x].any(x => [box.low.y, box.high.y].any(y => {
    [box.low.z, box.high.z].any(z => plane.height(Point { x, y, z }) > 0.0)
  }))
}

test "the tree finds what trying every box does" (
  spans: List<(Spot, Spot)>,
  cuts: [(Spot, Spot); 2],
) {
  boxes = spans.map(((a, b)) => Bounds.around([point_at(a), point_at(b)]))
  planes =
    cuts.map(((anchor, normal)) => Plane { anchor: point_at(anchor), normal: point_at(normal) })
  var expected = List<Size>()
  for at, box in boxes {
    if planes.all(plane => has_corner_above(box, plane)) { expected.push(at) }
  }

  expect BoxTree.new(boxes).above_all(planes) == expected
}
