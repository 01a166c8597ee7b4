import ./samples { rectangle, through }
import ./spot { Spot }

// Returns how many edges are around each connected part, in order of that count.
fn sizes_of_borders(take net: Net) -> List<Int> {
  while net.weld(1e-6) {}
  :borders(borders) = survey(net) else panic("nothing crosses")
  borders.map(border => border.size).sorted()
}

fn sizes_around(loops: [List<Spot>]) -> List<Int> { sizes_of_borders(Net.around(loops)) }

test "a hole goes with the part around it, and an island in it is a part of its own" {
  island = through([(4, 4), (6, 4), (5, 6)])
  expect sizes_around([rectangle((0, 9), (0, 9)), rectangle((2, 7), (2, 7)).reversed(), island])
    == [3, 8]
}

test "parts that meet at a point are separate" {
  expect sizes_around([rectangle((0, 1), (0, 1)), rectangle((1, 2), (1, 2))]) == [4, 4]
}

test "a hole that touches both sides divides a part" {
  kite = through([(5, 0), (3, 5), (5, 10), (7, 5)])
  expect sizes_around([rectangle((0, 10), (0, 10)), kite]) == [5, 5]
}

test "a place that's wound around twice counts once, and one that's wound backward doesn't count" {
  (outer, inner) = (rectangle((0, 9), (0, 9)), rectangle((2, 7), (2, 7)))
  expect sizes_around([outer, inner]) == [4] and sizes_around([outer, outer]) == [4]
  expect sizes_around([outer.reversed()]) == [] and sizes_around([outer.reversed(), inner]) == []
}

test "all the crossings of separate pairs are found at once, and can be given spots" {
  var net = Net.around(List.filled_by(5, at => F64(10 * at)).flat_map(x => [
    through([(x, 0), (x + 4.0, 1), (x + 1.0, 4)]),
    through([(x + 2.0, 2), (x + 7.0, 3), (x + 3.0, 7)]),
  ]))

  :crossings(first) = survey(net) else panic("they cross")
  expect first.size >= 5
  while survey(net) is :crossings(crossings) {
    for (one, other) in crossings { net.add_crossing(one, other) }
  }

  expect sizes_of_borders(net) == [7, 7, 7, 7, 7]
}
