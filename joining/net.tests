import ./samples { rectangle, through }

fn Net.length(self) -> F64 {
  @edges.sum(edge => (@spots[edge.to].flat - @spots[edge.from].flat).length())
}

test "a border that three tiles share is dropped, though they don't quite meet" {
  gap = each(0.0, 1e-7, -1e-7)
  var net = Net.around([
    rectangle((0, 1), (0, 2)),
    rectangle((1.0 + gap, 2), (0, 1)),
    rectangle((1, 2), (1.0 + gap, 2)),
  ])

  expect net.weld(1e-6)
  expect net.length().is_near(8.0, 1e-6) and net.spots.size == 7
  expect not net.weld(1e-6)
}

test "a gap that's out of reach stays open" {
  var net = Net.around([rectangle((0, 1), (0, 1)), rectangle((1.000002, 2), (0, 1))])
  expect not net.weld(1e-6) and net.edges.size == 8
}

test "a needle that's thinner than the reach leaves nothing" {
  var net = Net.around([through([(0, 0), (9, 0), (4, 1e-7)])])
  expect net.weld(1e-6) and net.edges.is_empty() and net.spots.is_empty()
}

test "a row of spots that are each near the next doesn't shrink to a point" {
  row = List.filled_by(100, at => (0.9 * F64(at), 0.0))
  var net = Net.around([through(row + [(45, 50)])])
  expect net.weld(1.0) and net.spots.size == 51
}

test "a triangle that's hardly larger than the reach isn't bent around and around" {
  var net = Net.around([through([(0, 0), (1.1, 0), (0.55, 0.95)])])
  expect not net.weld(1.0)
}
