import math { tau }

import ./samples { rectangle, through }

test "a walk that comes back to a spot closes a loop there" {
  var net = Net.around([through([(0, 0), (1, 0), (1, 1), (2, 1), (2, 2), (1, 1), (0, 1)])])
  _ = net.weld(1e-6)
  expect loops_of(net, net.edges).map(corners => corners.size).sorted() == [3, 4]
}

test "only the corners where a loop turns are kept, wherever it starts" {
  var corners = through([(0, 0), (1, 1e-7), (2, -1e-7), (3, 0), (3, 1), (3, 2), (0, 2), (0, 1)])
  corners.rotate_left(each(0..8))
  kept = straightened(corners, 1e-6)
  expect kept.size == 4 and rectangle((0, 3), (0, 2)).all(corner => kept.has(corner))
}

test "a corner where a loop only bends in space is kept" {
  var corners = through([(0, 0), (1, 0), (2, 0), (0, 2)])
  corners[1].place.z = 0.001
  expect straightened(corners, 1e-6).size == 4
}

test "a fine curve stays within the slack" {
  circle = through(List.filled_by(5000, at => {
    angle = tau * F64(at) / 5000.0
    (angle.cos(), angle.sin())
  }))

  kept = straightened(circle, 0.001)
  expect kept.size < 150
  for at, corner in kept {
    expect ((corner.flat + kept[(at + 1) % kept.size].flat) / 2).length() >= 0.999
  }
}
