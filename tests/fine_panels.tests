// Panels that are tiny beside the one that they shade, and so are cut out of it in another order.

import random
import shadows { Light, Panel, Point, Scene, point }

import ./helpers/geometry { blend }
import ./helpers/grounds { ground_around }
import ./helpers/shapes { oval }
import ./models/rays { exposure_at }

test "a finely divided tower is shaded as rays say, and the first blocker is named" (seed: u64) {
  var rng = random.new(seed)
  (count, start, height) = (rng.between(20, 60), rng.float(), 0.1 + 4.0 * rng.float())
  feet = oval(point(1, 0, 0), point(0, 0.7, 0), count, start)

  up = point(0, 0, height)
  var panels = List.filled_by(count, at => {
    (from, to) = (feet[at], feet[(at + 1) % count])
    Panel { label: "wall {at}", corners: [from, to, to + up, from + up] }
  })

  panels.insert(rng.between(0, count), Panel {
    label: "roof",
    corners: feet.map(foot => foot + up),
  })

  way = point(rng.normal(), rng.normal(), 0.5 + rng.float())
  light: Light = if rng.chance(0.5) { :toward_sun(way) } else { :lamp_at(way * 4) }
  ground = ground_around(Point.zero())
  pieces = Scene.new([ground] + panels).shade_panel("ground", light).pieces
  expect pieces.sum(piece => piece.area).is_near(10_000.0, 1e-8)
  for piece in pieces {
    place = blend(piece.corners, () => 0.1 + rng.float())
    expect (exposure_at(place, ground, panels, light, 1e-6) else piece.exposure) == piece.exposure
  }
}
