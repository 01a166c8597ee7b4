// Which panels make a scene, and which are refused.

import shadows { Panel, Point, Problem, Scene, point }

import ./helpers/grounds { check_roof_shades, roof_over }
import ./helpers/shapes { floor, level, sun, tile, turned_over }

fn scene_of(corners: [(F64, F64)]) -> Scene { Scene.new([level("a", 0, corners)]) }

test "the default tolerance is a billionth of the scene's size" {
  expect Scene.new([tile("a", (0, 300), (0, 400), 0)]).tolerance().is_near(5e-7, 1e-20)
}

test "a scene may be empty" { _ = Scene.new([]) }

test "repeated corners and corners along an edge are accepted" {
  _ = scene_of([(0, 0), (0, 0), (2, 0), (4, 0), (4, 4), (0, 4), (0, 0)])
  _ = scene_of([(2, 0), (4, 0), (4, 4), (0, 4), (0, 0)])
}

test "corners where the outline doesn't turn are left out" {
  panel = level("a", 0, [(0, 0), (0, 0), (5, 0), (10, 0), (10, 10), (0, 10), (0, 0)])
  expect Scene.new([panel]).shade(sun(0, 0, 1))[0].pieces[0].corners == floor().corners
}

test "two panels may share a label, even if they're the same panel" {
  panel = tile("a", (0, 1), (0, 1), 0)
  expect Scene.new([panel, tile("b", (0, 1), (0, 1), 1), panel]) succeeds
}

test "a coordinate has to be a number in range" {
  bad = each(F64.nan(), F64.infinity(), -1.1e50)
  expect Scene.new([tile("a", (0, 1), (0, 1), bad)]) fails :corner_out_of_range("a")
}

test "a panel needs an area" {
  expect scene_of([]) fails :no_area("a")
  expect scene_of([(0, 0), (1, 1)]) fails :no_area("a")
  expect scene_of([(1, 1), (1, 1), (1, 1)]) fails :no_area("a")
  expect scene_of([(0, 0), (1, 1), (3, 3)]) fails :no_area("a")
  expect scene_of([(0, 0), (1, 0), (0, 1e-12)]) fails :no_area("a")
}

test "a panel has to be thicker than the tolerance, whatever its shape" {
  (thickness, is_accepted) = each((0.0009, false), (0.0011, true))
  top = each([0.5, 0.5], [1.0, 0.0], [0.9, 0.1])
  strip = level("a", 0, [(0.0, 0.0), (1.0, 0.0), (top[0], thickness), (top[1], thickness)])
  if is_accepted {
    expect Scene.new([strip], 0.001) succeeds
  } else {
    expect Scene.new([strip], 0.001) fails :no_area("a")
  }
}

test "a thin triangle is flat" {
  // It's a meter long, and a micrometer high.
  corners: List<Point> = [
    point(0.1, 0.2, 0.3),
    point(0.46, 0.68, 1.1),
    point(0.2440008, 0.3919994, 0.62),
  ]
  expect Scene.new([Panel { label: "a", corners }], 1e-12) succeeds
}

test "a dent, a crossing, a spike, a star and a second lap aren't convex" {
  expect scene_of([(0, 0), (4, 0), (1, 1), (0, 4)]) fails :not_convex("a")
  expect scene_of([(0, 0), (4, 0), (1, 2), (2, 2)]) fails :not_convex("a")
  expect scene_of([(0, 0), (6, 0), (4, 0), (4, 4), (0, 4)]) fails :not_convex("a")
  expect scene_of([(0, 5), (-3, -4), (5, 2), (-5, 2), (3, -4)]) fails :not_convex("a")
  expect scene_of([(0, 0), (4, 0), (0, 4), (0, 0), (4, 0), (0, 4)]) fails :not_convex("a")
}

test "an outline that crosses itself isn't convex, even if only its outermost corner turns right" {
  expect scene_of([(1, 2), (2, 1), (0, 2), (2, 0), (0, 0)]) fails :not_convex("a")
}

test "an outline that doubles back along an edge isn't convex" {
  expect scene_of([(0, 0), (1, 0), (3, 1), (0, 0), (1, 0)]) fails :not_convex("a")
  expect scene_of([(0, 0), (3, 0), (1, 0), (4, 0), (0, 4)]) fails :not_convex("a")
}

test "a warp or a dent is accepted if it's within the tolerance" {
  warped = Panel {
    label: "a",
    corners: [point(0, 0, 0), point(4, 0, 0), point(4, 4, 0.004), point(0, 4, 0)],
  }

  expect Scene.new([warped], 0.0009) fails :not_flat("a", _)
  _ = Scene.new([warped], 0.0011)

  dented = level("a", 0, [(0, 0), (2, 0.001), (4, 0), (4, 4), (0, 4)])
  expect Scene.new([dented], 0.0009) fails :not_convex("a")
  _ = Scene.new([dented], 0.0011)
}

test "a corner may repeat or step back by less than the tolerance, and is then left out" {
  extra: List<(F64, F64)> = each([(0.0005, -0.0002)], [(2, 0), (1.9995, 0.0009)])
  panel = level("a", 0, [(0.0, 0.0)] + extra + [(4.0, 0.0), (4.0, 4.0), (0.0, 4.0)])
  expect Scene.new([panel], 0.001).shade(sun(0, 0, 1))[0].pieces[0].corners
    == tile("a", (0, 4), (0, 4), 0).corners
}

test "a rounded triangle may have an extra corner near a sharp tip, wherever it starts" {
  spots: List<(F64, F64)> = [(0.935, 0.784), (0.93, 0.783), (-9.011, -0.258), (-8.919, -1.128)]
  first = each(0..4)
  panel = level("roof", 2, spots[first..] + spots[..first])
  scene = roof_over(Point.zero(), each(panel, turned_over(panel)).corners, 0.003)
  check_roof_shades(scene, sun(0, 0, 1), 4.37, 2)
}

test "a dent of 2 cm isn't convex, even in a thin triangle" {
  dented = level("a", 0, [(0, 0), (10, 0), (10, 1), (5, 0.48)])
  expect Scene.new([dented], 0.003) fails :not_convex("a")
}

test "a tolerance can't be finer than the coordinates' own rounding" {
  tolerance = each(0.0, -1.0, 1e-15, F64.nan(), F64.infinity())
  expect Scene.new([tile("a", (0, 1), (0, 1), 0)], tolerance) fails :bad_tolerance(_)
}

test "the least tolerance is 1e-13 of the largest coordinate, and a refusal gives it" {
  panel = tile("a", (500_000, 500_001), (5_000_000, 5_000_001), 0)
  expect Scene.new([panel], 0.0000006) succeeds
  expect Scene.new([panel], 0.0000005) fails :bad_tolerance(least)
    and least.is_near(0.0000005000001, 1e-20)
}

test "a problem's message names the panel" {
  _ = scene_of([]) catch problem {
    expect "{problem}" == "panel 'a' encloses no area, or is thinner than the tolerance"
    return
  }

  expect false
}

test "every problem's message says where the fault is" {
  problem: Problem = each(
    :corner_out_of_range("7"),
    :not_flat("7", 0.5),
    :not_convex("7"),
    :bad_tolerance(7.0),
    :unknown_label("7"),
    :shared_label("7"),
    :bad_light_in_sample(7),
    :bad_weight_in_sample(7),
    :lamp_on_panel_in_sample(7, "a"),
  )

  expect "{problem}".contains("7")
}
