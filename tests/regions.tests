// The regions of small scenes whose outlines are known.

import shadows { Panel, Part, Point, Region, Scene, point }

import ./helpers/poses { Pose, surveyed_place }
import ./helpers/shapes { floor, lamp, level, sun, tile, turned_over, wall }

// The axes, turned by 30 degrees about x and then by 40 about z.
fn turned_axes() -> [Point; 3] {
  (tilt, heading) = (F64(30).to_radians(), F64(40).to_radians())
  x = point(heading.cos(), heading.sin(), 0)
  y = point(-heading.sin() * tilt.cos(), heading.cos() * tilt.cos(), tilt.sin())
  [x, y, x.cross(y)]
}

// How a scene is given to the package. Its corners are brought back before they're compared.
const upright = Pose {}

const every_pose = [
  upright,
  Pose { axes: turned_axes() },
  Pose { axes: turned_axes(), origin: surveyed_place },
]

// A region of the floor, rounded to six places. Each ring starts at its least corner.
data Plan { area: F64, outer: List<(F64, F64)>, holes: List<List<(F64, F64)>> = [] }

fn from_least(take ring: List<(F64, F64)>) -> List<(F64, F64)> {
  ring.rotate_left(ring.find_min_by(corner => corner) else panic("a ring has corners"))
  ring
}

fn Pose.ring(self, corners: [Point]) -> List<(F64, F64)> {
  places = corners.map(corner => @undo(corner).map(x => x.round_to(6)))
  expect places.all(place => place.z == 0.0)
  from_least(places.map(place => (place.x, place.y)))
}

fn Pose.plan(self, region: Region) -> Plan {
  holes = region.holes.map(hole => @ring(hole))
  Plan { area: region.area.round_to(6), outer: @ring(region.outer), holes }
}

fn Pose.plans(self, blockers: [Panel], part: Part, way: Point = point(0, 0, 1)) -> List<Plan> {
  scene = Scene.new(@place_panels([floor()] + blockers))
  scene.panel_regions("floor", @place_light(:toward_sun(way)), part).map(region => @plan(region))
}

fn square(from: F64, to: F64) -> List<(F64, F64)> {
  [(from, from), (to, from), (to, to), (from, to)]
}

fn hole(ring: [(F64, F64)]) -> List<(F64, F64)> { from_least(ring.reversed()) }

fn house() -> List<Panel> {
  across = [4.0, 6.0][..].map(y => {
    corners: List<Point> = [point(4, y, 0), point(6, y, 0), point(6, y, 2), point(4, y, 2)]
    Panel { label: "wall at {y}", corners }
  })

  across
    + [wall("west", 4, (4, 6), (0, 2)), wall("east", 6, (4, 6), (0, 2))]
    + [level("roof", 2, square(4, 6))]
}

test "a house casts one outline of six corners" {
  (pose, way) = (each(every_pose), point(-1, -1, 1))
  outer: List<(F64, F64)> = [(4, 4), (6, 4), (8, 6), (8, 8), (6, 8), (4, 6)]
  expect pose.plans(house(), :shaded, way) == [Plan { area: 12, outer }]
  expect pose.plans(house(), :lit, way)
    == [Plan { area: 88, outer: square(0, 10), holes: [hole(outer)] }]
}

test "a panel that faces away has no regions" {
  part = each(Part.lit, :shaded, :cast_by(["roof"]), :added_by(["roof"]))
  expect each(every_pose).plans(house(), part, point(0, 0, -1)) == []
}

test "an island in a hole is a region of its own" {
  pose = each(every_pose)
  blockers = [
    tile("south", (1, 9), (1, 3), 2),
    tile("north", (1, 9), (7, 9), 2),
    tile("west", (1, 3), (3, 7), 2),
    tile("east", (7, 9), (3, 7), 2),
    level("middle", 3, square(4, 6)),
  ]

  expect pose.plans(blockers, :shaded) == [
    Plan { area: 48, outer: square(1, 9), holes: [hole(square(3, 7))] },
    Plan { area: 4, outer: square(4, 6) },
  ]

  expect pose.plans(blockers, :lit) == [
    Plan { area: 36, outer: square(0, 10), holes: [hole(square(1, 9))] },
    Plan { area: 12, outer: square(3, 7), holes: [hole(square(4, 6))] },
  ]
}

test "shadows that meet at a point are separate regions, and separate holes" {
  pose = each(every_pose)
  blockers = [level("small", 1, square(2, 4)), level("large", 1, square(4, 7))]
  expect pose.plans(blockers, :shaded)
    == [Plan { area: 9, outer: square(4, 7) }, Plan { area: 4, outer: square(2, 4) }]
  expect pose.plans(blockers, :lit)
    == [Plan { area: 87, outer: square(0, 10), holes: [hole(square(4, 7)), hole(square(2, 4))] }]
}

test "a hole may touch the outer ring, which has no corner there" {
  pose = each(every_pose)
  outer: List<(F64, F64)> = [(3, 2), (5, 0), (7, 2), (5, 4)]
  kite = level("kite", 1, [(5, 0), (7, 2), (5, 4), (3, 2)])
  expect pose.plans([kite], :shaded) == [Plan { area: 8, outer }]
  expect pose.plans([kite], :lit) == [Plan { area: 92, outer: square(0, 10), holes: [hole(outer)] }]
}

test "a shadow that's thinner than the caller's tolerance still divides the light" {
  corners: List<Point> = [
    point(-1, 5, 1),
    point(11, 5, 1),
    point(11, 5.001, 2),
    point(-1, 5.001, 2),
  ]
  scene = Scene.new([floor(), Panel { label: "fin", corners }], 0.003)
  expect scene.panel_regions("floor", sun(0, 0, 1), :shaded).map(found => upright.plan(found))
    == [Plan { area: 0.01, outer: [(0, 5), (10, 5), (10, 5.001), (0, 5.001)] }]
  expect scene.panel_regions("floor", sun(0, 0, 1), :lit).map(found => upright.plan(found)) == [
    Plan { area: 50, outer: [(0, 0), (10, 0), (10, 5), (0, 5)] },
    Plan { area: 49.99, outer: [(0, 5.001), (10, 5.001), (10, 10), (0, 10)] },
  ]
}

test "a shadow or a gap counts if it's three times the default tolerance across" {
  edge = 5.0 + 3.0 * Scene.new([floor(), level("sheet", 1, square(0, 10))]).tolerance()
  halves = [tile("south", (0, 10), (0, 5), 1), tile("north", (0, 10), (edge, 10), 1)]
  expect upright.plans([tile("strip", (0, 10), (5, edge), 1)], :lit).size == 2
  expect upright.plans(halves, :shaded).size == 2
}

test "a panel that's hardly wider than the tolerance has a region" {
  scene = Scene.new([floor(), tile("thread", (0, 10), (5, 5.00000002), 1)])
  expect scene.panel_regions("thread", sun(0, 0, 1), :lit).map(region => region.outer.size) == [4]
}

test "every panel gets its regions, in order and with its label" {
  panels = [floor()] + house()
  part = each(Part.lit, :shaded, :cast_by(["west"]), :added_by(["roof", "east"]))
  scene = Scene.new(panels)
  all = scene.regions(sun(-1, -1, 1), part)
  expect all.map(outlines => outlines.label) == panels.map(panel => panel.label)
  for outlines in all {
    expect outlines.regions == scene.panel_regions(outlines.label, sun(-1, -1, 1), part)
  }
}

test "a new building's whole shadow and its added shade don't depend on any order" {
  (pose, older) = (each(every_pose), [level("old", 2, square(1, 5))][..])
  newer = [tile("new 1", (3, 7), (3, 5), 4), tile("new 2", (3, 7), (5, 7), 4)]
  blockers = if each(true, false) { older + newer } else { newer + older }
  labels =
    each("new 1,new 2", "new 2,new 1", "new 1,new 2,new 1").split(',').map(word => Text(word))
  expect pose.plans(blockers, :cast_by(labels)) == [Plan { area: 16, outer: square(3, 7) }]
  expect pose.plans(blockers, :added_by(labels))
    == [Plan { area: 12, outer: [(3, 5), (5, 5), (5, 3), (7, 3), (7, 7), (3, 7)] }]
  expect pose.plans(blockers, :shaded)
    == [Plan { area: 28, outer: [(1, 1), (5, 1), (5, 3), (7, 3), (7, 7), (3, 7), (3, 5), (1, 5)] }]

  expect pose.plans(blockers, each(Part.added_by([]), :cast_by([]))) == []
  expect pose.plans(blockers, :cast_by(["new 3"])) fails :unknown_label("new 3")
}

test "an unknown label is refused and named, even if the panel faces away" {
  (scene, light) = (Scene.new([floor()]), sun(0, 0, each(1.0, -1.0)))
  part = each(Part.cast_by(["floor", "shed", "barn"]), :added_by(["shed"]))
  expect scene.regions(light, part) fails :unknown_label("shed")
  expect scene.panel_regions("floor", light, part) fails :unknown_label("shed")
  expect scene.panel_regions("lawn", light, part) fails :unknown_label("lawn")
  expect Scene.new([]).regions(light, part) fails :unknown_label(_)
}

test "the whole scene moves a lamp, whichever panels are listed" {
  panels = [
    floor(),
    turned_over(level("ceiling", 3, square(0, 10))),
    level("table", 1, square(4, 6)),
  ]
  scene = Scene.new(panels, 0.003)
  found = scene.panel_regions("floor", lamp(5, 5, 3), :cast_by(["table", "floor"]))
  expect found.map(region => (region.area.round_to(6), region.outer.size)) == [(9.018063, 4)]
  expect scene.panel_regions("floor", lamp(5, 5, 3), :cast_by(["ceiling"])) == []
}

test "a bad light is refused, whichever panels are listed" {
  scene = Scene.new([floor(), wall("wall", 0, (0, 10), (0, 3))])
  part = each(Part.lit, :cast_by([]), :added_by(["shed"]))
  expect scene.regions(sun(0, 0, 0), part) fails :bad_light
  expect scene.panel_regions("floor", lamp(0, 5, 0), part) fails :lamp_on_panel("floor")
}

test "a panel doesn't shade itself or a coplanar neighbor, even if they're listed" {
  labels: List<Text> = ["floor", "rug"]
  part = each(Part.cast_by(labels), :added_by(labels))
  expect each(every_pose).plans([level("rug", 0, square(2, 4))], part, point(5, 0, 1)) == []
}

test "a building that stands in the shade, right up to its edge, adds none" {
  blockers = [tile("new", (3, 5), (1, 4), 1), level("old", 2, square(1, 5))]
  expect each(every_pose).plans(blockers, :added_by(["new"])) == []
}
