// Squares of ground, and the shade that other panels cast on them.

import shadows { Light, Panel, Point, Sample, Scene, Shading }

import ./geometry { advised_tolerance }
import ./shapes { floor, tile }

pub fn ground_around(middle: Point) -> Panel {
  tile("ground", (middle.x - 50.0, middle.x + 50.0), (middle.y - 50.0, middle.y + 50.0), 0)
}

pub fn roof_over(middle: Point, corners: List<Point>, tolerance: F64? = none) -> Scene {
  Scene.new([ground_around(middle), Panel { label: "roof", corners }], tolerance)
}

// The ground's pieces, totals and regions all have to give the area, to that many decimals.
pub fn check_roof_shades(scene: Scene, light: Light, area: F64, decimals: Size) {
  expect scene.shade_panel("ground", light).shaded_area().round_to(decimals) == area
  expect scene.panel_totals("ground", [Sample { light }]).shaded.round_to(decimals) == area
  [region] = scene.panel_regions("ground", light, :cast_by(["roof"])) else panic("one region")
  expect region.area.round_to(decimals) == area
}

// Shades a floor from 0 to 10 in x and y, with the default tolerance.
pub fn on_floor(blockers: List<Panel>, light: Light) -> Shading {
  Scene.new([floor()] + blockers).shade(light)[0]
}

// Shades a floor from 0 to 1 in x and y, with the tolerance for millimeters.
pub fn on_unit_floor(blockers: List<Panel>, light: Light) -> Shading {
  floor = tile("floor", (0, 1), (0, 1), 0)
  Scene.new([floor] + blockers, advised_tolerance).shade_panel("floor", light)
}
