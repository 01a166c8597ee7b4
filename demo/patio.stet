// A patio in a walled corner, with a pergola and a table. It's in meters, with x to the east, y to
// the north and z up.

import shadows { Light, Panel, Point, point }

// The front is the side from which v is counterclockwise from u.
fn rectangle(label: Str, corner: Point, u: Point, v: Point) -> Panel {
  Panel { label, corners: [corner, corner + u, corner + u + v, corner + v] }
}

// The panels are listed from back to front as the picture sees them, so it can paint them in order.
pub fn panels() -> List<Panel> {
  top = List.filled_by(8, at => {
    angle = (45.0 * F64(at)).to_radians()
    point(4.8 + 0.7 * angle.cos(), 2.4 + 0.7 * angle.sin(), 0.75)
  })

  slats = List.filled_by(5, at => {
    rectangle(
      "slat {at + 1}",
      point(0, 4.6 - 0.5 * F64(at), 2.6),
      point(3, 0, 0),
      point(0, 0.22, 0),
    )
  })

  [
    rectangle("patio", point(0, 0, 0), point(6, 0, 0), point(0, 5, 0)),
    rectangle("house", point(0, 5, 0), point(6, 0, 0), point(0, 0, 3)),
    rectangle("garden wall", point(0, 0, 0), point(0, 5, 0), point(0, 0, 2.6)),
    rectangle("table leg", point(4.65, 2.4, 0), point(0.3, 0, 0), point(0, 0, 0.75)),
    Panel { label: "table", corners: top },
    rectangle("post", point(2.88, 2.6, 0), point(0.12, 0, 0), point(0, 0, 2.6)),
  ] + slats
}

// Returns the sun at an hour of an equinox, 40 degrees north of the equator.
pub fn sun_at(hour: F64) -> Light {
  (angle, latitude) = ((15.0 * (hour - 12.0)).to_radians(), F64(40).to_radians())
  :toward_sun(point(-angle.sin(), -angle.cos() * latitude.sin(), angle.cos() * latitude.cos()))
}
