// Places on a face, with coordinates along it.

import vectors

import ../polygon { Plane, Point }

pub type Flat = vectors.Vec2<F64>

// Borders are joined by their flat coordinates. The place in space is kept and not worked out again
// from those, since a warped face isn't in its plane.
pub data Spot { flat: Flat, place: Point }

pub type SpotKey = (u64, u64)

pub fn Spot.key(self) -> SpotKey { (@flat.x.bits(), @flat.y.bits()) }

// Returns the spot that's a share of the way to another.
pub fn Spot.toward(self, other: Spot, share: F64) -> Spot {
  Spot {
    flat: @flat + (other.flat - @flat) * share,
    place: @place + (other.place - @place) * share,
  }
}

// Two directions along a plane. From above it, north is counterclockwise from east.
pub data Chart { origin: Point, east: Point, north: Point }

// The plane's normal has to have a length of 1.
pub fn Chart.new(plane: Plane) -> Chart {
  east = plane.normal.unit_perpendicular() else panic("a face's normal has a length")
  Chart { origin: plane.anchor, east, north: plane.normal.cross(east) }
}

pub fn Chart.spot(self, place: Point) -> Spot {
  offset = place - @origin
  Spot { flat: Flat { x: offset.dot(@east), y: offset.dot(@north) }, place }
}
