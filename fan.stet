// Divides a face into triangles that share its first corner. A triangle is flat however warped the
// face is.

part of face

// Returns the triangle of the first corner that was given, the one at a position and the one before
// that, unless they're in a line. These make up the face's fan.
pub fn Face.fan_triangle(self, at: Int) -> Face? {
  proved require 2 <= at < @corners.size
  claim if result is some(triangle) {
    triangle.position == @position
      and identical(triangle.corners, [@corners[0], @corners[at - 1], @corners[at]])
      and identical(triangle.outline.corners, triangle.corners)
  }

  outline = Polygon { corners: [@corners[0], @corners[at - 1], @corners[at]] }
  (bounds, area_vector) = (Bounds.around(outline.corners), steady_area_vector(outline))
  width = area_vector.length() / bounds.diagonal()

  // A lamp that's near enough sees any sliver as wide, so one only goes if it has no clear plane.
  if not (width > last_digits * @bounds.diagonal()) { return none }

  // The middle is rounded, so only a corner can say which side a lamp is on, when that's close.
  plane = Plane { anchor: @corners[0], normal: area_vector / area_vector.length() }
  Face {
    position: @position,
    label: @label,
    corners: outline.corners,
    outline,
    plane,
    middle: mean_corner(outline),
    bounds,
    warp: 0.0,
    width,
  }
}

// Returns the upright planes through the outline's first corner that cut it into triangles. Each
// has the next triangle above it.
pub fn Face.creases(self) -> List<Plane> {
  first = @outline.corners[0]
  @outline.corners[2..@outline.corners.size - 1].map(corner => {
    Plane { anchor: first, normal: (corner - first).cross(@plane.normal).normalize_or_zero() }
  })
}
