// Checks a panel's regions by trying every pair of edges. It shares no code with the package.

import random { Rng }
import shadows { Light, Panel, Point, Region, point }

import ../helpers/geometry { blend, depth_inside, distance_to_segment, front_of, projected }

type Ring = List<Point>
type Side = (Point, Point)

// Returns corners as they're seen from a panel's front, with a z of 0.
fn seen_on(panel: Panel, corners: [Point]) -> Ring {
  east = front_of(panel).cross(panel.corners[1] - panel.corners[0]).normalize_or_zero()
  north = front_of(panel).cross(east)
  corners.map(c => point(east.dot(c - panel.corners[0]), north.dot(c - panel.corners[0]), 0))
}

fn sides_of(ring: [Point]) -> List<Side> {
  List.filled_by(ring.size, at => (ring[at], ring[(at + 1) % ring.size]))
}

fn area_of(ring: [Point]) -> F64 {
  sides_of(ring).sum(((from, to)) => (from - ring[0]).cross(to - ring[0]).z) / 2.0
}

fn length_of(ring: [Point]) -> F64 { sides_of(ring).sum(((from, to)) => (to - from).length()) }

fn encloses(ring: [Point], place: Point) -> Bool {
  crossed = sides_of(ring).count(((from, to)) => {
    (from.y > place.y) != (to.y > place.y)
      and ((to - from).cross(place - from).z > 0.0) == (to.y > from.y)
  })

  crossed % 2 == 1
}

fn is_near(ring: [Point], place: Point, reach: F64) -> Bool {
  sides_of(ring).any(((from, to)) => distance_to_segment(place, from, to) <= reach)
}

// Whether each side's ends are further than `depth` from the other's line, and on both sides of it.
fn cross_by(one: Side, other: Side, depth: F64) -> Bool {
  [(one, other), (other, one)].all((((from, to), (a, b))) => {
    way = (to - from).normalize_or_zero()
    heights = [way.cross(a - from).z, way.cross(b - from).z]
    heights.any(height => height > depth) and heights.any(height => height < -depth)
  })
}

// No corner is near a side that doesn't end there, and no two sides cross.
fn check_simple(ring: [Point], tolerance: F64) {
  expect ring.size >= 3
  sides = sides_of(ring)
  for at, side in sides {
    for later in at + 2..at + ring.size {
      expect distance_to_segment(ring[later % ring.size], side.0, side.1) > tolerance / 2.0
      expect not cross_by(side, sides[later % ring.size], tolerance / 100.0)
    }
  }
}

// Two rings may touch at points, but don't cross or share a length of border.
fn check_apart(one: [Point], other: [Point], tolerance: F64) {
  for side in sides_of(one) {
    for (from, to) in sides_of(other) {
      expect not cross_by(side, (from, to), tolerance / 4.0)
      expect [0.1, 0.9].any(share => {
        distance_to_segment(side.0.mix(side.1, share), from, to) > tolerance / 4.0
      })
    }
  }
}

// Checks what has to hold of any regions, whatever they enclose.
pub fn check_form(regions: [Region], panel: Panel, tolerance: F64) {
  expect regions.is_sorted_by(region => -region.area)
  var rings = List<Ring>()
  for region in regions {
    (outer, holes) = (seen_on(panel, region.outer), region.holes.map(hole => seen_on(panel, hole)))
    blur = tolerance * length_of(outer) / 100.0
    expect region.area > 0.0 and region.area.is_near(area_of(outer) + holes.sum(area_of), blur)
    for at, hole in holes {
      expect area_of(hole) < 0.0 and (at == 0 or area_of(holes[at - 1]) <= area_of(hole) + blur)
      expect hole.all(corner => encloses(outer, corner) or is_near(outer, corner, tolerance))
    }

    for ring in [region.outer][..] + region.holes {
      for at, (before, corner) in sides_of(ring) {
        expect distance_to_segment(corner, before, ring[(at + 2) % ring.size]) > tolerance / 8.0
      }
    }

    rings.push(outer)
    rings.extend(holes)
  }

  for at, ring in rings {
    check_simple(ring, tolerance)
    for other in rings[..at] { check_apart(ring, other, tolerance) }
  }
}

// A panel's outline and its pieces, as they're seen from its front, or else from a light.
data View { panel: Panel, light: Light?, outline: Ring, chosen: List<Ring>, others: List<Ring> }

fn View.new(panel: Panel, light: Light?, chosen: [Ring], others: [Ring]) -> View {
  var view = View { panel, light, outline: [], chosen: [], others: [] }
  view.outline = view.see(panel.corners)
  view.chosen = chosen.map(piece => view.see(piece))
  view.others = others.map(piece => view.see(piece))
  view
}

fn View.see(self, places: [Point]) -> Ring {
  some(light) = @light else return seen_on(@panel, places)
  (middle, front) = (blend(@panel.corners, () => 1.0), front_of(@panel))
  seen_on(@panel, places.map(place => projected(place, light, middle, front)))
}

// Moving a piece's sides out by the reach takes a sharp tip much further. A shadow whose tiles were
// made one piece can stop short in that way of the room that the lit pieces leave for it.
fn is_near_any(pieces: [Ring], place: Point, reach: F64) -> Bool {
  pieces.any(piece => {
    // An edge that's a few last digits long can point anywhere, and so spoil the depth.
    encloses(piece, place)
      or is_near(piece, place, reach)
      or depth_inside(piece, point(0, 0, 1), place) > -reach
  })
}

fn View.is_near_chosen(self, place: Point, reach: F64) -> Bool {
  is_near_any(@chosen, @see([place])[0], reach)
}

fn View.is_near_others(self, place: Point, reach: F64) -> Bool {
  seen = @see([place])[0]
  is_near_any(@others, seen, reach) or is_near(@outline, seen, reach)
}

// The corners of a panel's pieces, by whether they're in the chosen part.
pub data Cover { panel: Panel, light: Light, chosen: List<Ring> = [], others: List<Ring> = [] }

// The regions enclose the chosen pieces once, and their rings run along the border of those. That
// border may have moved by `reach`.
pub fn Cover.check(self, edit rng: Rng, regions: [Region], reach: F64) {
  // On a warped panel, a shadow that was made one piece may only fit its room as the light sees it.
  front = View.new(@panel, none, @chosen, @others)
  views = [front, View.new(@panel, @light, @chosen, @others)]
  for (from, to) in regions
      .flat_map(region => [region.outer][..] + region.holes)
      .flat_map(sides_of) {
    for place in [from, from.mix(to, rng.float())] {
      expect views.any(view => view.is_near_chosen(place, reach))
      expect views.any(view => view.is_near_others(place, reach))
    }
  }

  outers = regions.map(region => front.see(region.outer))
  holes = regions.flat_map(region => region.holes.map(hole => front.see(hole)))
  for piece in @chosen + @others {
    place = blend(piece, () => rng.float())
    seen = front.see([place])[0]
    count = outers.count(ring => encloses(ring, seen)) - holes.count(ring => encloses(ring, seen))
    expect count == 0 or front.is_near_chosen(place, reach)
    expect count == 1 or front.is_near_others(place, reach)
  }

  lengths = front.chosen.sum(piece => length_of(piece))
  expect regions.sum(region => region.area).is_near(front.chosen.sum(area_of), reach * lengths)
}
