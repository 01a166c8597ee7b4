// Joins a face's tiles into whole regions.

import ../face { Face }
import ../polygon { Point, Polygon }
import ../rules { are_largest_first, has_whole_rings }
import ./net { Net }
import ./rings { junctions_of, loops_of, straightened, without_kinks }
import ./spot { Chart, Spot }
import ./sweep { survey }

// A connected part of a panel. The outer ring runs the same way around as the panel, and the holes
// run the other way, with the largest first. The area leaves them out.
pub data Region { outer: List<Point>, holes: List<List<Point>>, area: F64 }

// Returns the regions that `tiles` cover and `less` doesn't, with the largest first.
pub fn join(face: Face, tiles: [Polygon], less: [Polygon], precision: F64) -> List<Region> {
  claim are_largest_first(result)
  claim every region in result { has_whole_rings(region) }

  // A face that's hardly wider than the precision mustn't be taken for a sliver itself.
  slack = min(precision, face.width / 8.0)
  chart = Chart.new(face.plane)
  var loops = tiles.map(tile => tile.corners.map(corner => chart.spot(corner)))
  for tile in less {
    loops.push(tile.corners.map(corner => chart.spot(corner)).reversed())
  }

  // Most corners are just where cuts met. A fine weld drops those, so that they have no say in
  // where the borders go in the coarse one.
  var net = Net.around(loops)
  _ = net.weld(slack / 16.0)
  rough = loops_of(net, net.edges).map(corners => straightened(corners, slack / 16.0))
  regions = rings_by_part(rough, slack).map(rings => region_of(face, rings))
  regions.sorted_by(region => -region.area)
}

// A cut ignores a corner that's within the precision of it, so a sliver of twice that can stay lit
// between two shadows. This also keeps rings too far apart for straightening to make them cross.
const reach_in_slacks = 2.5

// Returns the rings around each connected part of what the loops enclose.
//
// A weld can make edges cross, and mending that can call for another weld. Two or three rounds
// normally settle it. Should the two keep undoing each other, the reach slowly grows, and by the
// last round it would take in the whole face.
fn rings_by_part(loops: [List<Spot>], slack: F64) -> List<List<List<Spot>>> {
  var net = Net.around(loops), reach = reach_in_slacks * slack
  for round in 0..1000 {
    if round >= 12 { reach *= 1.05 }
    if net.weld(reach) { continue }
    match survey(net) {
      :crossings(crossings) => for (one, other) in crossings { net.add_crossing(one, other) }
      :borders(borders) => {
        junctions = junctions_of(net)
        return borders.map(border => {
          loops_of(net, border).map(corners => without_kinks(corners, slack, junctions))
        })
      }
    }
  }

  panic("a net settles before it's welded into one spot")
}

// A hole's area comes out as negative.
data Ring { corners: List<Point>, area: F64 }

fn region_of(face: Face, loops: [List<Spot>]) -> Region {
  claim has_whole_rings(result)

  var rings = loops.map(spots => {
    if spots.size < 3 { panic("two edges that undo each other were dropped") }
    outline = Polygon { corners: spots.map(spot => spot.place) }
    Ring { area: face.area_of(outline), corners: outline.corners }
  })

  rings.sort_by(ring => ring.area)
  area = rings.sum(ring => ring.area)
  outer = rings.pop() else panic("a part has a ring around it")
  Region { outer: outer.corners, holes: rings.map(ring => ring.corners), area }
}
