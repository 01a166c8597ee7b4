// A tree of nested rectangles, which finds the few spots that are near an edge. It's like BoxTree,
// but is flat and has several spots in a leaf, since it's built anew for each light.

import ./spot { Flat, Spot }

// The nodes are in depth-first order, so a node's children come straight after it.
pub type SpotTree { nodes: List<Node>, pub readonly spot_count: Size }
  claim every node in @nodes { are_under(@spot_count, node.items) }

// A spot, and its position in the list that the tree was built from.
data Item { flat: Flat, position: Size }

// Only a leaf has items.
data Node { middle: Flat, half_size: Flat, descendants: Size, items: List<Item> }

spec fn are_under(limit: Int, items: [Item]) -> Bool {
  every item in items { item.position < limit }
}

const most_in_a_leaf = 16

pub fn SpotTree.new(spots: [Spot]) -> SpotTree {
  claim result.spot_count == spots.size

  var items = List.filled_by(spots.size, at => Item { flat: spots[at].flat, position: at })
  var nodes = List<Node>()
  if not items.is_empty() { add_subtree(edit nodes, edit items, spots.size) }
  SpotTree { nodes, spot_count: spots.size }
}

// Halves the rectangle at each level.
fn add_subtree(edit nodes: List<Node>, edit items: [Item], spot_count: Size) {
  require not items.is_empty()
  proved require are_under(spot_count, items)
  proved require every node in nodes { are_under(spot_count, node.items) }
  claim nodes.size > old nodes.size
  claim are_under(spot_count, items)
  claim every node in nodes { are_under(spot_count, node.items) }
  decreases items.size

  var low = items[0].flat, high = items[0].flat
  for item in items { (low, high) = (low.min(item.flat), high.max(item.flat)) }
  (at, half_size) = (nodes.size, (high - low) / 2)
  middle = low + half_size
  nodes.push(Node { middle, half_size, descendants: 0, items: [] })

  axis = half_size.dominant_axis()
  var lower = 0
  for next in 0..items.size {
    if items[next].flat.component(axis) < middle.component(axis) {
      items.swap(lower, next)
      lower += 1
    }
  }

  // Spots that are all in one place can't be divided.
  if items.size <= most_in_a_leaf or lower == 0 or lower == items.size {
    nodes[at].items = copy items
    return
  }

  // allow(deep-input): a float can only be halved some two thousand times.
  add_subtree(edit nodes, edit items[..lower], spot_count)
  add_subtree(edit nodes, edit items[lower..], spot_count)
  nodes[at].descendants = nodes.size - at - 1
}

// Fills `found` with the positions of the spots that are within reach of the line through two
// places, and within reach of the box around them. The places may be the same.
pub fn SpotTree.find_near(self, from: Flat, to: Flat, reach: F64, edit found: List<Size>) {
  claim every position in found { position < @spot_count }

  found.clear()
  way = to - from
  (middle, half_size) = (from + way / 2, (way.abs() / 2).map(half => half + reach))
  (across, most_across) = (way.perpendicular(), reach * way.length())
  var at = 0
  while at < @nodes.size {
    node = @nodes[at]
    offset = node.middle - middle
    is_near = offset.x.abs() <= half_size.x + node.half_size.x
      and offset.y.abs() <= half_size.y + node.half_size.y
      and across.dot(offset).abs() <= most_across + across.abs().dot(node.half_size)
    if not is_near {
      at += 1 + node.descendants
      continue
    }

    for item in node.items {
      apart = item.flat - middle
      is_within = (apart.x.abs() <= half_size.x)
        & (apart.y.abs() <= half_size.y)
        & (across.dot(apart).abs() <= most_across)
      if is_within { found.push(item.position) }
    }

    at += 1
  }
}
