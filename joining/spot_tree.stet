// A tree of nested rectangles, which finds the few spots that are near an edge. It's like BoxTree,
// but is flat and has several spots in a leaf, since it's built anew for each light.

import sorted

import ./spot { Flat, Spot }

// The nodes are in depth-first order, so a node's children come straight after it.
pub type SpotTree { nodes: List<Node> }

// A spot, and its position in the list that the tree was built from.
data Item { flat: Flat, position: Size }

// Only a leaf has items.
data Node { middle: Flat, half_size: Flat, descendants: Size, items: List<Item> }

const most_in_a_leaf = 16

pub fn SpotTree.new(spots: [Spot]) -> SpotTree {
  var items = List.filled_by(spots.size, at => Item { flat: spots[at].flat, position: at })
  var nodes = List<Node>()
  if not items.is_empty() { add_subtree(edit nodes, edit items) }
  SpotTree { nodes }
}

// Halves the items at each level, so the recursion is shallow.
fn add_subtree(edit nodes: List<Node>, edit items: [Item]) {
  require not items.is_empty()
  claim nodes.size > old nodes.size
  decreases items.size

  var low = items[0].flat, high = items[0].flat
  for item in items { (low, high) = (low.min(item.flat), high.max(item.flat)) }
  (at, half_size) = (nodes.size, (high - low) / 2)
  nodes.push(Node { middle: low + half_size, half_size, descendants: 0, items: [] })
  if items.size <= most_in_a_leaf {
    nodes[at].items = copy items
    return
  }

  half = items.size / 2
  if half_size.x > half_size.y {
    sorted.select_nth(edit items, half, (a, b) => a.flat.x < b.flat.x)
  } else {
    sorted.select_nth(edit items, half, (a, b) => a.flat.y < b.flat.y)
  }

  add_subtree(edit nodes, edit items[..half])
  add_subtree(edit nodes, edit items[half..])
  nodes[at].descendants = nodes.size - at - 1
}

// Calls `visit` with the position of each spot that's within reach of the line through two places,
// and within reach of the box around them. The places may be the same.
pub fn SpotTree.visit_near(self, from: Flat, to: Flat, reach: F64, visit: fn(Size)) {
  way = to - from
  (middle, half_size) = (from + way / 2, (way.abs() / 2).map(half => half + reach))
  (across, most_across) = (way.perpendicular(), reach * way.length())
  var at = 0
  while at < @nodes.size {
    node = @nodes[at]
    offset = node.middle - middle
    is_near = offset.x.abs() <= half_size.x + node.half_size.x
      and offset.y.abs() <= half_size.y + node.half_size.y
      and across.dot(offset).abs() <= most_across + across.abs().dot(node.half_size)
    if not is_near {
      at += 1 + node.descendants
      continue
    }

    for item in node.items {
      apart = item.flat - middle
      is_within = (apart.x.abs() <= half_size.x)
        & (apart.y.abs() <= half_size.y)
        & (across.dot(apart).abs() <= most_across)
      if is_within { visit(item.position) }
    }

    at += 1
  }
}
