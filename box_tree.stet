// A tree of nested boxes, which finds the few faces that may be in a beam without trying them all.

import ./bounds { Bounds }
import ./polygon { Plane }

// The nodes are in depth-first order, so a node's children come straight after it.
pub type BoxTree { nodes: List<Node>, pub readonly box_count: Size }
  claim items_are_under(@box_count, @nodes)

data Node {
  bounds: Bounds,
  // How many nodes are below this one.
  descendants: Size,
  // A leaf has the position of its box in the list that the tree was built from.
  item: Size?,
}

spec fn items_are_under(limit: Int, nodes: [Node]) -> Bool {
  every node in nodes {
    if node.item is some(item) { item < limit }
  }
}

pub fn BoxTree.new(boxes: [Bounds]) -> BoxTree {
  claim result.box_count == boxes.size

  var nodes = List<Node>(), items = List.filled_by(boxes.size, at => Size(at))
  if not items.is_empty() { add_subtree(edit nodes, edit items, boxes) }
  BoxTree { nodes, box_count: boxes.size }
}

// Halves the items at each level, so the recursion is shallow.
fn add_subtree(edit nodes: List<Node>, edit items: [Size], boxes: [Bounds]) {
  require not items.is_empty()
  proved require every item in items { item < boxes.size }
  proved require items_are_under(boxes.size, nodes)
  claim every item in items { item < boxes.size }
  claim items_are_under(boxes.size, nodes)
  decreases items.size

  var bounds = boxes[items[0]]
  for item in items { bounds = bounds.union(boxes[item]) }
  nodes.push(Node {
    bounds,
    descendants: 2 * (items.size - 1),
    item: if items.size == 1 { items[0] } else { none },
  })

  if items.size == 1 { return }

  middles = Bounds.around(items.map(item => boxes[item].middle()))
  axis = (middles.high - middles.low).dominant_axis()
  items.sort_by(item => boxes[item].middle().component(axis))
  half = items.size / 2
  add_subtree(edit nodes, edit items[..half], boxes)
  add_subtree(edit nodes, edit items[half..], boxes)
}

// Returns the positions of the boxes that rise above every one of the planes, in order.
pub fn BoxTree.above_all(self, planes: [Plane]) -> List<Size> {
  claim every item in result { item < @box_count }

  var found = List<Size>(), at = 0
  while at < @nodes.size {
    node = @nodes[at]
    if planes.all(plane => node.bounds.rises_above(plane)) {
      if node.item is some(item) { found.push(item) }
      at += 1
    } else {
      at += 1 + node.descendants
    }
  }

  found.sort()
  found
}
