// Some of a fixed list of points, which can come and go. It finds the one nearest to any place.

import ./shapes { Bounds, Point }

// The nodes in a range make a tree. The middle one is its root, with a smaller tree on each side.
// `bounds` and `present` cover the whole of a node's tree.
data Node { index: Int, place: Point, is_present: Bool, bounds: Bounds, present: Int }

// A point is known by its index in the list that the set was made from.
pub type PointSet { nodes: List<Node>, node_of: List<Int> }

data Nearest { index: Int?, squared_distance: F64 }

// None of the points is in the set yet.
pub fn PointSet.new(points: [Point]) -> PointSet {
  var nodes = List.filled_by(points.size, index => {
    place = points[index]
    Node { index, place, is_present: false, bounds: Bounds.at(place), present: 0 }
  })

  arrange(edit nodes[..])
  var node_of = List.filled(points.size, 0)
  for at, node in nodes { node_of[node.index] = at }
  PointSet { nodes, node_of }
}

fn arrange(edit nodes: [Node]) {
  claim terminates
  decreases nodes.size

  if nodes.size < 2 { return }
  bounds = Bounds.around(nodes.map(node => node.place))
  axis = (bounds.high - bounds.low).dominant_axis()
  nodes.sort_by(node => node.place.component(axis))
  middle = nodes.size / 2
  nodes[middle].bounds = bounds

  // allow(deep-input): each level halves the nodes.
  arrange(edit nodes[..middle])
  arrange(edit nodes[middle + 1..])
}

// Adds a point or removes it, if that isn't already so.
pub fn PointSet.set(edit self, index: Int, is_present: Bool) {
  at = @node_of[index]
  change = Int(is_present) - Int(@nodes[at].is_present)
  if change == 0 { return }
  @nodes[at].is_present = is_present
  var start = 0, end = Int(@nodes.size)
  while start < end {
    middle = start + (end - start) / 2
    @nodes[middle].present += change
    if at <= middle { end = middle }
    if at >= middle { start = middle + 1 }
  }
}

pub fn PointSet.nearest(self, target: Point) -> Int? {
  var best = Nearest { index: none, squared_distance: F64.infinity() }
  search(@nodes, target, edit best)
  best.index
}

fn search(nodes: [Node], target: Point, edit best: Nearest) {
  claim terminates
  decreases nodes.size

  middle = nodes.size / 2
  root = nodes.get(middle) else return
  closest_possible = target.max(root.bounds.low).min(root.bounds.high)
  if root.present == 0 or (closest_possible - target).length_squared() >= best.squared_distance {
    return
  }

  squared_distance = (root.place - target).length_squared()
  if root.is_present and squared_distance < best.squared_distance {
    best = Nearest { index: root.index, squared_distance }
  }

  // The side that has the target goes first, so that the other can usually be skipped.
  axis = (root.bounds.high - root.bounds.low).dominant_axis()
  is_low = target.component(axis) < root.place.component(axis)
  (low, high) = (nodes[..middle], nodes[middle + 1..])

  // allow(deep-input): each level halves the nodes.
  search(if is_low { low } else { high }, target, edit best)
  search(if is_low { high } else { low }, target, edit best)
}
