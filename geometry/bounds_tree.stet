// Finds which of many rectangles overlap a given one, however unevenly they're spread.

import ./shapes { Bounds }

const leaf_size = 8

data Entry { index: Int, bounds: Bounds }

// A node covers the entries from `start` up to `end`. Its descendants come straight after it, and
// `after` is the first node that isn't one.
data Node { bounds: Bounds, start: Int, end: Int, after: Int }

pub type BoundsTree { entries: List<Entry>, nodes: List<Node> }

pub fn BoundsTree.new(all: [Bounds]) -> BoundsTree {
  entries = List.filled_by(all.size, index => Entry { index, bounds: all[index] })
  var tree = BoundsTree { entries, nodes: [] }
  if all.size > 0 { tree.add_node(0, all.size) }
  tree
}

fn BoundsTree.add_node(edit self, start: Int, end: Int) {
  claim terminates
  decreases end - start

  var bounds = @entries[start].bounds
  for entry in @entries[start..end] { bounds = bounds.union(entry.bounds) }
  at = @nodes.size
  @nodes.push(Node { bounds, start, end, after: at + 1 })
  if end - start <= leaf_size { return }

  axis = (bounds.high - bounds.low).dominant_axis()
  @entries[start..end].sort_by(entry => (entry.bounds.low + entry.bounds.high).component(axis))
  middle = start + (end - start) / 2

  // allow(deep-input): each level halves the entries.
  @add_node(start, middle)
  @add_node(middle, end)
  @nodes[at].after = @nodes.size
}

// Returns the positions, in the list that the tree was made from, of all that overlap `target`.
pub fn BoundsTree.overlapping(self, target: Bounds) -> List<Int> {
  var found = List<Int>(), at = 0
  while at < @nodes.size {
    node = @nodes[at]
    if not node.bounds.overlaps(target) {
      at = node.after
      continue
    }

    at += 1
    if node.end - node.start > leaf_size { continue }
    for entry in @entries[node.start..node.end] {
      if entry.bounds.overlaps(target) { found.push(entry.index) }
    }
  }

  found
}
