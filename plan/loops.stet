// Finds the loops of each silhouette's outline, as cuts.

import ../puzzle { Cut, Puzzle }
import ./places { Places }
import ./schedule { Step }

// Steps that have one piece on their left, and come back to where they began. A loop passes no
// point twice, so an outline that touches itself is several.
pub type Loop = List<Step>

// Returns the loops of each silhouette, by its place in the design's list, and in that order.
pub fn silhouette_loops(cut_out: Puzzle) -> Map<Int, List<Loop>> {
  var around = List.filled(cut_out.pieces.size, List<Step>())
  for at, cut in cut_out.cuts {
    around[cut.left].push(Step { cut: at, is_reversed: false })
    if cut.right is some(right) { around[right].push(Step { cut: at, is_reversed: true }) }
  }

  var loops = Map<Int, List<Loop>>()
  for at, piece in cut_out.pieces {
    :silhouette(figure) = piece.origin else continue
    loops.get_or_insert(figure, []).append(split_into_loops(around[at], cut_out.cuts))
  }

  loops
}

// Walks around a piece, and takes off a loop whenever it comes to where it has already been.
fn split_into_loops(steps: [Step], cuts: [Cut]) -> List<Loop> {
  var places = Places()
  starts = steps.map(step => places.number_of(step.start(cuts)))
  var leaving = List.filled(places.points.size, List<Step>())
  for at, step in steps { leaving[starts[at]].push(step) }

  // `left_at` has the position in `walk` of the step that leaves each place.
  var loops = List<Loop>(), walk = List<Step>(), left_at = List<Int?>.filled(leaving.size, none)
  for start in starts {
    var here = start
    while leaving[here].pop() is some(step) {
      left_at[here] = walk.size
      walk.push(step)
      here = places.number_of(step.end(cuts))
      first = left_at[here] else continue
      closed = walk.split_off(first)
      for each in closed { left_at[places.number_of(each.start(cuts))] = none }
      loops.push(closed)
    }
  }

  loops
}
