// Smooth sides that were drawn within a snap of each other, each with points of its own.

import jigsaw { Cut, Design, Polygon, Puzzle, point }
import random
import ../demo/meshes { box }
import ./figures { regular }
import ./rules { checked_cut }

fn shared_cuts(puzzle: Puzzle) -> List<Cut> { puzzle.cuts.filter(cut => cut.right is not none) }

fn has_one_edge_with_a_tab(puzzle: Puzzle) -> Bool {
  shared_cuts(puzzle).map(cut => cut.joint is :tab(_)) == [true] and puzzle.loose_pieces.is_empty()
}

test "a larger snap closes the crack around a disc, as one edge with a tab" {
  frame = Polygon { ..box(-40, -40, 40, 40), holes: [regular(200, 20.08).outline] }
  design = Design { mesh: [regular(180, 20), frame], min_neck: 2.0, tolerance: 0.2, snap: 0.1 }
  expect has_one_edge_with_a_tab(checked_cut(design))
}

test "so does the default snap, around a finer disc" {
  frame = Polygon { ..box(-40, -40, 40, 40), holes: [regular(1500, 20.015).outline] }
  design = Design { mesh: [regular(1440, 20), frame], min_neck: 2.0, tolerance: 0.2 }
  var rng = random.new(1)
  expect has_one_edge_with_a_tab(jigsaw.cut(design, edit rng))
}

test "and between straight sides whose points are staggered" {
  first = List.filled_by(301, at => point(30, 0.1 * F64(at))) + [point(0, 30), point(0, 0)]
  second = [point(30.015, 0)]
    + List.filled_by(300, at => point(30.015, 0.05 + 0.1 * F64(at)))
    + [point(30.015, 30), point(60, 30), point(60, 0)]
  mesh: List<Polygon> = [Polygon { outline: first }, Polygon { outline: second }]
  expect has_one_edge_with_a_tab(checked_cut(Design { mesh, min_neck: 2.0, tolerance: 0.2 }))
}
