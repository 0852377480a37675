// The check of necks in rules.tests notices when one isn't listed.

import jigsaw { Puzzle, ThinNeck, grid, point, polygon }
import ../demo/meshes { box, bricks, wheel }
import ./designs { design_of }
import ./figures { pixelated, turned }
import ./rules { checked_cut, has_steps, unlisted_necks }
import ./summaries { tab_count }

test "a slight neck has to be listed, though its piece has a tab" {
  armed = polygon([(0, 0), (30, 0), (30, 30), (0, 30), (0, 16), (-4, 16), (-4, 15), (0, 15)])
  design = design_of([armed, box(30, 0, 60, 30)])
  puzzle = checked_cut(design, each(1..=4))
  (from, to) = (point(0, 16), point(0, 15))
  expect tab_count(puzzle) == 1 and puzzle.thin_necks == [ThinNeck { piece: 0, from, to }]
  expect unlisted_necks(design, Puzzle { ..puzzle, thin_necks: [] }).has((from, to))
}

test "a tab isn't a step, and nor is a smooth curve or a point along a straight side" {
  mesh = each(grid(4, 3, 120, 90), wheel(1, 30), bricks(3, 3, 24).map(brick => turned(brick, 0.3)))
  design = design_of(mesh)
  puzzle = checked_cut(design)
  for piece in 0..mesh.size { expect not has_steps(piece, design, puzzle) }
}

test "a traced outline has steps, even in a piece with a tab" {
  design = design_of(grid(2, 1, 80, 40), [pixelated(turned(box(15, 5, 23, 13), 0.5), 0.25)])
  puzzle = checked_cut(design)
  expect tab_count(puzzle) == 1
  expect [0, 1, 2].map(piece => has_steps(piece, design, puzzle)) == [true, false, true]
}
