import ../jigsaw { grid }
import ../demo/meshes { box }
import ../tests/designs { design_of, unchecked_cut }

test "the check refuses silhouettes that are out of order, after other cuts, open or in bits" {
  design = design_of(grid(3, 3, 90, 90), [box(20, 20, 40, 40), box(50, 50, 70, 70)])
  cut_out = unchecked_cut(design)
  strokes = jigsaw.plan(cut_out, silhouettes_first: true).strokes
  (first, second, other) = (strokes[0], strokes[1], strokes[2])
  expect is_whole_first([first, second, other], [], cut_out)
  expect not is_whole_first([second, first, other], [], cut_out)
  expect not is_whole_first([first, other, second], [], cut_out)
  expect is_whole_first([first, other, second], [1], cut_out)
  expect not is_whole_first([Stroke { ..first, path: first.path[1..] }], [], cut_out)
  expect not is_whole_first([Stroke { ..first, steps: first.steps + other.steps }], [], cut_out)

  usual = jigsaw.plan(cut_out).strokes
  expect not is_whole_first(usual, [], cut_out) and is_whole_first(usual, [0, 1], cut_out)
}
