import ../jigsaw { Polygon, grid, polygon }
import ../demo/meshes { box, moved, wheel }
import ../tests/designs { design_of, unchecked_cut }

// Carves silhouettes out of one cell, and returns how many cuts each of their loops has.
fn loop_sizes(take silhouettes: List<Polygon>) -> List<List<Int>> {
  design = design_of(grid(1, 1, 90, 90), silhouettes)
  cut_out = unchecked_cut(design)
  silhouette_loops(cut_out).map((_, loops) => {
    for steps in loops {
      for at, step in steps {
        expect step.end(cut_out.cuts) == steps[(at + 1) % steps.size].start(cut_out.cuts)
      }
    }

    loops.map(steps => Int(steps.size)).sorted()
  })
}

test "silhouettes come in the design's order, and a round one is a loop of one cut" {
  round = moved(wheel(0, 10)[0], 20, 20)
  expect loop_sizes([box(50, 50, 70, 70), round]) == [[4], [1]]
  expect loop_sizes([]).is_empty()
}

test "a hole is a loop of its own, even if it touches the outline" {
  hole = polygon([(45, each(30.0, 20.0)), (55, 50), (35, 50)]).outline
  sizes = loop_sizes([Polygon { ..box(20, 20, 70, 70), holes: [hole] }])
  expect sizes == [[3, if hole[0].y == 20.0 { 5 } else { 4 }]]
}

test "so is each part of a silhouette that's pinched to a point" {
  expect loop_sizes([polygon([(20, 20), (70, 20), (70, 70), (45, 20), (20, 70)])]) == [[3, 3]]
}
