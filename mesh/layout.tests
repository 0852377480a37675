import ../demo/meshes { box }
import ../design { Design }
import ../geometry/shapes { Polygon, point }
import ../tests/figures { regular }

fn laid_out(mesh: [Polygon]) -> Layout {
  Layout(Division(Design { mesh: copy mesh, min_neck: 1.0, tolerance: 0.1 }))
}

fn Layout.shared(self) -> List<(Int, Int)> {
  @edges.filter_map(edge => (edge.left, try edge.right))
}

test "a brick shares an edge with each of the two below it" {
  layout = laid_out([box(0, 0, 4, 2), box(4, 0, 8, 2), box(2, 2, 6, 4)])
  expect layout.shared().sorted() == [(0, 1), (0, 2), (1, 2)]
  expect layout.edges.size == 12 and layout.edges[3..].all(edge => edge.right is none)
  expect layout.edges.any(
    edge => edge.path == [point(4, 2), point(2, 2)] and edge.left == 0 and edge.right == 2
  )
}

test "an island has one edge, unless its sides turn by more than 25 degrees" {
  (sides, edge_count) = each((40, 1), (15, 1), (14, 14), (8, 8))
  ring = regular(sides, 5).outline
  layout = laid_out([Polygon { ..box(-9, -9, 9, 9), holes: [ring] }, Polygon { outline: ring }])
  expect layout.shared() == List.filled(edge_count, (0, 1))
  expect layout.regions.map(region => region.rings.size) == [2, 1]
}

test "cells that touch at a corner share nothing" {
  expect laid_out([box(0, 0, 1, 1), box(1, 1, 2, 2)]).shared().is_empty()
}

test "cells may not cross, repeat or contain each other" {
  second = each(box(2, 2, 6, 6), box(0, 0, 4, 4), box(1, 1, 2, 2), box(0, 0, 2, 4))
  expect laid_out([box(0, 0, 4, 4), second]) fails :overlap(:cell(0), :cell(1))
}
