// Cells that adjoin share their edges, however closely their corners crowd together.

import jigsaw { Design, Polygon, polygon }
import ./ruler { lines_along }
import ./rules { checked_cut }

// Cuts a mesh that fills the square from (-30, -30) to (30, 30), and expects no border inside that.
fn expect_seamless(take mesh: List<Polygon>) {
  puzzle = checked_cut(Design { mesh, min_neck: 2.0, tolerance: 0.2 })
  border = puzzle.cuts.filter(cut => cut.right is none).flat_map(cut => lines_along(cut.path))
  expect border.all(((from, to)) => from.mix(to, 0.5).max_abs_component() > 29.9)
}

test "a shared corner stays shared, though each cell has another just beside it" {
  right = polygon([(0.03, -30), (30, -30), (30, 30), (0, 30), (0, -30)])
  left = polygon([(-30, -30), (-0.03, -30), (0, -30), (0, 30), (-30, 30)])
  expect_seamless([right, left])
}
