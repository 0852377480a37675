// Cracks that are between one and two snaps wide, so that only some of their corners are merged.

import jigsaw { Design, Polygon, Puzzle }
import ../demo/meshes { box, bricks }
import ../geometry/shapes { Bounds }
import ./rules { checked_cut }

fn cut(take mesh: List<Polygon>, take silhouettes: List<Polygon> = []) -> Puzzle {
  checked_cut(Design { mesh, silhouettes, min_neck: 2.0, tolerance: 0.2 })
}

fn cracked_pairs(puzzle: Puzzle) -> List<(Int, Int)> {
  puzzle.cracks.map(crack => (crack.first, crack.second))
}

fn tab_count(puzzle: Puzzle) -> Int { puzzle.cuts.count(each => each.joint is :tab(_)) }

fn width_of(shape: Polygon) -> F64 {
  bounds = Bounds.around(shape.outline)
  bounds.high.x - bounds.low.x
}

test "a crack between two rows of bricks is closed up to a snap, and listed beyond that" {
  y = each(30.03, 30.015, 30.021, 30.039, 30.05)
  lower: List<Polygon> = [box(0, 0, 60, 30), box(60, 0, 120, 30)]
  puzzle = cut(lower + [box(0, y, 30, 60), box(30, y, 90, 60), box(90, y, 120, 60)])
  if y < 30.02 {
    expect tab_count(puzzle) == 7 and puzzle.cracks.is_empty()
  } else {
    expect tab_count(puzzle) == 3 and cracked_pairs(puzzle) == [(0, 2), (0, 3), (1, 3), (1, 4)]
  }

  expect puzzle.plain_edges.is_empty() and puzzle.thin_necks.is_empty()
  expect not puzzle.pieces[0].neighbors.has(4)
}

test "so is each crack in a wall, whose bricks keep their lengths" {
  wall = bricks(10, 10, 30).map(brick => {
    (low, high) = (brick.outline[0], brick.outline[2])
    box(low.x, if low.y == 0.0 { 0.0 } else { low.y + 0.03 }, high.x, high.y)
  })

  puzzle = cut(wall)
  expect puzzle.pieces.size == 105 and puzzle.pieces.all(piece => width_of(piece.shape) < 100.0)
  expect puzzle.cracks.size == 180
}

test "a sliver that a silhouette leaves of one brick doesn't become a hair on another" {
  puzzle = cut(bricks(2, 2, 30), [box(25, 30.03, 95, 60)])
  expect puzzle.pieces[..2].all(piece => width_of(piece.shape) < 70.0) and puzzle.cracks.is_empty()
}
