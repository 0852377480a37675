// Which edges get tabs, and which way those point.

import jigsaw { Design, Polygon, Puzzle, grid, point }
import random
import ../demo/meshes { box, pebbles }
import ./designs { design_of }
import ./ruler
import ./rules { checked_cut }

fn tabs_of(piece: Int, puzzle: Puzzle) -> Int {
  puzzle.cuts.count(cut => cut.joint is :tab(tab) and tab.owner == piece)
}

test "a roomy grid has a tab on every shared edge, and inner pieces have sockets too" {
  puzzle = checked_cut(design_of(grid(4, 4, 100, 100)), each(0..4))
  expect puzzle.plain_edges.is_empty()
  expect [5, 6, 9, 10].all(piece => 1 <= tabs_of(piece, puzzle) <= 3)
}

test "an edge needs four and a half necks for a tab" {
  seed = each(0..5)
  expect checked_cut(design_of(grid(2, 1, 60, 9)), seed).cuts[0].joint is :tab(_)
  short = checked_cut(design_of(grid(2, 1, 60, 8.99)), seed)
  expect short.plain_edges == [0] and short.cuts[0].joint == :plain(:too_short)
  expect short.cuts[0].path == [point(30, 0), point(30, 8.99)]
}

test "a piece that's too thin for a socket gets the tab" {
  puzzle = checked_cut(design_of([box(0, 0, 4, 30), box(4, 0, 34, 30)]), each(0..8))
  expect tabs_of(0, puzzle) == 1
}

test "a tab is sized for the smaller of its pieces" {
  mesh: List<Polygon> = [box(0, 0, 15, 60), box(15, 0, 300, 60)]
  puzzle = checked_cut(design_of(mesh, min_neck: 0.1), each(0..8))

  // The smaller is as large as a square that's 30 wide.
  expect puzzle.cuts[0].joint is :tab(tab) and 0.09 * 30.0 < tab.neck < 0.15 * 30.0
}

test "an edge stays plain if neither piece has room for a socket" {
  puzzle = checked_cut(design_of(grid(2, 1, 8, 30)))
  expect puzzle.plain_edges == [0] and puzzle.cuts[0].joint == :plain(:crowded)
}

test "a tab doesn't swallow a pinhole" {
  left = Polygon { ..box(0, 0, 100, 100), holes: [box(83, 50, 83.2, 50.2).outline] }
  right = Polygon { ..box(100, 0, 200, 100), holes: [box(117, 50, 117.2, 50.2).outline] }
  puzzle = checked_cut(design_of([left, right]), each(0..40))
  for piece in puzzle.pieces {
    expect ruler.is_inside(piece.shape.holes[0][0], Polygon { outline: piece.shape.outline })
  }
}

// Two cells whose shared edge zigzags up, with each side 1 along and `across` to one side.
fn serrated(sides: Size, across: F64) -> List<Polygon> {
  edge = List.filled_by(sides + 1, at => point(across * F64(at % 2), F64(at)))
  [-30.0, 30.0].map(x => Polygon { outline: edge + [point(x, F64(sides)), point(x, 0)] })
}

test "a serrated edge draws a tab's feet together, but never thins its neck too far" {
  puzzle = checked_cut(design_of(serrated(14, each(0.19, 0.21))), each(0..8))
  expect puzzle.cuts[0].joint is :tab(tab) and tab.neck >= 2.0
}

test "tabs are safe however tight the mesh is" (seed: u32, tightness: u8) {
  var rng = random.new(seed)
  design = design_of(pebbles(3, 2, 20, edit rng))
  _ = checked_cut(Design { ..design, min_neck: 0.1 + F64(tightness) / 50.0 }, seed)
}

test "any unit will do, and so will a mesh that's far from the origin" {
  (unit, offset) = each((1e-9, 0.0), (1e9, 0.0), (1.0, -1e9))
  mesh = grid(2, 2, 50, 50).map(cell => Polygon {
    outline: cell.outline.map(corner => corner * unit + point(offset, offset)),
  })

  expect checked_cut(design_of(mesh, min_neck: 2.0 * unit)).plain_edges.is_empty()
}

test "the random numbers decide the puzzle" {
  design = design_of(grid(3, 2, 90, 60))
  expect checked_cut(design, 7) == checked_cut(design, 7)
  expect checked_cut(design, 7) != checked_cut(design, 8)
}
