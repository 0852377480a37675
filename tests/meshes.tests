// Whole puzzles, from meshes of many kinds.

import jigsaw { Design, Polygon, grid, point }
import random
import ../demo/meshes { box, bricks, pebbles, wheel }
import ./designs { design_of, unchecked_cut }
import ./rules { checked_cut }
import ./summaries { origins }

test "a grid has a cut for each side of a cell, and shared sides count once" {
  puzzle = checked_cut(design_of(grid(4, 3, 120, 90)))
  expect puzzle.cuts.count(cut => cut.right is not none) == 3 * 3 + 4 * 2
  expect puzzle.cuts.count(cut => cut.right is none) == 2 * (4 + 3)
  expect origins(puzzle) == List.filled_by(12, at => jigsaw.Origin.cells([at]))
  expect puzzle.pieces[5].neighbors.sorted() == [1, 4, 6, 9]
}

test "bricks and curved cells" {
  mesh = each(bricks(3, 3, 24), wheel(2, 30))
  puzzle = checked_cut(design_of(mesh))
  expect puzzle.pieces.size == mesh.size
}

test "cells in any order and direction, with corners that don't quite agree" (seed: u32) {
  var rng = random.new(seed), mesh = pebbles(3, 2, 30, edit rng)
  rng.shuffle(edit mesh)
  for edit cell in mesh {
    if rng.chance(0.5) { cell.outline.reverse() }
    for edit corner in cell.outline { corner += point(rng.float(), rng.float()) * 0.005 }
  }

  puzzle = checked_cut(design_of(mesh))
  expect origins(puzzle) == List.filled_by(6, at => jigsaw.Origin.cells([at]))
  expect puzzle.pieces.sum(piece => piece.shape.area()).is_near(90.0 * 60.0, 3.0)
}

test "a shape may have a gap, and parts that don't touch" {
  var mesh = grid(3, 3, 90, 90)
  mesh[4] = box(200, 0, 230, 30)
  puzzle = checked_cut(design_of(mesh))
  expect puzzle.cuts.count(cut => cut.right is none) == 12 + 4 + 4
  expect puzzle.pieces[4].neighbors.is_empty() and puzzle.loose_pieces == [4]
}

test "a group of pieces is loose if only plain edges join it to the rest" {
  mesh = grid(3, 1, 90, 30) + [box(85, 30, 115, 60), box(115, 30, 145, 60)]
  expect checked_cut(design_of(mesh)).loose_pieces == [3, 4]
}

test "a grid with cells missing falls into groups, and all but a largest are loose" (seed: u32) {
  var rng = random.new(seed)
  mesh = rng.sample(grid(4, 3, 120, 90), rng.between(1, 9))
  _ = checked_cut(design_of(mesh))
}

test "a neck in the mesh itself is reported" {
  pinched = jigsaw.polygon([(0, 0), (30, 0), (30, 30), (15, 1), (0, 30)])
  puzzle = checked_cut(design_of([pinched, box(0, -30, 30, 0)]))
  expect puzzle.thin_necks == [jigsaw.ThinNeck { piece: 0, from: point(15, 1), to: point(15, 0) }]
  expect puzzle.loose_pieces.is_empty()
}

test "an empty mesh makes an empty puzzle" {
  puzzle = checked_cut(design_of(grid(0, 3, 10, 10)))
  expect puzzle.pieces.is_empty() and puzzle.cuts.is_empty()
}

test "lengths have to be positive and finite" {
  bad = each(0.0, -1.0, F64.nan(), F64.infinity())
  good = design_of(grid(2, 1, 60, 30))
  expect checked_cut(Design { ..good, min_neck: bad }) fails :bad_min_neck
  expect checked_cut(Design { ..good, snap: bad }) fails :bad_snap
  if bad != 0.0 {
    expect checked_cut(Design { ..good, tolerance: bad }) fails :bad_tolerance
  }
}

test "a cell that's pinched to a point is two pieces" {
  pinched = jigsaw.polygon([(0, 0), (30, 0), (30, 30), (15, 0), (0, 30)])
  expect checked_cut(design_of([pinched])).pieces.map(piece => piece.shape.area()) == [225.0, 225.0]
}

test "a problem names the polygons at fault" {
  problem: jigsaw.Problem = :overlap(:cell(0), :cell(3))
  expect "{problem}" == "cell 0 overlaps cell 3 by more than snap"
}

test "a cell's smaller part is a piece if it averages two snaps wide, and its only part always is" {
  (side, count) = each((0.079, 1), (0.081, 2))
  speck = box(-side, -side, 0, 0)
  cell = Polygon { outline: box(0, 0, 30, 30).outline + speck.outline[2..] + speck.outline[..2] }
  expect unchecked_cut(design_of([cell])).pieces.size == count
  expect unchecked_cut(design_of([box(0, 0, 30, 30), speck])).pieces.size == 2
}
