// Outlines that are traced from pixels.

import jigsaw { Design, Point, Polygon, Puzzle, grid, point }
import random
import ../demo/meshes { box, moved }
import ./figures { regular, traced }
import ./rules { checked_cut }

fn design_of(take mesh: List<Polygon>, take silhouettes: List<Polygon> = []) -> Design {
  Design { mesh, silhouettes, min_neck: 2.0, tolerance: 0.2 }
}

// The checks of every rule are slow on thousands of steps.
fn cut(take mesh: List<Polygon>, take silhouettes: List<Polygon> = []) -> Puzzle {
  var rng = random.new(1)
  jigsaw.cut(design_of(mesh, silhouettes), edit rng)
}

// Returns the cells of each piece that has several.
fn joins(puzzle: Puzzle) -> List<List<Int>> {
  puzzle.pieces.filter_map(piece => {
    if piece.origin is :cells(cells) and cells.size > 1 { cells } else { none }
  })
}

test "a traced disc joins just the scraps that a smooth one does, and keeps its steps" {
  smooth = moved(regular(3600, 40), 140, 100)
  disc = each(traced(smooth, 0.1), traced(smooth, 0.25), smooth)
  puzzle = cut(grid(10, 7, 300, 210), [disc])
  expect puzzle.pieces.size == 68 and joins(puzzle) == [[14, 24], [35, 36]]
  expect puzzle.thin_necks.is_empty() and puzzle.loose_pieces.is_empty()
  kept = Set.of(puzzle.pieces[67].shape.outline.map(each => (each.x.bits(), each.y.bits())))
  expect disc.outline.all(each => kept.has((each.x.bits(), each.y.bits())))
}

// A right triangle whose long side goes down to the origin in steps, each left and then down.
fn stepped_triangle(count: Size, tread: F64, rise: F64) -> Polygon {
  var outline: List<Point> = [point(0, 0), point(F64(count) * tread, 0)]
  for step in reverse 1..=count {
    height = F64(step) * rise
    outline.extend([point(F64(step) * tread, height), point(F64(step - 1) * tread, height)])
  }

  Polygon { outline }
}

test "a stepped corner has no neck, and a stepped spike is listed once" {
  expect checked_cut(design_of([stepped_triangle(300, 0.1, 0.1)])).thin_necks.is_empty()
  expect checked_cut(design_of([stepped_triangle(60, 1.0, 0.1)])).thin_necks.size == 1
}

test "a traced disc that really pinches a cell joins it to its neighbors" {
  puzzle = cut(grid(3, 3, 90, 90), [traced(moved(regular(3600, 14), 45, 45), 0.1)])
  expect joins(puzzle) == [[1, 3, 4, 5, 7]] and puzzle.thin_necks.is_empty()
}

test "so does a straight side that leaves a thin arm" {
  puzzle = checked_cut(design_of(grid(3, 3, 90, 90), [box(45, 31, 75, 45)]))
  expect joins(puzzle) == [[1, 4], [2, 5]] and puzzle.thin_necks.is_empty()
}
