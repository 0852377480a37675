// Matching tabs are reshaped or listed.

import jigsaw { Design, Puzzle, grid }
import random
import ../demo/meshes { moved, pebbles, wheel }
import ./designs { design_of, unchecked_cut }
import ./ruler { tab_pairs }
import ./rules { checked_cut }

fn small_grid(tolerance: F64) -> Design { design_of(grid(3, 3, 75, 75), tolerance: tolerance) }

test "the list has every pair of tabs that match, once, and none that are far from it" {
  tolerance = each(0.0, 0.4, 0.8, 1.2, 1.6, 2.5)
  expect_false_fits_listed(checked_cut(small_grid(tolerance), each(1, 2)), tolerance)
}

test "so it does on curved edges, and with tabs of many sizes" (seed: u32) {
  var rng = random.new(seed)
  mesh = if rng.chance(0.5) { wheel(1, 20) } else { pebbles(3, 2, 30, edit rng) }
  tolerance = 2.0 * rng.float()
  expect_false_fits_listed(jigsaw.cut(design_of(mesh, tolerance: tolerance), edit rng), tolerance)
}

test "tabs of the very same shape are listed, even with no tolerance" {
  // Several of these edges only have room for the smallest tab.
  offset = each(0.0, 0.1, 1e6)
  mesh = grid(3, 3, 27, 27).map(cell => moved(cell, offset, offset))
  puzzle = checked_cut(design_of(mesh, tolerance: 0.0))
  twins = tab_pairs(puzzle.cuts).filter(((_, apart)) => apart < 0.01)
  expect twins.size > 1 and twins.size == puzzle.false_fits.size
  expect twins.all(((pair, _)) => puzzle.false_fits.has(pair))
}

fn expect_false_fits_listed(puzzle: Puzzle, tolerance: F64) {
  for (pair, apart) in tab_pairs(puzzle.cuts) {
    times_listed = puzzle.false_fits.count(fit => fit == pair)
    if apart <= tolerance { expect times_listed == 1 }
    if apart > 2.0 * tolerance { expect times_listed == 0 }
  }
}

test "if all tabs match, each edge still gets one, and every pair is listed" {
  puzzle = checked_cut(small_grid(each(50.0, 1e30)))
  expect puzzle.plain_edges.is_empty() and puzzle.false_fits.size == 12 * 11 / 2
}

test "reshaping leaves no false fit in a puzzle of 500 pieces" {
  puzzle = unchecked_cut(design_of(grid(25, 20, 625, 500)))
  expect puzzle.false_fits.size == 0 and puzzle.plain_edges.size == 0
}

test "where some match can't be avoided, the tab with the fewest is kept" {
  design = design_of(grid(6, 6, 150, 150), tolerance: 0.7)

  // This leaves about 20. Keeping the last tab that was tried would leave about 80.
  expect 0 < unchecked_cut(design, each(1..=4)).false_fits.size < 35
}
