// Matching tabs are reshaped or listed.

import jigsaw { Design, Puzzle, grid }
import random
import ../demo/meshes { moved, pebbles, wheel }
import ./ruler { tab_pairs }
import ./rules { checked_cut }

fn small_puzzle(tolerance: F64, seed: Int) -> Puzzle {
  checked_cut(Design { mesh: grid(3, 3, 75, 75), min_neck: 2.0, tolerance }, seed)
}

test "the list has every pair of tabs that match, once, and none that are far from it" {
  tolerance = each(0.0, 0.4, 0.8, 1.2, 1.6, 2.5)
  expect_false_fits_listed(small_puzzle(tolerance, each(1, 2)), tolerance)
}

test "so it does on curved edges, and with tabs of many sizes" (seed: u32) {
  var rng = random.new(seed)
  mesh = if rng.chance(0.5) { wheel(1, 20) } else { pebbles(3, 2, 30, edit rng) }
  tolerance = 2.0 * rng.float()
  expect_false_fits_listed(
    jigsaw.cut(Design { mesh, min_neck: 2.0, tolerance }, edit rng),
    tolerance,
  )
}

test "tabs of the very same shape are listed, even with no tolerance" {
  // Several of these edges only have room for the smallest tab.
  offset = each(0.0, 0.1, 1e6)
  mesh = grid(3, 3, 27, 27).map(cell => moved(cell, offset, offset))
  puzzle = checked_cut(Design { mesh, min_neck: 2.0, tolerance: 0.0 })
  twins = tab_pairs(puzzle.cuts).filter(((_, apart)) => apart < 0.01)
  expect twins.size > 1 and twins.size == puzzle.false_fits.size
  expect twins.all(((pair, _)) => puzzle.false_fits.has(pair))
}

fn expect_false_fits_listed(puzzle: Puzzle, tolerance: F64) {
  for (pair, apart) in tab_pairs(puzzle.cuts) {
    times_listed = puzzle.false_fits.count(fit => fit == pair)
    if apart <= tolerance { expect times_listed == 1 }
    if apart > 2.0 * tolerance { expect times_listed == 0 }
  }
}

test "if all tabs match, each edge still gets one, and every pair is listed" {
  puzzle = small_puzzle(each(50.0, 1e30), 1)
  expect puzzle.plain_edges.is_empty() and puzzle.false_fits.size == 12 * 11 / 2
}

test "reshaping leaves no false fit in a puzzle of 500 pieces" {
  var rng = random.new(1)
  puzzle =
    jigsaw.cut(Design { mesh: grid(25, 20, 625, 500), min_neck: 2.0, tolerance: 0.2 }, edit rng)
  expect puzzle.false_fits.size == 0 and puzzle.plain_edges.size == 0
}

test "where some match can't be avoided, the tab with the fewest is kept" {
  var rng = random.new(each(1..=4))
  design = Design { mesh: grid(6, 6, 150, 150), min_neck: 2.0, tolerance: 0.7 }

  // This leaves about 20. Keeping the last tab that was tried would leave about 80.
  expect 0 < jigsaw.cut(design, edit rng).false_fits.size < 35
}
