// Matching tabs are reshaped or listed.

import jigsaw { Design, FalseFit, Puzzle, grid }
import random
import ./ruler { mismatch }
import ./rules { checked_cut }

fn small_puzzle(tolerance: F64, seed: Int) -> Puzzle {
  checked_cut(Design { mesh: grid(3, 3, 75, 75), min_neck: 2.0, tolerance }, seed)
}

test "the list has every pair of tabs that match, once, and none that are far from it" {
  tolerance = each(0.0, 0.4, 0.8, 1.2, 1.6, 2.5)
  puzzle = small_puzzle(tolerance, each(1, 2))
  for second, later in puzzle.cuts {
    for first, earlier in puzzle.cuts[..second] {
      (:tab(one), :tab(other)) = (earlier.joint, later.joint) else continue
      apart = mismatch(one.outline, other.outline)
      times_listed = puzzle.false_fits.count(fit => fit == FalseFit { first, second })
      if apart <= tolerance { expect times_listed == 1 }
      if apart > 2.0 * tolerance { expect times_listed == 0 }
    }
  }
}

test "if all tabs match, each edge still gets one, and every pair is listed" {
  puzzle = small_puzzle(each(50.0, 1e30), 1)
  expect puzzle.plain_edges.is_empty() and puzzle.false_fits.size == 12 * 11 / 2
}

test "reshaping leaves no false fit in a puzzle of 500 pieces" {
  var rng = random.new(1)
  puzzle =
    jigsaw.cut(Design { mesh: grid(25, 20, 625, 500), min_neck: 2.0, tolerance: 0.2 }, edit rng)
  expect puzzle.false_fits.size == 0 and puzzle.plain_edges.size == 0
}
