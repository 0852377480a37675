// The rules in NOTES.md, checked from a design and the puzzle that came back.

import jigsaw { Design, Point, Puzzle, point }
import random
import ./ruler { Line, cross, distance_to, is_inside, lines_along, lines_around }

// Cuts a puzzle, and checks every rule.
pub fn checked_cut(design: Design) -> Puzzle {
  puzzle = jigsaw.cut(design)
  expect_each_edge_cut_once(puzzle)
  expect_no_cuts_cross(puzzle)
  expect_shape_filled(design, puzzle)
  puzzle
}

type LineKey = (u64, u64, u64, u64)

fn key(from: Point, to: Point) -> LineKey {
  (from.x.bits(), from.y.bits(), to.x.bits(), to.y.bits())
}

// Every line of every outline is cut once and nothing else is, and neighbors are those that share
// one.
fn expect_each_edge_cut_once(puzzle: Puzzle) {
  var uncut = Map<LineKey, Int>()
  for number, piece in puzzle.pieces {
    for (from, to) in lines_around(piece.shape) {
      expect from != to and not uncut.has(key(from, to))
      uncut[key(from, to)] = number
    }
  }

  for number, piece in puzzle.pieces {
    touching =
      Set.of(lines_around(piece.shape).filter_map(((from, to)) => uncut.get(key(to, from))))
    expect piece.neighbors.sorted() == touching.keys().sorted() and not touching.has(number)
  }

  for cut in puzzle.cuts {
    for (from, to) in lines_along(cut.path) {
      expect uncut.swap_remove(key(from, to)) == cut.left
      expect uncut.swap_remove(key(to, from)) == cut.right
    }
  }

  expect uncut.is_empty()
  expect puzzle.cuts.map(cut => cut.right is none).is_sorted()
}

fn expect_no_cuts_cross(puzzle: Puzzle) {
  lines =
    puzzle.cuts.flat_map(cut => lines_along(cut.path)).sorted_by(line => min(line.0.x, line.1.x))
  for at, line in lines {
    for other in lines[at + 1..] {
      if min(other.0.x, other.1.x) > max(line.0.x, line.1.x) { break }
      expect not cross(line, other)
    }
  }
}

// A spot in the shape is in exactly one piece, and any other is in none. There's also nothing
// beyond a border cut, or a shared edge would have been cut twice as two borders.
fn expect_shape_filled(design: Design, puzzle: Puzzle) {
  given = design.mesh
  given_lines = given.flat_map(shape => lines_around(shape))
  slack = design.min_neck / 20.0
  var rng = random.new(1)
  for piece in puzzle.pieces {
    corners = rng.sample(piece.shape.outline, 2)
    spot = corners[0].mix(corners[1], 2.0 * rng.float() - 0.5)
    if distance_to(spot, given_lines) < slack { continue }
    expect puzzle.pieces.count(each => is_inside(spot, each.shape))
      == Int(given.any(shape => is_inside(spot, shape)))
  }

  for cut in puzzle.cuts {
    step = cut.path[1] - cut.path[0]
    if cut.right is not none or step.length() < design.min_neck { continue }
    beyond = cut.path[0] + step / 2.0 + point(step.y, -step.x) * (slack / step.length())
    expect not given.any(shape => is_inside(beyond, shape))
  }
}
