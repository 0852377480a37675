// Short accounts of a puzzle, for a test to compare with what it expects. They check nothing.

import jigsaw { Cut, Origin, Puzzle }
import ./ruler { Line, lines_along }

pub fn origins(puzzle: Puzzle) -> List<Origin> { puzzle.pieces.map(piece => piece.origin) }

// Returns the cells of each piece that has several.
pub fn joins(puzzle: Puzzle) -> List<List<Int>> {
  puzzle.pieces.filter_map(piece => {
    if piece.origin is :cells(cells) and cells.size > 1 { cells } else { none }
  })
}

pub fn shared_cuts(puzzle: Puzzle) -> List<Cut> { puzzle.cuts.filter(cut => cut.right is not none) }

pub fn border_lines(puzzle: Puzzle) -> List<Line> {
  puzzle.cuts.filter(cut => cut.right is none).flat_map(cut => lines_along(cut.path))
}

pub fn tab_count(puzzle: Puzzle) -> Int { puzzle.cuts.count(cut => cut.joint is :tab(_)) }

pub fn cracked_pairs(puzzle: Puzzle) -> List<(Int, Int)> {
  puzzle.cracks.map(crack => (crack.first, crack.second))
}
