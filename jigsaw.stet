// Turns any division of a shape into jigsaw pieces. Describe it in a `Design`, and call `cut`.

pub module

import random
import ./design
import ./geometry/shapes
import ./mesh/division { Division }
import ./mesh/layout { Layout }
import ./mesh/offcuts
import ./puzzle
import ./tabs/gauge
import ./tabs/growing

pub type Point = shapes.Point
pub type Polygon = shapes.Polygon

pub type Design = design.Design
pub type Problem = design.Problem
pub type Source = design.Source

pub type Puzzle = puzzle.Puzzle
pub type Piece = puzzle.Piece
pub type Origin = division.Origin
pub type Cut = puzzle.Cut
pub type Joint = puzzle.Joint
pub type Tab = puzzle.Tab
pub type PlainReason = puzzle.PlainReason
pub type ThinNeck = division.ThinNeck
pub type FalseFit = gauge.FalseFit

// Cuts a design into pieces. The same design and random numbers always give the same puzzle.
pub fn cut(asked: Design, edit rng: random.Rng) -> Puzzle fails Problem {
  // Just the shared edges that have no tab are reported as plain.
  claim if succeeds {
    every at, each in result.cuts {
      result.plain_edges.has(at) == (each.right is not none and each.joint is not :tab(_))
    }
  }

  // A piece's neighbors are just those that it shares a cut with.
  claim if succeeds {
    every at, piece in result.pieces { puzzle.lists_neighbors(piece.neighbors, at, result.cuts) }
  }

  // Any two tabs that match are listed.
  claim if succeeds {
    puzzle.lists_false_fits(result.false_fits, result.cuts, asked.tolerance)
  }

  // No other pair is listed, and none is listed twice.
  claim if succeeds {
    puzzle.lists_only_false_fits(result.false_fits, result.cuts, asked.tolerance)
  }

  // No tab's neck is thinner than was asked, and each tab belongs to a piece beside its cut.
  claim if succeeds {
    every each in result.cuts { growing.has_sound_joint(each, asked.min_neck) }
  }

  // No silhouette has a tab or a socket.
  claim if succeeds {
    every each in result.cuts {
      if each.joint is :tab(_) {
        result.pieces[each.left].origin is :cells(_)
          and each.right is some(right)
          and result.pieces[right].origin is :cells(_)
      }
    }
  }

  design.check_numbers(asked)
  divided = offcuts.absorb(Division(asked), asked)
  laid_out = Layout(divided)
  cuts = growing.grow_tabs(laid_out, asked, edit rng)
  puzzle.assemble(laid_out.regions, cuts, divided.thin_necks(asked.min_neck), asked.tolerance)
}

pub fn point(x: F64, y: F64) -> Point { shapes.point(x, y) }

// Makes a polygon with no holes from the x and y of each corner.
pub fn polygon(corners: [(F64, F64)]) -> Polygon {
  Polygon { outline: corners.map(((x, y)) => point(x, y)) }
}

// Divides the rectangle from (0, 0) to (width, height) into equal cells, a row at a time.
pub fn grid(columns: Size, rows: Size, width: F64, height: F64) -> List<Polygon> {
  xs = List.filled_by(columns + 1, column => width * F64(column) / F64(columns))
  ys = List.filled_by(rows + 1, row => height * F64(row) / F64(rows))
  List.filled_by(columns * rows, cell => {
    (x, y) = (cell % columns, cell / columns)
    polygon([(xs[x], ys[y]), (xs[x + 1], ys[y]), (xs[x + 1], ys[y + 1]), (xs[x], ys[y + 1])])
  })
}
