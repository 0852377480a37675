// Turns any division of a shape into jigsaw pieces. Describe it in a `Design`, and call `cut`.
// Then `plan` tells a machine how to cut them out, and `drawing` writes that as SVG.

pub module

import random
import ./design
import ./geometry/shapes
import ./mesh/cracks
import ./mesh/division { Division }
import ./mesh/layout { Layout }
import ./mesh/offcuts
import ./mesh/smoothing
import ./mesh/thin_necks { find_thin_necks, lists_necks, picked_necks }
import ./plan/drawing as svg
import ./plan/materials { Materials }
import ./plan/schedule
import ./plan/strokes
import ./plan/wholeness
import ./puzzle
import ./tabs/gauge
import ./tabs/growing

pub type Point = shapes.Point
pub type Polygon = shapes.Polygon

pub type Design = design.Design
pub type Problem = design.Problem
pub type Source = design.Source

pub type Puzzle = puzzle.Puzzle
pub type Piece = puzzle.Piece
pub type Origin = division.Origin
pub type Cut = puzzle.Cut
pub type Joint = puzzle.Joint
pub type Tab = puzzle.Tab
pub type PlainReason = puzzle.PlainReason
pub type ThinNeck = thin_necks.ThinNeck
pub type Crack = cracks.Crack
pub type FalseFit = gauge.FalseFit

pub type Plan = strokes.Plan
pub type Stroke = strokes.Stroke
pub type Step = schedule.Step
pub type Unit = svg.Unit
pub type YAxis = svg.YAxis

// Cuts a design into pieces. The same design and random numbers always give the same puzzle.
pub fn cut(asked: Design, edit rng: random.Rng) -> Puzzle fails Problem uses nothing {
  // Each link that bounds a piece is in just one edge, and each edge has just one cut.
  claim if succeeds {
    if divide(asked) returns divided {
      spec laid_out = Layout(divided)
      layout.has_each_link_once(laid_out.edges, divided)
        and every edge in laid_out.edges {
          layout.follows_plane(edge, divided.plane, layout.number_pieces(divided))
        }
        and result.cuts.size == laid_out.edges.size
        and every at, each in result.cuts {
          growing.is_cut_for(each, laid_out.edges[at], laid_out.regions)
        }
    }
  }

  // A piece's outline and holes are just the cuts beside it, each once, joined end to end.
  claim if succeeds {
    every at, piece in result.pieces {
      any rings: List<List<Int>> {
        puzzle.go_around(rings, at, result.cuts)
          and puzzle.is_made_by(piece.shape, rings, at, result.cuts)
      }
    }
  }

  // The border is cut last.
  claim if succeeds {
    every at in 1..result.cuts.size {
      result.cuts[at].right is none or result.cuts[at - 1].right is not none
    }
  }

  // Just the shared edges that have no tab are reported as plain.
  claim if succeeds {
    every at, each in result.cuts {
      result.plain_edges.has(at) == (each.right is not none and each.joint is not :tab(_))
    }
  }

  // A piece's neighbors are just those that it shares a cut with.
  claim if succeeds {
    every at, piece in result.pieces { puzzle.lists_neighbors(piece.neighbors, at, result.cuts) }
  }

  // Any two tabs that match are listed.
  claim if succeeds {
    puzzle.lists_false_fits(result.false_fits, result.cuts, asked.tolerance)
  }

  // No other pair is listed, and none is listed twice.
  claim if succeeds {
    puzzle.lists_only_false_fits(result.false_fits, result.cuts, asked.tolerance)
  }

  // Every piece is searched for necks, even a silhouette, and each that's picked is listed.
  claim if succeeds {
    if divide(asked) returns divided {
      result.pieces.size == divided.pieces().size and every at, piece in divided.pieces() {
        result.pieces[at].origin == piece.1
          and lists_necks(result.thin_necks, at, picked_necks(divided, piece.0, asked.min_neck))
      }
    }
  }

  // The cracks that are found are listed. Each names two pieces, the lower first, and each pair
  // comes once, in order.
  claim if succeeds {
    cracks.are_in_order(result.cracks, result.pieces.size)
      and if divide(asked) returns divided {
        identical(result.cracks, cracks.find_cracks(divided, asked))
      }
  }

  // Tabs hold together all the ordinary pieces that aren't listed as loose.
  claim if succeeds {
    puzzle.lists_loose_pieces(result.loose_pieces, result.pieces, result.cuts)
  }

  // No tab's neck is thinner than was asked, and each tab belongs to a piece beside its cut.
  claim if succeeds {
    every each in result.cuts { growing.has_sound_joint(each, asked.min_neck) }
  }

  // No silhouette has a tab or a socket.
  claim if succeeds {
    every each in result.cuts {
      if each.joint is :tab(_) {
        result.pieces[each.left].origin is :cells(_)
          and each.right is some(right)
          and result.pieces[right].origin is :cells(_)
      }
    }
  }

  divided = divide(asked)
  laid_out = Layout(divided)
  cuts = growing.grow_tabs(laid_out, asked, edit rng)
  prove every at, region in laid_out.regions { puzzle.go_around(region.rings, at, cuts) }
  found_cracks = cracks.find_cracks(divided, asked)
  found_necks = find_thin_necks(divided, asked)
  puzzle.assemble(laid_out.regions, cuts, found_necks, found_cracks, asked.tolerance)
}

fn divide(asked: Design) -> Division fails Problem {
  claim if succeeds { result.is_sound() }

  design.check_numbers(asked)
  swept = offcuts.sweep_crumbs(Division(asked), asked)
  offcuts.absorb(smoothing.smooth_edges(swept, asked), asked)
}

// Puts the cuts of a puzzle that `cut` returned into an order that a machine can follow.
// With `silhouettes_first`, it begins by cutting each silhouette in one go, or else lists it as
// late.
pub fn plan(cut_out: Puzzle, silhouettes_first: Bool = false) -> Plan uses nothing {
  spec steps = strokes.steps_of(result.strokes)

  // Every cut is made exactly once, and nothing else is cut.
  claim schedule.has_each_cut_once(steps, cut_out.cuts.size)
  claim every stroke in result.strokes { strokes.follows_its_steps(stroke, cut_out.cuts) }

  // No cut is made in material that has come free of the sheet.
  claim schedule.cuts_only_held(steps, Materials(cut_out).beside)

  // If it's asked for, each silhouette is either cut whole at the start, or listed. If not, none is
  // listed.
  claim if silhouettes_first {
    wholeness.cuts_whole_first(result.strokes, result.late_silhouettes, cut_out)
  }

  claim silhouettes_first or result.late_silhouettes.is_empty()

  Plan(cut_out, silhouettes_first)
}

// Draws a plan as SVG text, at true size. The outer border is red, and the other strokes are black.
pub fn drawing(planned: Plan, unit: Unit, y_axis: YAxis) -> Text uses nothing {
  svg.draw(planned, unit, y_axis)
}

pub fn point(x: F64, y: F64) -> Point { shapes.point(x, y) }

// Makes a polygon with no holes from the x and y of each corner.
pub fn polygon(corners: [(F64, F64)]) -> Polygon {
  Polygon { outline: corners.map(((x, y)) => point(x, y)) }
}

// Divides the rectangle from (0, 0) to (width, height) into equal cells, a row at a time.
pub fn grid(columns: Size, rows: Size, width: F64, height: F64) -> List<Polygon> {
  xs = List.filled_by(columns + 1, column => width * F64(column) / F64(columns))
  ys = List.filled_by(rows + 1, row => height * F64(row) / F64(rows))
  List.filled_by(columns * rows, cell => {
    (x, y) = (cell % columns, cell / columns)
    polygon([(xs[x], ys[y]), (xs[x + 1], ys[y]), (xs[x + 1], ys[y + 1]), (xs[x], ys[y + 1])])
  })
}
