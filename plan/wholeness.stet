// The rule that a silhouette is cut whole at the start of a plan, and a check of it.

import ../geometry/shapes { is_same_place }
import ../puzzle { Puzzle }
import ./schedule { Step }
import ./strokes { Stroke }

// Each stroke with a cut of a silhouette that isn't late is closed, and has only that silhouette's
// cuts. All the strokes before it are like that too, for it or for one that was given earlier.
pub spec fn cuts_whole_first(strokes: [Stroke], late: [Int], cut_out: Puzzle) -> Bool {
  every at, stroke in strokes { has_its_turn(stroke, strokes[..at], late, cut_out) }
}

spec fn has_its_turn(stroke: Stroke, before: [Stroke], late: [Int], cut_out: Puzzle) -> Bool {
  every figure: Int {
    if not late.has(figure) and any step in stroke.steps { is_beside(step, figure, cut_out) } {
      goes_around(stroke, figure, cut_out) and go_around_up_to(before, figure, late, cut_out)
    }
  }
}

spec fn go_around_up_to(strokes: [Stroke], last: Int, late: [Int], cut_out: Puzzle) -> Bool {
  every stroke in strokes {
    any figure: Int {
      figure <= last and not late.has(figure) and goes_around(stroke, figure, cut_out)
    }
  }
}

spec fn goes_around(stroke: Stroke, figure: Int, cut_out: Puzzle) -> Bool {
  is_same_place(stroke.path.first(), stroke.path.last())
    and every step in stroke.steps { is_beside(step, figure, cut_out) }
}

spec fn is_beside(step: Step, figure: Int, cut_out: Puzzle) -> Bool {
  cut_out.cuts.get(step.cut) is some(cut)
    and (is_part_of(cut.left, figure, cut_out)
      or (cut.right is some(right) and is_part_of(right, figure, cut_out)))
}

spec fn is_part_of(at: Int, figure: Int, cut_out: Puzzle) -> Bool {
  cut_out.pieces.get(at) is some(piece) and piece.origin is :silhouette(number) and number == figure
}

// Says whether the strokes keep that rule. It doesn't know how they were chosen.
pub fn is_whole_first(strokes: [Stroke], late: [Int], cut_out: Puzzle) -> Bool {
  claim if result { cuts_whole_first(strokes, late, cut_out) }

  listed = Set.of(late)

  // The silhouette whose turn it is, until a stroke begins the rest of the plan.
  var turn: Int? = 0
  for at, stroke in strokes {
    invariant every done in 0..at { has_its_turn(strokes[done], strokes[..done], late, cut_out) }
    invariant if turn is some(last) { go_around_up_to(strokes[..at], last, late, cut_out) }

    figures = silhouettes_along(stroke, cut_out).filter(figure => not listed.has(figure))
    earliest = figures.min() else {
      turn = none
      continue
    }

    last = turn else return false
    if earliest < last or not figures.all(figure => is_around(stroke, figure, cut_out)) {
      return false
    }

    turn = earliest
  }

  true
}

fn is_around(stroke: Stroke, figure: Int, cut_out: Puzzle) -> Bool {
  claim if result { goes_around(stroke, figure, cut_out) }

  stroke.path[0] == stroke.path[stroke.path.size - 1]
    and stroke.steps.all(step => silhouettes_beside(step, cut_out).has(figure))
}

fn silhouettes_along(stroke: Stroke, cut_out: Puzzle) -> List<Int> {
  claim every figure: Int {
    result.has(figure) == any step in stroke.steps { is_beside(step, figure, cut_out) }
  }

  var figures = Set<Int>()
  for done, step in stroke.steps {
    invariant every figure: Int {
      figures.has(figure) == any each in stroke.steps[..done] { is_beside(each, figure, cut_out) }
    }

    figures.extend(silhouettes_beside(step, cut_out))
  }

  figures.keys()
}

fn silhouettes_beside(step: Step, cut_out: Puzzle) -> List<Int> {
  claim every figure: Int { result.has(figure) == is_beside(step, figure, cut_out) }

  cut = cut_out.cuts[step.cut]
  var figures = List<Int>()
  if cut_out.pieces[cut.left].origin is :silhouette(figure) { figures.push(figure) }
  if cut.right is some(right) and cut_out.pieces[right].origin is :silhouette(figure) {
    figures.push(figure)
  }

  figures
}
