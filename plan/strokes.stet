// A cutting plan: the cuts joined into strokes, in an order that a machine can follow.

import ../geometry/shapes { Point, distance, is_same_place, path_length }
import ../puzzle { Cut, Puzzle }
import ./lead_in { LeadIn }
import ./loops { silhouette_loops }
import ./materials { Materials, Sides, sheet }
import ./route { find_route }
import ./schedule { Step, cuts_only_held, cutting_order, has_each_cut_once }
import ./wholeness { cuts_whole_first, is_whole_first }

pub data Plan {
  // In the order that they're cut.
  strokes: List<Stroke>,

  cut_length: F64,

  // In straight lines, from the end of each stroke to the start of the next.
  idle_travel: F64,

  // The silhouettes that couldn't be cut first, by their places in the design's list, in order.
  // They're cut along with the rest. It's empty unless `silhouettes_first` was asked for.
  late_silhouettes: List<Int> = [],
}

// What's cut without stopping. Each step begins where the last one ended.
pub data Stroke {
  steps: List<Step>,

  // The steps' paths, with each shared end given once.
  path: List<Point>,

  // Whether it has the sheet beside it. Then it's a closed loop, and all the others come before it.
  is_outer_border: Bool,
}

pub spec fn steps_of(strokes: [Stroke]) -> [Step] { strokes.flat_map(stroke => stroke.steps) }

// A stroke's path is just its steps' paths, each beginning where the last one ended.
pub spec fn follows_its_steps(stroke: Stroke, cuts: [Cut]) -> Bool {
  stroke.steps.size > 0
    and identical(
      stroke.path,
      head(path_of(stroke.steps[0], cuts))
        + stroke.steps.flat_map(step => tail(path_of(step, cuts))),
    )
    and every at in 1..stroke.steps.size {
      is_same_place(
        path_of(stroke.steps[at - 1], cuts).last(),
        path_of(stroke.steps[at], cuts).first(),
      )
    }
}

spec fn path_of(step: Step, cuts: [Cut]) -> [Point] {
  cut = cuts.get(step.cut) else return []
  if step.is_reversed { cut.path.reversed() } else { cut.path }
}

spec fn head(path: [Point]) -> [Point] { path[..min(path.size, 1)] }

spec fn tail(path: [Point]) -> [Point] { path[min(path.size, 1)..] }

pub fn Plan.new(cut_out: Puzzle, silhouettes_first: Bool) -> Plan {
  claim has_each_cut_once(steps_of(result.strokes), cut_out.cuts.size)
  claim cuts_only_held(steps_of(result.strokes), Materials(cut_out).beside)
  claim every stroke in result.strokes { follows_its_steps(stroke, cut_out.cuts) }
  claim if silhouettes_first {
    cuts_whole_first(result.strokes, result.late_silhouettes, cut_out)
  }

  claim silhouettes_first or result.late_silhouettes.is_empty()

  found = Materials(cut_out)
  first =
    LeadIn(if silhouettes_first { silhouette_loops(cut_out) } else { Map() }, cut_out.cuts, found)
  steps = cutting_order(find_route(cut_out.cuts, found, first), found)
  strokes = join_steps(steps, cut_out.cuts, found.beside, first.loop_of)
  if silhouettes_first and not is_whole_first(strokes, first.late, cut_out) {
    panic("each silhouette is cut whole at the start, or is late")
  }

  cut_length = strokes.sum(stroke => path_length(stroke.path))
  var idle_travel = 0.0
  for at in 1..strokes.size {
    idle_travel += distance(strokes[at - 1].end(), strokes[at].path[0])
  }

  Plan { strokes, cut_length, idle_travel, late_silhouettes: first.late }
}

fn Stroke.end(self) -> Point { @path[@path.size - 1] }

// A stroke goes on for as long as the steps meet, except that it stops before the outer border,
// and after each loop of the lead-in.
fn join_steps(steps: [Step], cuts: [Cut], beside: [Sides], loop_of: [Int?]) -> List<Stroke> {
  claim identical(steps_of(result), steps)
  claim every stroke in result { follows_its_steps(stroke, cuts) }

  var strokes = List<Stroke>()
  for done, step in steps {
    invariant identical(steps_of(strokes), steps[..done])
    invariant every stroke in strokes { follows_its_steps(stroke, cuts) }
    invariant every stroke in strokes {
      is_same_place(stroke.path.last(), path_of(stroke.steps[stroke.steps.size - 1], cuts).last())
    }

    path = if step.is_reversed { cuts[step.cut].path.reversed() } else { cuts[step.cut].path }
    start = path[0]
    is_outer_border = beside[step.cut].right == sheet
    if edit strokes.last() is some(last)
        and last.is_outer_border == is_outer_border
        and loop_of[last.steps[0].cut] == loop_of[step.cut]
        and last.end() == start {
      last.steps.push(step)
      last.path.extend(path[1..])
    } else {
      strokes.push(Stroke { steps: [step], path, is_outer_border })
    }
  }

  strokes
}
