// A cutting plan: the cuts joined into strokes, in an order that a machine can follow.

import ../geometry/shapes { Point, distance, path_length }
import ../puzzle { Cut, Puzzle }
import ./materials { Materials, Sides, sheet }
import ./route { find_route }
import ./schedule { Step, cutting_order }

pub data Plan {
  // In the order that they're cut.
  strokes: List<Stroke>,

  cut_length: F64,

  // In straight lines, from the end of each stroke to the start of the next.
  idle_travel: F64,
}

// What's cut without stopping. Each step begins where the last one ended.
pub data Stroke {
  steps: List<Step>,

  // The steps' paths, with each shared end given once.
  path: List<Point>,

  // Whether it has the sheet beside it. Then it's a closed loop, and all the others come before it.
  is_outer_border: Bool,
}

pub fn Plan.new(cut_out: Puzzle) -> Plan {
  found = Materials(cut_out)
  steps = cutting_order(find_route(cut_out.cuts, found), found)
  strokes = join_steps(steps, cut_out.cuts, found.beside)
  cut_length = strokes.sum(stroke => path_length(stroke.path))
  var idle_travel = 0.0
  for at in 1..strokes.size {
    idle_travel += distance(strokes[at - 1].end(), strokes[at].path[0])
  }

  Plan { strokes, cut_length, idle_travel }
}

fn Stroke.end(self) -> Point { @path[@path.size - 1] }

// A stroke goes on for as long as the steps meet, except that it stops before the outer border.
fn join_steps(steps: [Step], cuts: [Cut], beside: [Sides]) -> List<Stroke> {
  var strokes = List<Stroke>()
  for step in steps {
    path = if step.is_reversed { cuts[step.cut].path.reversed() } else { cuts[step.cut].path }
    is_outer_border = beside[step.cut].right == sheet
    if edit strokes.last() is some(last)
        and last.is_outer_border == is_outer_border
        and last.end() == path[0] {
      last.steps.push(step)
      last.path.extend(path[1..])
    } else {
      strokes.push(Stroke { steps: [step], path, is_outer_border })
    }
  }

  strokes
}
