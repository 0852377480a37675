// The rules for a plan, checked by following it as a machine would.
//
// This doesn't work out which material is which, as the package does. Material is free just when
// the cuts made so far go all the way around it, so it looks at each loop as that's closed.

import jigsaw { Cut, Plan, Point, Puzzle, Step, Stroke, point }
import ./ruler { lines_along }

// Plans a puzzle, and checks every rule that holds for all puzzles.
pub fn checked_plan(puzzle: Puzzle, silhouettes_first: Bool = false) -> Plan {
  plan = jigsaw.plan(puzzle, silhouettes_first)
  steps = plan.strokes.flat_map(stroke => stroke.steps)
  order = steps.map(step => step.cut)
  expect order.sorted() == List.filled_by(puzzle.cuts.size, at => Int(at))
  expect_paths_and_totals(plan, puzzle.cuts)

  made = follow(order, puzzle.cuts)
  expect made.too_late.is_empty()
  expect silhouettes_first or plan.late_silhouettes.is_empty()
  closed_count = if silhouettes_first { checked_lead_in(plan, puzzle, made) } else { 0 }
  expect plan.strokes.map(stroke => stroke.is_outer_border).is_sorted()
  for at, stroke in plan.strokes {
    expect stroke.steps.all(step => made.has_sheet_beside[step.cut] == stroke.is_outer_border)
    if stroke.is_outer_border {
      expect stroke.path.first() == stroke.path.last()
    } else if at > closed_count {
      expect stroke.path.first() != plan.strokes[at - 1].path.last()
    }
  }

  plan
}

// Checks that each silhouette is cut whole in its turn, or is listed and had to be. Returns how
// many strokes the plan begins with for them.
fn checked_lead_in(plan: Plan, puzzle: Puzzle, made: Outcome) -> Int {
  var done = List<List<Int>>(), late = List<Int>()
  for figure, parts in cuts_by_part(puzzle) {
    own = parts.flat_map(part => part)
    before = done.flat_map(stroke => stroke)
    var left = Set.of(own).difference(Set.of(before))
    must_be_late = own.any(cut => made.has_sheet_beside[cut])
      or Set.of(own).size < own.size
      or done.any(stroke => parts.any(part => is_partly_in(stroke, part)))
      or not Set.of(before + own).has_all(follow(before + left.keys(), puzzle.cuts).too_late)
    if must_be_late {
      late.push(figure)
      continue
    }

    while not left.is_empty() {
      stroke = plan.strokes[done.size]
      cuts = stroke.steps.map(step => step.cut)
      expect stroke.path.first() == stroke.path.last() and left.has_all(Set.of(cuts))
      left = left.difference(Set.of(cuts))
      done.push(cuts)
    }
  }

  expect plan.late_silhouettes == late
  done.size
}

// Returns the cuts beside each piece of each silhouette.
fn cuts_by_part(puzzle: Puzzle) -> Map<Int, List<List<Int>>> {
  var parts = Map<Int, List<List<Int>>>()
  for number, piece in puzzle.pieces {
    :silhouette(figure) = piece.origin else continue
    beside = List.filled_by(puzzle.cuts.size, at => Int(at)).filter(at => {
      puzzle.cuts[at].left == number or puzzle.cuts[at].right == number
    })

    parts.get_or_insert(figure, []).push(beside)
  }

  expect parts.keys().is_sorted()
  parts
}

fn is_partly_in(stroke: [Int], part: [Int]) -> Bool {
  0 < stroke.count(cut => part.has(cut)) < stroke.size
}

fn expect_paths_and_totals(plan: Plan, cuts: [Cut]) {
  for stroke in plan.strokes {
    expect stroke.steps.size > 0
    expect lines_along(stroke.path)
      == stroke.steps.flat_map(step => lines_along(path_of(step, cuts)))
  }

  idle_travel = idle_travel_of(plan.strokes)
  cut_length = cuts.sum(cut => lines_along(cut.path).sum(((from, to)) => (to - from).length()))
  expect plan.cut_length.is_near(cut_length, 1e-9 * cut_length)
  expect plan.idle_travel.is_near(idle_travel, 1e-9 * idle_travel)
}

pub fn idle_travel_of(strokes: [Stroke]) -> F64 {
  var total = 0.0
  for at in 1..strokes.size {
    before = strokes[at - 1].path
    total += (strokes[at].path[0] - before[before.size - 1]).length()
  }

  total
}

fn path_of(step: Step, cuts: [Cut]) -> List<Point> {
  if step.is_reversed { cuts[step.cut].path.reversed() } else { cuts[step.cut].path }
}

// `too_late` has the cuts that were made in material that had come free.
pub data Outcome { too_late: Set<Int>, has_sheet_beside: List<Bool> }

// Makes the cuts in some order. What's inside any loop of them is inside one of those that this
// finds, since every loop is a sum of these.
pub fn follow(order: [Int], cuts: [Cut]) -> Outcome {
  spots = cuts.map(cut => just_right_of(cut.path))
  var leaving = Map<PointKey, List<Step>>(), is_made = List.filled(cuts.size, false)
  var outcome = Outcome { too_late: Set(), has_sheet_beside: List.filled(cuts.size, true) }
  for cut in order {
    path = cuts[cut].path
    (start, end) = (key(path[0]), key(path[path.size - 1]))
    is_made[cut] = true
    if way_between(end, start, leaving, cuts) is some(back) {
      for inside in enclosed(spots, path + back) {
        outcome.has_sheet_beside[inside] = false
        if not is_made[inside] { outcome.too_late.add(inside) }
      }
    }

    leaving.get_or_insert(start, []).push(Step { cut, is_reversed: false })
    leaving.get_or_insert(end, []).push(Step { cut, is_reversed: true })
  }

  outcome
}

type PointKey = (u64, u64)

fn key(place: Point) -> PointKey { (place.x.bits(), place.y.bits()) }

fn just_right_of(path: [Point]) -> Point {
  step = path[1] - path[0]
  path[0] + step / 2.0 + point(step.y, -step.x) * 1e-7
}

// Returns a path along as few cuts as possible, if the two points are joined.
fn way_between(
  from: PointKey,
  to: PointKey,
  leaving: Map<PointKey, List<Step>>,
  cuts: [Cut],
) -> List<Point>? {
  var ways = Map.of_pairs([(from, List<Step>())]), waiting = Deque<PointKey>()
  waiting.push_back(from)
  while waiting.pop_front() is some(here) {
    way = copy ways.get(here) else panic("it was reached")
    if here == to { return way.flat_map(step => path_of(step, cuts)) }
    for step in leaving.get(here) else continue {
      path = cuts[step.cut].path
      next = key(path[if step.is_reversed { 0 } else { path.size - 1 }])
      if ways.has(next) { continue }
      ways[next] = way + [step]
      waiting.push_back(next)
    }
  }

  none
}

// Returns the positions of the spots from which a ray crosses a closed path an odd number of times.
fn enclosed(spots: [Point], path: [Point]) -> List<Int> {
  var low = path[0], high = path[0], inside = List<Int>()
  for each in path { (low, high) = (low.min(each), high.max(each)) }
  lines = lines_along(path)
  for at, spot in spots {
    if not (low.x < spot.x < high.x and low.y < spot.y < high.y) { continue }
    crossings = lines.count(((from, to)) => {
      (from.y > spot.y) != (to.y > spot.y)
        and from.x + (to.x - from.x) * (spot.y - from.y) / (to.y - from.y) > spot.x
    })

    if crossings % 2 == 1 { inside.push(at) }
  }

  inside
}
