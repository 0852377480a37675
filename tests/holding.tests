// A plan keeps the work held, whatever gaps and separate parts the shape has.

import jigsaw { Plan, Polygon, Puzzle, grid, polygon }
import random
import ../demo/meshes { box, bricks, moved, pebbles, star, wheel }
import ./designs { design_of, unchecked_cut }
import ./machine { checked_plan, follow }

// Returns the cuts whose ends are all within a square.
fn cuts_within(puzzle: Puzzle, low: F64, high: F64) -> List<Int> {
  List.filled_by(puzzle.cuts.size, at => Int(at)).filter(at => {
    path = puzzle.cuts[at].path
    [path[0], path[path.size - 1]].all(end => low <= end.x <= high and low <= end.y <= high)
  })
}

fn order_of(plan: Plan) -> List<Int> {
  plan.strokes.flat_map(stroke => stroke.steps.map(step => step.cut))
}

fn last_cuts(plan: Plan) -> List<Int> {
  plan.strokes[plan.strokes.size - 1].steps.map(step => step.cut)
}

test "a gap is cut out while its waste is still held, which the cutting list doesn't do" {
  cells = grid(5, 5, 150, 150)
  puzzle = unchecked_cut(design_of(cells[..12] + cells[13..]))
  (last, gap) = (last_cuts(checked_plan(puzzle)), cuts_within(puzzle, 60, 90))
  expect puzzle.cuts.size == 60 and last.size == 20
  expect gap.size == 4 and not gap.any(cut => last.has(cut))

  as_listed = follow(List.filled_by(60, at => Int(at)), puzzle.cuts)
  expect as_listed.too_late.has_all(Set.of(gap))
}

test "a gap that meets the outside only at a point is enclosed" {
  cells = grid(3, 3, 90, 90)
  puzzle = unchecked_cut(design_of(cells[1..4] + cells[5..]))
  (last, gap) = (last_cuts(checked_plan(puzzle)), cuts_within(puzzle, 30, 60))
  expect puzzle.cuts.size == 22 and last.size == 12
  expect gap.size == 4 and not gap.any(cut => last.has(cut))
}

test "pieces in a hole are cut before its waste comes free" {
  frame = Polygon { ..box(0, 0, 120, 120), holes: [box(20, 20, 100, 100).outline] }
  puzzle = unchecked_cut(design_of([frame, box(30, 40, 60, 80), box(60, 40, 90, 80)]))
  plan = checked_plan(puzzle)
  (islands, with_hole) = (cuts_within(puzzle, 30, 90), cuts_within(puzzle, 20, 100))
  expect islands.size == 7 and with_hole.size == 11
  expect order_of(plan)[..11].sorted() == with_hole and not islands.has(order_of(plan)[10])
  expect last_cuts(plan).size == 4
}

test "parts that stand apart are a closed stroke each" {
  plan = checked_plan(unchecked_cut(design_of([box(0, 0, 30, 30), box(40, 0, 70, 30)])))
  expect plan.strokes.map(stroke => (stroke.steps.size, stroke.is_outer_border))
    == [(4, true), (4, true)]
  expect plan.cut_length == 240.0 and 10.0 <= plan.idle_travel <= 76.2
}

test "an empty mesh has no strokes" {
  plan = checked_plan(unchecked_cut(design_of([])))
  expect plan == Plan { strokes: [], cut_length: 0.0, idle_travel: 0.0 }
}

test "one cell is one stroke" {
  plan = checked_plan(unchecked_cut(design_of([polygon([(10, 20), (70, 20), (10, 60)])])))
  expect plan.strokes.size == 1 and plan.cut_length.to_fixed(3) == "172.111"
  expect plan.idle_travel == 0.0
}

test "any cells may be missing, and a silhouette may lie anywhere" (seed: u32) {
  var rng = random.new(seed)
  full = match rng.below(4) {
    0 => grid(6, 6, 120, 120)
    1 => bricks(4, 8, 15)
    2 => pebbles(6, 6, 20, edit rng)
    else => wheel(3, 15).map(cell => moved(cell, 60, 60))
  }

  mesh = rng.sample(full, rng.between(full.size / 3, full.size))
  figure = moved(star(5, 4.0 + 20.0 * rng.float(), 0.1), 120.0 * rng.float(), 120.0 * rng.float())
  puzzle = unchecked_cut(design_of(mesh, if rng.chance(0.5) { [figure] } else { [] }))
  for silhouettes_first in [false, true] { _ = checked_plan(puzzle, silhouettes_first) }
}

test "rings may lie within rings, with or without waste between them" (seed: u32) {
  var rng = random.new(seed), mesh = List<Polygon>()
  for ring in 1..7 {
    (inner, outer) = (10.0 * F64(ring), 10.0 * F64(ring + 1))
    if rng.chance(0.4) { continue }
    hole = box(-inner, -inner, inner, inner).outline
    mesh.push(Polygon { ..box(-outer, -outer, outer, outer), holes: [hole] })
  }

  rng.shuffle(edit mesh)
  _ = checked_plan(unchecked_cut(design_of(mesh + [star(20, 6, 0), box(100, 0, 130, 30)])))
}
