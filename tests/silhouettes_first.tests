// A plan that's asked to cut the silhouettes first, each in one go.

import jigsaw { Polygon, Stroke, grid, point, polygon }
import random
import ../demo/meshes { box, bricks, moved }
import ./designs { design_of, unchecked_cut }
import ./figures { diamond, map_points, regular, traced }
import ./machine { checked_plan }
import ./ruler { length_of }
import ./rules { checked_cut }

// Says whether a stroke is closed, and passes through just a figure's corners.
fn goes_around(stroke: Stroke, figure: Polygon) -> Bool {
  stroke.steps.size == figure.outline.size
    and stroke.path.size == figure.outline.size + 1
    and stroke.path.first() == stroke.path.last()
    and figure.outline.all(corner => stroke.path.has(corner))
}

// This is the README's seed.
const tab_seed = 7

test "the README's diamond is the first stroke, and as much is cut as without the option" {
  figure = diamond(18, 90, 60)
  puzzle = unchecked_cut(design_of(grid(6, 4, 180, 120), [figure]), tab_seed)
  (plan, usual) = (checked_plan(puzzle, silhouettes_first: true), checked_plan(puzzle))
  (first, last) = (plan.strokes[0], plan.strokes[plan.strokes.size - 1])
  expect goes_around(first, figure) and length_of(first.path).to_fixed(3) == "101.823"
  expect last.is_outer_border and last.steps.size == 20
  expect plan.late_silhouettes.is_empty() and plan.cut_length.is_near(usual.cut_length, 1e-9)
  expect usual.strokes.size == 11 and usual == jigsaw.plan(puzzle)
}

test "silhouettes are cut in the order that they were given" {
  given: List<Polygon> = [diamond(12, 150, 60), diamond(12, 30, 60), diamond(18, 90, 60)]
  figures = if each(false, true) { given.reversed() } else { given }
  puzzle = unchecked_cut(design_of(grid(6, 4, 180, 120), figures), tab_seed)
  strokes = checked_plan(puzzle, silhouettes_first: true).strokes
  for at, figure in figures { expect goes_around(strokes[at], figure) }
}

test "a rectangle whose 16 cuts were in 12 strokes is one" {
  puzzle = unchecked_cut(design_of(grid(12, 8, 300, 200), [box(65, 60, 140, 140)]), tab_seed)
  first = checked_plan(puzzle, silhouettes_first: true).strokes[0]
  expect first.steps.size == 16 and length_of(first.path).is_near(310.0, 1e-9)

  own = first.steps.map(step => step.cut)
  expect jigsaw.plan(puzzle).strokes.count(stroke => stroke.steps.any(step => own.has(step.cut)))
    == 12
}

test "a silhouette with a side on the outer border is listed, and cut along with the rest" {
  puzzle =
    unchecked_cut(design_of(grid(3, 2, 90, 60), [box(0, 0, 30, 30), diamond(12, 60, 30)]), tab_seed)
  plan = checked_plan(puzzle, silhouettes_first: true)
  expect goes_around(plan.strokes[0], diamond(12, 60, 30)) and plan.late_silhouettes == [0]

  last = plan.strokes[plan.strokes.size - 1]
  origins = last.steps.map(step => puzzle.pieces[puzzle.cuts[step.cut].left].origin)
  expect last.is_outer_border and origins.size == 10
  expect origins.count(origin => origin == :silhouette(0)) == 2
  expect jigsaw.plan(puzzle).late_silhouettes.is_empty()
}

test "one whose tip touches the outer border goes first" {
  puzzle = unchecked_cut(design_of(grid(3, 2, 90, 60), [diamond(12, 30, 12)]), tab_seed)
  plan = checked_plan(puzzle, silhouettes_first: true)
  expect goes_around(plan.strokes[0], diamond(12, 30, 12)) and plan.late_silhouettes.is_empty()
  expect length_of(plan.strokes[0].path).to_fixed(3) == "67.882"
}

test "so does a round one, unless it's so fine that its next corners are within snap too" {
  (corners, late): (Size, List<Int>) = each((120, []), (360, [0]))
  puzzle = checked_cut(design_of(grid(6, 4, 180, 120), [moved(regular(corners, 20), 75, 20)]))
  expect checked_plan(puzzle, silhouettes_first: true).late_silhouettes == late
}

test "a traced disc is one closed stroke, through just its own points" {
  disc = traced(moved(regular(3600, 40), 140, 100), 0.1)
  puzzle = unchecked_cut(design_of(grid(10, 7, 300, 210), [disc]))
  plan = checked_plan(puzzle, silhouettes_first: true)
  path = plan.strokes[0].path
  expect plan.late_silhouettes.is_empty() and path.first() == path.last()
  expect path.all(each => disc.outline.has(each)) and disc.outline.all(each => path.has(each))
}

test "a design that's mirrored, to be cut from the back, can be planned" {
  mirrored = (grid(6, 4, 180, 120) + [diamond(18, 90, 60)]).map(shape => {
    map_points(shape, each => point(-each.x, each.y))
  })

  (mesh, figure) = (copy mirrored[..24], mirrored[24])
  puzzle = checked_cut(design_of(mesh, [figure]))
  expect puzzle.pieces.size == 25 and puzzle.cuts.size == 62
  plan = checked_plan(puzzle, silhouettes_first: true)
  expect plan.late_silhouettes.is_empty() and goes_around(plan.strokes[0], figure)
  expect length_of(plan.strokes[0].path).to_fixed(3) == "101.823"
}

test "with no silhouettes, the option changes nothing" {
  (mesh, count) = each((grid(40, 25, 680, 480), 64), (List<Polygon>(), 0))
  puzzle = unchecked_cut(design_of(mesh), tab_seed)
  plan = checked_plan(puzzle, silhouettes_first: true)
  expect plan == jigsaw.plan(puzzle) and plan.strokes.size == count
  expect plan.late_silhouettes.is_empty()
}

test "a hole is cut before the outline around it, even if they touch" {
  hole = diamond(10, 45, each(45.0, 30.0))
  figure = Polygon { ..box(20, 20, 70, 70), holes: [hole.outline] }
  puzzle = unchecked_cut(design_of(grid(1, 1, 90, 90), [figure]), tab_seed)
  plan = checked_plan(puzzle, silhouettes_first: true)
  expect goes_around(plan.strokes[0], hole) and length_of(plan.strokes[1].path) == 200.0
  expect plan.strokes.size == 3 and plan.late_silhouettes.is_empty()
}

test "a side on an enclosed gap isn't on the outer border" {
  cells = grid(4, 3, 120, 90)
  puzzle = unchecked_cut(design_of(cells[..6] + cells[7..], [cells[5]]), tab_seed)
  plan = checked_plan(puzzle, silhouettes_first: true)
  expect goes_around(plan.strokes[0], cells[5]) and plan.late_silhouettes.is_empty()
}

test "a silhouette is listed if a slit leaves two parts of it side by side" {
  slit = polygon([(20, 45), (45, 44.97), (70, 45), (45, 45.03)]).outline
  figure = Polygon { ..box(20, 20, 70, 70), holes: [slit] }
  puzzle = unchecked_cut(design_of(grid(1, 1, 90, 90), [figure]), tab_seed)
  expect puzzle.pieces.size == 3 and puzzle.pieces[1].neighbors.has(2)
  expect checked_plan(puzzle, silhouettes_first: true).late_silhouettes == [0]
}

// Returns silhouettes for the square from (0, 0) to (20, 20), which reach its sides or corners.
fn some_tile(edit rng: random.Rng) -> List<Polygon> {
  square = box(0, 0, 20, 20)
  holes = [diamond(6, 10, 10), diamond(7, 10, 13), diamond(10, 10, 10)]
  hole = holes[rng.below(3)]
  frame = Polygon { ..square, holes: [hole.outline] }
  match rng.below(8) {
    0 | 1 => [square]
    2 => [frame]
    3 => [frame, diamond(2, 10, 13)]
    4 => [frame, hole]
    5 => [polygon([(0, 0), (20, 0), (20, 20), (10, 0), (0, 20)])]
    else => [diamond(10, 10, 10)]
  }
}

test "silhouettes may touch, adjoin, nest and fall apart, among gaps and in any order" (seed: u32) {
  set_time_limit(120s)
  var rng = random.new(seed), figures = List<Polygon>()
  full = match rng.below(4) {
    0 => grid(1, 1, 120, 120)
    1 => bricks(3, 6, 20)
    2 => grid(4, 4, 120, 120)
    else => grid(6, 6, 120, 120)
  }

  is_checkered = rng.chance(0.5)
  for at in rng.sample(List.filled_by(36, at => Int(at)), rng.between(1, 36)) {
    (column, row) = (at % 6, at / 6)
    if is_checkered and (column + row) % 2 == 1 { continue }
    figures.append(
      some_tile(edit rng).map(each => moved(each, 20.0 * F64(column), 20.0 * F64(row)))
    )
  }

  rng.shuffle(edit figures)
  mesh = rng.sample(full, rng.between(2 * full.size / 3, full.size))
  puzzle = unchecked_cut(design_of(mesh, figures), tab_seed)
  _ = checked_plan(puzzle, silhouettes_first: true)
}
