// A plan has few starts and little idle travel.

import codec
import jigsaw { Polygon, Puzzle, grid }
import random
import sha256
import ../demo/meshes { box, bricks, hexagons, moved, pebbles, star, wavy_squares }
import ./designs { design_of, unchecked_cut }
import ./figures { diamond }
import ./machine { checked_plan, idle_travel_of }
import ./ruler { length_of }

// With a neck this thick, no edge in these tests gets a tab, and so there's the least to cut.
const no_tabs = 8.0

fn shuffled(take mesh: List<Polygon>, seed: Int) -> List<Polygon> {
  var rng = random.new(seed)
  rng.shuffle(edit mesh)
  mesh
}

test "a small grid is its three inner lines, and then its border" {
  puzzle = unchecked_cut(design_of(grid(3, 2, 90, 60)))
  strokes = checked_plan(puzzle).strokes
  expect puzzle.cuts.size == 17 and strokes.size == 4
  expect strokes[..3].map(stroke => stroke.steps.size).sorted() == [2, 2, 3]
  expect strokes[3].steps.size == 10 and strokes[3].path.first() == strokes[3].path.last()
}

test "a grid of 1,000 pieces has 64 strokes, however its cells are ordered" {
  cells = grid(40, 25, 680, 480)
  mesh = if each(false, true) { shuffled(cells, 1) } else { cells }
  plan = checked_plan(unchecked_cut(design_of(mesh)))
  expect plan.strokes.size == 64 and plan.idle_travel < 3000.0
}

test "each inner line of any grid is one stroke" (seed: u32) {
  var rng = random.new(seed)
  (columns, rows) = (rng.between(1, 9), rng.between(1, 9))
  (width, height) = (20.0 * F64(30).pow(rng.float()), 20.0 * F64(30).pow(rng.float()))
  plan = checked_plan(unchecked_cut(design_of(shuffled(grid(columns, rows, width, height), seed))))
  expect plan.strokes.size == columns + rows - 1
  for stroke in plan.strokes[..columns + rows - 2] {
    span = stroke.path[stroke.path.size - 1] - stroke.path[0]
    is_row = span.y == 0.0 and stroke.steps.size == columns and span.x.abs().is_near(width, 1e-9)
    is_column = span.x == 0.0 and stroke.steps.size == rows and span.y.abs().is_near(height, 1e-9)
    expect is_row or is_column
  }
}

test "108 hexagons take at most 135 strokes" {
  puzzle = unchecked_cut(design_of(hexagons(12, 9, 13)))
  plan = checked_plan(puzzle)
  expect puzzle.cuts.size == 365 and plan.strokes.size <= 135
  expect plan.idle_travel < plan.cut_length / 2.0
}

fn some_mesh(columns: Int, rows: Int, edit rng: random.Rng) -> List<Polygon> {
  match rng.below(4) {
    0 => bricks(columns, rows, 16)
    1 => hexagons(columns, rows, 13)
    2 => pebbles(columns, rows, 22, edit rng)
    else => wavy_squares(columns, rows, 22, 0.15 * rng.float())
  }
}

// Returns up to three, which don't overlap.
fn some_silhouettes(mesh: [Polygon], edit rng: random.Rng) -> List<Polygon> {
  var figures = List<Polygon>()
  for cell in rng.sample(mesh, rng.below(4)) {
    middle = cell.outline[0].mix(cell.outline[cell.outline.size / 2], rng.float())
    if figures.any(other => (other.outline[0] - middle).length() < 95.0) { continue }
    figures.push(moved(star(5, 4.0 + 26.0 * rng.float(), rng.float()), middle.x, middle.y))
  }

  figures
}

fn expect_brisk_plan(columns: Int, rows: Int, edit rng: random.Rng) {
  mesh = shuffled(some_mesh(columns, rows, edit rng), rng.below(1000))
  silhouettes = some_silhouettes(mesh, edit rng)
  min_neck = if rng.chance(0.2) { 2.0 } else { no_tabs }
  puzzle = unchecked_cut(design_of(mesh, silhouettes, min_neck))
  plan = checked_plan(puzzle)
  expect 4 * plan.strokes.size <= 5 * puzzle.pieces.size
  expect plan.idle_travel < plan.cut_length / 2.0
  if silhouettes.is_empty() { return }

  // The limits leave out the silhouettes' closed strokes, and the moves from them.
  led = checked_plan(puzzle, silhouettes_first: true)
  rest = led.strokes[silhouettes.size - led.late_silhouettes.size..]
  expect 4 * rest.size <= 5 * puzzle.pieces.size
  expect idle_travel_of(rest) < rest.sum(stroke => length_of(stroke.path)) / 2.0
}

test "a hundred like cells take few strokes and little travel" (seed: u32) {
  set_time_limit(120s)
  var rng = random.new(seed)
  expect_brisk_plan(rng.between(10, 12), rng.between(10, 12), edit rng)
}

test "so do those in a long, narrow strip, where going back for a cut would double the travel" (
  seed: u32,
) {
  set_time_limit(120s)
  var rng = random.new(seed)
  (long, short) = (rng.between(50, 60), rng.between(2, 3))
  if rng.chance(0.5) {
    expect_brisk_plan(long, short, edit rng)
  } else {
    expect_brisk_plan(short, long, edit rng)
  }
}

test "a part that stands apart at either end of a strip is cut from that end" {
  apart = box(0, 0, 10, 10)
  mesh = bricks(100, 1, 16) + [moved(apart, each(-20.0, 3210.0), 0)]
  plan = checked_plan(unchecked_cut(design_of(mesh, min_neck: no_tabs)))
  expect plan.idle_travel < plan.cut_length / 2.0
}

test "the same puzzle always gives the same plan" {
  var rng = random.new(1)
  puzzle = unchecked_cut(design_of(pebbles(6, 6, 22, edit rng)))
  expect jigsaw.plan(puzzle) == jigsaw.plan(puzzle)
}

fn plan_fingerprint(puzzle: Puzzle) -> Text {
  listing = "{jigsaw.plan(puzzle).strokes.map(stroke => stroke.steps)}"
  codec.hex(sha256.sha256(listing)[..4])
}

// A workshop relies on these, so they should only change on purpose.
test "a plan with no option has the steps that it's always had" {
  var rng = random.new(1)
  cells = grid(6, 6, 150, 150)
  meshes = [
    cells,
    cells[..8] + cells[10..],
    bricks(5, 9, 16),
    hexagons(7, 7, 13),
    pebbles(7, 7, 22, edit rng),
  ]
  figure = diamond(20, 75, 75)
  expect meshes.map(mesh => plan_fingerprint(unchecked_cut(design_of(mesh))))
    == ["ae48f2c8", "1d837012", "0d517bc7", "494b29d4", "9b1b9b37"]
  expect meshes.map(mesh => plan_fingerprint(unchecked_cut(design_of(mesh, [figure]))))
    == ["ea2c7ed1", "6af0a74f", "480b806b", "eb217a18", "1ea96036"]
}
