// Plans and draws puzzles of 10,000 pieces, and times the planning.

import jigsaw { Design, Plan, Polygon, Puzzle, grid }
import random
import ../demo/meshes { box, bricks, hexagons, moved, pebbles, star, wheel }

fn main() -> u8 {
  var rng = random.new(1), code: u8 = 0
  islands = grid(100, 100, 2500, 2500).map(cell => {
    moved(box(0, 0, 20, 20), cell.outline[0].x, cell.outline[0].y)
  })

  frame = Polygon { ..box(-5000, -5000, 5000, 5000), holes: [wheel(0, 4000)[0].outline] }
  for (name, mesh) in [
    ("grid", grid(100, 100, 2500, 2500)),
    ("bricks", bricks(100, 100, 16)),
    ("hexagons", hexagons(100, 100, 13)),
    ("pebbles", pebbles(100, 100, 25, edit rng)),
    ("islands", islands),
    ("islands in a hole", islands + [frame]),
  ] {
    silhouettes: List<Polygon> = [moved(star(5, 40, 0.1), 500, 500)]
    puzzle = jigsaw.cut(Design { mesh, silhouettes, min_neck: 2.0, tolerance: 0.0 }, edit rng)
    for silhouettes_first in [false, true] {
      if not plans_briskly(name, puzzle, silhouettes_first) { code = 1 }
    }
  }

  // Here each silhouette touches others, and is late or goes first depending on those.
  cells = grid(100, 100, 2500, 2500)
  figures = rng.sample(cells, 9000)
  puzzle = jigsaw.cut(
    Design { mesh: cells, silhouettes: figures, min_neck: 2.0, tolerance: 0.0 },
    edit rng,
  )
  (plan, taken) = timed_plan(puzzle, true)
  Console.print("9,000 silhouettes: {taken}, {plan.late_silhouettes.size} late")
  if taken >= 2s { 1 } else { code }
}

fn timed_plan(puzzle: Puzzle, silhouettes_first: Bool) -> (Plan, Duration) {
  start = Clock.monotonic()
  plan = jigsaw.plan(puzzle, silhouettes_first)
  (plan, Clock.monotonic() - start)
}

fn plans_briskly(name: Str, puzzle: Puzzle, silhouettes_first: Bool) -> Bool {
  (plan, taken) = timed_plan(puzzle, silhouettes_first)
  paths = jigsaw.drawing(plan, :millimeter, :up).count("<path ")
  idle_share = plan.idle_travel / plan.cut_length
  option = if silhouettes_first { ", silhouettes first" } else { "" }
  Console.print("{name}{option}: {taken}, {paths} strokes, {idle_share.to_fixed(3)} idle")
  taken < 2s and paths == plan.strokes.size and paths <= 12_500 and idle_share < 0.5
}
