// Plans and draws puzzles of 10,000 pieces, and times the planning.

import jigsaw { Design, Polygon, grid }
import random
import ../demo/meshes { box, bricks, hexagons, moved, pebbles, star, wheel }

fn main() -> u8 {
  var rng = random.new(1), code: u8 = 0
  islands = grid(100, 100, 2500, 2500).map(cell => {
    moved(box(0, 0, 20, 20), cell.outline[0].x, cell.outline[0].y)
  })

  frame = Polygon { ..box(-5000, -5000, 5000, 5000), holes: [wheel(0, 4000)[0].outline] }
  for (name, mesh) in [
    ("grid", grid(100, 100, 2500, 2500)),
    ("bricks", bricks(100, 100, 16)),
    ("hexagons", hexagons(100, 100, 13)),
    ("pebbles", pebbles(100, 100, 25, edit rng)),
    ("islands", islands),
    ("islands in a hole", islands + [frame]),
  ] {
    silhouettes: List<Polygon> = [moved(star(5, 40, 0.1), 500, 500)]
    puzzle = jigsaw.cut(Design { mesh, silhouettes, min_neck: 2.0, tolerance: 0.0 }, edit rng)
    start = Clock.monotonic()
    plan = jigsaw.plan(puzzle)
    taken = Clock.monotonic() - start
    paths = jigsaw.drawing(plan, :millimeter, :up).count("<path ")
    idle_share = plan.idle_travel / plan.cut_length
    Console.print("{name}: {taken}, {paths} strokes, {idle_share.to_fixed(3)} idle")
    if taken >= 2s or paths != plan.strokes.size or paths > 12_500 or idle_share >= 0.5 { code = 1 }
  }

  code
}
