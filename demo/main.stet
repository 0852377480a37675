// Cuts a puzzle of about 300 by 210 mm, prints its cutting list as SVG, and logs what to watch for.
//
//     demo grid|pebbles|bricks|wheel SEED > puzzle.svg

import jigsaw { Design, Polygon, Puzzle }
import markup
import random
import ./meshes

type Style = grid | pebbles | bricks | wheel

const cat = jigsaw.polygon([
  (4, 0),
  (10, 6),
  (16, 6),
  (22, 0),
  (24, 12),
  (20, 20),
  (29, 28),
  (34, 39),
  (34, 48),
  (40, 45),
  (41, 33),
  (44, 30),
  (47, 33),
  (46, 48),
  (36, 55),
  (3, 55),
  (3, 51),
  (7, 49),
  (4, 32),
  (7, 20),
  (2, 12),
])

fn main() -> u8 {
  (style, seed) = read_arguments() else {
    Log.line("usage: demo grid|pebbles|bricks|wheel SEED")
    return 2
  }

  var rng = random.new(seed)
  silhouettes = [meshes.moved(meshes.star(5, 24, -0.3), 108, 66), meshes.moved(cat, 166, 104)]
  design = Design { mesh: style.mesh(edit rng), silhouettes, min_neck: 2.0, tolerance: 0.2 }
  puzzle = jigsaw.cut(design, edit rng)
  Console.print(drawing(puzzle).text())
  Log.line("pieces: {puzzle.pieces.size}")
  Log.line("cuts: {puzzle.cuts.size}")
  Log.line("plain edges (blue): {puzzle.plain_edges.size}")
  Log.line("possible false fits: {puzzle.false_fits.size}")
  Log.line("thin necks: {puzzle.thin_necks.size}")
  Log.line("cracks: {puzzle.cracks.size}")
  Log.line("loose pieces: {puzzle.loose_pieces.size}")
  0
}

fn read_arguments() -> (Style, Int)? {
  [style, seed] = Env.args() else return none
  (try Style.from_name(try style.utf8()), try seed.to_int())
}

fn Style.mesh(self, edit rng: random.Rng) -> List<Polygon> {
  match self {
    :grid => jigsaw.grid(10, 7, 300, 210)
    :pebbles => meshes.pebbles(10, 7, 30, edit rng)
    :bricks => meshes.bricks(5, 7, 30)
    :wheel => meshes.wheel(3, 26).map(cell => meshes.moved(cell, 150, 105))
  }
}

fn drawing(puzzle: Puzzle) -> Html {
  var lines = List<Html>()
  for cut in puzzle.cuts {
    points = cut.path.map(each => "{each.x.to_fixed(3)},{each.y.to_fixed(3)}").join(" ")
    color = if cut.joint is :plain(_) { "blue" } else { "black" }
    lines.push("<polyline stroke='{color}' points='{points}'/>\n")
  }

  """
    <svg xmlns="http://www.w3.org/2000/svg" width="310mm" height="220mm" viewBox="-5 -5 310 220">
    <g fill="none" stroke-width="0.3" stroke-linejoin="round">
    {lines}</g>
    </svg>
    """
}
