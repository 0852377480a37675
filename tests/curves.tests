// Silhouettes that are drawn as many short sides.

import jigsaw { Design, Polygon, grid }
import math { tau }
import random
import ../demo/meshes { box, moved, wheel }
import ./designs { design_of }
import ./figures { regular, toward }
import ./rules { checked_cut }
import ./summaries { origins }

// A smooth shape around the origin, whose radius swells and shrinks by `depth` at each lobe.
fn flower(sides: Size, radius: F64, lobes: Int, depth: F64) -> Polygon {
  outline = List.filled_by(sides, at => {
    angle = tau * F64(at) / F64(sides)
    toward(angle) * radius * (1.0 + depth * (F64(lobes) * angle).cos())
  })

  Polygon { outline }
}

test "a disc keeps every corner, and shares one edge with each cell under it" {
  figure = moved(regular(360, 12), 31, 32)
  puzzle = checked_cut(design_of(grid(2, 2, 60, 60), [figure]))
  expect figure.outline.all(corner => puzzle.pieces[4].shape.outline.has(corner))
  expect puzzle.plain_edges.size == 4 and puzzle.thin_necks.is_empty()
}

test "a disc may just miss, touch or cross the sides of a cell" {
  radius = 15.0 + each(-0.5, -0.03, -0.01, 0.0, 0.01, 0.03, 0.5)
  figure = moved(regular(each(120, 121), radius), 45, 45)
  _ = checked_cut(design_of(grid(3, 3, 90, 90), [figure]))
}

test "a disc may follow a curved edge, with corners of its own" {
  figure = regular(each(100, 250), 20.0 + each(-0.05, 0.0, 0.05))
  _ = checked_cut(design_of(wheel(1, 20), [figure]))
}

test "a smooth waist is reported once" {
  figure = moved(flower(200, 10, 2, 0.95), 30, 15)
  puzzle = checked_cut(design_of(grid(2, 2, 60, 60), [figure]))
  expect puzzle.thin_necks.map(neck => puzzle.pieces[neck.piece].origin) == [:silhouette(0)]
}

test "a flower can go anywhere" (seed: u32) {
  var rng = random.new(seed)
  (sides, radius) = (rng.between(40, 200), 3.0 + 20.0 * rng.float())
  figure = flower(sides, radius, rng.between(2, 6), 0.8 * rng.float())
  placed = moved(figure, 60.0 * rng.float(), 60.0 * rng.float())
  _ = checked_cut(design_of(grid(2, 2, 60, 60), [placed]))
}

test "a very finely drawn disc may touch the sides of a cell" {
  figure = moved(regular(3000, 30), 90, 90)
  expect checked_cut(design_of(grid(3, 3, 180, 180), [figure])).pieces.size == 9
}

test "a silhouette's straight side isn't drawn along a fine curve that it grazes" {
  hub = regular(1500, 30)
  mesh = [Polygon { ..box(-70, -70, 70, 70), holes: [hub.outline] }, hub]
  _ = checked_cut(design_of(mesh, [box(-40, each(29.9, 30.0), 40, 60)]))
}

// What's left of a disc when a smaller one that touches its rim is taken out.
fn crescent(sides: Size, bite_sides: Size, bite_radius: F64) -> Polygon {
  bite = moved(regular(bite_sides, bite_radius), 15.0 - bite_radius, 0)
  Polygon { ..regular(sides, 15), holes: [bite.outline] }
}

test "a crescent is one piece" {
  mesh: List<Polygon> = [crescent(360, 360, each(8.0, 10.0, 12.0)), box(20, 0, 50, 30)]
  puzzle = checked_cut(design_of(mesh))
  expect origins(puzzle) == [:cells([0]), :cells([1])]
}

test "a shape that only tapers is one piece, as a cell or as a silhouette" (seed: u32) {
  var rng = random.new(seed)
  moon = crescent(rng.between(130, 600), rng.between(130, 600), 8.0 + 5.0 * rng.float())
  plain = design_of([moon])
  figure = Design { ..plain, mesh: [box(-30, -30, 30, 30)], silhouettes: [moon] }
  for design in [plain, figure] {
    puzzle = jigsaw.cut(design, edit rng)
    expect puzzle.pieces.size == design.mesh.size + design.silhouettes.size
    expect puzzle.loose_pieces.is_empty() and puzzle.thin_necks.all(neck => neck.from != neck.to)
  }
}
