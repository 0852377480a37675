// Special pieces, carved out of a mesh.

import jigsaw { Design, Polygon, grid, point, polygon }
import random
import ../demo/meshes { box, bricks, moved, star }
import ./designs { design_of }
import ./figures { diamond }
import ./rules { checked_cut }
import ./summaries { border_lines, joins, origins }

// Lays silhouettes over three rows of three cells, each 30 wide.
fn on_grid(take silhouettes: List<Polygon>) -> Design { design_of(grid(3, 3, 90, 90), silhouettes) }

test "a silhouette is one piece with plain edges, and takes a bite from each cell under it" {
  puzzle = checked_cut(on_grid([box(20, 20, 40, 40)]))
  figure = puzzle.pieces[9]
  expect figure.origin == :silhouette(0) and figure.shape.area() == 400.0
  expect figure.neighbors.sorted() == [0, 1, 3, 4]
  expect puzzle.plain_edges.size == 8 and puzzle.loose_pieces.is_empty()
  expect puzzle.plain_edges.all(at => puzzle.cuts[at].joint == :plain(:silhouette))
}

test "a silhouette within one cell leaves a hole in it" {
  puzzle = checked_cut(on_grid([box(40, 40, 50, 50)]))
  expect puzzle.pieces[4].shape.holes.size == 1 and puzzle.pieces[9].neighbors == [4]
}

test "a silhouette may replace a cell, or fill a gap that was left for it" {
  var mesh = grid(3, 3, 90, 90)
  middle = if each(true, false) { mesh.remove(4) } else { mesh[4] }
  puzzle = checked_cut(design_of(mesh, [middle]))
  expect puzzle.pieces.size == 9 and puzzle.pieces[8].neighbors.size == 4
}

test "a silhouette may stick out of the shape, or have a hole" {
  expect checked_cut(on_grid([box(80, 20, 110, 40)])).pieces[9].shape.area() == 600.0
  ringed =
    checked_cut(on_grid([Polygon { ..box(20, 20, 70, 70), holes: [box(32, 32, 58, 58).outline] }]))
  expect ringed.pieces[4].neighbors == [9] and ringed.loose_pieces == [4]
}

test "silhouettes may adjoin, but not overlap" {
  adjoining = checked_cut(on_grid([box(20, 20, 40, 40), box(40, 20, 50, 40)]))
  expect adjoining.pieces[9].neighbors.has(10)
  overlapping = on_grid([box(20, 20, 40, 40), box(39, 20, 50, 40)])
  expect checked_cut(overlapping) fails :overlap(:silhouette(0), :silhouette(1))
}

test "a star can go anywhere" (seed: u32) {
  var rng = random.new(seed)
  figure = star(rng.between(3, 7), 5.0 + 30.0 * rng.float(), rng.float())
  _ = checked_cut(on_grid([moved(figure, 90.0 * rng.float(), 90.0 * rng.float())]))
}

test "a scrap joins the neighbor that it shares most with" {
  puzzle = checked_cut(on_grid([box(30, 30, 55, 60)]))
  expect puzzle.pieces.size == 9 and puzzle.pieces[4].origin == :cells([4, 5])
}

test "what's left of a cell is a scrap if it's under a third" {
  (width, origin) = each((9.9, jigsaw.Origin.cells([4, 5])), (10.1, jigsaw.Origin.cells([4])))
  expect checked_cut(on_grid([box(30, 30, 60.0 - width, 60)])).pieces[4].origin == origin
}

test "a neck that the silhouette didn't make is reported, and joins no pieces" {
  pinched = polygon([(0, 0), (60, 0), (60, 30), (15, 1), (0, 30)])
  mesh: List<Polygon> = [pinched, box(0, -30, 60, 0)]
  puzzle = checked_cut(design_of(mesh, [box(50, 8, 55, 13)]))
  expect puzzle.pieces.size == 3 and puzzle.thin_necks.map(neck => neck.piece) == [0]
}

test "an edge that would pinch a piece against a silhouette is erased" {
  puzzle = checked_cut(on_grid([polygon([(40, 40), (59, 45), (40, 50)])]))
  expect puzzle.pieces[4].origin == :cells([4, 5]) and puzzle.thin_necks.is_empty()
}

test "pinches join as many cells as it takes" {
  figures = [diamond(14, 45, 45), diamond(14, 105, 45), diamond(14, 75, 75), diamond(14, 135, 75)]
  puzzle = checked_cut(design_of(grid(6, 4, 180, 120), figures))
  expect puzzle.pieces.size == 15
  expect joins(puzzle) == [[1, 3, 6, 7, 8, 9, 10, 13, 14, 15, 16, 17, 20, 22]]
  expect puzzle.thin_necks.is_empty() and puzzle.loose_pieces.is_empty()
}

test "a pinch or a crumb at the border can't be mended, and is reported" {
  pinched = checked_cut(on_grid([polygon([(70, 40), (89, 45), (70, 50)])]))
  expect pinched.thin_necks.map(neck => neck.piece) == [5]
  crumbled = checked_cut(on_grid([polygon([(-1, 4), (4, -1), (15, 15)])]))
  expect crumbled.loose_pieces.map(at => crumbled.pieces[at].shape.area()) == [4.5]
}

test "a sharp tip that just pokes into a cell is kept" {
  figure = polygon([(14.9488, 29.9183), (44.99, 60.1403), (74.9438, 74.8864)])
  puzzle = checked_cut(on_grid([figure]))
  expect puzzle.pieces[puzzle.pieces.size - 1].shape.outline.has(point(14.9488, 29.9183))
}

test "a neck in a silhouette is reported, if it's thinner than was asked" {
  (waist, count) = each((21.0, 1), (21.99, 1), (22.0, 0))
  figure = polygon([(20, 20), (70, 20), (70, 70), (45, waist), (20, 70)])
  puzzle = checked_cut(on_grid([figure]))
  (piece, from, to) = (puzzle.pieces.size - 1, point(45, waist), point(45, 20))
  expect puzzle.thin_necks == List.filled(count, jigsaw.ThinNeck { piece, from, to })
}

// Returns the places at which a silhouette's two pieces are said to come apart.
fn checked_partings(figure: Polygon) -> List<(Int, jigsaw.Point)> {
  puzzle = checked_cut(on_grid([figure]), parts: 2)
  first = puzzle.pieces.size - 2
  puzzle.thin_necks
    .filter(neck => neck.from == neck.to)
    .map(neck => (neck.piece - first, neck.from))
}

test "a silhouette that's pinched to a point is two pieces, and both are reported" {
  pinch = point(45, each(20.0, 20.01))
  figure = polygon([(20, 20), (70, 20), (70, 70), (pinch.x, pinch.y), (20, 70)])
  expect checked_partings(figure) == [(0, pinch), (1, pinch)]
}

test "so is one whose halves are joined by a line with no width" {
  dumbbell =
    polygon([(40, 45), (20, 65), (20, 25), (40, 45), (50, 45), (70, 25), (70, 65), (50, 45)])
  expect checked_partings(dumbbell).map(((_, place)) => (place.x, place.y)).sorted()
    == [(40.0, 45.0), (50.0, 45.0)]
}

// Cuts a row of two bricks under a row of three, and expects no border but the one around them.
fn expect_bricks_adjoin(take mesh: List<Polygon>, figure: Polygon) {
  puzzle = checked_cut(design_of(mesh, [figure]))
  border = border_lines(puzzle)
  expect border.sum(((from, to)) => (to - from).length()).is_near(2.0 * (120.0 + 60.0), 0.05)
}

test "a corner that's merged with a joint between bricks doesn't pull them apart" {
  figure = polygon([(30, 30.0 + each(-0.03, 0.03)), (50, 50), (40, 55)])
  expect_bricks_adjoin(bricks(2, 2, 30), figure)
}

test "nor does any near miss, on bricks whose corners don't quite agree" (seed: u32) {
  var rng = random.new(seed), mesh = bricks(2, 2, 30)
  for edit cell in mesh {
    for edit corner in cell.outline { corner += point(rng.float(), rng.float()) * 0.01 }
  }

  tip = (F64(rng.between(5, 7)) * 5.0 + 0.05 * rng.float(), 29.95 + 0.1 * rng.float())
  expect_bricks_adjoin(mesh, polygon([tip, (50, 50), (40, 55)]))
}

test "a hair that a silhouette leaves at the border is dropped, and doesn't widen the silhouette" {
  figure = polygon([(40, -5), (41, 0.03), (49, 0.03), (50, -5), (50, 10), (40, 10)])
  puzzle = checked_cut(on_grid([figure]))
  expect puzzle.pieces.size == 10 and puzzle.pieces[9].shape.area().is_near(figure.area(), 0.01)
}

test "a small piece that takes in a large cell's scrap doesn't become a scrap itself" {
  mesh: List<Polygon> = [box(0, 0, 60, 60), box(60, 0, 80, 40), box(60, 40, 80, 60)]
  puzzle = checked_cut(design_of(mesh, [box(0, 0, 55, 60)]))
  expect origins(puzzle) == [:cells([0, 1]), :cells([2]), :silhouette(0)]
}
