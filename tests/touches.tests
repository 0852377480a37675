// Rings that are pinched to nothing.

import jigsaw { Point, Polygon, grid, point, polygon }
import random
import ../demo/meshes { box, moved }
import ./designs { design_of }
import ./figures { diamond, map_points, regular }
import ./rules { checked_cut }

// Cuts a design, expects a piece for each polygon and only necks of no length, and returns those.
fn touches(take mesh: List<Polygon>, take silhouettes: List<Polygon> = []) -> List<(Int, Point)> {
  count = mesh.size + silhouettes.size
  puzzle = checked_cut(design_of(mesh, silhouettes))
  expect puzzle.pieces.size == count and puzzle.thin_necks.all(neck => neck.from == neck.to)
  puzzle.thin_necks.map(neck => (neck.piece, neck.from))
}

fn square_with(holes: [Polygon]) -> Polygon {
  Polygon { ..box(0, 0, 30, 30), holes: holes.map(hole => hole.outline) }
}

test "a hole that touches its outline is reported there, in a cell or a silhouette" {
  ring = square_with([polygon([(15, 0.01), (25, 15), (15, 25), (5, 15)])])
  expect (if each(true, false) { touches([ring]) } else { touches([], [ring]) })
    == [(0, point(15, 0.01))]
}

test "so is a hole that touches another" {
  expect touches([square_with([diamond(5, 15, 10), diamond(5, 15, 20)])]) == [(0, point(15, 15))]
}

test "and a silhouette that touches a cell's side, which joins no pieces" {
  expect touches(grid(1, 2, 30, 60), [diamond(8, 15, 38)]) == [(1, point(15, 30))]
}

test "a place is listed once, however many holes meet there" {
  holes = [polygon([(15, 0), (8, 15), (4, 9)]), polygon([(15, 0), (26, 9), (22, 15)])]
  expect touches([square_with(holes)]) == [(0, point(15, 0))]
}

test "a touch stands for the sharp tips that meet at it" {
  flat = polygon([(15, 0), (26, 2), (15, 20), (4, 2)])
  expect touches([square_with([flat])]) == [(0, point(15, 0))]
}

test "pieces that only touch each other aren't reported" {
  expect touches([box(0, 0, 30, 30), box(30, 30, 60, 60)]).is_empty()
}

test "a ring is reported once, however nearly it's pinched" (seed: u32) {
  var rng = random.new(seed)
  (x, gap) = (10.0 + 10.0 * rng.float(), 0.08 * rng.float() - 0.019)
  ring = square_with([moved(diamond(7, 0, 7), x, gap)])
  puzzle = checked_cut(design_of([ring]))
  expect puzzle.thin_necks.map(neck => neck.from) == [point(x, gap)]
}

test "a hole that touches along a flat side is reported once" {
  found = touches([square_with([box(10, each(0.0, 0.01), 20, 10)])])
  expect found.map(((piece, place)) => (piece, (place.x - 15.0).abs())) == [(0, 5.0)]
  expect touches([square_with([box(5, 5, 15, 15), box(10, 15, 20, 25)])]).size == 1
}

// Stands a regular polygon on one of its corners, at (x, y).
fn standing(shape: Polygon, x: F64, y: F64) -> Polygon {
  radius = shape.outline[0].x
  moved(map_points(shape, each => point(each.y, radius - each.x)), x, y)
}

test "so is a round hole or silhouette, however finely it's drawn" (seed: u32) {
  var rng = random.new(seed)
  (gap, radius) = (0.03 * rng.float() - 0.015, 1.0 + 4.0 * rng.float())
  round = standing(regular(rng.between(12, 200), radius), 15, gap)
  found = if rng.chance(0.5) {
    touches([square_with([round])])
  } else {
    touches([box(0, 0, 30, 30)], [round])
  }

  expect found.map(((piece, place)) => (piece, (place - point(15, 0)).length() < 1.0))
    == [(0, true)]
}

test "a silhouette that lies flat along a side, or crosses it, only takes a bite" {
  figure = each(box(10, 0, 20, 10), box(0, 0, 3, 3), standing(regular(100, 3), 15, -0.1))
  expect touches([box(0, 0, 30, 30)], [figure]).is_empty()
}

test "a silhouette that just fills a hole opens nothing" {
  notched = polygon([(8, 8), (22, 8), (22, 22), (17, 22), (15, 15), (13, 22), (8, 22)])
  expect touches([square_with([notched])], [notched]).is_empty()
}

test "a crescent's horns stand for the place where they part" {
  bite = standing(regular(360, 10), 0, 0)
  moon = Polygon { ..standing(regular(360, 15), 0, 0), holes: [bite.outline] }
  necks = checked_cut(design_of([moon])).thin_necks
  expect necks.map(neck => neck.from.x > 0.0).sorted() == [false, true]
}
