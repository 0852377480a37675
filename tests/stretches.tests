// Material that stays thin for a long way.

import jigsaw { Point, Polygon, ThinNeck, grid, point, polygon }
import math { tau }
import random
import ../demo/meshes { box, moved }
import ../geometry/necks { find_necks }
import ./designs { design_of }
import ./figures { toward }
import ./rules { checked_cut }

fn checked_necks(take mesh: List<Polygon>, take silhouettes: List<Polygon> = []) -> List<ThinNeck> {
  checked_cut(design_of(mesh, silhouettes)).thin_necks
}

test "a spike that a silhouette leaves is reported, and joins no pieces" {
  figure = polygon([(5, 40), (35, 41), (20, 55)])
  design = design_of(grid(2, 2, 80, 80), [figure])
  puzzle = checked_cut(design)
  expect puzzle.pieces.size == 5 and puzzle.thin_necks.map(neck => neck.piece) == [2]
  neck = puzzle.thin_necks[0]
  expect [neck.from, neck.to].all(end => 5.0 <= end.x <= 35.0 and 40.0 <= end.y <= 41.0)
}

test "a silhouette that's thin all over is reported, by a line straight across it" {
  necks = checked_necks(grid(3, 3, 90, 90), [box(35, 44.75, 55, 45.25)])
  expect necks.map(neck => (neck.piece, (neck.to - neck.from).abs())) == [(9, point(0, 0.5))]
  expect checked_necks(grid(3, 3, 90, 90), [box(35, 44, 55, 46.5)]).is_empty()
}

test "a sharp tip is reported, and a blunt one isn't" {
  necks = checked_necks([polygon([(0, 0), (60, 0), (60, 10)])])
  expect necks.size == 1 and necks[0].from.x < 12.2 and necks[0].to.x < 12.2
  expect checked_necks([polygon([(0, 0), (60, 0), (60, 35)])]).is_empty()
}

test "a tip is sharp if it's under about 19 degrees" {
  (degrees, count) = each((1.0, 1), (18.0, 1), (20.0, 0))
  half = toward(degrees.to_radians() / 2.0) * 200.0
  expect checked_necks([polygon([(0, 0), (half.x, -half.y), (half.x, half.y)])]).size == count
}

test "a strip is thin only if it's thinner than was asked, however long it is" {
  (width, count) = each((1.999, 1), (2.0, 0))
  expect checked_necks([box(0, 0, each(7.1, 1e10), width)]).size == count
}

test "a stretch that has a neck gets no other entry" {
  arm = polygon([(0, 0), (40, 0), (40, 1), (20, 1), (20, 20), (0, 20)])
  bridge = polygon([(0, 0), (60, 0), (60, 20), (50, 1.9), (30, 1), (10, 1.9), (0, 20)])
  expect checked_necks([arm]) == [ThinNeck { piece: 0, from: point(20, 1), to: point(20, 0) }]
  expect checked_necks([bridge]) == [ThinNeck { piece: 0, from: point(30, 1), to: point(30, 0) }]
}

test "but a neck elsewhere in the piece doesn't stand for it" {
  pinched = polygon([(0, 0), (90, 0), (30, 10), (15, 1), (0, 10)])
  expect checked_necks([pinched]).map(neck => neck.from.x > 75.0) == [false, true]
}

test "a row of small teeth isn't a stretch" {
  (pitch, depth) = each((0.1, 0.1), (0.5, 2.0), (1.5, 4.0))
  teeth = List.filled_by(41, at => point(pitch * F64(at) / 2.0, -depth * F64(at % 2)))
  expect checked_necks([
    Polygon { outline: teeth + [point(40, 0), point(40, 20), point(-9, 20), point(-9, 0)] },
  ]).is_empty()
}

// Returns a length that's never listed, or one that always is.
fn short_or_long(edit rng: random.Rng) -> F64 {
  if rng.chance(0.5) { 5.0 - 2.0 * rng.float().powi(2) } else { 7.0 + 6.0 * rng.float().powi(2) }
}

// A bent shape's two sides, each of `count` lines. It starts up from the origin, and is
// `width(part)` across when it has gone that part of its length.
fn horn(length: F64, turn: F64, count: Size, width: fn(F64) -> F64) -> List<Point> {
  var right = List<Point>(), left = List<Point>(), middle = point(0, 0)
  for at in 0..=count {
    part = F64(at) / F64(count)
    aside = toward(turn * part) * (width(part) / 2.0)
    right.push(middle + aside)
    left.push(middle - aside)
    middle += toward(tau / 4.0 + turn * (part + 0.5 / F64(count))) * (length / F64(count))
  }

  right + left.reversed()
}

// Turns a shape, and may mirror it and move it far away. Its first corner may be any.
fn scattered(outline: [Point], edit rng: random.Rng) -> Polygon {
  (turn, flip) = (toward(tau * rng.float()), if rng.chance(0.5) { 1.0 } else { -1.0 })
  (offset, first) =
    (if rng.chance(0.2) { 1e10 * rng.float() } else { 0.0 }, rng.below(outline.size))
  corners = outline[first..] + outline[..first]
  moved(
    Polygon { outline: corners.map(each => point(flip * each.x, each.y).rotate(turn)) },
    offset,
    offset,
  )
}

// Cuts one cell, and returns how many entries it has that aren't necks, and whether it has a neck.
fn unchecked_stretches(shape: Polygon, edit rng: random.Rng) -> (Int, Bool) {
  puzzle = jigsaw.cut(design_of([shape]), edit rng)
  necks = find_necks(puzzle.pieces[0].shape.rings(), 2.0).map(neck => neck.span.from)
  listed = puzzle.thin_necks.count(entry => necks.has(entry.from))
  expect (listed == 0) == necks.is_empty()
  (puzzle.thin_necks.size - listed, listed > 0)
}

fn root_of(place: Point) -> F64 { (place.x / 30.0).floor() * 30.0 + 15.0 }

test "each long spike has one entry and a short one has none, however it bends" (seed: u32) {
  var rng = random.new(seed)
  var outline: List<Point> = [point(0, 0), point(0, -9), point(90, -9), point(90, 0)]
  var wanted = List<F64>()
  for root in [75.0, 45.0, 15.0] {
    (length, width) = (short_or_long(edit rng), 0.8 + 1.15 * rng.float())
    spike = horn(
      length,
      3.0 * rng.float() - 1.5,
      rng.between(20, 40),
      part => 0.1 + (width - 0.1) * (1.0 - part),
    )
    outline.append(spike.map(each => each + point(root, 0)))
    if length > 6.0 { wanted.push(root) }
  }

  // A spike that bends faster than it tapers has a neck at each inner corner, and needs no more.
  necks = find_necks([outline], 2.0).map(neck => neck.span.from)
  wanted.retain(root => not necks.any(neck => root_of(neck) == root))
  others = checked_necks([Polygon { outline }]).filter(entry => not necks.has(entry.from))
  expect others.map(entry => root_of(entry.from)).sorted_by(x => -x) == wanted
  expect others.all(entry => entry.from.y >= 0.0 and entry.to.y >= 0.0)
  expect unchecked_stretches(scattered(outline, edit rng), edit rng).0 == wanted.size
}

test "so has a piece that's thin all over, whatever its shape and wherever it is" (seed: u32) {
  var rng = random.new(seed)
  (length, width, count) = (short_or_long(edit rng), 0.5 + 1.45 * rng.float(), rng.between(20, 40))
  outline = match rng.below(4) {
    0 => box(0, 0, length, width).outline
    1 => polygon([(0, 0), (length, 0), (length * rng.float(), width)]).outline
    2 => horn(length, 0.0, count, part => 2.0 * width * (part * (1.0 - part)).sqrt())
    else => horn(length, 2.0 * rng.float(), count, part => 0.1 + (width - 0.1) * (1.0 - part))
  }

  (count_found, has_neck) = unchecked_stretches(scattered(outline, edit rng), edit rng)
  expect count_found == Int(length > 6.0 and not has_neck)
}
