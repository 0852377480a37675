// Outlines that are traced from pixels.

import jigsaw { Design, Point, Polygon, grid, point, polygon }
import math { tau }
import random
import ../demo/meshes { box, moved }
import ./designs { design_of, unchecked_cut }
import ./figures { pixelated, regular, toward, traced, turned }
import ./rules { checked_cut }
import ./summaries { joins, origins }

test "a traced disc joins just the scraps that a smooth one does, and keeps its steps" {
  smooth = moved(regular(3600, 40), 140, 100)
  disc = each(traced(smooth, 0.1), traced(smooth, 0.25), smooth)
  puzzle = unchecked_cut(design_of(grid(10, 7, 300, 210), [disc]))
  expect puzzle.pieces.size == 68 and joins(puzzle) == [[14, 24], [35, 36]]
  expect puzzle.thin_necks.is_empty() and puzzle.loose_pieces.is_empty()
  kept = Set.of(puzzle.pieces[67].shape.outline.map(each => (each.x.bits(), each.y.bits())))
  expect disc.outline.all(each => kept.has((each.x.bits(), each.y.bits())))
}

// A right triangle whose long side goes down to the origin in steps, each left and then down.
fn stepped_triangle(count: Size, tread: F64, rise: F64) -> Polygon {
  var outline: List<Point> = [point(0, 0), point(F64(count) * tread, 0)]
  for step in reverse 1..=count {
    height = F64(step) * rise
    outline.extend([point(F64(step) * tread, height), point(F64(step - 1) * tread, height)])
  }

  Polygon { outline }
}

test "a stepped corner has no neck, and a stepped spike is listed once" {
  expect checked_cut(design_of([stepped_triangle(300, 0.1, 0.1)])).thin_necks.is_empty()
  expect checked_cut(design_of([stepped_triangle(60, 1.0, 0.1)])).thin_necks.size == 1
}

test "a traced disc that really pinches a cell joins it to its neighbors" {
  disc = traced(moved(regular(3600, 14), 45, 45), 0.1)
  puzzle = unchecked_cut(design_of(grid(3, 3, 90, 90), [disc]))
  expect joins(puzzle) == [[1, 3, 4, 5, 7]] and puzzle.thin_necks.is_empty()
}

test "so does a straight side that leaves a thin arm" {
  puzzle = checked_cut(design_of(grid(3, 3, 90, 90), [box(45, 31, 75, 45)]))
  expect joins(puzzle) == [[1, 4], [2, 5]] and puzzle.thin_necks.is_empty()
}

test "a traced disc that touches a side from within is listed there, as a smooth one is" {
  disc = traced(moved(regular(360, 3), 15, 3), each(0.1, 0.25))
  necks = checked_cut(design_of([box(0, 0, 30, 30)], [disc])).thin_necks
  expect necks.map(neck => (neck.piece, neck.from == neck.to, neck.from.y)) == [(0, true, 0.0)]
}

fn any_pixel(edit rng: random.Rng) -> F64 { min(0.08 + 0.2 * rng.float(), 0.25) }

// Sides that run along the pixels have the longest steps, so they come up often.
fn any_turn(edit rng: random.Rng) -> F64 {
  if rng.chance(0.5) { tau * F64(rng.below(4)) / 4.0 } else { tau * rng.float() }
}

// Turns a silhouette and two cells, which meet along the x axis and end at x = 15.
fn over_two_cells(figure: Polygon, turn: F64, pixel: F64) -> Design {
  mesh = [box(-25, 0, 15, 40), box(-25, -40, 15, 0)].map(cell => turned(cell, turn))
  design_of(mesh, [pixelated(turned(figure, turn), pixel)])
}

test "a traced corner is listed just if it's a spike, and then once" (seed: u32) {
  var rng = random.new(seed)
  is_spike = rng.chance(0.5)
  degrees = if is_spike { 3.0 + 10.0 * rng.float() } else { 30.0 + 60.0 * rng.float() }
  tip = toward(degrees.to_radians()) * 50.0
  corner = turned(polygon([(0, 0), (50, 0), (tip.x, tip.y)]), any_turn(edit rng))
  puzzle = unchecked_cut(design_of([pixelated(corner, any_pixel(edit rng))]))

  // Rounding may part the very tip from the rest.
  main = puzzle.pieces.find_max_by(piece => piece.shape.area())
  expect puzzle.thin_necks.count(neck => neck.piece == main) == Int(is_spike)
}

// Its silhouette only tapers the upper cell.
fn some_taper(seed: Int) -> Design {
  var rng = random.new(seed)

  // Each comes nearest to the x axis where it leaves the cell, or crosses the axis.
  (nearest, radius) = (2.5 * rng.float() - 0.7, 5.0 + 10.0 * rng.float())
  figure = if rng.chance(0.5) {
    moved(regular(200, radius), 15.5 + 3.0 * rng.float(), radius + max(nearest, 0.3))
  } else {
    rise = 1.2 + 6.0 * rng.float()
    polygon([(0, nearest + rise), (15, nearest), (20, nearest), (20, 20), (0, 20)])
  }

  over_two_cells(figure, any_turn(edit rng), any_pixel(edit rng))
}

test "a traced silhouette leaves two cells apart where it only tapers one" (seed: u32) {
  puzzle = unchecked_cut(some_taper(seed))
  expect puzzle.pieces.map(piece => piece.shape.area() > 1000.0) == [true, true, false]
}

test "a step that pokes over their side cuts off a scrap, which joins the other cell" {
  expect origins(unchecked_cut(some_taper(4_024_738_668)))
    == [:cells([0]), :cells([0, 1]), :silhouette(0)]
}

test "it joins the cells wherever it really pinches one" (seed: u32) {
  var rng = random.new(seed)
  (gap, size) = (0.4 + 1.2 * rng.float(), 2.0 + 5.0 * rng.float())
  figure = moved(regular(rng.sample([4, 200], 1)[0], size), 0, size + gap)
  design = over_two_cells(figure, any_turn(edit rng), any_pixel(edit rng))
  expect joins(unchecked_cut(design)) == [[0, 1]]
}

test "and wherever its straight side leaves a thin arm, though its corner is traced" (seed: u32) {
  var rng = random.new(seed)
  (gap, length, radius) = (0.3 + 1.5 * rng.float(), 7.0 + 8.0 * rng.float(), 9.0 * rng.float())
  corner = moved(regular(200, radius), 15.0 - length, gap + radius).outline[100..=150]
  figure = Polygon { outline: corner + [point(20, gap), point(20, 20), point(corner[0].x, 20)] }
  turn = tau * F64(rng.below(4)) / 4.0
  design = over_two_cells(figure, turn, any_pixel(edit rng))
  expect joins(unchecked_cut(design)) == [[0, 1]]
}

test "a traced waist is listed if it widens by over half a neck, however short it is" (seed: u32) {
  var rng = random.new(seed)
  (waist, length, pixel) = (0.3 + 0.5 * rng.float(), 0.3 + 2.0 * rng.float(), any_pixel(edit rng))

  // Tracing may widen the waist and narrow the head, each by a pixel's diagonal.
  head = waist + 0.51 + 1.42 * pixel
  half = polygon([(-9, 9), (-length, waist), (0, waist), (0.3, head), (0.3 + 2.0 * head, head)])
  outline = half.outline + half.outline.reversed().map(each => point(each.x, -each.y))
  turn = any_turn(edit rng)
  shape = pixelated(turned(Polygon { outline }, turn), pixel)
  necks = unchecked_cut(design_of([shape])).thin_necks
  places = necks.map(neck => neck.from.rotate(toward(-turn)).x)
  expect places.any(x => -length - 0.5 < x < 0.5)
}

test "a long thin stretch is listed, though steps are all that narrow it" (seed: u32) {
  var rng = random.new(seed)
  (length, tread) = (7.1 + 9.0 * rng.float(), 0.5 + rng.float())
  count = (length / tread).ceil().to_int() else panic("it's a few steps")

  // The strip leads to a head that's only just wide enough.
  var outline: List<Point> = [point(0, 9), point(-9, 9), point(-9, 0), point(length + 4.0, 0)]
  outline.extend([point(length + 4.0, 2.1), point(length, 2.1)])
  for step in reverse 0..count {
    height = 1.7 + 0.25 * rng.float()
    outline.extend([step + 1, step].map(end => point(length * F64(end) / F64(count), height)))
  }

  necks = checked_cut(design_of([turned(Polygon { outline }, any_turn(edit rng))])).thin_necks
  expect not necks.is_empty()
}
