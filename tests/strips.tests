// Each thin place is listed once or twice, however many corners it has.

import jigsaw { Point, Polygon, ThinNeck, point }
import math { tau }
import random
import ../demo/meshes { box, moved }
import ./designs { design_of, unchecked_cut }
import ./figures { pixelated, regular, sampled, toward, traced, turned }
import ./ruler { cross, lines_around }
import ./rules { checked_cut }

fn width_of(neck: ThinNeck) -> F64 { (neck.to - neck.from).length() }

test "a thin ring is listed once" {
  ring = Polygon { ..regular(64, 20), holes: [regular(64, 19).outline] }
  expect checked_cut(design_of([ring])).thin_necks.map(neck => width_of(neck).is_near(1.0, 0.01))
    == [true]
}

test "so is the place where a traced disc nears the border" {
  disc = traced(moved(regular(3600, 14), 30, 15), 0.1)
  necks = unchecked_cut(design_of([box(0, 0, 60, 60)], [disc])).thin_necks
  expect necks.map(neck => width_of(neck).is_near(1.0, 0.01)) == [true]
}

test "so is the place where a pinhole nears a traced side" {
  pinhole = moved(regular(4, 0.07), each(3.0, 5.1, 7.3), 1)
  shape = turned(Polygon { ..box(0, 0, 10, 10), holes: [pinhole.outline] }, each(0.3, 0.7))
  side = traced(sampled(Polygon { outline: shape.outline }, 0.07), 0.1)
  cell = Polygon { ..side, holes: shape.holes }
  expect 1 <= unchecked_cut(design_of([cell])).thin_necks.size <= 2
}

test "a straight bridge is listed at both its ends" {
  half = jigsaw.polygon([(-20, -9), (-3, -9), (-3, -0.5), (3, -0.5), (3, -9), (20, -9)]).outline
  dumbbell = Polygon { outline: half + half.map(corner => -corner) }
  necks = unchecked_cut(design_of([dumbbell])).thin_necks
  expect necks.map(neck => neck.from.x).sorted() == [-3.0, 3.0]
}

fn square_frame(width: F64) -> Polygon {
  Polygon { ..box(0, 0, 40, 40), holes: [box(width, width, 40.0 - width, 40.0 - width).outline] }
}

test "a square frame is listed once if it's thin all around, and not if it's wide enough" {
  (width, count) = each((1.0, 1), (2.0, 0))
  expect checked_cut(design_of([square_frame(width)])).thin_necks.size == count
}

test "one that's only wide enough at its corners is listed across each side" {
  necks = checked_cut(design_of([square_frame(1.8)])).thin_necks
  expect necks.size == 4 and necks.all(neck => width_of(neck).is_near(1.8, 1e-9))
  for middle in lines_around(box(0.9, 0.9, 39.1, 39.1)) {
    expect necks.count(neck => cross((neck.from, neck.to), middle)) == 1
  }
}

// Turns a shape, and may give it more points along its sides, or trace it.
fn redrawn(shape: Polygon, pixel: F64, edit rng: random.Rng) -> Polygon {
  placed = turned(shape, if rng.chance(0.3) { 0.0 } else { tau * rng.float() })
  match rng.below(3) {
    0 => placed
    1 => sampled(placed, 0.2 + 3.0 * rng.float())
    else => pixelated(placed, pixel)
  }
}

test "a thin frame has one or two entries, however many corners it has" (seed: u32) {
  var rng = random.new(seed)
  (sides, width) = (3 + rng.below(10).pow(2), 0.7 + 0.5 * rng.float())
  inner = regular(sides, 12.0 - width / (tau / 2.0 / F64(sides)).cos())
  frame = Polygon { ..regular(sides, 12), holes: [inner.outline] }
  cell = redrawn(frame, 0.1 + 0.15 * rng.float(), edit rng)
  expect 1 <= unchecked_cut(design_of([cell])).thin_necks.size <= 2
}

test "so has a strip of even width, however it zigzags" (seed: u32) {
  var rng = random.new(seed), left = List<Point>(), right = List<Point>(), middle = point(0, 0)
  (width, slant) = (0.6 + 0.6 * rng.float(), 0.05 + 1.05 * rng.float())
  for at in 0..rng.between(4, 12) {
    aside = point(0, width / 2.0 / slant.cos())
    left.push(middle + aside)
    right.push(middle - aside)
    middle += toward(if at % 2 == 0 { slant } else { -slant }) * (4.0 + 4.0 * rng.float())
  }

  strip = Polygon { outline: right + left.reversed() }
  cell = redrawn(strip, 0.1, edit rng)
  expect 1 <= unchecked_cut(design_of([cell])).thin_necks.size <= 2
}

test "each link in a string of beads has one or two, if the beads are half a neck wider" (
  seed: u32,
) {
  var rng = random.new(seed), upper = List<Point>(), links = List<(F64, F64)>(), x = 0.0
  (width, count) = (0.3 + 1.5 * rng.float(), rng.between(2, 6))
  for at in 0..=count {
    bead = width + 1.01 + 2.0 * rng.float().powi(3)
    upper.extend([point(x, bead / 2.0), point(x + bead, bead / 2.0)])
    x += bead
    if at == count { break }
    (length, half) = (0.1 + 8.0 * rng.float().powi(3), (width - 0.2 * rng.float()) / 2.0)
    upper.extend([point(x, half), point(x + length, half)])
    links.push((x, x + length))
    x += length
  }

  string = Polygon { outline: upper.map(each => point(each.x, -each.y)) + upper.reversed() }
  turn = tau * rng.float()
  cell = sampled(turned(string, turn), 0.5 + 5.0 * rng.float())
  necks = checked_cut(design_of([cell])).thin_necks

  // A small bead may also have necks, which lie along the string.
  places = necks.filter_map(neck => {
    (from, to) = (neck.from.rotate(toward(-turn)), neck.to.rotate(toward(-turn)))
    if from.x.is_near(to.x, 0.01) { from.x } else { none }
  })

  for (start, end) in links {
    expect 1 <= places.count(each => start - 0.01 < each < end + 0.01) <= 2
  }
}

test "each long stretch is listed, though the strip only just widens between them" (seed: u32) {
  var rng = random.new(seed), upper = List<Point>(), stretches = List<(F64, F64)>(), x = 0.0
  for _ in 0..3 {
    (length, width) = (7.1 + 8.0 * rng.float(), 1.7 + 0.25 * rng.float())
    upper.extend([point(x, 2.1), point(x + 3.0, 2.1), point(x + 3.0, width)])
    upper.extend([point(x + 3.0 + length / 2.0, width), point(x + 3.0 + length, width)])
    stretches.push((x + 3.0, x + 3.0 + length))
    x += 3.0 + length
  }

  outline = [point(0, 0), point(x + 3.0, 0), point(x + 3.0, 2.1), point(x, 2.1)] + upper.reversed()
  places = checked_cut(design_of([Polygon { outline }])).thin_necks.map(neck => neck.from.x)
  for (start, end) in stretches {
    expect 1 <= places.count(each => start - 0.01 < each < end + 0.01) <= 2
  }
}
