// Pieces that almost adjoin.

import jigsaw { Polygon, grid, point, polygon }
import math { tau }
import random
import ../demo/meshes { box, moved }
import ./designs { design_of }
import ./figures { regular, toward, turned }
import ./rules { checked_cut }
import ./summaries { cracked_pairs }

fn grid_with(middle: Polygon) -> List<Polygon> {
  var mesh = grid(3, 3, 90, 90)
  mesh[4] = middle
  mesh
}

test "a crack is reported by a line across it, and isn't closed" {
  puzzle = checked_cut(design_of(grid_with(box(30.05, 30, 60, 60))))
  expect cracked_pairs(puzzle) == [(3, 4)] and puzzle.cuts.count(each => each.right is none) == 16
  expect puzzle.cracks[0].from.x == 30.0 and puzzle.cracks[0].to.x == 30.05
}

test "a larger snap closes it" {
  design = design_of(grid_with(box(30.05, 30, 60, 60)), snap: 0.1)
  puzzle = checked_cut(design)
  expect puzzle.cracks.is_empty() and puzzle.pieces[3].neighbors.has(4)
}

test "a wider gap isn't a crack, and nor is a missing cell or a shared edge" {
  whole = grid(3, 3, 90, 90)
  mesh = each(grid_with(box(each(32.0, 32.5), 30, 60, 60)), whole[..4] + whole[5..], whole)
  expect checked_cut(design_of(mesh)).cracks.is_empty()
}

test "each pair is listed once, in order" {
  puzzle = checked_cut(design_of(grid_with(box(30.05, 31, 58.1, 59.9))))
  expect cracked_pairs(puzzle) == [(1, 4), (3, 4), (4, 5), (4, 7)]
  frame = Polygon { ..box(0, 0, 60, 60), holes: [box(20, 20, 40, 40).outline] }
  expect cracked_pairs(checked_cut(design_of([box(21, 21, 39, 39), frame]))) == [(0, 1)]
}

test "a silhouette can have a crack" {
  expect cracked_pairs(checked_cut(design_of([box(0, 0, 30, 30)], [box(30.5, 5, 50, 25)])))
    == [(0, 1)]
}

test "a slot in one piece isn't a crack" {
  slotted = polygon([(0, 0), (30, 0), (30, 30), (15.5, 30), (15.5, 9), (15, 9), (15, 30), (0, 30)])
  expect checked_cut(design_of([slotted, box(30, 0, 60, 30)])).cracks.is_empty()
}

test "there's no crack through a thin piece" {
  (gap, wanted) = each((0.0, List<(Int, Int)>()), (0.3, [(0, 1), (1, 2)]))
  mesh: List<Polygon> = [box(0, 0, 30, 30), box(30.0 + gap, 0, 31, 30), box(31.0 + gap, 0, 60, 30)]
  expect cracked_pairs(checked_cut(design_of(mesh))) == wanted
}

test "a crack counts in full where other pieces close its ends" {
  (length, wanted) = each((5.0, List<(Int, Int)>()), (7.0, [(0, 1)]))
  sides: List<Polygon> = [box(0, 0, 10, length), box(11.99, 0, 22, length)]
  puzzle = checked_cut(design_of(sides + [box(0, -9, 22, 0), box(0, length, 22, 20)]))
  expect cracked_pairs(puzzle) == wanted
}

test "short gaps don't add up across a wide place, a shared edge or a touch" {
  notched = each(
    polygon([(0, 0.5), (4, 0.5), (4, 5), (7, 5), (7, 0.5), (11, 0.5), (11, 9), (0, 9)]),
    polygon([(0, 0.5), (4, 0.5), (4, 0), (5, 0), (5, 0.5), (9, 0.5), (9, 9), (0, 9)]),
    polygon([(5, 0), (15, 5), (-5, 5)]),
  )

  mesh: List<Polygon> = [notched, box(-20, -20, 30, 0)]
  design = design_of(if each(true, false) { mesh } else { mesh.reversed() })
  expect checked_cut(design).cracks.is_empty()
}

test "a short gap isn't lengthened by a corner that can be seen from around its end" {
  design = design_of([box(0, 4.54, 5, 10.85), box(5.53, 2.76, 10.53, 9.535)])
  expect checked_cut(design).cracks.is_empty()
}

test "a wedge is a crack if it's sharp" {
  (height, count) = each((8.0, 1), (13.0, 0))
  design = design_of([box(0, -20, 30, 0), polygon([(0, 0), (30, height), (0, 30)])])
  expect checked_cut(design).cracks.size == count
}

test "a crack goes on around a corner" {
  gap = each(0.05, 1.0, 1.9)
  corner = polygon([(-9, -9), (4, -9), (4, -gap), (-gap, -gap), (-gap, 4), (-9, 4)])
  expect cracked_pairs(checked_cut(design_of([box(0, 0, 20, 20), corner]))) == [(0, 1)]
}

test "and along a zigzag, however fine its teeth are" {
  (pitch, gap) = (each(0.25, 1.0, 4.0), each(0.1, 1.0, 1.9))
  edge = List.filled_by(
    (8.0 / pitch).to_int_clamped(2, 32) + 1,
    at => point(F64(at), F64(at % 2)) * pitch,
  )
  above = Polygon { outline: edge.map(each => each + point(0, gap)) + [point(8, 20), point(0, 20)] }
  below = Polygon { outline: edge + [point(8, -9), point(0, -9)] }
  expect cracked_pairs(checked_cut(design_of([above, below]))) == [(0, 1)]
}

test "a very long crack is found" {
  expect cracked_pairs(checked_cut(design_of([box(0, 0, 30, 1e10), box(31, 0, 60, 1e10)])))
    == [(0, 1)]
}

// A band along an arc that passes up through the origin. It's from `near` to `far` to the right of
// the arc, and its near side has teeth of some depth.
fn band(length: F64, radius: F64, near: F64, far: F64, sides: Size, teeth: F64) -> Polygon {
  spokes = List.filled_by(sides + 1, at => toward(length / radius * (F64(at) / F64(sides) - 0.5)))
  edge = List.filled_by(sides + 1, at => spokes[at] * (radius + near + teeth * F64(at % 2)))
  Polygon { outline: edge + spokes.reversed().map(spoke => spoke * (radius + far)) }
}

test "round pieces that almost touch have a crack if they're large" {
  (radius, count) = each((3.5, 0), (7.0, 1))
  disc = regular(90, radius)
  expect checked_cut(design_of([disc, moved(disc, 2.0 * radius + 0.05, 0)])).cracks.size == count
}

test "a long crack is listed and a short one isn't, however it's drawn and wherever it is" (
  seed: u32,
) {
  var rng = random.new(seed)
  length = if rng.chance(0.5) {
    5.0 - 3.0 * rng.float().powi(2)
  } else {
    7.0 + 9.0 * rng.float().powi(2)
  }

  (radius, gap) = (8.0 / (0.001 + rng.float()), 0.15 + 1.7 * rng.float())
  teeth = if rng.chance(0.3) { 0.5 * rng.float() } else { 0.0 }
  lengths = rng.sample([length, length + (if rng.chance(0.5) { 9.0 } else { 0.0 })], 2)
  mesh = rng.sample(
    [
      band(lengths[0], radius, gap / 2.0, 5.0, 2 * rng.between(20, 30), teeth),
      band(lengths[1], radius, -gap / 2.0, -5.0, rng.between(20, 40), 0.0),
    ],
    2,
  )

  (turn, offset) = (tau * rng.float(), if rng.chance(0.2) { 1e10 * rng.float() } else { 0.0 })
  placed = mesh.map(cell => moved(turned(cell, turn), offset, offset))
  puzzle = jigsaw.cut(design_of(placed), edit rng)
  expect puzzle.cracks.size == Int(length > 6.0)
}

test "boxes have a crack just where they face each other for long enough" (seed: u32) {
  var rng = random.new(seed), mesh = List<Polygon>(), rows = List<(F64, F64)>()
  gap = 0.05 + 1.9 * rng.float()
  for column in 0..2 {
    var low = 9.0 * rng.float()
    for _ in 0..3 {
      (left, high) = (F64(column) * (5.0 + gap), low + 3.0 + 9.0 * rng.float())
      mesh.push(box(left, low, left + 5.0, high))
      rows.push((low, high))
      low = high + (if rng.chance(0.5) { 0.0 } else { 0.1 + 3.0 * rng.float() })
    }
  }

  found = cracked_pairs(checked_cut(design_of(mesh)))
  for first in 0..6 {
    for second in first + 1..6 {
      shared = min(rows[first].1, rows[second].1) - max(rows[first].0, rows[second].0)
      if not 5.0 < shared < 7.0 { expect found.has((first, second)) == (shared > 6.0) }
    }
  }
}
