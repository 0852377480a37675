// Cracks that are between one and two snaps wide, so that only some of their corners are merged.

import jigsaw { Polygon, point }
import math { tau }
import random
import ../demo/meshes { box, bricks }
import ../geometry/shapes { Bounds }
import ./designs { design_of }
import ./figures { map_points, turned }
import ./rules { checked_cut }
import ./summaries { cracked_pairs, origins, tab_count }

fn width_of(shape: Polygon) -> F64 {
  bounds = Bounds.around(shape.outline)
  bounds.high.x - bounds.low.x
}

// Two bricks that end at y = 30, under three that begin at `y`.
fn two_rows(y: F64) -> List<Polygon> {
  lower: List<Polygon> = [box(0, 0, 60, 30), box(60, 0, 120, 30)]
  lower + [box(0, y, 30, 60), box(30, y, 90, 60), box(90, y, 120, 60)]
}

test "a crack between two rows of bricks is closed up to a snap, and listed beyond that" {
  y = each(30.03, 30.015, 30.021, 30.039, 30.05)
  puzzle = checked_cut(design_of(two_rows(y)))
  if y < 30.02 {
    expect tab_count(puzzle) == 7 and puzzle.cracks.is_empty()
  } else {
    expect tab_count(puzzle) == 3 and cracked_pairs(puzzle) == [(0, 2), (0, 3), (1, 3), (1, 4)]
  }

  expect puzzle.plain_edges.is_empty() and puzzle.thin_necks.is_empty()
  expect not puzzle.pieces[0].neighbors.has(4)
}

test "it's listed in inches as it is in millimeters" {
  mesh = two_rows(30.03).map(brick => map_points(brick, each => each / 25.4))
  puzzle = checked_cut(design_of(mesh, min_neck: 2.0 / 25.4, tolerance: 0.2 / 25.4))
  expect tab_count(puzzle) == 3 and puzzle.plain_edges.is_empty()
  expect cracked_pairs(puzzle) == [(0, 2), (0, 3), (1, 3), (1, 4)]
}

test "so is each crack in a wall, whose bricks keep their lengths" {
  wall = bricks(10, 10, 30).map(brick => {
    (low, high) = (brick.outline[0], brick.outline[2])
    box(low.x, if low.y == 0.0 { 0.0 } else { low.y + 0.03 }, high.x, high.y)
  })

  puzzle = checked_cut(design_of(wall))
  expect puzzle.pieces.size == 105 and puzzle.pieces.all(piece => width_of(piece.shape) < 100.0)

  // There are 95 joints within the rows. Eight pairs between them have all their corners merged.
  expect puzzle.cracks.size == 180 - 8 and tab_count(puzzle) == 95 + 8
}

test "a sliver that a silhouette leaves of one brick doesn't become a hair on another" {
  puzzle = checked_cut(design_of(bricks(2, 2, 30), [box(25, 30.03, 95, 45)]))

  // The end bricks keep their slivers, as thin arms that join each to the brick below.
  expect origins(puzzle) == [:cells([0, 2]), :cells([1, 4]), :cells([3]), :silhouette(0)]
  expect puzzle.cracks.is_empty()
}

// A brick that also has a point on its long sides at each of some places.
fn brick_with(stops: [F64], left: F64, bottom: F64, right: F64, top: F64) -> Polygon {
  xs = [left] + stops.filter(x => left + 0.1 < x < right - 0.1) + [right]
  Polygon { outline: xs.map(x => point(x, bottom)) + xs.reversed().map(x => point(x, top)) }
}

// Lays three rows of bricks of any lengths, with a crack of one to two snaps between the rows.
fn expect_cracks_closed_or_listed(seed: Int) {
  var rng = random.new(seed), mesh = List<Polygon>(), places = List<(Int, F64, F64)>()
  (snap, height) = (rng.sample([0.02, 0.1], 1)[0], rng.sample([1.0, 12.0, 12.0], 1)[0])
  stops = List.filled_by(rng.below(6), _ => 60.0 * rng.float()).sorted_by(x => x)
  for row in 0..3 {
    (bottom, top) = (F64(row) * height + snap * (1.01 + 0.98 * rng.float()), F64(row + 1) * height)
    var left = if rng.chance(0.8) { 0.0 } else { 5.0 * rng.float() }
    while left < 60.0 {
      right = if left > 40.0 { 60.0 } else { left + 3.0 + 15.0 * rng.float() }
      mesh.push(brick_with(stops, left, bottom, right, top))
      places.push((row, left, right))
      left = right
    }
  }

  turn = tau * rng.float()
  puzzle = checked_cut(design_of(mesh.map(each => turned(each, turn)), snap: snap))

  expect puzzle.pieces.size == mesh.size
  for first, (row, left, right) in places {
    for second, (other_row, other_left, other_right) in places {
      if other_row != row + 1 { continue }
      facing = min(right, other_right) - max(left, other_left)
      is_shared = puzzle.pieces[first].neighbors.has(second)
      if facing > 7.0 {
        expect is_shared or cracked_pairs(puzzle).has((first, second))
      }

      if facing < -3.0 { expect not is_shared }
    }
  }
}

test "bricks that face each other across a fine crack share an edge or are listed" (seed: u32) {
  expect_cracks_closed_or_listed(seed)
}

test "a sliver that a silhouette leaves along two bricks goes to neither" (seed: u32) {
  var rng = random.new(seed)
  (bottom, turn) = (30.021 + 0.018 * rng.float(), tau * rng.float())
  figure = box(10.0 + 15.0 * rng.float(), bottom, 95.0 + 15.0 * rng.float(), 45)
  puzzle =
    checked_cut(design_of(bricks(2, 2, 30).map(each => turned(each, turn)), [turned(figure, turn)]))
  expect puzzle.cracks.is_empty() and puzzle.pieces.all(piece => {
    not (piece.origin is :cells(cells) and cells.has(0) and cells.has(1))
  })
}

test "a crack goes on through a point where its pieces' corners are merged" {
  (lower, upper) = (brick_with([15.0], 0, 0, 20, 30), brick_with([15.0, 19.0], 10, 30.03, 40, 60))
  expect cracked_pairs(checked_cut(design_of([lower, upper]))) == [(0, 1)]
}
