// Smooth sides that were drawn within a snap of each other, each with points of its own.

import jigsaw { Point, Polygon, Puzzle, point }
import math { tau }
import random
import ../demo/meshes { box, bricks }
import ./designs { design_of, unchecked_cut }
import ./figures { regular, sampled, turned }
import ./rules { checked_cut }
import ./summaries { shared_cuts }

fn has_one_edge_with_a_tab(puzzle: Puzzle) -> Bool {
  shared_cuts(puzzle).map(cut => cut.joint is :tab(_)) == [true] and puzzle.loose_pieces.is_empty()
}

test "a larger snap closes the crack around a disc, as one edge with a tab" {
  frame = Polygon { ..box(-40, -40, 40, 40), holes: [regular(200, 20.08).outline] }
  design = design_of([regular(180, 20), frame], snap: 0.1)
  expect has_one_edge_with_a_tab(checked_cut(design))
}

test "so does the default snap, around a finer disc" {
  frame = Polygon { ..box(-40, -40, 40, 40), holes: [regular(1500, 20.015).outline] }
  design = design_of([regular(1440, 20), frame])
  expect has_one_edge_with_a_tab(unchecked_cut(design))
}

test "and between straight sides whose points are staggered" {
  first = List.filled_by(301, at => point(30, 0.1 * F64(at))) + [point(0, 30), point(0, 0)]
  second = [point(30.015, 0)]
    + List.filled_by(300, at => point(30.015, 0.05 + 0.1 * F64(at)))
    + [point(30.015, 30), point(60, 30), point(60, 0)]
  mesh: List<Polygon> = [Polygon { outline: first }, Polygon { outline: second }]
  expect has_one_edge_with_a_tab(checked_cut(design_of(mesh)))
}

test "a junction that welding slides along leaves no short edge behind" {
  (rim, hole) = (regular(128, 30).outline, turned(regular(1316, 29.73), 0.002 * F64(each(0..12))))
  mesh: List<Polygon> = [
    Polygon { outline: copy rim[..=64] },
    Polygon { ..box(-70, -70, 70, 70), holes: [hole.outline] },
    Polygon { outline: rim[64..] + rim[..1] },
  ]

  puzzle = unchecked_cut(design_of(mesh, snap: 0.3))
  expect shared_cuts(puzzle).map(cut => cut.joint is :tab(_)) == [true, true, true]
}

// A gentle wave along the x axis, which may be flat.
data Wave { height: F64, phase: F64 }

// Follows a wave at some distance above it, with points that are fine or coarse, even or not. They
// stray from the curve by under 0.002.
fn Wave.drawn(self, from: F64, to: F64, above: F64, edit rng: random.Rng) -> List<Point> {
  (spacing, is_even) = (0.02 + 0.8 * rng.float().powi(3), rng.chance(0.5))
  var xs = List<F64>(), x = from
  while x < to {
    xs.push(x)
    x += if is_even { spacing } else { spacing * (0.1 + 0.9 * rng.float()) }
  }

  (xs + [to]).map(each => point(each, above + @height * (each / 10.0 + @phase).sin()))
}

fn closed_at(y: F64, side: [Point]) -> Polygon {
  Polygon { outline: side + [point(side[side.size - 1].x, y), point(side[0].x, y)] }
}

// Two polygons lie along the top of a third, within a snap of it on either side. They meet at
// x = `middle`, and the ends of all three may or may not be in line.
fn three_along_a_wave(middle: F64, snap: F64, edit rng: random.Rng) -> List<Polygon> {
  wave = Wave {
    height: if rng.chance(0.3) { 0.0 } else { 2.0 * rng.float() },
    phase: tau * rng.float(),
  }

  (above, inset) =
    (0.88 * snap * (2.0 * rng.float() - 1.0), if rng.chance(0.5) { 0.0 } else { 3.0 })
  shapes = [
    closed_at(-30, wave.drawn(0, 2.0 * middle, 0, edit rng)),
    closed_at(30, wave.drawn(inset, middle, above, edit rng)),
    closed_at(30, wave.drawn(middle, 2.0 * middle - inset, above, edit rng)),
  ]

  turn = tau * rng.float()
  rng.sample(shapes, 3).map(shape => turned(shape, turn))
}

test "smooth sides within a snap are one edge with a tab, wherever each has its points" (
  seed: u32,
) {
  var rng = random.new(seed)
  snap = 0.02 + 0.2 * rng.float().powi(3)
  design = design_of(three_along_a_wave(30, snap, edit rng), snap: snap)
  puzzle = jigsaw.cut(design, edit rng)
  expect shared_cuts(puzzle).map(cut => cut.joint is :tab(_)) == [true, true, true]
  expect puzzle.cracks.is_empty() and puzzle.thin_necks.is_empty()
}

fn expect_whole_edges_beside_silhouettes(seed: Int) {
  var rng = random.new(seed), mesh = three_along_a_wave(6, 0.02, edit rng)
  silhouettes = mesh.split_off(rng.between(1, 2))
  puzzle = checked_cut(design_of(mesh, silhouettes))
  expect shared_cuts(puzzle).size == 3 and puzzle.cracks.is_empty()
}

test "they're one edge beside a silhouette too, and it keeps its outline" (seed: u32) {
  expect_whole_edges_beside_silhouettes(seed)
}

test "also where its corner is merged away, and a cell has a point near where that was" {
  expect_whole_edges_beside_silhouettes(4_220_577_535)
}

fn expect_fine_bricks_share_whole_edges(seed: Int) {
  var rng = random.new(seed)
  mesh = bricks(1, 2, 20).map(brick => {
    (low, high, inset) = (brick.outline[0], brick.outline[2], 0.09 * rng.float() - 0.045)
    shape = box(low.x + inset, low.y + inset, high.x - inset, high.y - inset)
    sampled(shape, 0.05 + 0.4 * rng.float())
  })

  design = design_of(rng.sample(mesh, 3), snap: 0.1)
  expect shared_cuts(jigsaw.cut(design, edit rng)).map(cut => cut.joint is :tab(_))
    == [true, true, true]
}

test "finely drawn bricks share whole edges, though their corners merge with their own points" (
  seed: u32,
) {
  expect_fine_bricks_share_whole_edges(seed)
}

test "also where that slides a junction four snaps from a corner" {
  expect_fine_bricks_share_whole_edges(3_479_092_781)
}
