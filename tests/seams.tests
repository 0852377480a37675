// Cells that adjoin share their edges, however closely their corners crowd together.

import jigsaw { Point, Polygon, grid, point, polygon }
import math { tau }
import random
import ../demo/meshes { box, moved, nearer_part }
import ./designs { design_of }
import ./figures { toward }
import ./rules { checked_cut }
import ./summaries { border_lines, origins }

const square = box(-30, -30, 30, 30)

// Cuts a mesh that fills the square, and expects no border inside that.
fn expect_seamless(take mesh: List<Polygon>, take silhouettes: List<Polygon> = []) {
  puzzle = checked_cut(design_of(mesh, silhouettes))
  border = border_lines(puzzle)
  expect border.all(((from, to)) => from.mix(to, 0.5).max_abs_component() > 29.9)
  expect puzzle.cracks.is_empty()
}

test "a shared corner stays shared, though each cell has another just beside it" {
  right = polygon([(0.03, -30), (30, -30), (30, 30), (0, 30), (0, -30)])
  left = polygon([(-30, -30), (-0.03, -30), (0, -30), (0, 30), (-30, 30)])
  expect_seamless([right, left])
}

// The Voronoi cells of sites that are almost on a circle. They meet in a knot of tiny edges.
fn slices(edit rng: random.Rng) -> List<Polygon> {
  count = rng.between(7, 9)
  var sites = List.filled_by(count, at => {
    toward(tau * F64(at) / F64(count)) * (30.0 + 0.1 * rng.float())
  })

  rng.shuffle(edit sites)
  sites.map(site => {
    var outline = square.outline
    for rival in sites { outline = nearer_part(outline, site, rival) }
    Polygon { outline }
  })
}

test "cells that meet corner to corner have no crack or overlap" (seed: u32) {
  var rng = random.new(seed)
  expect_seamless(slices(edit rng))
}

test "cells stay joined along a side whose end is merged with another corner" {
  end = each(point(30, -0.03), point(29.98, -0.03))
  below = Polygon { outline: [point(-30, -30), point(30, -30), end, point(30, 0), point(-30, 0)] }
  expect_seamless([below, box(-30, 0, 25, 30), box(25, 0, 30, 30)])
}

// Splits the square again and again, by lines that all pass within a few snaps of its middle. Each
// ends partway along an earlier one. In half the meshes, every corner then misses by up to a snap.
fn shards(edit rng: random.Rng) -> List<Polygon> {
  var cells: List<Polygon> = [square]
  for _ in 0..10 {
    (at, through, across) =
      (rng.below(cells.size), near_middle(edit rng), toward(tau * rng.float()))
    parts = [across, -across].map(step => Polygon {
      outline: nearer_part(cells[at].outline, through - step, through + step),
    })

    if parts.all(part => part.area() > 150.0) {
      _ = cells.remove(at)
      cells.append(parts)
    }
  }

  rng.shuffle(edit cells)
  miss = if rng.chance(0.5) { 0.014 } else { 0.0 }
  for edit cell in cells {
    for edit corner in cell.outline { corner += point(rng.float(), rng.float()) * miss }
  }

  cells
}

fn near_middle(edit rng: random.Rng) -> Point { toward(tau * rng.float()) * 0.06 * rng.float() }

test "nor do cells that meet partway along their sides" (seed: u32) {
  var rng = random.new(seed)
  expect_seamless(shards(edit rng))
}

test "nor where the cells' copies of one corner are merged with three different points" {
  var rng = random.new(3_565_182_778)
  expect_seamless(shards(edit rng))
}

test "nor when a silhouette has a corner there too" (seed: u32) {
  var rng = random.new(seed)
  (tip, turn) = (near_middle(edit rng), tau * rng.float())
  figure = Polygon { outline: [tip, toward(turn) * 15.0, toward(turn + 1.0) * 15.0] }
  expect_seamless(shards(edit rng), [figure])
}

fn expect_silhouettes_adjoin(seed: Int) {
  var rng = random.new(seed)
  (silhouettes, middle) = (shards(edit rng), near_middle(edit rng))
  mesh = grid(2, 2, 100, 100).map(cell => moved(cell, middle.x - 50.0, middle.y - 50.0))
  puzzle = jigsaw.cut(design_of(mesh, silhouettes), edit rng)
  expect puzzle.pieces.size == mesh.size + silhouettes.size
}

test "silhouettes that adjoin like that have no cell showing between them" (seed: u32) {
  expect_silhouettes_adjoin(seed)
}

test "nor where a side has to follow the second of two that were joined" {
  expect_silhouettes_adjoin(2_614_584_575)
}

test "a sharp tip among them leaves no extra piece" { expect_silhouettes_adjoin(2_095_855_571) }

test "a side that's bent past a corner meets it, so that no silhouette seems to cross itself" {
  expect_silhouettes_adjoin(3_088_685_014)
}

test "corners that are merged past each other aren't taken for an overlap" {
  expect_silhouettes_adjoin(3_649_999_518)
}

test "nor for a crossing, where that makes a sliver at a sharp tip" {
  expect_silhouettes_adjoin(172_876_836)
}

test "a side isn't taken for an overlap where its two copies end at different points" {
  mesh: List<Polygon> = [
    polygon([(-17, -30), (23, -30), (0.039, -0.046), (-0.028, -0.048)]),
    polygon([(-30, -30), (-17, -30), (-0.039, -0.052), (-30, -3)]),
    polygon([(23, -30), (30, -30), (30, 2), (0.04, -0.037)]),
    polygon([(1, 30), (-30, 30), (-30, -3), (0.007, -0.053)]),
    polygon([(30, 2), (30, 14), (0.011, -0.018), (0.006, -0.053)]),
    polygon([(30, 14), (30, 30), (1, 30), (-0.001, -0.023)]),
  ]

  puzzle = checked_cut(design_of(mesh))
  expect origins(puzzle) == List.filled_by(6, at => jigsaw.Origin.cells([at]))
  expect_seamless(mesh)
}

// A side that rises from the middle, with one cell on its left and two on its right. The cell below
// has a corner just to either side of its foot, and every corner misses by up to half a snap. The
// last cell's top corner then reaches `overlap` into the left one.
fn fork(edit rng: random.Rng, overlap: F64 = 0.0) -> List<Polygon> {
  (left, right) = (-0.025 - 0.01 * rng.float(), 0.025 + 0.01 * rng.float())
  branch = (0.0, 0.02 + 0.01 * rng.float())
  var cells: List<Polygon> = [
    polygon([(-30, -30), (30, -30), (30, 0), (right, 0), (left, 0), (-30, 0)]),
    polygon([(-30, 0), (0, 0), (0, 30), (-30, 30)]),
    polygon([(0, 0), (30, 0), (30, 20), branch]),
    polygon([branch, (30, 20), (30, 30), (-overlap, 30)]),
  ]

  rng.shuffle(edit cells[1..])
  for edit cell in cells {
    for edit corner in cell.outline { corner += toward(tau * rng.float()) * 0.0099 }
  }

  cells
}

test "cells that were drawn along one side share it, wherever its ends are merged" (seed: u32) {
  var rng = random.new(seed)
  for _ in 0..3 { expect_seamless(fork(edit rng)) }
}

test "but they're refused if they really overlap along it" (seed: u32) {
  var rng = random.new(seed)
  overlap = 0.06 + 0.2 * rng.float()
  design = design_of(fork(edit rng, overlap))
  expect jigsaw.cut(design, edit rng) fails :overlap(_, _)
}
