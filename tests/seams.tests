// Cells that adjoin share their edges, however closely their corners crowd together.

import jigsaw { Design, Point, Polygon, point, polygon }
import math { tau }
import random
import ../demo/meshes { box, nearer_part }
import ./ruler { lines_along }
import ./rules { checked_cut }

const square = box(-30, -30, 30, 30)

fn toward(angle: F64) -> Point { point(angle.cos(), angle.sin()) }

// Cuts a mesh that fills the square, and expects no border inside that.
fn expect_seamless(take mesh: List<Polygon>) {
  puzzle = checked_cut(Design { mesh, min_neck: 2.0, tolerance: 0.2 })
  border = puzzle.cuts.filter(cut => cut.right is none).flat_map(cut => lines_along(cut.path))
  expect border.all(((from, to)) => from.mix(to, 0.5).max_abs_component() > 29.9)
}

test "a shared corner stays shared, though each cell has another just beside it" {
  right = polygon([(0.03, -30), (30, -30), (30, 30), (0, 30), (0, -30)])
  left = polygon([(-30, -30), (-0.03, -30), (0, -30), (0, 30), (-30, 30)])
  expect_seamless([right, left])
}

// The Voronoi cells of sites that are almost on a circle. They meet in a knot of tiny edges.
fn slices(edit rng: random.Rng) -> List<Polygon> {
  count = rng.between(7, 9)
  var sites = List.filled_by(count, at => {
    toward(tau * F64(at) / F64(count)) * (30.0 + 0.1 * rng.float())
  })

  rng.shuffle(edit sites)
  sites.map(site => {
    var outline = square.outline
    for rival in sites { outline = nearer_part(outline, site, rival) }
    Polygon { outline }
  })
}

test "cells that meet corner to corner have no crack or overlap" (seed: u32) {
  var rng = random.new(seed)
  expect_seamless(slices(edit rng))
}

test "cells stay joined along a side whose end is merged with another corner" {
  end = each(point(30, -0.03), point(29.98, -0.03))
  below = Polygon { outline: [point(-30, -30), point(30, -30), end, point(30, 0), point(-30, 0)] }
  expect_seamless([below, box(-30, 0, 25, 30), box(25, 0, 30, 30)])
}
