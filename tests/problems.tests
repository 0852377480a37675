// Designs that are refused, and what the user is told.

import jigsaw { Design, Point, Polygon, Problem, grid, point, polygon }
import ../demo/meshes { box }
import ./designs { design_of, unchecked_cut }
import ./rules { checked_cut }

// A long straight side that ends at the origin, under a row of corners that close in on that end.
// Each corner is 0.6 above the line from the one before, and so only in reach once that's been met.
fn closing_in(corners: Size) -> Design {
  var row: List<Point> = [point(-2e11, 0)]
  for at in 0..corners { row.push(row[at] * 0.69 + point(0, 0.6)) }
  above = Polygon { outline: row[1..] + [point(0, 1e11)] }
  design_of([box(-2e11, -1e11, 0, 0), above], min_neck: 1e10, tolerance: 0.0, snap: 1.0)
}

test "a side that's still being split after 64 rounds is refused as tangled" {
  expect unchecked_cut(closing_in(64)).pieces.map(piece => piece.neighbors) == [[1], [0]]
  tangled = closing_in(65)
  _ = unchecked_cut(tangled) catch problem {
    expect problem == :tangled(tangled.mesh[1].outline[64])
    return
  }

  panic("it should have been refused")
}

test "a crack is closed if it's narrower than snap, and is otherwise a gap" {
  (snap, crack, is_shared) = each((0.5, 0.49, true), (0.5, 0.51, false), (0.02, 0.49, false))
  mesh: List<Polygon> = [box(0, 0, 30, 40), box(30.0 + crack, 5, 60, 35)]
  puzzle = unchecked_cut(design_of(mesh, snap: snap))
  expect puzzle.pieces[0].neighbors.has(1) == is_shared
}

test "an overlap is refused unless it's within snap, which is a hundredth of min_neck" {
  design = design_of([box(0, 0, 30, 40), box(29.981, 5, 60, 35)])
  expect checked_cut(design).pieces[0].neighbors == [1]
  expect checked_cut(Design { ..design, min_neck: 1.8 }) fails :overlap(:cell(0), :cell(1))
}

test "a long overlap is refused, though it's only a few snaps wide" {
  mesh: List<Polygon> = [box(0, 0, 30.1, 30), box(30, 0, 60, 30)]
  design = design_of(mesh)
  expect checked_cut(design) fails :overlap(:cell(0), :cell(1))
}

test "so is one that's drawn as sides no longer than a snap or two" {
  sides = each(100, 400)
  edge = List.filled_by(sides + 1, at => point(0, 4.0 * F64(at) / F64(sides)))
  mesh = [-1.0, 1.0].map(way => Polygon {
    outline: edge.map(each => each - point(0.04 * way, 0))
      + [point(9.0 * way, 4), point(9.0 * way, 0)],
  })

  expect checked_cut(design_of(mesh)) fails :overlap(:cell(0), :cell(1))
}

test "a bad silhouette is refused, by its own number" {
  good = design_of(grid(2, 2, 60, 60))
  (figure, wanted) = each(
    (polygon([(20, 20), (40, 40), (40, 20), (20, 40)]), Problem.crosses_itself(:silhouette(1))),
    (polygon([(20, 20), (40, 40)]), Problem.no_area(:silhouette(1))),
    (polygon([(20, 20), (40, 40), (F64.nan(), 0)]), Problem.bad_point(:silhouette(1))),
  )

  _ = checked_cut(Design { ..good, silhouettes: [box(5, 5, 10, 10), figure] }) catch problem {
    expect problem == wanted
    return
  }

  panic("it should have been refused")
}

test "numbers are accepted up to their limits, and no farther" {
  good = design_of([])
  (limit, beyond) = each((1e-30, 0.9e-30), (1e30, 1.1e30))
  expect checked_cut(Design { ..good, min_neck: limit, tolerance: limit, snap: limit }) succeeds
  expect checked_cut(Design { ..good, min_neck: beyond }) fails :bad_min_neck
  expect checked_cut(Design { ..good, snap: beyond }) fails :bad_snap
  expect checked_cut(Design { ..good, tolerance: 1.1e30 }) fails :bad_tolerance

  near = Design { ..good, mesh: [box(0, 0, 30, 1e12)], snap: 1.0 }
  expect checked_cut(near).pieces.size == 1
  expect checked_cut(Design { ..near, snap: 0.99 }) fails :bad_point(:cell(0))
}

test "a puzzle can be cut at the smallest and the largest scale" {
  unit = each(1e-30, 1e30)
  mesh = grid(2, 2, 30.0 * unit, 30.0 * unit)
  puzzle = unchecked_cut(design_of(mesh, min_neck: unit, tolerance: 0.0))
  expect puzzle.pieces.size == 4 and puzzle.plain_edges.is_empty() and puzzle.false_fits.is_empty()
}

fn message(problem: Problem) -> Text { "{problem}" }

test message {
  :bad_min_neck             => "min_neck has to be from 1e-30 to 1e+30"
  :bad_tolerance            => "tolerance has to be from 0 to 1e+30"
  :bad_snap                 => "snap has to be from 1e-30 to 1e+30"
  :bad_point(:cell(2))      => "cell 2 has a point that isn't finite, or is too far out to place within snap"
  :no_area(:silhouette(1))  => "silhouette 1 has no area, or is no wider than snap"
  :crosses_itself(:cell(2)) => "cell 2 crosses itself, or has a hole that isn't inside it"
  :tangled(point(3, 4.5))   => "too many sides cross within snap of (3, 4.5)"
}

fn wedge(depth: F64) -> Polygon {
  polygon([(30.0 - depth, 15), (45.0 - depth, 0), (45.0 - depth, 30)])
}

test "an overlap is mended if it averages under two snaps wide, and is at most 100 around" {
  (poking, is_accepted) = each(
    (wedge(0.096), true),
    (wedge(0.097), false),
    (box(29.97, 10, 60, 10.96), true),
    (box(29.97, 10, 60, 10.98), false),
  )

  design = design_of([box(0, 0, 30, 30), poking])
  if is_accepted {
    expect checked_cut(design).pieces.size == 2
  } else {
    expect checked_cut(design) fails :overlap(:cell(0), :cell(1))
  }
}
