// Some ways to divide a shape, for the demo and the tests.

import jigsaw { Point, Polygon, point, polygon }
import math { tau }
import random

pub fn box(left: F64, bottom: F64, right: F64, top: F64) -> Polygon {
  polygon([(left, bottom), (right, bottom), (right, top), (left, top)])
}

// Lays bricks that are `size` high and twice as long, with half bricks to end every other row.
pub fn bricks(columns: Int, rows: Int, size: F64) -> List<Polygon> {
  var cells = List<Polygon>()
  for row in 0..rows {
    for start in -(row % 2)..2 * columns by 2 {
      (left, right) = (F64(max(start, 0)), F64(min(start + 2, 2 * columns)))
      cells.push(box(left * size, F64(row) * size, right * size, F64(row + 1) * size))
    }
  }

  cells
}

// Lays rows of regular hexagons, each with a corner at the top.
pub fn hexagons(columns: Int, rows: Int, side: F64) -> List<Polygon> {
  steps = [(1, 1), (0, 2), (-1, 1), (-1, -1), (0, -2), (1, -1)]
  (across, up) = (side * F64(3).sqrt() / 2.0, side / 2.0)
  List.filled_by(columns * rows, at => {
    (column, row) = (at % columns, at / columns)
    (x, y) = (2 * column + row % 2, 3 * row)
    polygon(steps.map(step => (F64(x + step.0) * across, F64(y + step.1) * up)))
  })
}

// Makes a grid whose lines each have one wave for every cell, which strays by `depth` of its size.
pub fn wavy_squares(columns: Int, rows: Int, size: F64, depth: F64) -> List<Polygon> {
  jigsaw.grid(columns, rows, F64(columns), F64(rows)).map(cell => {
    outline = List.filled_by(4 * 16, at => {
      flat = cell.outline[at / 16].mix(cell.outline[(at / 16 + 1) % 4], F64(at % 16) / 16.0)
      (flat + point((tau * flat.y).sin(), (tau * flat.x).sin()) * depth) * size
    })

    Polygon { outline }
  })
}

// Divides a disc around the origin into a hub, and rings of curved cells that are `size` deep.
pub fn wheel(rings: Int, size: F64) -> List<Polygon> {
  var cells: List<Polygon> = [Polygon { outline: arc(size, 0, 360) }]
  for ring in 1..=rings {
    count = 8 * ring
    for cell in 0..count {
      (from, to) = (360 * cell / count, 360 * (cell + 1) / count)
      outline = arc(F64(ring + 1) * size, from, to) + arc(F64(ring) * size, from, to).reversed()
      cells.push(Polygon { outline })
    }
  }

  cells
}

// Returns a point for each whole degree.
fn arc(radius: F64, from: Int, to: Int) -> List<Point> {
  List.filled_by(to - from + 1, step => {
    angle = tau * F64(from + step) / 360.0
    point(angle.cos(), angle.sin()) * radius
  })
}

// Makes the Voronoi cells of one random site in each square of a grid.
pub fn pebbles(columns: Int, rows: Int, size: F64, edit rng: random.Rng) -> List<Polygon> {
  sites = List.filled_by(columns * rows, at => {
    point(F64(at % columns) + rng.float(), F64(at / columns) + rng.float()) * size
  })

  List.filled_by(sites.size, at => {
    var outline = box(0, 0, F64(columns) * size, F64(rows) * size).outline
    for row in max(at / columns - 3, 0)..min(at / columns + 4, rows) {
      for column in max(at % columns - 3, 0)..min(at % columns + 4, columns) {
        outline = nearer_part(outline, sites[at], sites[row * columns + column])
      }
    }

    Polygon { outline }
  })
}

// Returns the part of a convex ring that's no farther from `site` than from `rival`.
pub fn nearer_part(ring: [Point], site: Point, rival: Point) -> List<Point> {
  excess = ring.map(corner => (corner - site.mix(rival, 0.5)).dot(rival - site))
  var kept = List<Point>()
  for at, corner in ring {
    next = (at + 1) % ring.size
    if excess[at] <= 0.0 { kept.push(corner) }
    if (excess[at] <= 0.0) != (excess[next] <= 0.0) {
      kept.push(corner.mix(ring[next], excess[at] / (excess[at] - excess[next])))
    }
  }

  kept
}

pub fn moved(shape: Polygon, x: F64, y: F64) -> Polygon {
  rings = shape.rings().map(ring => ring.map(corner => corner + point(x, y)))
  Polygon { outline: rings[0], holes: copy rings[1..] }
}

// A star around the origin, with its first tip at the angle `turn`.
pub fn star(tips: Int, radius: F64, turn: F64) -> Polygon {
  outline = List.filled_by(2 * tips, at => {
    angle = turn + tau * F64(at) / F64(2 * tips)
    point(angle.cos(), angle.sin()) * (if at % 2 == 0 { radius } else { radius / 2.0 })
  })

  Polygon { outline }
}
