// Outlines for the tests to draw with.

import jigsaw { Point, Polygon, point, polygon }
import math { tau }
import ./ruler { lines_along }

pub fn toward(angle: F64) -> Point { point(angle.cos(), angle.sin()) }

// It's around the origin, with a corner straight to the right.
pub fn regular(sides: Size, radius: F64) -> Polygon {
  Polygon { outline: List.filled_by(sides, at => toward(tau * F64(at) / F64(sides)) * radius) }
}

// A regular 4-gon around (x, y), whose corners aren't rounded. The lowest comes first.
pub fn diamond(radius: F64, x: F64, y: F64) -> Polygon {
  polygon([(x, y - radius), (x + radius, y), (x, y + radius), (x - radius, y)])
}

// Rounds each coordinate to a whole number of pixels.
pub fn traced(shape: Polygon, pixel: F64) -> Polygon {
  map_points(shape, each => point((each.x / pixel).round(), (each.y / pixel).round()) * pixel)
}

// Traces a shape all along its sides, so that even a long one becomes steps.
pub fn pixelated(shape: Polygon, pixel: F64) -> Polygon {
  traced(sampled(shape, 0.7 * pixel), pixel)
}

// Gives a shape a point at least every `spacing` along its sides.
pub fn sampled(shape: Polygon, spacing: F64) -> Polygon {
  rings = shape.rings().map(ring => lines_along(ring + [ring[0]]).flat_map(((from, to)) => {
    count = ((to - from).length() / spacing).ceil().to_int() else panic("a side is finite")
    List.filled_by(count, at => from.mix(to, F64(at) / F64(count)))
  }))

  Polygon { outline: rings[0], holes: copy rings[1..] }
}

// Turns a shape around the origin.
pub fn turned(shape: Polygon, angle: F64) -> Polygon {
  map_points(shape, each => each.rotate(toward(angle)))
}

pub fn map_points(shape: Polygon, change: fn(Point) -> Point) -> Polygon {
  rings = shape.rings().map(ring => ring.map(each => change(each)))
  Polygon { outline: rings[0], holes: copy rings[1..] }
}
