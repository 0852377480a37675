// Outlines for the tests to draw with.

import jigsaw { Point, Polygon, point }
import math { tau }
import ./ruler { lines_along }

pub fn toward(angle: F64) -> Point { point(angle.cos(), angle.sin()) }

// It's around the origin, with a corner straight to the right.
pub fn regular(sides: Size, radius: F64) -> Polygon {
  Polygon { outline: List.filled_by(sides, at => toward(tau * F64(at) / F64(sides)) * radius) }
}

// Rounds each coordinate to a whole number of pixels.
pub fn traced(shape: Polygon, pixel: F64) -> Polygon {
  rings = shape.rings().map(ring => ring.map(each => {
    point((each.x / pixel).round(), (each.y / pixel).round()) * pixel
  }))

  Polygon { outline: rings[0], holes: copy rings[1..] }
}

// Gives a shape a point at least every `spacing` along its sides.
pub fn sampled(shape: Polygon, spacing: F64) -> Polygon {
  rings = shape.rings().map(ring => lines_along(ring + [ring[0]]).flat_map(((from, to)) => {
    count = ((to - from).length() / spacing).ceil().to_int() else panic("a side is finite")
    List.filled_by(count, at => from.mix(to, F64(at) / F64(count)))
  }))

  Polygon { outline: rings[0], holes: copy rings[1..] }
}

// Turns a shape around the origin.
pub fn turned(shape: Polygon, angle: F64) -> Polygon {
  rings = shape.rings().map(ring => ring.map(each => each.rotate(toward(angle))))
  Polygon { outline: rings[0], holes: copy rings[1..] }
}
