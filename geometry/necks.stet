// Finds where a polygon narrows and then widens again, however slightly, as an isthmus does. A tip
// that only tapers isn't a neck, since every corner does that.

import ./bounds_tree { BoundsTree }
import ./shapes { Bounds, Point, Segment, point, side_at }

// Allows for rounding where a neck's two sides are parallel.
const slack = 1e-6

// `span` crosses the neck, between two sides that are numbered through all the rings in turn.
pub data Neck { span: Segment, from_side: Int, to_side: Int }

// The corner at which a side starts.
data Corner { arriving: Segment, leaving: Segment }

// Returns the necks that are thinner than `limit`. Each ring has the polygon on its left.
pub fn find_necks(rings: [List<Point>], limit: F64) -> List<Neck> {
  corners = rings.flat_map(ring => List.filled_by(ring.size, at => {
    Corner { arriving: side_at(ring, (at - 1).floor_mod(ring.size)), leaving: side_at(ring, at) }
  }))

  // A neck is at its narrowest between a corner and the nearest point of some side.
  tree = BoundsTree(corners.map(corner => corner.leaving.bounds().grown(limit)))
  var found = List<Neck>()
  for from_side, corner in corners {
    from = corner.leaving.from
    nearby = tree.overlapping(Bounds.at(from))
    for to_side in nearby {
      side = corners[to_side].leaving
      span = Segment { from, to: side.nearest(from) }
      if span.length() >= limit { continue }

      // Far from the origin, the span's end is rounded too much to give its direction.
      shifted = Segment { from: side.from - from, to: side.to - from }
      across = shifted.nearest(point(0, 0))
      direction = across.normalize_or_zero()
      if not corner.juts_toward(direction) { continue }

      // A neck between two corners is found four times, and kept once.
      is_faced = if across == shifted.from {
        from_side < to_side and corners[to_side].juts_toward(-direction)
      } else {
        across != shifted.to and side.direction().cross(direction) < 0.0
      }

      if is_faced and not nearby.any(other => interrupts(corners[other].leaving, span)) {
        found.push(Neck { span, from_side, to_side })
      }
    }
  }

  found
}

// A span that leaves the polygon on its way, through a notch or a hole, isn't a neck. Its ends are
// left out, since rounding could put them just beyond the sides that they touch.
fn interrupts(side: Segment, span: Segment) -> Bool {
  middle = Segment { from: span.from.mix(span.to, 0.01), to: span.from.mix(span.to, 0.99) }
  middle.crossing(side) is not none
}

// Says whether a direction leads into the polygon, and neither side goes any farther that way.
fn Corner.juts_toward(self, direction: Point) -> Bool {
  (arriving, leaving) = (@arriving.direction(), @leaving.direction())
  (arriving + leaving).cross(direction) > 0.0
    and arriving.dot(direction) >= -slack
    and leaving.dot(direction) <= slack
}
