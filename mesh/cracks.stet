// Finds the pairs of pieces that almost adjoin.

import ../design { Design, snap_of }
import ../geometry/gaps { Wall, find_gaps }
import ../geometry/shapes { Point }
import ./allowances { max_shift }
import ./division { Division }
import ./layout { number_pieces }
import ./outlines { FaceOutlines, Outlines }
import ./plane { twin }

// A line across the empty space between two pieces, from the first to the second.
pub data Crack { first: Int, second: Int, from: Point, to: Point }

// Each crack names two pieces, the lower first, and each pair comes once, in order.
pub spec fn are_in_order(cracks: [Crack], piece_count: Int) -> Bool {
  every crack in cracks { 0 <= crack.first < crack.second < piece_count }
    and every at in 1..cracks.size {
      (cracks[at - 1].first, cracks[at - 1].second) < (cracks[at].first, cracks[at].second)
    }
}

pub fn find_cracks(divided: Division, asked: Design) -> List<Crack> {
  claim are_in_order(result, divided.pieces().size)

  gaps = find_gaps(walls_around_gaps(divided, asked), divided.pieces().size, asked.min_neck)
  var cracks = List<Crack>()
  for first, lines in gaps {
    others = lines.keys().sorted()
    for at, second in others {
      invariant are_in_order(cracks, gaps.size)
      invariant every crack in cracks {
        crack.first < first or (crack.first == first and at > 0 and crack.second <= others[at - 1])
      }

      if first < second and gaps[second].has(first) and lines.get(second) is some(line) {
        cracks.push(Crack { first, second, from: line.from, to: line.to })
      }
    }
  }

  cracks
}

fn walls_around_gaps(divided: Division, asked: Design) -> List<List<Wall>> {
  (plane, piece_of) = (divided.plane, number_pieces(divided))
  var darts = List<Int>(), next = Map<Int, Int>()
  for face, origin in divided.origins {
    if origin is not none { continue }
    for ring in plane.faces[face].rings {
      darts.extend(ring)
      for at, dart in ring { next[dart] = ring[(at + 1) % ring.size] }
    }
  }

  // A crack goes on through a point where only merging has made its pieces touch.
  for (one, other) in merged_touches(divided, darts, asked) {
    (after_one, after_other) = (next.get(one), next.get(other))
    next[one] = after_other else panic("every dart has a next")
    next[other] = after_one else panic("every dart has a next")
  }

  var rings = List<List<Wall>>()
  for first in darts {
    var ring = List<Wall>(), dart = first
    while next.swap_remove(dart) is some(after) {
      if piece_of[plane.across(dart)] is some(piece) {
        ring.push(Wall { piece, side: plane.segment(dart) })
      }

      dart = after
    }

    if not ring.is_empty() { rings.push(ring) }
  }

  rings
}

// Returns the pairs of darts, of those around gaps, that end where two pieces were merged together.
fn merged_touches(divided: Division, darts: [Int], asked: Design) -> List<(Int, Int)> {
  plane = divided.plane
  var outlines = FaceOutlines(), found = List<(Int, Int)>()
  for end, arriving in darts.group_by(dart => plane.starts[twin(dart)]) {
    [one, other] = arriving else continue
    first = outlines.of(plane.across(one), divided, asked)
    second = outlines.of(plane.across(other), divided, asked)
    if are_apart(first, second, plane.points[end], snap_of(asked)) { found.push((one, other)) }
  }

  found
}

// Says whether two pieces that touch at a place were drawn over a snap apart there.
fn are_apart(one: Outlines, other: Outlines, place: Point, snap: F64) -> Bool {
  (sides, faced) =
    (one.sides_near(place, max_shift * snap), other.sides_near(place, max_shift * snap))
  not (sides.is_empty() or faced.is_empty())
    and sides.all(side => not faced.any(each => each.is_near_point(side.nearest(place), snap)))
}
