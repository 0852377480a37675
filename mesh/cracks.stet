// Finds the pairs of pieces that almost adjoin.

import ../geometry/gaps { Wall, find_gaps }
import ../geometry/shapes { Point }
import ./division { Division }
import ./layout { number_pieces }

// A line across the empty space between two pieces, from the first to the second.
pub data Crack { first: Int, second: Int, from: Point, to: Point }

// Each crack names two pieces, the lower first, and each pair comes once, in order.
pub spec fn are_in_order(cracks: [Crack], piece_count: Int) -> Bool {
  every crack in cracks { 0 <= crack.first < crack.second < piece_count }
    and every at in 1..cracks.size {
      (cracks[at - 1].first, cracks[at - 1].second) < (cracks[at].first, cracks[at].second)
    }
}

pub fn find_cracks(divided: Division, min_neck: F64) -> List<Crack> {
  claim are_in_order(result, divided.pieces().size)

  gaps = find_gaps(walls_around_gaps(divided), divided.pieces().size, min_neck)
  var cracks = List<Crack>()
  for first, lines in gaps {
    others = lines.keys().sorted()
    for at, second in others {
      invariant are_in_order(cracks, gaps.size)
      invariant every crack in cracks {
        crack.first < first or (crack.first == first and at > 0 and crack.second <= others[at - 1])
      }

      if first < second and gaps[second].has(first) and lines.get(second) is some(line) {
        cracks.push(Crack { first, second, from: line.from, to: line.to })
      }
    }
  }

  cracks
}

fn walls_around_gaps(divided: Division) -> List<List<Wall>> {
  (drawn, piece_of) = (divided.plane, number_pieces(divided))
  var rings = List<List<Wall>>()
  for face, origin in divided.origins {
    if origin is not none { continue }
    for ring in drawn.faces[face].rings {
      rings.push(ring.filter_map(dart => {
        Wall { piece: try piece_of[drawn.across(dart)], side: drawn.segment(dart) }
      }))
    }
  }

  rings
}
