// The finished puzzle: its cutting list, and what follows from that.

import /geometry/shapes { Point, Polygon }
import /mesh/division { Origin }
import /mesh/layout { Region }

// Pieces and cuts are referred to by their positions in these lists.
pub data Puzzle {
  pieces: List<Piece>,

  // The cutting list, with each edge once. The border comes last, so the sheet stays held.
  cuts: List<Cut>,
}

pub data Piece {
  origin: Origin,

  // The outline has the piece on its left, and so does each hole.
  shape: Polygon,

  // The pieces that share an edge with this one, each listed once.
  neighbors: List<Int>,
}

// One edge, as points to join with straight lines. `left` and `right` are the pieces beside it if y
// points up. On the shape's border, there's none on the right.
pub data Cut { path: List<Point>, left: Int, right: Int? }

pub fn assemble(regions: [Region], take cuts: List<Cut>) -> Puzzle {
  neighbors = find_neighbors(regions.size, cuts)
  pieces = List.filled_by(regions.size, piece => {
    rings = regions[piece].rings.map(ring => trace_ring(piece, ring, cuts))
    shape = Polygon { outline: rings[0], holes: copy rings[1..] }
    Piece { origin: regions[piece].origin, shape, neighbors: neighbors[piece] }
  })

  Puzzle { pieces, cuts }
}

// Joins the cuts around a piece. Both pieces beside a cut get the very same points.
fn trace_ring(piece: Int, ring: [Int], cuts: [Cut]) -> List<Point> {
  var points = List<Point>()
  for at in ring {
    path = if cuts[at].left == piece { cuts[at].path } else { cuts[at].path.reversed() }
    points.extend(path[..path.size - 1])
  }

  points
}

fn find_neighbors(piece_count: Size, cuts: [Cut]) -> List<List<Int>> {
  var neighbors = List.filled(piece_count, List<Int>())
  for cut in cuts {
    right = cut.right else continue
    neighbors[cut.left].push_unique(right)
    neighbors[right].push_unique(cut.left)
  }

  neighbors
}
