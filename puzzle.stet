// The finished puzzle: its cutting list, and what follows from that.

import graph { UnionFind }
import ./geometry/shapes { Point, Polygon, is_same_place }
import ./mesh/cracks { Crack }
import ./mesh/division { Origin }
import ./mesh/layout { Region }
import ./mesh/plane { times_in }
import ./mesh/thin_necks { ThinNeck }
import ./tabs/gauge { FalseFit, Gauge, Gauged, find_false_fits }

// Pieces and cuts are referred to by their positions in these lists.
pub data Puzzle {
  pieces: List<Piece>,

  // The cutting list, with each edge once and the border last. To cut it, make a `Plan`.
  cuts: List<Cut>,

  // The shared edges that have no tab. Each one's `joint` says why.
  plain_edges: List<Int>,

  // Every pair of tabs that match within the tolerance.
  false_fits: List<FalseFit>,

  // Each place where the design itself pinches a piece thinner than `min_neck`, or leaves it that
  // thin for over three necks, or has it touch itself.
  thin_necks: List<ThinNeck>,

  // Each pair of pieces with empty space between them that stays narrower than `min_neck` for over
  // three necks, in order. Both its sides are cut, and it has no tab.
  cracks: List<Crack>,

  // The pieces, apart from silhouettes, that aren't in the largest group that tabs hold together.
  loose_pieces: List<Int>,
}

pub data Piece {
  origin: Origin,

  // The outline has the piece on its left, and so does each hole.
  shape: Polygon,

  // The pieces that share an edge with this one, each listed once.
  neighbors: List<Int>,
}

// One edge, as points to join with straight lines. `left` and `right` are the pieces beside it if y
// points up. On the shape's border, there's none on the right.
pub data Cut { path: List<Point>, left: Int, right: Int?, joint: Joint }

pub type Joint = border | tab(Tab) | plain(PlainReason)

// `owner` is the piece that has the tab, and the other has its socket. `outline` is the tab's part
// of the cut, running with the owner on its left. The neck is nowhere thinner than `neck`.
pub data Tab { owner: Int, outline: List<Point>, neck: F64 }

pub type PlainReason =
  | too_short   // The edge is shorter than 4.5 times `min_neck`.
  | crowded     // Every tab that was tried came too near a corner, a bend or another cut.
  | silhouette  // A tab would spoil a silhouette's outline.

pub spec fn lists_plain_edges(listed: [Int], cuts: [Cut]) -> Bool {
  every at: Int {
    listed.has(at) == (0 <= at < cuts.size and cuts[at].joint is :plain(_))
  }
}

pub spec fn lists_neighbors(listed: [Int], piece: Int, cuts: [Cut]) -> Bool {
  every other: Int {
    listed.has(other) == any cut in cuts { is_between(cut, piece, other) }
  }
}

pub spec fn lists_false_fits(listed: [FalseFit], cuts: [Cut], tolerance: F64) -> Bool {
  every first in 0..cuts.size {
    every second in first + 1..cuts.size {
      if cuts[first].joint is :tab(one)
          and cuts[second].joint is :tab(other)
          and Gauge(one.outline).matches(Gauge(other.outline), tolerance) {
        listed.has(FalseFit { first, second })
      }
    }
  }
}

pub spec fn lists_only_false_fits(listed: [FalseFit], cuts: [Cut], tolerance: F64) -> Bool {
  listed.all_distinct(fit => fit) and every fit in listed {
    0 <= fit.first < fit.second < cuts.size
      and cuts[fit.first].joint is :tab(one)
      and cuts[fit.second].joint is :tab(other)
      and Gauge(one.outline).matches(Gauge(other.outline), tolerance)
  }
}

// The rings have each cut that's beside a piece once, and no other, and the cuts join end to end.
pub spec fn go_around(rings: [List<Int>], piece: Int, cuts: [Cut]) -> Bool {
  every at, cut in cuts {
    times_in(rings, at) == Int(cut.left == piece or cut.right == piece)
  }
    and every ring in rings {
      every at in ring { 0 <= at < cuts.size } and every k, at in ring {
        spec before = ring[if k == 0 { ring.size - 1 } else { k - 1 }]
        is_same_place(seen_from(piece, cuts[before]).last(), seen_from(piece, cuts[at]).first())
      }
    }
}

// A shape's rings are the paths of some rings of cuts, with each shared end given once.
pub spec fn is_made_by(shape: Polygon, rings: [List<Int>], piece: Int, cuts: [Cut]) -> Bool {
  rings.size == 1 + shape.holes.size
    and identical(shape.outline, joined(rings[0], piece, cuts))
    and every at, hole in shape.holes { identical(hole, joined(rings[at + 1], piece, cuts)) }
}

spec fn joined(ring: [Int], piece: Int, cuts: [Cut]) -> [Point] {
  ring.flat_map(at => share_of(at, piece, cuts))
}

spec fn share_of(at: Int, piece: Int, cuts: [Cut]) -> [Point] {
  cut = cuts.get(at) else return []
  path = seen_from(piece, cut)
  path[..max(path.size - 1, 0)]
}

spec fn seen_from(piece: Int, cut: Cut) -> [Point] {
  if cut.left == piece { cut.path } else { cut.path.reversed() }
}

// No tab joins a piece in the group to one outside it.
pub spec fn comes_away(group: [Int], cuts: [Cut]) -> Bool {
  every cut in cuts {
    if cut.joint is :tab(_) and cut.right is some(right) { group.has(cut.left) == group.has(right) }
  }
}

// Whatever group is lifted away, the ordinary pieces that aren't listed all go or all stay.
pub spec fn lists_loose_pieces(listed: [Int], pieces: [Piece], cuts: [Cut]) -> Bool {
  every piece in listed {
    0 <= piece < pieces.size and pieces[piece].origin is :cells(_)
  }
    and every group: List<Int> {
      if comes_away(group, cuts) {
        every one in 0..pieces.size {
          every other in 0..pieces.size {
            if is_held(one, listed, pieces) and is_held(other, listed, pieces) {
              group.has(one) == group.has(other)
            }
          }
        }
      }
    }
}

spec fn is_held(at: Int, loose: [Int], pieces: [Piece]) -> Bool {
  pieces.get(at) is some(piece) and piece.origin is :cells(_) and not loose.has(at)
}

spec fn is_between(cut: Cut, one: Int, other: Int) -> Bool {
  cut.right is some(right)
    and ((cut.left == one and right == other) or (cut.left == other and right == one))
}

pub fn assemble(
  regions: [Region],
  take cuts: List<Cut>,
  take thin_necks: List<ThinNeck>,
  take cracks: List<Crack>,
  tolerance: F64,
) -> Puzzle {
  claim identical(result.cuts, old cuts)
  claim result.pieces.size == regions.size
  claim every at, piece in result.pieces { piece.origin == regions[at].origin }
  claim every at, piece in result.pieces { lists_neighbors(piece.neighbors, at, result.cuts) }
  claim every at, piece in result.pieces {
    is_made_by(piece.shape, regions[at].rings, at, result.cuts)
  }

  claim identical(result.thin_necks, old thin_necks)
  claim identical(result.cracks, old cracks)
  claim lists_loose_pieces(result.loose_pieces, result.pieces, result.cuts)
  claim lists_plain_edges(result.plain_edges, result.cuts)
  claim lists_false_fits(result.false_fits, result.cuts, tolerance)
  claim lists_only_false_fits(result.false_fits, result.cuts, tolerance)

  neighbors = find_neighbors(regions.size, cuts)
  pieces = List.filled_by(regions.size, piece => {
    shape = trace_shape(piece, regions[piece].rings, cuts)
    Piece { origin: regions[piece].origin, shape, neighbors: neighbors[piece] }
  })

  plain_edges = find_plain_edges(cuts)
  false_fits = list_false_fits(cuts, tolerance)
  loose_pieces = find_loose_pieces(pieces, cuts)
  Puzzle { pieces, cuts, plain_edges, false_fits, thin_necks, cracks, loose_pieces }
}

fn list_false_fits(cuts: [Cut], tolerance: F64) -> List<FalseFit> {
  claim lists_false_fits(result, cuts, tolerance)
  claim lists_only_false_fits(result, cuts, tolerance)

  find_false_fits(gauge_tabs(cuts), tolerance)
}

spec fn is_gauge_of(gauged: Gauged, cuts: [Cut]) -> Bool {
  0 <= gauged.cut < cuts.size
    and cuts[gauged.cut].joint is :tab(tab)
    and identical(gauged.gauge, Gauge(tab.outline))
}

fn gauge_tabs(cuts: [Cut]) -> List<Gauged> {
  claim every at, cut in cuts {
    if cut.joint is :tab(tab) {
      any each in result { each.cut == at and identical(each.gauge, Gauge(tab.outline)) }
    }
  }

  claim every each in result { is_gauge_of(each, cuts) }
  claim result.all_distinct(each => each.cut)

  var gauged = List<Gauged>()
  for at, cut in cuts {
    if cut.joint is :tab(tab) { gauged.push(Gauged { cut: at, gauge: Gauge(tab.outline) }) }
  }

  gauged
}

fn find_plain_edges(cuts: [Cut]) -> List<Int> {
  claim lists_plain_edges(result, cuts)

  var found = List<Int>()
  for at, cut in cuts {
    if cut.joint is :plain(_) { found.push(at) }
  }

  found
}

fn trace_shape(piece: Int, rings: [List<Int>], cuts: [Cut]) -> Polygon {
  claim is_made_by(result, rings, piece, cuts)

  outline = trace_ring(piece, rings[0], cuts)
  Polygon { outline, holes: rings[1..].map(ring => trace_ring(piece, ring, cuts)) }
}

// Joins the cuts around a piece. Both pieces beside a cut get the very same points.
fn trace_ring(piece: Int, ring: [Int], cuts: [Cut]) -> List<Point> {
  claim identical(result, joined(ring, piece, cuts))

  var points = List<Point>()
  for at in ring {
    path = if cuts[at].left == piece { cuts[at].path } else { cuts[at].path.reversed() }
    points.extend(path[..path.size - 1])
  }

  points
}

fn find_neighbors(piece_count: Size, cuts: [Cut]) -> List<List<Int>> {
  claim result.size == piece_count
  claim every piece, listed in result { lists_neighbors(listed, piece, cuts) }

  var neighbors = List.filled(piece_count, List<Int>())
  for at, cut in cuts {
    invariant every piece, listed in neighbors { lists_neighbors(listed, piece, cuts[..at]) }

    right = cut.right else continue
    neighbors[cut.left].push_unique(right)
    neighbors[right].push_unique(cut.left)
  }

  neighbors
}

fn find_loose_pieces(pieces: [Piece], cuts: [Cut]) -> List<Int> {
  claim lists_loose_pieces(result, pieces, cuts)

  var locked = UnionFind()
  for cut in cuts {
    invariant every group: List<Int> {
      if comes_away(group, cuts) {
        every piece: Int { group.has(piece) == group.has(locked.smallest_in_set(piece)) }
      }
    }

    if cut.joint is :tab(_) and cut.right is some(right) { _ = locked.union(cut.left, right) }
  }

  group_of = locked.labels(pieces.size)
  ordinary = List
    .filled_by(pieces.size, piece => Int(piece))
    .filter(piece => pieces[piece].origin is :cells(_))
  var sizes = List.filled(pieces.size, 0)
  for piece in ordinary { sizes[group_of[piece]] += 1 }
  largest = sizes.find_max_by(size => size) else return []
  ordinary.filter(piece => group_of[piece] != largest)
}
