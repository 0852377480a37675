// Numbers the pieces of a division, and the edges between them.
//
// Each function's claims hold if its `is_ready` does. As a `proved require`, that would have to be
// proved again by every program that adds the package, and there the proof doesn't go through.

part proofs/layout

import ../geometry/shapes { Point }
import ./division { Division, Origin }
import ./plane { Plane, is_chain, is_ring, leads_to, times_in, twin }

// A boundary that turns by more than this has a corner. Gentler turns are taken as part of a curve,
// whose sides may each be far too short for a tab.
pub const corner_turn = F64(25).to_radians()

// A stretch of boundary from one corner to the next. `left` and `right` are the pieces beside its
// path, and an edge on the shape's border has none on its right. `darts` are the path's lines.
pub data Edge { darts: List<Int>, path: List<Point>, left: Int, right: Int? }

// A piece before it has tabs. Each ring lists edges in order, and the first ring is the outline.
pub data Region { origin: Origin, area: F64, rings: List<List<Int>> }

// The shared edges come before those on the border.
pub data Layout { regions: List<Region>, edges: List<Edge> }

// A piece's rings, each split into the runs of darts that make an edge.
type Runs = List<List<List<Int>>>

// Every link that bounds a piece is in just one edge, one way or the other, and no other link is.
pub spec fn has_each_link_once(edges: [Edge], divided: Division) -> Bool {
  divided.is_sound() and every dart, face in divided.plane.face_of {
    spec across = divided.plane.face_of[twin(dart)]
    times_in_edges(edges, dart) + times_in_edges(edges, twin(dart))
      == Int(divided.origins[face] is not none or divided.origins[across] is not none)
  }
}

spec fn times_in_edges(edges: [Edge], dart: Int) -> Int {
  edges.sum(edge => edge.darts.count_of(dart))
}

// An edge's path is its darts laid end to end, and each of those is between the edge's own pieces.
pub spec fn follows_plane(edge: Edge, plane: Plane, piece_of: [Int?]) -> Bool {
  edge.darts.size > 0 and edge.path.size == edge.darts.size + 1 and every at, dart in edge.darts {
    piece_beside(dart, plane, piece_of) == edge.left
      and piece_beside(twin(dart), plane, piece_of) == edge.right
      and starts_at(dart, edge.path[at], plane)
      and starts_at(twin(dart), edge.path[at + 1], plane)
  }
}

// A piece's rings have each edge beside it once, and no other, and the edges join end to end.
pub spec fn surrounds(rings: [List<Int>], piece: Int, edges: [Edge]) -> Bool {
  every at, edge in edges {
    times_in(rings, at) == Int(edge.left == piece or edge.right == piece)
  } and every ring in rings { joins_up(ring, piece, edges) }
}

spec fn joins_up(ring: [Int], piece: Int, edges: [Edge]) -> Bool {
  every at in ring { 0 <= at < edges.size } and every k, at in ring {
    identical(
      edges[ring[if k == 0 { ring.size - 1 } else { k - 1 }]].end_for(piece),
      edges[at].start_for(piece),
    )
  }
}

spec fn Edge.start_for(self, piece: Int) -> Point? {
  if @left == piece { @path.first() } else { @path.last() }
}

spec fn Edge.end_for(self, piece: Int) -> Point? {
  if @left == piece { @path.last() } else { @path.first() }
}

spec fn piece_beside(dart: Int, plane: Plane, piece_of: [Int?]) -> Int? {
  try piece_of.get(try plane.face_of.get(dart))
}

spec fn starts_at(dart: Int, place: Point?, plane: Plane) -> Bool {
  plane.starts.get(dart) is some(start)
    and plane.points.get(start) is some(found)
    and identical(some(found), place)
}

pub fn Layout.new(divided: Division) -> Layout {
  spec is_ready = divided.is_sound()

  claim if is_ready { has_each_link_once(result.edges, divided) }
  claim if is_ready {
    every edge in result.edges { follows_plane(edge, divided.plane, number_pieces(divided)) }
  }

  claim if is_ready {
    every at in 1..result.edges.size {
      result.edges[at].right is none or result.edges[at - 1].right is not none
    }
  }

  claim if is_ready { result.regions.size == divided.pieces().size }
  claim if is_ready {
    every piece, region in result.regions {
      region.origin == divided.pieces()[piece].1 and surrounds(region.rings, piece, result.edges)
    }
  }

  plane = divided.plane
  is_corner = find_corners(plane)
  pieces = divided.pieces()
  piece_of = number_pieces(divided)
  runs = pieces.map(((face, _)) => split_face(plane, face, is_corner))

  var found = List<Edge>()
  for left, rings in runs {
    invariant if is_ready {
      every dart: Size {
        if piece_beside(dart, plane, piece_of) is some(piece) and piece < left {
          piece_beside(twin(dart), plane, piece_of) != piece
        }
      }
    }

    invariant if is_ready {
      every edge in found { follows_plane(edge, plane, piece_of) }
    }

    invariant if is_ready {
      every dart: Int {
        times_in_edges(found, dart) == Int(
          stands_for_link(dart, plane, piece_of)
            and piece_beside(dart, plane, piece_of) is some(piece)
            and piece < left
        )
      }
    }

    found.append(edges_along(left, rings, plane, piece_of))
  }

  edges = found.sorted_by(edge => edge.right is none)

  starting_with = index_by_first_dart(edges)
  var regions = List<Region>()
  for piece, (face, origin) in pieces {
    invariant if is_ready { regions.size == piece }

    rings = edges_around(
      piece,
      runs[piece],
      edges,
      starting_with,
      proof_only(plane),
      proof_only(piece_of),
    )
    regions.push(Region { origin, area: plane.faces[face].area, rings })
  }

  Layout { regions, edges }
}

// An edge has a first dart in each direction.
fn index_by_first_dart(edges: [Edge]) -> Map<Int, Int> {
  var starting_with = Map<Int, Int>()
  for at, edge in edges {
    starting_with[edge.darts[0]] = at
    starting_with[twin(edge.darts[edge.darts.size - 1])] = at
  }

  starting_with
}

// Returns a piece's rings, with each run replaced by the edge that's along it.
fn edges_around(
  piece: Int,
  rings: Runs,
  edges: [Edge],
  starting_with: Map<Int, Int>,
  plane: ProofOnly<Plane>,
  piece_of: ProofOnly<List<Int?>>,
) -> List<List<Int>> {
  spec is_ready = plane.is_sound()
    and are_distinct(edges)
    and every edge in edges { follows_plane(edge, plane, piece_of) }
    and every runs in rings { closes_up(runs, plane) }
    and every dart: Int {
      times_in_runs(rings, dart) == Int(piece_beside(dart, plane, piece_of) == piece)
    }

  claim if is_ready { surrounds(result, piece, edges) }

  var found = List<List<Int>>()
  for number, runs in rings {
    invariant if is_ready {
      every ring in found { joins_up(ring, piece, edges) }
    }

    invariant if is_ready {
      every at, edge in edges {
        times_in(found, at) == times_in_runs(rings[..number], edge.marker(piece))
      }
    }

    var ring = List<Int>()
    for done, run in runs {
      invariant ring.size == done
        and every k, at in ring { 0 <= at < edges.size and edges[at].is_along(runs[k], piece) }
      invariant if is_ready {
        every at, edge in edges {
          ring.count_of(at) == times_in(runs[..done], edge.marker(piece))
        }
      }

      at = starting_with.get(run[0]) else panic("both sides of an edge have the same corners")
      if not edges[at].is_along(run, piece) { panic("both sides of an edge have the same links") }
      prove every dart: Int { run.count_of(dart) <= times_in(runs, dart) }
      prove every other, edge in edges {
        if is_ready { run.count_of(edge.marker(piece)) == Int(other == at) }
      } by {
        marks_one_run(other, at, run, piece, edges, plane, piece_of)
      }

      ring.push(at)
    }

    prove every k, at in ring {
      if is_ready {
        starts_at(runs[k][0], edges[at].start_for(piece), plane)
          and starts_at(twin(runs[k][runs[k].size - 1]), edges[at].end_for(piece), plane)
      }
    } by {
      has_ends_of(edges[at], runs[k], piece, plane, piece_of)
    }

    prove if is_ready { joins_up(ring, piece, edges) }
    found.push(ring)
  }

  found
}

// Says whether a run of a piece's darts is just this edge, seen from that piece's side.
fn Edge.is_along(self, run: [Int], piece: Int) -> Bool {
  if @left == piece { return run == @darts }
  @right == piece
    and run.size == @darts.size
    and every at in 0..run.size { run[at] == twin(@darts[run.size - 1 - at]) }
}

// Returns the piece that each face is, if it's one.
pub fn number_pieces(divided: Division) -> List<Int?> {
  claim result.size == divided.origins.size
  claim every face, origin in divided.origins { (result[face] is none) == (origin is none) }
  claim every face, piece in result {
    if piece is some(at) {
      0 <= at < divided.pieces().size and divided.pieces()[at].0 == face
    }
  }

  claim every at, piece in divided.pieces() { result[piece.0] == at }

  pieces = divided.pieces()
  var piece_of = List<Int?>.filled(divided.origins.size, none)
  for piece, (face, _) in pieces { piece_of[face] = piece }

  piece_of
}

// A shared edge has a run on each side, and the one from its first piece stands for it.
fn edges_along(left: Int, rings: Runs, plane: Plane, piece_of: [Int?]) -> List<Edge> {
  spec is_ready = plane.is_sound()
    and every runs in rings {
      every run in runs { is_run(run, plane) }
    }
    and every dart: Int {
      times_in_runs(rings, dart) == Int(piece_beside(dart, plane, piece_of) == left)
    }

  claim if is_ready {
    every edge in result { follows_plane(edge, plane, piece_of) }
  }

  claim if is_ready {
    every dart: Int {
      times_in_edges(result, dart)
        == if stands_for_link(dart, plane, piece_of) { times_in_runs(rings, dart) } else { 0 }
    }
  }

  claim if is_ready {
    every dart: Size {
      times_in_runs(rings, dart) == 0 or piece_beside(twin(dart), plane, piece_of) != left
    }
  }

  var edges = List<Edge>()
  for ring, runs in rings {
    invariant if is_ready {
      every dart: Size {
        times_in_runs(rings[..ring], dart) == 0 or piece_beside(twin(dart), plane, piece_of) != left
      }
    }

    for at, run in runs {
      invariant if is_ready {
        every dart: Size {
          times_in(runs[..at], dart) == 0 or piece_beside(twin(dart), plane, piece_of) != left
        }
      }

      invariant if is_ready {
        every dart: Int {
          times_in_edges(edges, dart)
            == if stands_for_link(dart, plane, piece_of) {
              times_in_runs(rings[..ring], dart) + times_in(runs[..at], dart)
            } else {
              0
            }
        }
      }

      prove if is_ready {
        every dart in run { times_in(runs, dart) > 0 }
      }

      prove if is_ready {
        every dart in run { piece_beside(dart, plane, piece_of) == left }
      }

      right = piece_of[plane.across(run[0])]
      prove if is_ready {
        every dart in run { piece_beside(twin(dart), plane, piece_of) == right }
      }

      if right == left { panic("no link has the same face on both sides") }
      if right is some(other) and other < left { continue }
      path = plane.corners(run + [twin(run[run.size - 1])])
      prove if is_ready {
        follows_plane(Edge { darts: run, path, left, right }, plane, piece_of)
      }

      edges.push(Edge { darts: run, path, left, right })
    }
  }

  edges
}

// Says of each point whether edges end there, because boundaries meet or one turns sharply.
fn find_corners(plane: Plane) -> List<Bool> {
  var directions = List.filled(plane.points.size, List<Point>())
  for dart, start in plane.starts { directions[start].push(plane.segment(dart).direction()) }
  directions.map(fan => fan.size != 2 or -fan[0].dot(fan[1]) < corner_turn.cos())
}

fn split_face(plane: Plane, face: Int, is_corner: [Bool]) -> Runs {
  spec is_ready = plane.is_sound() and 0 <= face < plane.faces.size

  claim if is_ready {
    every runs in result { closes_up(runs, plane) }
  }

  claim if is_ready {
    every dart: Int {
      times_in_runs(result, dart) == Int(plane.face_of.get(dart) == face)
    }
  }

  rings = plane.faces[face].rings
  var split = Runs()
  for at, ring in rings {
    invariant if is_ready {
      every dart: Int { times_in_runs(split, dart) == times_in(rings[..at], dart) }
    }

    split.push(split_at_corners(plane, ring, is_corner))
  }

  split
}

fn split_at_corners(plane: Plane, ring: [Int], is_corner: [Bool]) -> List<List<Int>> {
  spec is_ready = is_ring(ring, plane.starts)

  claim if is_ready { closes_up(result, plane) }
  claim if is_ready {
    every dart: Int { times_in(result, dart) == ring.count_of(dart) }
  }

  // A ring with no corner starts at its lowest-numbered point, so that both its sides agree.
  first = ring.find_min_by(dart => (not is_corner[plane.starts[dart]], plane.starts[dart]))
    else panic("a ring has darts")

  darts = ring[first..] + ring[..first]

  var runs = List<List<Int>>(), start = 0
  for end in 1..=darts.size {
    invariant if is_ready { 0 <= start < end }
    invariant if is_ready {
      if runs.size == 0 {
        start == 0
      } else {
        start > 0 and runs[0].first() == darts[0] and runs[runs.size - 1].last() == darts[start - 1]
      }
    }

    invariant if is_ready {
      every at in 1..runs.size {
        runs[at - 1].last() is some(last)
          and runs[at].first() is some(next)
          and leads_to(last, next, plane.starts)
      }
    }

    invariant if is_ready {
      every run in runs { is_run(run, plane) }
    }

    invariant if is_ready {
      every dart: Int { times_in(runs, dart) == darts[..start].count_of(dart) }
    }

    invariant if is_ready {
      every at in start..end {
        plane.face_of.get(twin(darts[at])) == plane.face_of.get(twin(darts[start]))
      }
    }

    // The face on the right should only change at a corner, but the proof doesn't have to know
    // that.
    if end < darts.size
        and not is_corner[plane.starts[darts[end]]]
        and plane.across(darts[end]) == plane.across(darts[start]) {
      continue
    }

    runs.push(copy darts[start..end])
    start = end
  }

  runs
}
