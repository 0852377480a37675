// Terms and lemmas for the proof that edges and rings have each link once.

part of layout

// A run's darts lead on from each other, and all have the same face on their right.
spec fn is_run(darts: [Int], plane: Plane) -> Bool {
  is_chain(darts, plane.starts) and every dart in darts {
    plane.face_of.get(twin(dart)) == plane.face_of.get(twin(darts[0]))
  }
}

// Each run leads on from the one before it, all the way around.
spec fn closes_up(runs: [List<Int>], plane: Plane) -> Bool {
  every run in runs { is_run(run, plane) } and every at, run in runs {
    spec before = runs[if at == 0 { runs.size - 1 } else { at - 1 }]
    leads_to(before[before.size - 1], run[0], plane.starts)
  }
}

spec fn times_in_runs(rings: Runs, dart: Int) -> Int {
  claim result >= 0

  rings.sum(runs => times_in(runs, dart))
}

// Of a link's two darts, this is true of the one that goes into an edge.
spec fn stands_for_link(dart: Int, plane: Plane, piece_of: [Int?]) -> Bool {
  left = piece_beside(dart, plane, piece_of) else return false
  right = piece_beside(twin(dart), plane, piece_of) else return true
  left < right
}

// No link is in two edges, or in one edge twice.
spec fn are_distinct(edges: [Edge]) -> Bool {
  every dart: Size {
    times_in_edges(edges, dart) + times_in_edges(edges, twin(dart)) <= 1
  }
}

// The first of an edge's links, as the dart that has a given piece on its left.
spec fn Edge.marker(self, piece: Int) -> Int {
  dart = @darts.first() else return -1
  if @left == piece { dart } else if @right == piece { twin(dart) } else { -1 }
}

// A run has the marker of the edge that it's along, and of no other. So counting a marker in a
// piece's runs counts that edge in its rings.
proof fn marks_one_run(
  other: Int,
  at: Int,
  run: [Int],
  piece: Int,
  edges: [Edge],
  plane: Plane,
  piece_of: [Int?],
) {
  require 0 <= other < edges.size, 0 <= at < edges.size, are_distinct(edges)
  require follows_plane(edges[at], plane, piece_of), follows_plane(edges[other], plane, piece_of)
  require edges[at].is_along(run, piece), every dart: Int { run.count_of(dart) <= 1 }

  claim run.count_of(edges[other].marker(piece)) == Int(other == at)

  dart = edges[other].darts[0]
  if other == at {
    prove run[if edges[at].left == piece { 0 } else { run.size - 1 }] == edges[at].marker(piece)
  } else {
    prove 0 <= dart < plane.face_of.size
    prove edges[other].darts.count_of(dart) > 0
    prove edges[at].darts.count_of(dart) + edges[other].darts.count_of(dart)
      <= times_in_edges(edges, dart)
    prove edges[at].darts.count_of(twin(dart)) <= times_in_edges(edges, twin(dart))
    prove not edges[at].darts.has(dart) and not edges[at].darts.has(twin(dart))
    prove not run.has(edges[other].marker(piece))
  }
}

proof fn has_ends_of(edge: Edge, run: [Int], piece: Int, plane: Plane, piece_of: [Int?]) {
  require follows_plane(edge, plane, piece_of), edge.is_along(run, piece), run.size > 0

  claim starts_at(run[0], edge.start_for(piece), plane)
  claim starts_at(twin(run[run.size - 1]), edge.end_for(piece), plane)
}
