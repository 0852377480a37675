// Numbers the pieces of a division, and the edges between them.

import ../geometry/shapes { Point }
import ./division { Division, Origin }
import ./plane { Plane, twin }

// A boundary that turns by more than this has a corner. Gentler turns are taken as part of a curve,
// whose sides may each be far too short for a tab.
const corner_turn = F64(25).to_radians()

// A stretch of boundary from one corner to the next. `left` and `right` are the pieces beside its
// path, and an edge on the shape's border has none on its right.
pub data Edge { path: List<Point>, left: Int, right: Int? }

// A piece before it has tabs. Each ring lists edges in order, and the first ring is the outline.
pub data Region { origin: Origin, area: F64, rings: List<List<Int>> }

// The shared edges come before those on the border.
pub data Layout { regions: List<Region>, edges: List<Edge> }

pub fn Layout.new(divided: Division) -> Layout {
  drawn = divided.plane
  is_corner = find_corners(drawn)
  pieces = divided.pieces()
  var piece_of = List<Int?>.filled(drawn.faces.size, none)
  for piece, (face, _) in pieces { piece_of[face] = piece }

  // For each piece, this has its rings, each split into the runs of darts that make an edge.
  runs = pieces.map(((face, _)) => {
    drawn.faces[face].rings.map(ring => split_at_corners(drawn, ring, is_corner))
  })

  // A shared edge has a run on each side, and the one from its first piece stands for it.
  var edges = List<Edge>(), edge_starting_with = Map<Int, Int>()
  for wants_shared in [true, false] {
    for left, rings in runs {
      for run in rings.flat_map(ring => ring) {
        right = piece_of[drawn.across(run[0])]
        if (right is not none) != wants_shared { continue }
        if right is some(other) and other < left { continue }
        back = twin(run[run.size - 1])
        edge_starting_with[run[0]] = edges.size
        edge_starting_with[back] = edges.size
        edges.push(Edge { path: drawn.corners(run + [back]), left, right })
      }
    }
  }

  var regions = List<Region>()
  for piece, (face, origin) in pieces {
    rings = runs[piece].map(ring => ring.map(run => {
      edge_starting_with.get(run[0]) else panic("both sides of an edge have the same corners")
    }))

    regions.push(Region { origin, area: drawn.faces[face].area, rings })
  }

  Layout { regions, edges }
}

// Says of each point whether edges end there, because boundaries meet or one turns sharply.
fn find_corners(drawn: Plane) -> List<Bool> {
  var directions = List.filled(drawn.points.size, List<Point>())
  for dart, start in drawn.starts { directions[start].push(drawn.segment(dart).direction()) }
  directions.map(fan => fan.size != 2 or -fan[0].dot(fan[1]) < corner_turn.cos())
}

fn split_at_corners(drawn: Plane, ring: [Int], is_corner: [Bool]) -> List<List<Int>> {
  // A ring with no corner starts at its lowest-numbered point, so that both its sides agree.
  first = ring.find_min_by(dart => (not is_corner[drawn.starts[dart]], drawn.starts[dart]))
    else panic("a ring has darts")

  var runs = List<List<Int>>()
  for dart in ring[first..] + ring[..first] {
    if runs.is_empty() or is_corner[drawn.starts[dart]] { runs.push([]) }
    runs[runs.size - 1].push(dart)
  }

  runs
}
