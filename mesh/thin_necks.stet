// Lists the places where a piece may break. It only reports them, and changes no piece.
//
// There are five kinds, and a piece's entries come in this order:
// - A neck, where the piece narrows and widens again.
// - A touch, where its boundary passes through a point twice.
// - A parting, where a silhouette has fallen into several pieces.
// - An opening, where a hole met the outline or another hole along a length.
// - A stretch, where the piece stays thin for a long way.

import ../design { Design, Source, polygon_of, snap_of }
import ../geometry/necks { Neck }
import ../geometry/shapes { Point, Segment, distance }
import ../geometry/stretches { find_stretches }
import ../geometry/thin_places { pick_necks }
import ./division { Division }
import ./openings { find_openings }

// A line across a piece, where it's pinched or stays thin. Where a silhouette falls apart, or a
// piece touches itself, it has no length.
pub data ThinNeck { piece: Int, from: Point, to: Point }

pub spec fn lists_necks(listed: [ThinNeck], piece: Int, necks: [Neck]) -> Bool {
  every neck in necks {
    any each in listed {
      each.piece == piece
        and identical(each.from, neck.span.from)
        and identical(each.to, neck.span.to)
    }
  }
}

// The faces that each of the design's polygons is in.
type Parts = Map<Source, List<Int>>

pub fn find_thin_necks(divided: Division, asked: Design) -> List<ThinNeck> {
  claim every at, piece in divided.pieces() {
    lists_necks(result, at, picked_necks(divided, piece.0, asked.min_neck))
  }

  pieces = divided.pieces()
  var parts = Parts(), found = List<ThinNeck>()
  for (face, _) in pieces {
    for source in divided.sources_of(face) { parts.get_or_insert(source, []).push(face) }
  }

  for piece, (face, _) in pieces {
    invariant every at in 0..piece {
      lists_necks(found, at, picked_necks(divided, pieces[at].0, asked.min_neck))
    }

    lines = lines_to_list(divided, face, parts, asked)
    found.append(lines.map(line => ThinNeck { piece, from: line.from, to: line.to }))
  }

  found
}

// Returns the one or two necks that stand for each of a face's thin places.
pub fn picked_necks(divided: Division, face: Int, min_neck: F64) -> List<Neck> {
  pick_necks(divided.rings_of(face), min_neck)
}

fn lines_to_list(divided: Division, face: Int, parts: Parts, asked: Design) -> List<Segment> {
  claim every neck in picked_necks(divided, face, asked.min_neck) {
    any line in result { identical(line, neck.span) }
  }

  var lines = picked_necks(divided, face, asked.min_neck).map(neck => neck.span)
  var places = touches_of(divided, face)
  if parting_of(divided, face, parts) is some(place) { places.push_unique(place) }
  lines.append(places.map(place => Segment { from: place, to: place }))

  rings = divided.rings_of(face)
  long = find_stretches(rings, asked.min_neck, lines)

  // An opening needs no entry if one of its tips ends a stretch, or has an entry beside it.
  for tips in openings_of(divided, face, rings, parts, asked) {
    is_told = tips.any(tip => {
      long.corners.has(tip) or lines.any(line => line.is_near_point(tip, asked.min_neck))
    })

    if not is_told { lines.push(Segment { from: tips[0], to: tips[0] }) }
  }

  lines + long.lines + long.slight_necks
}

// Returns the points that a face's boundary passes through more than once.
fn touches_of(divided: Division, face: Int) -> List<Point> {
  var visits = Map<Int, Int>()
  for dart in divided.plane.faces[face].darts() { visits.increment(divided.plane.starts[dart]) }
  visits.filter_map((start, count) => if count > 1 { divided.plane.points[start] } else { none })
}

// A silhouette that's pinched to nothing falls into parts. If a face is one, this returns its
// corner that's nearest to the others.
fn parting_of(divided: Division, face: Int, parts: Parts) -> Point? {
  some(:silhouette(figure)) = divided.origins[face] else return none
  others = faces_of(:silhouette(figure), parts).filter(other => other != face)
  if others.is_empty() { return none }
  facing = others.flat_map(other => corners_of(divided, other))
  corners = corners_of(divided, face)
  corners.min_by(corner => gap_between(corner, facing))
}

// Returns the tips of each opening in a face's rings. A polygon that's in several pieces isn't
// searched.
fn openings_of(
  divided: Division,
  face: Int,
  rings: [List<Point>],
  parts: Parts,
  asked: Design,
) -> List<List<Point>> {
  var found = List<List<Point>>()
  for source in divided.sources_of(face) {
    if faces_of(source, parts).size > 1 { continue }
    figures = if source is :cell(_) { silhouettes_beside(divided, face, asked) } else { [] }
    drawn = polygon_of(asked, source)
    found.append(find_openings(rings, drawn, figures, snap_of(asked), asked.min_neck))
  }

  found
}

// Returns their outlines, as they were drawn.
fn silhouettes_beside(divided: Division, face: Int, asked: Design) -> List<List<Point>> {
  figures = divided.plane.faces[face].darts().filter_map(dart => {
    origin = divided.origins[divided.plane.across(dart)]
    if origin is some(:silhouette(figure)) { figure } else { none }
  })

  Set.of(figures).map(figure => asked.silhouettes[figure].outline)
}

fn faces_of(source: Source, parts: Parts) -> [Int] {
  parts.get(source) else panic("every piece's polygons were noted")
}

fn corners_of(divided: Division, face: Int) -> List<Point> {
  divided.plane.corners(divided.plane.faces[face].darts())
}

fn gap_between(corner: Point, others: [Point]) -> F64 {
  var least = F64.infinity()
  for other in others { least = min(least, distance(corner, other)) }
  least
}
