// Decides which parts of the plane are pieces.

import graph { UnionFind }
import ../design { Design, Problem, Source, polygon_of, polygons_of, snap_of }
import ../geometry/necks { Neck }
import ../geometry/openings { find_openings }
import ../geometry/pinches { find_thin_places }
import ../geometry/shapes { Point, Segment, distance }
import ../geometry/stretches { find_stretches }
import ./overlay { Overlay }
import ./plane { Plane, twin }

// What a piece was made from, by position in the design's lists. Beside a silhouette, a piece may
// have parts of several cells, and a cell may be in several pieces.
pub type Origin = cells(List<Int>) | silhouette(Int)

// A line across a piece, where it's pinched or stays thin. Where a silhouette falls apart, or a
// piece touches itself, it has no length.
pub data ThinNeck { piece: Int, from: Point, to: Point }

// A face that has an origin is a piece. The others are outside the shape, or gaps in it.
pub data Division { plane: Plane, origins: List<Origin?> }

pub spec fn Division.is_sound(self) -> Bool {
  @plane.is_sound() and @origins.size == @plane.faces.size
}

pub fn Division.new(asked: Design) -> Division fails Problem {
  claim if succeeds { result.is_sound() }

  drawn = Overlay(polygons_of(asked), snap_of(asked))
  origins = drawn.covers.map(cover => origin_of(cover))
  overlaid = Division { plane: drawn.plane, origins }
  overlaid.joined_across(overlaid.darts_inside_polygons())
}

// The mesh's sides run on under a silhouette, and a seam leaves a side inside the polygon it joins.
fn Division.darts_inside_polygons(self) -> List<Int> {
  var inside = List<Int>()
  for dart, face in @plane.face_of {
    if @origins[face] is not none and @origins[@plane.across(dart)] == @origins[face] {
      inside.push(dart)
    }
  }

  inside
}

pub fn Division.is_silhouette(self, face: Int) -> Bool { @origins[face] is some(:silhouette(_)) }

// Joins the two faces beside each dart, and erases every link between faces that are then one.
pub fn Division.joined_across(self, darts: [Int]) -> Division {
  claim result.is_sound()

  var joined = UnionFind()
  for dart in darts { _ = joined.union(@plane.face_of[dart], @plane.across(dart)) }
  group_of = joined.labels(@origins.size)
  var group_origins = List<Origin?>.filled(@origins.size, none)
  for face, origin in @origins {
    group_origins[group_of[face]] = combined(group_origins[group_of[face]], origin)
  }

  var links = List<(Int, Int)>(), beside = List<Origin?>()
  for dart in 0..@plane.starts.size by 2 {
    (left, right) = (group_of[@plane.face_of[dart]], group_of[@plane.across(dart)])
    if left == right { continue }
    links.push((@plane.starts[dart], @plane.starts[twin(dart)]))
    beside.extend([group_origins[left], group_origins[right]])
  }

  @redrawn(links, beside)
}

// Replaces each chain of darts by one link between its ends. No other link may be in the way.
pub fn Division.straightened(self, chains: [List<Int>]) -> Division {
  claim result.is_sound()

  replaced = Set.of(chains.flat_map(chain => chain).map(dart => dart / 2))
  var ends = chains.map(chain => (chain[0], chain[chain.size - 1]))
  for dart in 0..@plane.starts.size by 2 {
    if not replaced.has(dart / 2) { ends.push((dart, dart)) }
  }

  var links = List<(Int, Int)>(), beside = List<Origin?>()
  for (first, last) in ends {
    links.push((@plane.starts[first], @plane.starts[twin(last)]))
    beside.extend([@origins[@plane.face_of[first]], @origins[@plane.across(first)]])
  }

  @redrawn(links, beside)
}

// Draws other links between the same points. `beside` has the origin on each new dart's left.
fn Division.redrawn(self, links: [(Int, Int)], beside: [Origin?]) -> Division {
  claim result.is_sound()

  drawn = Plane(copy @plane.points, links)
  var origins = List<Origin?>.filled(drawn.faces.size, none)
  for dart, face in drawn.face_of {
    if origins[face] is none { origins[face] = beside[dart] }
  }

  Division { plane: drawn, origins }
}

// Returns each piece's face and origin, in the order of the mesh and then of the silhouettes.
pub fn Division.pieces(self) -> List<(Int, Origin)> {
  claim every piece in result {
    0 <= piece.0 < @origins.size and @origins[piece.0] == piece.1
  }

  claim every face, origin in @origins {
    origin is none or any piece in result { piece.0 == face }
  }

  claim result.all_distinct(piece => piece.0)

  var pieces = List<(Int, Origin)>()
  for face, origin in @origins { pieces.push((face, origin else continue)) }

  pieces.sorted_by(((_, origin)) => match origin {
    :cells(cells) => (0, cells[0])
    :silhouette(at) => (1, at)
  })
}

pub spec fn lists_necks(listed: [ThinNeck], piece: Int, necks: [Neck]) -> Bool {
  every neck in necks {
    any each in listed {
      each.piece == piece
        and identical(each.from, neck.span.from)
        and identical(each.to, neck.span.to)
    }
  }
}

pub fn Division.thin_necks(self, asked: Design) -> List<ThinNeck> {
  claim every at, piece in @pieces() { lists_necks(result, at, @necks_of(piece.0, asked.min_neck)) }

  (pieces, min_neck) = (@pieces(), asked.min_neck)
  var parts_of = Map<Source, List<Int>>(), found = List<ThinNeck>()
  for (face, origin) in pieces {
    for source in sources_of(origin) { parts_of.get_or_insert(source, []).push(face) }
  }

  for piece, (face, origin) in pieces {
    invariant every at in 0..piece { lists_necks(found, at, @necks_of(pieces[at].0, min_neck)) }

    necks = @necks_of(face, min_neck)
    for done, neck in necks {
      invariant every at in 0..piece { lists_necks(found, at, @necks_of(pieces[at].0, min_neck)) }
      invariant lists_necks(found, piece, necks[..done])

      found.push(ThinNeck { piece, from: neck.span.from, to: neck.span.to })
    }

    others = @other_weak_places(face, origin, necks, parts_of, asked)
    found.append(others.map(span => ThinNeck { piece, from: span.from, to: span.to }))
  }

  found
}

// Returns what has to be listed for a piece besides its necks. `parts_of` has the faces that each
// of the design's polygons is in.
fn Division.other_weak_places(
  self,
  face: Int,
  origin: Origin,
  necks: [Neck],
  parts_of: Map<Source, List<Int>>,
  asked: Design,
) -> List<Segment> {
  var places = @touches_of(face), openings = List<List<Point>>()
  rings = @rings_of(face)
  for source in sources_of(origin) {
    parts = parts_of.get(source) else panic("every piece's polygons were noted")
    if parts.size == 1 {
      figures = if source is :cell(_) { @silhouettes_beside(face, asked) } else { [] }
      drawn = polygon_of(asked, source)
      openings.append(find_openings(rings, drawn, figures, snap_of(asked), asked.min_neck))
    } else if source is :silhouette(_) {
      places.push_unique(@parting_point(face, parts))
    }
  }

  var listed =
    necks.map(neck => neck.span) + places.map(place => Segment { from: place, to: place })
  stretches = find_stretches(rings, asked.min_neck, listed)

  // An opening is already told of if one of its tips ends a stretch, or has a neck beside it.
  for tips in openings {
    is_told = tips.any(tip => {
      stretches.any(stretch => stretch.corners.has(tip))
        or listed.any(span => span.is_near_point(tip, asked.min_neck))
    })

    if not is_told { listed.push(Segment { from: tips[0], to: tips[0] }) }
  }

  listed[necks.size..] + stretches.filter_map(stretch => stretch.line)
}

// Returns the rings of the design's polygons that a face is made from.
pub fn Division.drawn_rings(self, face: Int, asked: Design) -> List<List<Point>> {
  origin = @origins[face] else return []
  sources_of(origin).flat_map(source => polygon_of(asked, source).rings())
}

// Returns their outlines, as they were drawn.
fn Division.silhouettes_beside(self, face: Int, asked: Design) -> List<List<Point>> {
  figures = @plane.faces[face].darts().filter_map(dart => {
    if @origins[@plane.across(dart)] is some(:silhouette(figure)) { figure } else { none }
  })

  Set.of(figures).map(figure => asked.silhouettes[figure].outline)
}

// Returns the points that a face's boundary passes through more than once.
fn Division.touches_of(self, face: Int) -> List<Point> {
  var visits = Map<Int, Int>()
  for dart in @plane.faces[face].darts() { visits.increment(@plane.starts[dart]) }
  visits.filter_map((start, count) => if count > 1 { @plane.points[start] } else { none })
}

// A silhouette that's pinched to nothing falls into parts. Returns the corner of one that's nearest
// to the others.
fn Division.parting_point(self, face: Int, parts: [Int]) -> Point {
  others = parts.filter(part => part != face).flat_map(part => @corners_of(part))
  corners = @corners_of(face)
  corners.min_by(corner => gap_between(corner, others)) else panic("a face has corners")
}

fn gap_between(corner: Point, others: [Point]) -> F64 {
  var least = F64.infinity()
  for other in others { least = min(least, distance(corner, other)) }
  least
}

fn Division.corners_of(self, face: Int) -> List<Point> {
  @plane.corners(@plane.faces[face].darts())
}

// Returns one or two for each thin place.
pub fn Division.necks_of(self, face: Int, min_neck: F64) -> List<Neck> {
  find_thin_places(@rings_of(face), min_neck)
}

pub fn Division.rings_of(self, face: Int) -> List<List<Point>> {
  @plane.faces[face].rings.map(ring => @plane.corners(ring))
}

fn sources_of(origin: Origin) -> List<Source> {
  match origin {
    :cells(cells) => cells.map(cell => Source.cell(cell))
    :silhouette(figure) => [:silhouette(figure)]
  }
}

fn combined(so_far: Origin?, added: Origin?) -> Origin? {
  (some(:cells(known)), some(:cells(more))) = (so_far, added) else return added
  :cells(Set.of(known + more).keys().sorted())
}

fn origin_of(cover: [Source]) -> Origin? fails Problem {
  cells = cover.filter_map(source => if source is :cell(at) { at } else { none }).sorted()
  if cells is [first, second, ..] { fail :overlap(:cell(first), :cell(second)) }
  figures = cover.filter_map(source => if source is :silhouette(at) { at } else { none }).sorted()
  if figures is [first, second, ..] { fail :overlap(:silhouette(first), :silhouette(second)) }
  if figures is [figure] { return :silhouette(figure) }
  if cells.is_empty() { none } else { :cells(cells) }
}
