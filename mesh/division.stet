// Decides which parts of the plane are pieces.

import graph { UnionFind }
import ../design { Design, Problem, Source, polygons_of, snap_of }
import ../geometry/shapes { Point }
import ./overlay { Overlay }
import ./plane { Plane, twin }

// What a piece was made from, by position in the design's lists. Beside a silhouette, a piece may
// have parts of several cells, and a cell may be in several pieces.
pub type Origin = cells(List<Int>) | silhouette(Int)

// A face that has an origin is a piece. The others are outside the shape, or gaps in it.
pub data Division { plane: Plane, origins: List<Origin?> }

pub spec fn Division.is_sound(self) -> Bool {
  @plane.is_sound() and @origins.size == @plane.faces.size
}

pub fn Division.new(asked: Design) -> Division fails Problem {
  claim if succeeds { result.is_sound() }

  overlay = Overlay(polygons_of(asked), snap_of(asked))
  origins = overlay.covers.map(cover => origin_of(cover))
  overlaid = Division { plane: overlay.plane, origins }
  overlaid.joined_across(overlaid.darts_inside_polygons())
}

// The mesh's sides run on under a silhouette, and a seam leaves a side inside the polygon it joins.
fn Division.darts_inside_polygons(self) -> List<Int> {
  var inside = List<Int>()
  for dart, face in @plane.face_of {
    if @origins[face] is not none and @origins[@plane.across(dart)] == @origins[face] {
      inside.push(dart)
    }
  }

  inside
}

pub fn Division.is_silhouette(self, face: Int) -> Bool { @origins[face] is some(:silhouette(_)) }

// Joins the two faces beside each dart, and erases every link between faces that are then one.
pub fn Division.joined_across(self, darts: [Int]) -> Division {
  claim result.is_sound()

  var joined = UnionFind()
  for dart in darts { _ = joined.union(@plane.face_of[dart], @plane.across(dart)) }
  group_of = joined.labels(@origins.size)
  var group_origins = List<Origin?>.filled(@origins.size, none)
  for face, origin in @origins {
    group_origins[group_of[face]] = combined(group_origins[group_of[face]], origin)
  }

  var links = List<(Int, Int)>(), beside = List<Origin?>()
  for dart in 0..@plane.starts.size by 2 {
    (left, right) = (group_of[@plane.face_of[dart]], group_of[@plane.across(dart)])
    if left == right { continue }
    links.push((@plane.starts[dart], @plane.starts[twin(dart)]))
    beside.extend([group_origins[left], group_origins[right]])
  }

  @relinked(links, beside)
}

// Replaces each chain of darts by one link between its ends. No other link may be in the way.
pub fn Division.straightened(self, chains: [List<Int>]) -> Division {
  claim result.is_sound()

  replaced = Set.of(chains.flat_map(chain => chain).map(dart => dart / 2))
  var ends = chains.map(chain => (chain[0], chain[chain.size - 1]))
  for dart in 0..@plane.starts.size by 2 {
    if not replaced.has(dart / 2) { ends.push((dart, dart)) }
  }

  var links = List<(Int, Int)>(), beside = List<Origin?>()
  for (first, last) in ends {
    links.push((@plane.starts[first], @plane.starts[twin(last)]))
    beside.extend([@origins[@plane.face_of[first]], @origins[@plane.across(first)]])
  }

  @relinked(links, beside)
}

// Puts other links between the same points. `beside` has the origin on each new dart's left.
fn Division.relinked(self, links: [(Int, Int)], beside: [Origin?]) -> Division {
  claim result.is_sound()

  plane = Plane(copy @plane.points, links)
  var origins = List<Origin?>.filled(plane.faces.size, none)
  for dart, face in plane.face_of {
    if origins[face] is none { origins[face] = beside[dart] }
  }

  Division { plane, origins }
}

// Returns each piece's face and origin, in the order of the mesh and then of the silhouettes.
pub fn Division.pieces(self) -> List<(Int, Origin)> {
  claim every piece in result {
    0 <= piece.0 < @origins.size and @origins[piece.0] == piece.1
  }

  claim every face, origin in @origins {
    origin is none or any piece in result { piece.0 == face }
  }

  claim result.all_distinct(piece => piece.0)

  var pieces = List<(Int, Origin)>()
  for face, origin in @origins { pieces.push((face, origin else continue)) }

  pieces.sorted_by(((_, origin)) => match origin {
    :cells(cells) => (0, cells[0])
    :silhouette(at) => (1, at)
  })
}

// Returns the design's polygons that a face is made from.
pub fn Division.sources_of(self, face: Int) -> List<Source> {
  match @origins[face] {
    some(:cells(cells)) => cells.map(cell => Source.cell(cell))
    some(:silhouette(figure)) => [:silhouette(figure)]
    none => []
  }
}

pub fn Division.rings_of(self, face: Int) -> List<List<Point>> {
  @plane.faces[face].rings.map(ring => @plane.corners(ring))
}

fn combined(so_far: Origin?, added: Origin?) -> Origin? {
  (some(:cells(known)), some(:cells(more))) = (so_far, added) else return added
  :cells(Set.of(known + more).keys().sorted())
}

fn origin_of(cover: [Source]) -> Origin? fails Problem {
  cells = cover.filter_map(source => if source is :cell(at) { at } else { none }).sorted()
  if cells is [first, second, ..] { fail :overlap(:cell(first), :cell(second)) }
  figures = cover.filter_map(source => if source is :silhouette(at) { at } else { none }).sorted()
  if figures is [first, second, ..] { fail :overlap(:silhouette(first), :silhouette(second)) }
  if figures is [figure] { return :silhouette(figure) }
  if cells.is_empty() { none } else { :cells(cells) }
}
