// Decides which parts of the plane are pieces.

import /design { Design, Problem, Source, polygons_of, snap_of }
import /geometry/necks { Neck, find_necks }
import /geometry/shapes { Point }
import ./overlay { Overlay }
import ./plane { Plane }

// What a piece was made from, by position in the design's lists.
pub type Origin = cells(List<Int>)

// A line across a piece, where it's pinched.
pub data ThinNeck { piece: Int, from: Point, to: Point }

// A face that has an origin is a piece. The others are outside the shape, or gaps in it.
pub data Division { plane: Plane, origins: List<Origin?> }

pub fn Division.new(asked: Design) -> Division fails Problem {
  drawn = Overlay(polygons_of(asked), snap_of(asked))
  origins = drawn.covers.map(cover => origin_of(cover))
  Division { plane: drawn.plane, origins }
}

// Returns each piece's face and origin, in the order of the design's polygons.
pub fn Division.pieces(self) -> List<(Int, Origin)> {
  var pieces = List<(Int, Origin)>()
  for face, origin in @origins { pieces.push((face, origin else continue)) }
  pieces.sorted_by(((_, origin)) => match origin {
    :cells(cells) => cells[0]
  })
}

pub fn Division.thin_necks(self, min_neck: F64) -> List<ThinNeck> {
  var found = List<ThinNeck>()
  for piece, (face, _) in @pieces() {
    for neck in @necks_of(face, min_neck) {
      found.push(ThinNeck { piece, from: neck.span.from, to: neck.span.to })
    }
  }

  found
}

fn Division.necks_of(self, face: Int, min_neck: F64) -> List<Neck> {
  find_necks(@plane.faces[face].rings.map(ring => @plane.corners(ring)), min_neck)
}

fn origin_of(cover: [Source]) -> Origin? fails Problem {
  cells = cover.filter_map(source => if source is :cell(at) { at } else { none }).sorted()
  if cells is [first, second, ..] { fail :overlap(:cell(first), :cell(second)) }
  if cells.is_empty() { none } else { :cells(cells) }
}
