// Finds the faces that a set of straight links divides the plane into.
//
// Each link is a pair of darts, one each way, and a dart belongs to the face on its left.

import ../geometry/bounds_tree { BoundsTree }
import ../geometry/shapes { Bounds, Point, Segment, encloses, signed_area }

// The face that surrounds all the others.
pub const outside = 0

// Each ring is a list of darts. The first is the outline and the rest are holes, except that the
// outside face has only holes, and no area.
pub data Face { rings: List<List<Int>>, area: F64 }

pub type Plane {
  pub readonly points: List<Point>,
  pub readonly starts: List<Int>,  // The point that each dart leaves.
  pub readonly face_of: List<Int>,
  pub readonly faces: List<Face>,
}

// Returns the dart that goes the other way along the same link.
pub fn twin(dart: Int) -> Int { dart ^ 1 }

// Link n joins two points, and becomes darts 2n and 2n + 1. Links may only meet at their ends, and
// each has to be part of some ring.
pub fn Plane.new(take points: List<Point>, links: [(Int, Int)]) -> Plane {
  var starts = List<Int>()
  for (from, to) in links { starts.extend([from, to]) }
  face_of = List.filled(starts.size, outside)
  var plane = Plane { points, starts, face_of, faces: [Face { rings: [], area: 0.0 }] }

  var holes = List<List<Int>>()
  for ring in plane.trace_rings() {
    area = signed_area(plane.corners(ring))
    if area > 0.0 { plane.faces.push(Face { rings: [ring], area }) } else { holes.push(ring) }
  }

  plane.place_holes(holes)
  for number, face in plane.faces {
    for ring in face.rings {
      for dart in ring { plane.face_of[dart] = number }
    }
  }

  plane
}

pub fn Plane.segment(self, dart: Int) -> Segment {
  Segment { from: @points[@starts[dart]], to: @points[@starts[twin(dart)]] }
}

// Returns the point that each dart leaves.
pub fn Plane.corners(self, darts: [Int]) -> List<Point> {
  darts.map(dart => @points[@starts[dart]])
}

// Returns the face on a dart's right.
pub fn Plane.across(self, dart: Int) -> Int { @face_of[twin(dart)] }

pub fn Face.darts(self) -> List<Int> { @rings.flat_map(ring => ring) }

fn Plane.trace_rings(self) -> List<List<Int>> {
  next = @sharpest_left_turns()
  var rings = List<List<Int>>(), is_traced = List.filled(next.size, false)
  for first in 0..next.size {
    var ring = List<Int>(), dart = first
    while not is_traced[dart] {
      decreases is_traced.count(traced => not traced)

      is_traced[dart] = true
      ring.push(dart)
      dart = next[dart]
    }

    if not ring.is_empty() { rings.push(ring) }
  }

  rings
}

// Returns the dart that follows each one around its face.
fn Plane.sharpest_left_turns(self) -> List<Int> {
  var leaving = List.filled(@points.size, List<Int>()), next = List.filled(@starts.size, 0)
  for dart, start in @starts { leaving[start].push(dart) }
  for edit fan in leaving {
    fan.sort_by(dart => {
      direction = @segment(dart).direction()
      direction.y.atan2(direction.x)
    })

    for at, dart in fan { next[twin(fan[(at + 1) % fan.size])] = dart }
  }

  next
}

// Gives each clockwise ring to the innermost face around it.
fn Plane.place_holes(edit self, holes: [List<Int>]) {
  outlines = @faces[1..].map(face => @corners(face.rings[0]))
  tree = BoundsTree(outlines.map(outline => Bounds.around(outline)))
  for hole in holes {
    corners = @corners(hole)

    // An outline that shares a corner with the hole is one of those that fill it.
    around = tree.overlapping(Bounds.around(corners[..1])).filter(at => {
      not outlines[at].has(corners[0]) and encloses(outlines[at], corners[0])
    })

    face = if around.min_by(at => signed_area(outlines[at])) is some(innermost) {
      innermost + 1
    } else {
      outside
    }

    @faces[face].rings.push(hole)
    if face != outside { @faces[face].area += signed_area(corners) }
  }
}
