// Finds the faces that a set of straight links divides the plane into.
//
// Each link is a pair of darts, one each way, and a dart belongs to the face on its left.

part proofs/plane

import ../geometry/bounds_tree { BoundsTree }
import ../geometry/shapes { Bounds, Point, Segment, encloses, signed_area }

// The face that surrounds all the others.
pub const outside = 0

// Each ring is a list of darts. The first is the outline and the rest are holes, except that the
// outside face has only holes, and no area.
pub data Face { rings: List<List<Int>>, area: F64 }

pub type Plane {
  pub readonly points: List<Point>,
  pub readonly starts: List<Int>,  // The point that each dart leaves.
  pub readonly face_of: List<Int>,
  pub readonly faces: List<Face>,
}

// Returns the dart that goes the other way along the same link.
pub fn twin(dart: Int) -> Int {
  claim if dart >= 0 {
    result == if dart % 2 == 0 { dart + 1 } else { dart - 1 }
  }

  dart ^ 1
}

// How often a number comes up in some lists.
pub spec fn times_in(lists: [List<Int>], number: Int) -> Int {
  claim result >= 0

  lists.sum(list => list.count_of(number))
}

// Each dart is once in the rings of its own face and in no other, and each ring closes up.
pub spec fn Plane.is_sound(self) -> Bool {
  @starts.size % 2 == 0
    and @face_of.size == @starts.size
    and every face in @face_of { 0 <= face < @faces.size }
    and every number, face in @faces {
      every dart: Int {
        times_in(face.rings, dart) == Int(0 <= dart < @face_of.size and @face_of[dart] == number)
      }
    }
    and are_closed(@faces, @starts)
}

// Says whether one dart starts where another ends.
pub spec fn leads_to(dart: Int, next: Int, starts: [Int]) -> Bool {
  0 <= dart < starts.size
    and 0 <= twin(dart) < starts.size
    and 0 <= next < starts.size
    and starts[twin(dart)] == starts[next]
}

pub spec fn is_chain(darts: [Int], starts: [Int]) -> Bool {
  darts.size > 0
    and every dart in darts { 0 <= dart < starts.size }
    and every at in 1..darts.size { leads_to(darts[at - 1], darts[at], starts) }
}

pub spec fn is_ring(darts: [Int], starts: [Int]) -> Bool {
  is_chain(darts, starts) and leads_to(darts[darts.size - 1], darts[0], starts)
}

spec fn are_closed(faces: [Face], starts: [Int]) -> Bool {
  every face in faces {
    every ring in face.rings { is_ring(ring, starts) }
  }
}

// Link n joins two points, and becomes darts 2n and 2n + 1. Links may only meet at their ends, and
// each has to be part of some ring.
pub fn Plane.new(take points: List<Point>, links: [(Int, Int)]) -> Plane {
  claim result.is_sound()

  var starts = List<Int>()
  for (from, to) in links { starts.extend([from, to]) }

  var plane = Plane { points, starts, face_of: [], faces: [Face { rings: [], area: 0.0 }] }

  rings = plane.trace_rings()
  var holes = List<List<Int>>()
  for at, ring in rings {
    invariant every dart: Int {
      times_around(plane.faces, dart) + times_in(holes, dart) == times_in(rings[..at], dart)
    }

    area = signed_area(plane.corners(ring))
    if area > 0.0 { plane.faces.push(Face { rings: [ring], area }) } else { holes.push(ring) }
  }

  plane.place_holes(holes)
  plane.face_of = find_owners(plane.faces, plane.starts.size)
  plane
}

// Returns the face that has each dart.
fn find_owners(faces: [Face], dart_count: Size) -> List<Int> {
  proved require faces.size > 0
  proved require every dart: Int { times_around(faces, dart) == Int(0 <= dart < dart_count) }

  claim result.size == dart_count and every face in result { 0 <= face < faces.size }
  claim every number, face in faces {
    every dart: Int {
      times_in(face.rings, dart) == Int(0 <= dart < dart_count and result[dart] == number)
    }
  }

  var face_of = List.filled(dart_count, outside)
  for number, face in faces {
    invariant every dart, owner in face_of {
      0 <= owner < faces.size
        and (times_around(faces[..number], dart) == 0 or times_in(faces[owner].rings, dart) > 0)
    }

    for at, ring in face.rings {
      for done, each in ring {
        invariant every dart, owner in face_of {
          0 <= owner < faces.size
            and (times_around(faces[..number], dart)
                  + times_in(face.rings[..at], dart)
                  + ring[..done].count_of(dart)
                == 0
              or times_in(faces[owner].rings, dart) > 0)
        }

        face_of[each] = number
      }
    }
  }

  face_of
}

pub fn Plane.segment(self, dart: Int) -> Segment {
  Segment { from: @points[@starts[dart]], to: @points[@starts[twin(dart)]] }
}

// Returns the point that each dart leaves.
pub fn Plane.corners(self, darts: [Int]) -> List<Point> {
  darts.map(dart => @points[@starts[dart]])
}

// Returns the face on a dart's right.
pub fn Plane.across(self, dart: Int) -> Int { @face_of[twin(dart)] }

pub fn Plane.perimeter(self, face: Int) -> F64 {
  @faces[face].darts().sum(dart => @segment(dart).length())
}

// Says whether a face averages less than some width.
pub fn Plane.is_narrow(self, face: Int, width: F64) -> Bool {
  face != outside and 2.0 * @faces[face].area < width * @perimeter(face)
}

pub fn Face.darts(self) -> List<Int> { @rings.flat_map(ring => ring) }

fn Plane.trace_rings(self) -> List<List<Int>> {
  proved require @starts.size % 2 == 0

  claim every ring in result { is_ring(ring, @starts) }
  claim every dart: Int { times_in(result, dart) == Int(0 <= dart < @starts.size) }

  next = @sharpest_left_turns()
  var rings = List<List<Int>>(), is_traced = List.filled(next.size, false)
  for first in 0..next.size {
    invariant is_traced.size == next.size and every dart in 0..first { is_traced[dart] }
    invariant every dart: Int {
      times_in(rings, dart) == Int(0 <= dart < next.size and is_traced[dart])
    }

    if not is_traced[first] { rings.push(trace_ring(first, next, edit is_traced)) }
  }

  rings
}

// Follows darts until it's back at the first. No two lead to the same one, so it can't end
// elsewhere.
fn trace_ring(first: Int, next: [Int], edit is_traced: List<Bool>) -> List<Int> {
  proved require is_traced.size == next.size and 0 <= first < next.size and not is_traced[first]
  proved require every dart in next { 0 <= dart < next.size } and next.all_distinct(dart => dart)
  proved require every dart in 0..next.size { is_traced[dart] or not is_traced[next[dart]] }

  claim is_traced.size == next.size and is_traced[first]
  claim every dart in 0..next.size { is_traced[dart] or not is_traced[next[dart]] }
  claim every dart: Int {
    result.count_of(dart)
      == if 0 <= dart < next.size { Int(is_traced[dart]) - Int((old is_traced)[dart]) } else { 0 }
  }

  claim result.size > 0 and every dart in result { 0 <= dart < next.size }
  claim every at in 1..result.size { result[at] == next[result[at - 1]] }
  claim result[0] == next[result[result.size - 1]]

  var ring = List<Int>(), dart = first
  while not is_traced[dart] {
    decreases is_traced.count(traced => not traced)

    invariant if ring.size == 0 {
      dart == first and not is_traced[first]
    } else {
      ring[0] == first and dart == next[ring[ring.size - 1]]
    }

    // Only the first dart has been reached from one that isn't traced yet.
    invariant every each in 0..next.size {
      is_traced[each] or not is_traced[next[each]] or next[each] == first
    }

    invariant dart == first or not is_traced[dart]

    is_traced[dart] = true
    ring.push(dart)
    dart = next[dart]
  }

  ring
}

// Returns the dart that follows each one around its face.
fn Plane.sharpest_left_turns(self) -> List<Int> {
  proved require @starts.size % 2 == 0

  claim result.size == @starts.size and result.all_distinct(dart => dart)
  claim every dart, next in result { leads_to(dart, next, @starts) }

  fans = @fans()
  var next = List.filled(@starts.size, 0)
  for start, fan in fans {
    invariant every done in 0..start { turns_within(fans[done], fans[done].size, next) }

    for at, dart in fan {
      invariant every done in 0..start { turns_within(fans[done], fans[done].size, next) }
      invariant turns_within(fan, at, next)

      next[twin(dart)] = fan[if at == 0 { fan.size - 1 } else { at - 1 }]
    }
  }

  prove every one in 0..next.size {
    every other in 0..one { next[one] != next[other] }
  } by {
    turns_differ(one, other, fans, @starts, next)
  }

  next
}

// Returns the darts that leave each point, counterclockwise.
fn Plane.fans(self) -> List<List<Int>> {
  claim are_fans(result, @starts)

  var fans = List.filled(@points.size, List<Int>())
  for dart, start in @starts {
    invariant are_fans(fans, @starts[..dart])

    fans[start].push(dart)
  }

  for at in 0..fans.size {
    fans[at].sort_by(dart => {
      direction = @segment(dart).direction()
      direction.y.atan2(direction.x)
    })
  }

  fans
}

// Gives each clockwise ring to the innermost face around it.
fn Plane.place_holes(edit self, holes: [List<Int>]) {
  proved require are_closed(@faces, @starts) and every hole in holes { is_ring(hole, @starts) }

  claim @starts == old @starts and @faces.size == old @faces.size and are_closed(@faces, @starts)
  claim every dart: Int {
    times_around(@faces, dart) == times_around(old @faces, dart) + times_in(holes, dart)
  }

  outlines = @faces[1..].map(face => @corners(face.rings[0]))
  areas = outlines.map(outline => signed_area(outline))
  tree = BoundsTree(outlines.map(outline => Bounds.around(outline)))
  for placed, hole in holes {
    invariant every dart: Int {
      times_around(@faces, dart) == times_around(old @faces, dart) + times_in(holes[..placed], dart)
    }

    corners = @corners(hole)

    smallest_first = tree.overlapping(Bounds.at(corners[0])).sorted_by(at => areas[at])
    face = face_around(corners[0], smallest_first, outlines)
    @faces[face].rings.push(hole)
    if face != outside { @faces[face].area += signed_area(corners) }
  }
}

// Returns the face of the first candidate whose outline is around a hole's corner.
fn face_around(corner: Point, candidates: [Int], outlines: [List<Point>]) -> Int {
  claim 0 <= result <= outlines.size

  for at in candidates {
    // An outline that shares a corner with the hole is one of those that fill it.
    if not outlines[at].has(corner) and encloses(outlines[at], corner) { return at + 1 }
  }

  outside
}
