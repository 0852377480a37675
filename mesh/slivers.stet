// The narrow faces that welding leaves: crumbs, specks and seams.

import ../geometry/shapes { Segment }
import ./allowances { max_merge, max_seam_ends, max_speck, max_spread }
import ./plane { Plane }

// A crumb is a face that's narrow enough for merging to have made it. Where a tip tapers, its sides
// are welded together here and there, which cuts some off. Merging corners can also open a pinhole,
// or seal the ends of a crack.
pub fn is_crumb(drawn: Plane, face: Int, snap: F64) -> Bool {
  drawn.is_narrow(face, max_merge * snap)
}

// A speck is a short crumb. Merging can turn one inside out, so however it's covered, that may be
// no fault of the design's.
pub fn is_speck(drawn: Plane, face: Int, snap: F64) -> Bool {
  is_crumb(drawn, face, snap) and drawn.perimeter(face) <= max_speck * snap
}

// A seam is a sliver between sides that the design has within a snap of each other. They part if
// their ends are merged with different points, so however it's covered, that's no fault of the
// design's. `given` has the design's sides along each link.
pub fn is_seam(drawn: Plane, face: Int, given: [List<Segment>], snap: F64) -> Bool {
  if not drawn.is_narrow(face, max_spread * snap) { return false }
  darts = drawn.faces[face].darts()
  var allowed = min(max_seam_ends * snap, drawn.perimeter(face) / 4.0)
  for dart in darts {
    (link, own) = (drawn.segment(dart), given[dart / 2])
    facing = darts.filter(other => drawn.segment(other).direction().dot(link.direction()) < 0.0)
    others = facing.flat_map(other => given[other / 2]).filter(side => not own.has(side))
    var together = 0.0
    for side in own {
      along = Segment { from: side.nearest(link.from), to: side.nearest(link.to) }
      together = max(together, along.parts_near(others, snap).sum(near => near.end - near.start))
    }

    allowed -= link.length() - together
    if allowed < 0.0 { return false }
  }

  true
}
