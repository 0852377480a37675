// The narrow faces that welding leaves: crumbs, specks and seams.

import ../geometry/shapes { Segment }
import ./allowances { max_merge, max_seam_ends, max_speck, max_spread }
import ./plane { Plane }

// A crumb is a face that's narrow enough for merging to have made it. Where a tip tapers, its sides
// are welded together here and there, which cuts some off. Merging corners can also open a pinhole,
// or seal the ends of a crack.
pub fn is_crumb(plane: Plane, face: Int, snap: F64) -> Bool {
  plane.is_narrow(face, max_merge * snap)
}

// A speck is a short crumb. Merging can turn one inside out, so however it's covered, that may be
// no fault of the design's.
pub fn is_speck(plane: Plane, face: Int, snap: F64) -> Bool {
  is_crumb(plane, face, snap) and plane.perimeter(face) <= max_speck * snap
}

// A seam is a sliver between sides that the design has within a snap of each other. They part if
// their ends are merged with different points, so however it's covered, that's no fault of the
// design's. `drawn` has the design's sides along each link.
pub fn is_seam(plane: Plane, face: Int, drawn: [List<Segment>], snap: F64) -> Bool {
  if not plane.is_narrow(face, max_spread * snap) { return false }
  darts = plane.faces[face].darts()
  var allowed = min(max_seam_ends * snap, plane.perimeter(face) / 4.0)
  for dart in darts {
    (link, own) = (plane.segment(dart), drawn[dart / 2])
    facing = darts.filter(other => plane.segment(other).direction().dot(link.direction()) < 0.0)
    others = facing.flat_map(other => drawn[other / 2]).filter(side => not own.has(side))
    var together = 0.0
    for side in own {
      along = Segment { from: side.nearest(link.from), to: side.nearest(link.to) }
      together = max(together, along.parts_near(others, snap).sum(near => near.end - near.start))
    }

    allowed -= link.length() - together
    if allowed < 0.0 { return false }
  }

  true
}
