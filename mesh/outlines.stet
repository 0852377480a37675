// Looks up what the user drew near a place, since welding may have moved it.

import ../design { Design, polygon_of }
import ../geometry/bounds_tree { BoundsTree }
import ../geometry/shapes { Bounds, Point, Segment, corners_around, sides_around, turn_at }
import ./allowances { max_merge, max_rounding }
import ./division { Division }

// Some of the design's rings, as they were drawn.
pub type Outlines { rings: List<List<Point>>, sides: List<Side>, tree: BoundsTree }

// It starts at corner `at` of its ring.
data Side { ring: Int, at: Int, segment: Segment }

// `turn` is how far its ring turns there, either way.
pub data DrawnCorner { place: Point, turn: F64 }

pub fn Outlines.new(take rings: List<List<Point>>) -> Outlines {
  var sides = List<Side>()
  for ring, corners in rings {
    for at, segment in sides_around(corners) { sides.push(Side { ring, at, segment }) }
  }

  tree = BoundsTree(sides.map(side => side.segment.bounds()))
  Outlines { rings, sides, tree }
}

// Returns the sides that pass within `limit` of a place.
pub fn Outlines.sides_near(self, place: Point, limit: F64) -> List<Segment> {
  @passing(place, limit).map(at => @sides[at].segment)
}

// Returns the positions of the rings that pass within `limit` of a place, in order.
pub fn Outlines.rings_near(self, place: Point, limit: F64) -> List<Int> {
  Set.of(@passing(place, limit).map(at => @sides[at].ring)).keys().sorted()
}

fn Outlines.passing(self, place: Point, limit: F64) -> List<Int> {
  var found = @tree.overlapping(Bounds.at(place).grown(limit))
  found.retain(at => @sides[at].segment.is_near_point(place, limit))
  found
}

// Returns the corners that may have been merged with one at some place.
pub fn Outlines.corners_near(self, place: Point, snap: F64) -> List<DrawnCorner> {
  reach = Bounds.at(place).grown(max_merge * snap)
  @tree.overlapping(reach).filter_map(found => {
    side = @sides[found]
    corner = side.segment.from
    if not reach.overlaps(Bounds.at(corner)) { return none }
    (before, after) = corners_around(@rings[side.ring], side.at, max_rounding * snap)
    DrawnCorner { place: corner, turn: turn_at(before, corner, after) }
  })
}

// The outlines of the polygons that each face of a division is made from. Most faces are never
// asked about, so each is only prepared when it's first needed.
pub type FaceOutlines { by_face: Map<Int, Frozen<Outlines>> }

pub fn FaceOutlines.new() -> FaceOutlines { FaceOutlines { by_face: Map() } }

pub fn FaceOutlines.of(edit self, face: Int, divided: Division, asked: Design) -> Frozen<Outlines> {
  @by_face.get_or_insert_by(face, () => {
    rings = divided.sources_of(face).flat_map(source => polygon_of(asked, source).rings())
    Frozen.of(Outlines(rings))
  })
}
