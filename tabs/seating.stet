// Sets a tab into an edge, which may be curved.

import ../geometry/shapes { Bounds, Point, Segment, distance, have_same_ends, segment_at }
import ./profile { Profile }

// Beside each foot, the edge has to run on for this many clearances before it ends or bends.
const margin = 1.2

// Under a tab and its margins, the edge may only slant this much from the line between the feet. So
// the margins end more than a clearance away, and can't rise to pinch the lips of the socket.
const max_slant = F64(20).to_radians()

// A tab to try. `place` is from 0 to 1 along the edge, and `clearance` is the distance that the tab
// keeps from corners and other cuts.
pub data Proposal { profile: Profile, neck: F64, clearance: F64, place: F64, stands_right: Bool }

pub data Seated {
  // The whole edge, with the tab in it.
  path: List<Point>,

  // The tab alone, running with its own piece on the left.
  outline: List<Point>,

  // A ring around the material that the tab takes from the other piece.
  footprint: List<Point>,

  // On a curve, this is a little less than was proposed.
  neck: F64,
}

// An edge's path, with the distance along it to each point.
pub type Track { pub readonly path: List<Point>, distances: List<F64> }
  claim @distances.size == max(@path.size, 1)

pub fn Track.new(take path: List<Point>) -> Track {
  claim identical(result.path, old path)

  var distances: List<F64> = [0.0]
  for at in 0..path.size - 1 {
    distances.push(distances[at] + segment_at(path, at).length())
  }

  Track { path, distances }
}

pub fn Track.length(self) -> F64 { @distances[@distances.size - 1] }

// Returns none if the tab would crowd a corner, a bend or another part of this edge.
pub fn Track.seat(self, proposal: Proposal) -> Seated? {
  claim if result is some(seated) { have_same_ends(seated.path, @path) }

  width = proposal.neck * proposal.profile.width()
  beside = margin * proposal.clearance
  spare = @length() - width - 2.0 * beside
  if spare < 0.0 { return none }

  start = beside + spare * proposal.place
  end = start + width
  feet = Segment { from: @point_at(start), to: @point_at(end) }
  for at in @segment_number(start - beside)..=@segment_number(end + beside) {
    if segment_at(@path, at).direction().dot(feet.direction()) < max_slant.cos() { return none }
  }

  (from, to) = if proposal.stands_right { (feet.from, feet.to) } else { (feet.to, feet.from) }
  outline = proposal.profile.outline(from, to)
  if crowds(outline, @before(start - beside), proposal.clearance) { return none }
  if crowds(outline, @after(end + beside), proposal.clearance) { return none }

  forward = if proposal.stands_right { outline } else { outline.reversed() }
  replaced = @path[@segment_number(start) + 1..@segment_number(end) + 1]
  path = @with_detour(start, end, forward)
  neck = feet.length() / proposal.profile.width()
  Seated { path, outline, footprint: forward + replaced.reversed(), neck }
}

// Returns the edge's path, with a stretch of it replaced.
fn Track.with_detour(self, start: F64, end: F64, detour: [Point]) -> List<Point> {
  claim have_same_ends(result, @path)

  var path = @before(start) + detour + @after(end)
  path.dedup()
  prove identical(path.first(), @path.first())
  path
}

// Returns the segment that's a given distance along the edge.
fn Track.segment_number(self, along: F64) -> Int {
  claim 0 <= result < @path.size - 1

  @distances[1..@distances.size - 1].partition_point(each => each <= along)
}

fn Track.point_at(self, along: F64) -> Point {
  at = @segment_number(along)
  @path[at] + segment_at(@path, at).direction() * (along - @distances[at])
}

fn Track.before(self, along: F64) -> List<Point> {
  @path[..=@segment_number(along)] + [@point_at(along)]
}

fn Track.after(self, along: F64) -> List<Point> {
  [@point_at(along)] + @path[@segment_number(along) + 1..]
}

// Says whether a tab comes nearer to a path than `clearance`.
pub fn crowds(outline: [Point], path: [Point], clearance: F64) -> Bool {
  reach = Bounds.around(outline).grown(clearance)
  for at in 0..path.size - 1 {
    other = segment_at(path, at)
    if not reach.overlaps(other.bounds()) { continue }
    for step in 0..outline.size - 1 {
      if other.is_near(segment_at(outline, step), clearance) { return true }
    }
  }

  false
}
