// Joins separately drawn rings into one network, whose sides only meet at shared points.
//
// Neighbors in a real mesh often disagree about a corner in its last digits, or one has a corner
// partway along the other's side, as bricks do.

import ../geometry/bounds_tree { BoundsTree }
import ../geometry/shapes { Point, Segment, distance, side_at }
import ./allowances { max_merge, max_rounding, max_shift, max_spread, max_stray }

// A split bends a side very slightly, which can call for further splits. That dies out in a few
// rounds, unless many sides cross within a few snaps of each other.
const max_rounds = 64

// A straight part of a polygon's ring, as it's added to a network. `drawn` is the design's own
// side, which `segment` may be a moved part of.
pub data Strand { segment: Segment, polygon: Int, drawn: Segment }

// A strand, or a part of one, between two of the network's points. `whole` is all of the strand.
pub data Side { from: Int, to: Int, polygon: Int, whole: Segment, drawn: Segment }

// The sides around a place couldn't be made to meet cleanly.
pub data Tangled { near: Point }

pub type Network {
  snap: F64,
  stray_limit: F64,
  pub readonly points: List<Point> = [],
  pub readonly sides: List<Side> = [],
  points_by_square: Map<(Int, Int), List<Int>> = Map(),

  // The strand that each link first came from. Sides that share a link share this, so they go on
  // being split alike.
  strand_of: Map<(Int, Int), Segment> = Map(),
}

pub fn strands_around(ring: [Point], polygon: Int) -> List<Strand> {
  List.filled_by(ring.size, at => {
    segment = side_at(ring, at)
    Strand { segment, polygon, drawn: segment }
  })
}

// The two points that a side joins, whichever way it runs.
pub fn Side.link(self) -> (Int, Int) { (min(@from, @to), max(@from, @to)) }

// A point within `snap` of a side is taken to be on it, and points within twice that are merged.
pub fn Network.new(snap: F64) -> Network { Network { snap, stray_limit: max_stray * snap } }

// Adds the strands of some whole rings. All the points are chosen before any corner is moved to its
// nearest, so that every ring that has a corner gets the same point for it.
pub fn Network.add(edit self, strands: [Strand]) {
  for strand in strands { _ = @weld(strand.segment.from) }
  for strand in strands {
    from = @weld(strand.segment.from)
    to = @weld(strand.segment.to)
    if from != to {
      @add_side(Side {
        from,
        to,
        polygon: strand.polygon,
        whole: strand.segment,
        drawn: strand.drawn,
      })
    }
  }
}

fn Network.add_side(edit self, side: Side) {
  _ = @strand_of.get_or_insert(side.link(), side.whole)
  @sides.push(side)
}

// Adds strands whose corners move to meet the points that are here. They're first split at each
// other's corners. Otherwise a corner could be moved off the side that it was drawn on, and leave a
// crack or an overlap between two cells.
pub fn Network.add_beneath(edit self, mesh: [Strand]) {
  if @points.is_empty() {  // Then nothing can move them.
    @add(mesh)
    return
  }

  var settled = Network(@snap)
  settled.add(mesh)
  settled.split_until_settled(false)
  for place in settled.points { _ = @weld(place) }  // This numbers them in the order of drawing.
  @add(settled.sides.map(side => {
    Strand { segment: settled.segment(side), polygon: side.polygon, drawn: side.drawn }
  }))
}

// Returns the nearest point that can stand for a place, and adds one if there's none.
fn Network.weld(edit self, place: Point) -> Int {
  reach = max_merge * @snap
  column = (place.x / reach).floor().to_int() else panic("coordinates are checked on the way in")
  row = (place.y / reach).floor().to_int() else panic("coordinates are checked on the way in")
  var nearby = List<Int>()
  for x in column - 1..=column + 1 {
    for y in row - 1..=row + 1 { nearby.extend(@points_by_square.get((x, y)) else continue) }
  }

  if nearby.min_by(known => distance(@points[known], place)) is some(nearest)
      and distance(@points[nearest], place) <= reach {
    return nearest
  }

  added = @points.size
  @points.push(place)
  @points_by_square.get_or_insert((column, row), []).push(added)
  added
}

// Splits the sides wherever they pass through the end of another, and then wherever they cross.
pub fn Network.split_sides(edit self) {
  @split_until_settled(false)

  // This pass may refuse no split, since sides that touch have to end up sharing a point.
  var finer = Network { snap: @snap * max_rounding, stray_limit: F64.infinity() }
  for known in @points { _ = finer.weld(known) }  // None merge, so each keeps its number.
  for side in @sides { finer.add_side(Side { ..side, whole: @segment(side) }) }
  finer.split_until_settled(true)
  self = finer
}

fn Network.split_until_settled(edit self, at_crossings: Bool) {
  for round in 0..=max_rounds {
    stops = @find_stops(at_crossings)
    unsplit = stops.first_where(found => not found.is_empty()) else return
    if round == max_rounds { fail Tangled { near: @points[unsplit[0]] } }
    for at, side in replace(edit @sides, []) { @add_in_parts(side, stops[at]) }
  }
}

// Returns the points at which each side has to be split.
fn Network.find_stops(edit self, at_crossings: Bool) -> List<List<Int>> {
  segments = @sides.map(side => @segment(side))
  tree = BoundsTree(segments.map(segment => segment.bounds()))
  var stops = List.filled(segments.size, List<Int>())

  // A side, and a point that it has to meet, may each have moved from where they were drawn.
  reach = max_spread * @snap
  for first, segment in segments {
    for second in tree.overlapping(segment.bounds().grown(reach)) {
      if second <= first { continue }
      on_first = @ends_on(@sides[first], @sides[second])
      on_second = @ends_on(@sides[second], @sides[first])
      stops[first].extend(on_first)
      stops[second].extend(on_second)
      is_touching = not (on_first.is_empty() and on_second.is_empty())
      if at_crossings and not is_touching and segment.crossing(segments[second]) is some(place) {
        stop = @weld(place)
        stops[first].push(stop)
        stops[second].push(stop)
      }
    }
  }

  stops
}

// Returns the ends of `other` that lie partway along `side`.
fn Network.ends_on(self, side: Side, other: Side) -> List<Int> {
  [other.from, other.to].filter(end => {
    @shortens(side, [end]) and @has_to_meet(side, other, @points[end])
  })
}

// Says whether every part of a side that's split at some points is shorter than the whole. Without
// that, three points could split each other's sides forever.
fn Network.shortens(self, side: Side, stops: [Int]) -> Bool {
  whole = @segment(side).length()
  var from = @points[side.from]
  for stop in stops {
    if distance(from, @points[stop]) >= whole { return false }
    from = @points[stop]
  }

  distance(from, @points[side.to]) < whole
}

// A side meets the end of another if they touch there, if they did before they were moved, or if it
// has been moved right past that end.
fn Network.has_to_meet(self, side: Side, other: Side, end: Point) -> Bool {
  now = @segment(side)
  whole = @strand_of.get(side.link()) else panic("a link is noted as its first side is added")
  touches = now.is_near_point(end, @snap)
  touched = whole.is_near_point(other.whole.nearest(end), @snap)
  passed = (now.nearest(end) - end).dot(whole.nearest(end) - end) < 0.0
  (touches and whole.is_near_point(end, @stray_limit))
    or ((touched or passed) and whole.is_near_point(end, max_shift * @snap))
}

fn Network.add_in_parts(edit self, side: Side, stops: [Int]) {
  if stops.is_empty() {
    @sides.push(side)
    return
  }

  var from = side.from
  for to in @route(side, stops) + [side.to] {
    @add_side(Side { ..side, from, to })
    from = to
  }
}

// Puts a side's stops in order. Sides that share a link get the same route, whichever way they run.
fn Network.route(self, side: Side, stops: [Int]) -> List<Int> {
  (from, to) = side.link()
  forward = Side { ..side, from, to }
  whole = @segment(forward)
  var between = stops.filter(stop => stop != from and stop != to)
  between.sort_by(stop => ((@points[stop] - whole.from).dot(whole.to - whole.from), stop))
  between.dedup()

  // On a very short side, two stops may be too far apart. Then the rest wait for the next round.
  if not @shortens(forward, between) { between.truncate(1) }
  if side != forward { between.reverse() }
  between
}

fn Network.segment(self, side: Side) -> Segment {
  Segment { from: @points[side.from], to: @points[side.to] }
}
