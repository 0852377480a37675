// Segments, paths, rings and polygons in the plane.
//
// A path is a list of points joined in order. A ring also joins its last point to its first.
// "Left" and "counterclockwise" suppose that y points up.

import vectors { Vec2, vec2 }

pub type Point = Vec2<F64>

pub fn point(x: F64, y: F64) -> Point { vec2(x, y) }

pub fn distance(a: Point, b: Point) -> F64 { (b - a).length() }

// Returns the angle from one direction to another, which is positive to the left.
pub fn turn_between(from: Point, to: Point) -> F64 { from.cross(to).atan2(from.dot(to)) }

// Returns how far a path turns at a place, either way.
pub fn turn_at(before: Point, place: Point, after: Point) -> F64 {
  turn_between(place - before, after - place).abs()
}

// Says whether two paths run between the same two places.
pub spec fn have_same_ends(one: [Point], other: [Point]) -> Bool {
  is_same_place(one.first(), other.first()) and is_same_place(one.last(), other.last())
}

pub spec fn is_same_place(one: Point?, other: Point?) -> Bool {
  one is some(a) and other is some(b) and (identical(a, b) or a == b)
}

pub data Segment { from: Point, to: Point }

pub fn Segment.length(self) -> F64 { distance(@from, @to) }

pub fn Segment.middle(self) -> Point { @from.mix(@to, 0.5) }

pub fn Segment.direction(self) -> Point { (@to - @from).normalize_or_zero() }

// Returns the direction straight to the segment's left.
pub fn Segment.normal(self) -> Point {
  along = @direction()
  point(-along.y, along.x)
}

pub fn Segment.bounds(self) -> Bounds { Bounds { low: @from.min(@to), high: @from.max(@to) } }

// Returns the point of the segment that is nearest to `target`.
pub fn Segment.nearest(self, target: Point) -> Point {
  step = @to - @from
  along = (target - @from).dot(step)
  if along <= 0.0 { return @from }
  if along >= step.length_squared() { return @to }
  @from + step * (along / step.length_squared())
}

pub fn Segment.is_near_point(self, target: Point, limit: F64) -> Bool {
  (@nearest(target) - target).length_squared() < limit * limit
}

// This is positive to the left of the segment's line, and negative to its right.
fn Segment.side(self, target: Point) -> F64 { (@to - @from).cross(target - @from) }

fn Segment.separates(self, other: Segment) -> Bool {
  (first, second) = (@side(other.from), @side(other.to))
  first < 0.0 < second or second < 0.0 < first
}

// Returns where two segments pass through each other. Touching doesn't count.
pub fn Segment.crossing(self, other: Segment) -> Point? {
  // Without this, rounding could make two distant parts of one line seem to cross.
  if not @bounds().overlaps(other.bounds()) { return none }
  if not (@separates(other) and other.separates(self)) { return none }
  (first, second) = (other.side(@from), other.side(@to))
  @from + (@to - @from) * (first / (first - second))
}

// Says whether any two points of the segments are less than `limit` apart.
pub fn Segment.is_near(self, other: Segment, limit: F64) -> Bool {
  if not @bounds().grown(limit).overlaps(other.bounds()) { return false }
  @is_near_point(other.from, limit)
    or @is_near_point(other.to, limit)
    or other.is_near_point(@from, limit)
    or other.is_near_point(@to, limit)
    or @crossing(other) is not none
}

// Some of a segment, by distance from where the segment starts.
pub data Part { start: F64, end: F64 }

pub fn Segment.part(self, part: Part) -> Segment {
  Segment { from: @point_at(part.start), to: @point_at(part.end) }
}

// Returns the point that's some distance along the segment.
pub fn Segment.point_at(self, along: F64) -> Point {
  if along >= @length() { @to } else { @from + @direction() * along }
}

// Returns the parts of the segment that are less than `limit` from any of the others, in order.
pub fn Segment.parts_near(self, others: [Segment], limit: F64) -> List<Part> {
  (axis, length) = ((@to - @from).normalize() else point(1, 0), @length())
  found = others.filter_map(other => {
    (from, to) = (other.from - @from, other.to - @from)
    seen = Segment {
      from: point(axis.dot(from), axis.cross(from)),
      to: point(axis.dot(to), axis.cross(to)),
    }

    part_of_axis_near(seen, length, limit)
  })

  var merged = List<Part>()
  for each in found.sorted_by(each => each.start) {
    if edit merged.last() is some(last) and each.start <= last.end {
      last.end = max(last.end, each.end)
    } else {
      merged.push(each)
    }
  }

  merged
}

// Returns the part of the x axis, from 0 to `length`, that's near a segment. What's near it is
// bounded by a circle around each of its ends, and a line along each side.
fn part_of_axis_near(other: Segment, length: F64, limit: F64) -> Part? {
  (from, to) = (other.from, other.to)
  if min(from.y, to.y) >= limit or max(from.y, to.y) <= -limit { return none }
  var start = F64.infinity(), end = -F64.infinity()
  for center in [from, to] {
    if center.y.abs() >= limit { continue }
    reach = (limit * limit - center.y * center.y).sqrt()
    start = min(start, center.x - reach)
    end = max(end, center.x + reach)
  }

  aside = other.normal() * limit
  for (first, last) in [(from + aside, to + aside), (from - aside, to - aside)] {
    if (first.y < 0.0) == (last.y < 0.0) { continue }
    x = first.x + (last.x - first.x) * (first.y / (first.y - last.y))
    start = min(start, x)
    end = max(end, x)
  }

  if end <= 0.0 or start >= length { return none }
  Part { start: max(start, 0.0), end: min(end, length) }
}

// Returns the segment that starts at a path's point.
pub fn segment_at(path: [Point], at: Int) -> Segment {
  Segment { from: path[at], to: path[at + 1] }
}

pub fn path_length(path: [Point]) -> F64 {
  var length = 0.0
  for at in 1..path.size { length += distance(path[at - 1], path[at]) }
  length
}

// Returns the segment that starts at a ring's point.
pub fn side_at(ring: [Point], at: Int) -> Segment {
  Segment { from: ring[at], to: ring[(at + 1) % ring.size] }
}

// Returns the first of a ring's points, before one and after it, that are over some distance away.
pub fn corners_around(ring: [Point], at: Int, away: F64) -> (Point, Point) {
  found = [-1, 1].map(way => {
    var other = at
    for count in 1..ring.size {
      other = (at + way * count).floor_mod(ring.size)
      if distance(ring[other], ring[at]) > away { break }
    }

    ring[other]
  })

  (found[0], found[1])
}

pub fn sides_around(ring: [Point]) -> List<Segment> {
  List.filled_by(ring.size, at => side_at(ring, at))
}

// This is positive for a ring that runs counterclockwise.
pub fn signed_area(ring: [Point]) -> F64 {
  // Measuring from the first point keeps the precision of a ring that's far from the origin.
  var twice = 0.0
  for at in 2..ring.size { twice += (ring[at - 1] - ring[0]).cross(ring[at] - ring[0]) }
  twice / 2.0
}

// Says whether a point is inside a ring. For one on the ring, it may say either.
pub fn encloses(ring: [Point], target: Point) -> Bool {
  var is_inside = false
  for at in 0..ring.size {
    side = side_at(ring, at)
    ends_above = side.to.y > target.y
    if (side.from.y > target.y) != ends_above and (side.side(target) > 0.0) == ends_above {
      is_inside = not is_inside
    }
  }

  is_inside
}

// An area, given by the ring around it and the rings around any holes in it.
pub data Polygon { outline: List<Point>, holes: List<List<Point>> = [] }

// Returns the outline, and then the holes.
pub fn Polygon.rings(self) -> List<List<Point>> { [@outline] + @holes }

pub fn Polygon.area(self) -> F64 {
  signed_area(@outline).abs() - @holes.sum(hole => signed_area(hole).abs())
}

// An upright rectangle around something.
pub data Bounds { low: Point, high: Point }

// Returns the bounds of a single point.
pub fn Bounds.at(place: Point) -> Bounds { Bounds { low: place, high: place } }

pub fn Bounds.around(points: [Point]) -> Bounds {
  require points.size > 0

  var bounds = Bounds.at(points[0])
  for each in points { bounds = bounds.union(Bounds.at(each)) }
  bounds
}

pub fn Bounds.union(self, other: Bounds) -> Bounds {
  Bounds { low: @low.min(other.low), high: @high.max(other.high) }
}

pub fn Bounds.grown(self, margin: F64) -> Bounds {
  Bounds { low: @low - point(margin, margin), high: @high + point(margin, margin) }
}

pub fn Bounds.overlaps(self, other: Bounds) -> Bool {
  @low.x <= other.high.x
    and other.low.x <= @high.x
    and @low.y <= other.high.y
    and other.low.y <= @high.y
}
