// Slow, plain geometry for judging a puzzle. It shares no code with the package.

import jigsaw { Cut, FalseFit, Point, Polygon, point }
import math { pi }

pub type Line = (Point, Point)

pub fn lines_along(path: [Point]) -> List<Line> {
  List.filled_by(path.size - 1, at => (path[at], path[at + 1]))
}

pub fn length_of(path: [Point]) -> F64 {
  lines_along(path).sum(((from, to)) => (to - from).length())
}

pub fn lines_around(shape: Polygon) -> List<Line> {
  ([shape.outline] + shape.holes).flat_map(ring => lines_along(ring + [ring[0]]))
}

pub fn distance_to(target: Point, lines: [Line]) -> F64 {
  var least = F64.infinity()
  for line in lines {
    if line.0 != line.1 {
      least = min(least, (nearest_on(line, target) - target).length())
    }
  }

  least
}

fn nearest_on(line: Line, target: Point) -> Point {
  (from, to) = line
  part = (target - from).dot(to - from) / (to - from).length_squared()
  if part <= 0.0 { from } else if part >= 1.0 { to } else { from.mix(to, part) }
}

// Returns the lines across a shape that are shorter than `limit`, and that can't be shortened by
// moving either end along the boundary. It tries every corner against every side. A side
// that's within the angle `slack` of being square to a line doesn't shorten it.
pub fn narrows(shape: Polygon, limit: F64, slack: F64 = 1e-7) -> List<Line> {
  sides = lines_around(shape)
  var found = List<Line>()
  for (corner, _) in sides {
    for side in sides {
      // Most sides are plainly too far away.
      if corner.x < min(side.0.x, side.1.x) - limit or corner.x > max(side.0.x, side.1.x) + limit {
        continue
      }

      // Where two corners face each other, rounding may put one's foot just beside the other.
      foot = nearest_on(side, corner)
      across = [side.0, side.1].first_where(end => (end - foot).length() < 1e-9 * limit) else foot
      if not 0.0 < (across - corner).length() < limit { continue }
      if can_approach(corner, across, sides, slack) or can_approach(across, corner, sides, slack) {
        continue
      }

      if sides.any(other => other != side and cross((corner, across), other)) { continue }

      // A line could also leave the shape just through a corner, which crosses no side.
      if [0.1, 0.5, 0.9].all(part => is_inside(corner.mix(across, part), shape)) {
        found.push((corner, across))
      }
    }
  }

  found
}

// Moves a disc as wide as a narrow straight out of it, each way, to a place that's wider by
// `growth`. Returns the line between those places, if it soon gets to both.
pub fn way_through(narrow: Line, sides: [Line], growth: F64) -> Line? {
  (try way_out(narrow, sides, growth), try way_out((narrow.1, narrow.0), sides, growth))
}

// It never moves far enough at once to pass through a side.
fn way_out(narrow: Line, sides: [Line], growth: F64) -> Point? {
  across = narrow.1 - narrow.0
  var center = narrow.0.mix(narrow.1, 0.5), room = across.length()
  for _ in 0..64 {
    center += point(-across.y, across.x) * (min(growth / 8.0, room / 4.0) / across.length())
    room = 2.0 * distance_to(center, sides)
    if room < 0.9999 * across.length() { return none }
    if room > across.length() + growth { return center }
  }

  none
}

// Returns the sides whose ends turn opposite ways, and that go under `limit` out of line with a
// side next to them.
pub fn jogs(shape: Polygon, limit: F64) -> List<Line> {
  var found = List<Line>()
  for ring in shape.rings() {
    sides = lines_along(ring + ring[..3])
    arrows = sides.map(((from, to)) => to - from)
    for at in 1..=ring.size {
      (before, own, after) = (arrows[at - 1], arrows[at], arrows[at + 1])
      is_low = [before, after].any(next => next.cross(own).abs() < limit * next.length())
      if is_low and way_of_turn(before, own) * way_of_turn(own, after) < 0 { found.push(sides[at]) }
    }
  }

  found
}

// Returns 1 for a turn to the left, -1 for one to the right, and 0 for one of under 2 degrees.
fn way_of_turn(from: Point, to: Point) -> Int {
  degrees = from.cross(to).atan2(from.dot(to)).to_degrees()
  Int(degrees >= 2.0) - Int(degrees <= -2.0)
}

// Returns how far a side goes with one of some others straight across from it, on its left and
// under `limit` away. It only looks at sides that are three limits long, and may fall half a limit
// short.
pub fn longest_thin_run(side: Line, others: [Line], limit: F64) -> F64 {
  length = (side.1 - side.0).length()
  if not 3.0 * limit < length < 1000.0 * limit { return 0.0 }
  along = (side.1 - side.0) / length
  var longest = 0.0, start = 0.0, done = 0.0
  while done < length {
    from = side.0 + along * done
    probe = (from, from + point(-along.y, along.x) * limit)
    if others.any(other => other != side and cross(probe, other)) {
      longest = max(longest, done - start)
    } else {
      start = done + limit / 4.0
    }

    done += limit / 4.0
  }

  longest
}

// Says whether some side leads from a corner toward a target.
fn can_approach(corner: Point, target: Point, sides: [Line], slack: F64) -> Bool {
  sides.any(((from, to)) => {
    if from != corner and to != corner { return false }
    (step, toward) = (if from == corner { to - from } else { from - to }, target - corner)
    step.dot(toward) > slack * step.length() * toward.length()
  })
}

pub fn is_inside(target: Point, shape: Polygon) -> Bool {
  winds_around(shape.outline, target) and not shape.holes.any(hole => winds_around(hole, target))
}

fn winds_around(ring: [Point], target: Point) -> Bool {
  var angle = 0.0
  for at, corner in ring {
    (from, to) = (corner - target, ring[(at + 1) % ring.size] - target)
    angle += from.cross(to).atan2(from.dot(to))
  }

  angle.abs() > pi
}

pub fn cross(first: Line, second: Line) -> Bool {
  straddles(first, second) and straddles(second, first)
}

fn straddles(line: Line, other: Line) -> Bool {
  step = other.1 - other.0
  step.cross(line.0 - other.0) * step.cross(line.1 - other.0) < -1e-18
}

// Turns a tab so that it stands on y = 0, with its feet either side of the origin.
pub fn upright(outline: [Point]) -> List<Point> {
  (first, last) = (outline[0], outline[outline.size - 1])
  across = (first - last) / (first - last).length()
  outline.map(each => {
    offset = each - first.mix(last, 0.5)
    point(across.dot(offset), across.cross(offset))
  })
}

// Returns each pair of tabs, with how far apart their outlines are.
pub fn tab_pairs(cuts: [Cut]) -> List<(FalseFit, F64)> {
  var pairs = List<(FalseFit, F64)>()
  for second, later in cuts {
    for first, earlier in cuts[..second] {
      (:tab(one), :tab(other)) = (earlier.joint, later.joint) else continue
      pairs.push((FalseFit { first, second }, mismatch(one.outline, other.outline)))
    }
  }

  pairs
}

// Lays one tab on another with their edges in line, slides it to where they agree best, and returns
// the farthest that either outline then is from the other.
pub fn mismatch(first: [Point], second: [Point]) -> F64 {
  (fixed, sliding) = (upright(first), upright(second))
  var low = -fixed[0].x, high = fixed[0].x
  for _ in 0..16 {
    (left, right) = ((2.0 * low + high) / 3.0, (low + 2.0 * high) / 3.0)
    if mismatch_at(left, fixed, sliding) < mismatch_at(right, fixed, sliding) {
      high = right
    } else {
      low = left
    }
  }

  mismatch_at(low, fixed, sliding)
}

fn mismatch_at(slide: F64, fixed: [Point], sliding: [Point]) -> F64 {
  slid = sliding.map(each => each + point(slide, 0))
  max(farthest(fixed, slid), farthest(slid, fixed))
}

// One side of a neck is only compared with the same side of the other tab.
fn farthest(points: [Point], tab: [Point]) -> F64 {
  lines = lines_along([point(1000, 0)] + tab + [point(-1000, 0)])
  var most = 0.0
  for at, each in points {
    start = if at > 3 * points.size / 4 { lines.size / 2 } else { 0 }
    end = if at < points.size / 4 { lines.size / 2 } else { lines.size }
    most = max(most, distance_to(each, lines[start..end]))
  }

  most
}
