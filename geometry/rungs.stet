// Slides a rung each way from a neck, between its two banks, to see if the polygon gets wider or
// narrower there.

import ./necks { Neck }
import ./shapes { Point, Segment, distance, sides_around }
import ./steps { find_steps }

// A thin place ends where it's wider than its neck by this part of the limit. Steps of an eighth on
// both its banks can add 0.36, and a half always has to count.
const widening = 0.4

// Sides are numbered through all the rings in turn, as a neck's are.
data Side { segment: Segment, next: Int, previous: Int, is_step: Bool }

// `limit` is the thinnest neck that's allowed.
pub type Boundary { sides: List<Side>, pub readonly limit: F64 }

type Way = forward | backward

// A rung's `from` end goes forward along one bank, and its `to` end goes backward along the other.
data Rung { span: Segment, from_side: Int, to_side: Int }

// A walk comes `around` if its thin place is a ring. At a dead end, it gets `narrower`.
pub type Ending = narrower | wider | around

// Slides a rung until its width is out of range. `reach` is the farthest that it has been.
pub type Walk {
  first: Rung,
  rung: Rung,
  least: F64,
  most: F64,
  pub readonly reach: F64 = 0.0,
  pub readonly has_steps: Bool = false,
  is_from_around: Bool = false,
  is_to_around: Bool = false,
  pub readonly ending: Ending? = none,
}

pub fn Boundary.new(rings: [List<Point>], limit: F64) -> Boundary {
  var sides = List<Side>()
  for ring in rings {
    (first, segments) = (sides.size, sides_around(ring))
    for at, is_step in find_steps(segments, limit) {
      (next, previous) = (first + (at + 1) % ring.size, first + (at - 1).floor_mod(ring.size))
      sides.push(Side { segment: segments[at], next, previous, is_step })
    }
  }

  Boundary { sides, limit }
}

// Starts a walk each way from a neck. Each gets `narrower` where it's under `least` wide.
pub fn Boundary.walks_from(self, neck: Neck, least: F64) -> [Walk; 2] {
  (span, most) = (neck.span, neck.span.length() + widening * @limit)
  forth = Rung { span, from_side: neck.from_side, to_side: neck.to_side }
  back = Rung {
    span: Segment { from: span.to, to: span.from },
    from_side: neck.to_side,
    to_side: neck.from_side,
  }

  [Walk { first: forth, rung: forth, least, most }, Walk { first: back, rung: back, least, most }]
}

// Slides a rung both ways from a neck until the polygon widens, and returns the corners and the
// sides that it passes.
pub fn Boundary.passed_from(self, neck: Neck) -> (Set<Int>, Set<Int>) {
  var corners = Set.of([neck.from_side]), sides = Set.of([neck.from_side, neck.to_side])
  var ways = @walks_from(neck, 0.0)
  for edit walk in ways {
    while walk.ending is none {
      last = walk.rung
      @advance(edit walk)
      if walk.ending == :wider { break }
      (from_side, to_side) = (walk.rung.from_side, walk.rung.to_side)
      corners.add(if to_side == last.to_side { from_side } else { last.to_side })
      sides.extend([from_side, to_side])
    }
  }

  (corners, sides)
}

// Starts a walk again from its neck, with another least width.
pub fn Walk.restarted(self, least: F64) -> Walk {
  Walk { first: @first, rung: @first, least, most: @most }
}

// Moves a walk on by one corner, unless it has ended.
pub fn Boundary.advance(self, edit walk: Walk) {
  if walk.ending is not none { return }

  // An end that has gone all around a small hole waits there for the other.
  last = walk.rung
  is_from_leading = not walk.is_from_around and (walk.is_to_around or @is_led_by_from(last))
  rung = @next_rung(last, is_from_leading)
  if is_from_leading {
    walk.is_from_around = rung.from_side == walk.first.from_side
  } else {
    walk.is_to_around = rung.to_side == walk.first.to_side
  }

  (was, width) = (last.span.length(), rung.span.length())
  if width > walk.most and not @is_across_bend(rung, walk.most) {
    walk.ending = :wider
  } else if width < walk.least or rung.from_side == rung.to_side {
    walk.ending = :narrower
  } else if walk.is_from_around and walk.is_to_around {
    walk.ending = :around
  }

  // Between long sides, the width may leave its range well before the next corner.
  (start, end) = (was.clamp(walk.least, walk.most), width.clamp(walk.least, walk.most))
  part = if end == width or start != was { 1.0 } else { (end - was) / (width - was) }
  middle = last.span.middle().mix(rung.span.middle(), part)
  walk.reach = max(walk.reach, distance(walk.first.span.middle(), middle))
  walk.has_steps = walk.has_steps
    or (rung.span.from != last.span.from and @sides[last.from_side].is_step)
    or (rung.span.to != last.span.to and @sides[last.to_side].is_step)
  walk.rung = rung
}

// Moves one end of a rung to its next corner. The other follows as far as it can on its own side.
fn Boundary.next_rung(self, rung: Rung, is_from_leading: Bool) -> Rung {
  (one, other) = (@sides[rung.from_side], @sides[rung.to_side])
  (ahead, behind) = (one.segment.to, other.segment.from)
  if is_from_leading {
    to = Segment { from: rung.span.to, to: behind }.nearest(ahead)
    Rung { ..rung, span: Segment { from: ahead, to }, from_side: one.next }
  } else {
    from = Segment { from: rung.span.from, to: ahead }.nearest(behind)
    Rung { ..rung, span: Segment { from, to: behind }, to_side: other.previous }
  }
}

// The end that leads is the one that would leave the rung shorter. Each looks some way on, or it
// would wait at a step while the other ran ahead.
fn Boundary.is_led_by_from(self, rung: Rung) -> Bool {
  (span, stride) = (rung.span, rung.span.length() / 2.0)
  if span.from == @sides[rung.from_side].segment.to { return true }
  if span.to == @sides[rung.to_side].segment.from { return false }
  ahead = @leg(span.from, rung.from_side, :forward, stride)
  behind = @leg(span.to, rung.to_side, :backward, stride)
  distance(ahead.to, behind.nearest(ahead.to)) <= distance(behind.to, ahead.nearest(behind.to))
}

// Returns the straight line from a place on a side to that side's end, or to where the ring has
// gone on for some length, whichever is later.
fn Boundary.leg(self, from: Point, side: Int, way: Way, length: F64) -> Segment {
  var at = side, to = from, left = length
  loop {
    each = @sides[at]
    rest = Segment {
      from: to,
      to: if way == :forward { each.segment.to } else { each.segment.from },
    }

    to = if at == side { rest.to } else { rest.point_at(left) }
    left -= rest.length()
    at = if way == :forward { each.next } else { each.previous }
    if left <= 0.0 or at == side { return Segment { from, to } }
  }
}

// Across a sharp bend, a rung is far longer than the strip is wide. Says whether this one is across
// such a bend, with neither of the strip's legs over `most` wide.
fn Boundary.is_across_bend(self, rung: Rung, most: F64) -> Bool {
  (from, to) = (rung.span.from, rung.span.to)
  [(from, rung.from_side, to), (to, rung.to_side, from)].any(((inner, side, outer)) => {
    arriving = -@leg(inner, side, :backward, @limit).direction()
    leaving = @leg(inner, side, :forward, @limit).direction()
    arriving.cross(leaving) < 0.0
      and arriving.dot(leaving) < 0.0
      and max(arriving.cross(outer - inner), leaving.cross(outer - inner)) <= most
  })
}
