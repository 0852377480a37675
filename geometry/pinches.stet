// Tells the necks that pinch a polygon from those that are only steps in a traced outline, and
// finds which are in the same thin place.
//
// From a neck, a rung is slid each way between the two banks, to see if the polygon gets wider or
// narrower there.

import ./necks { Neck, find_necks }
import ./shapes { Point, Segment, distance, sides_around, turn_between }

// Lengths are parts of the limit, which is the thinnest neck that's allowed.
//
// A thin place ends where it's this much wider than its neck. Steps of an eighth on both its banks
// can add 0.36, and a half always has to count.
const widening = 0.4

// A place is only narrower than a neck if it's by this much.
const narrowing = 0.02

// This is an eighth, with room for rounding.
const max_step = 0.126

// A ring that turns less than this is taken to go straight on.
const min_turn = F64(3).to_radians()

// A traced outline turns by 45 or 90 degrees.
const sharp_turn = F64(40).to_radians()

// An arm keeps its width for over this part of its length. One step of a taper takes half at most,
// even on a curve that levels out.
const even_share = 0.6

// Sides are numbered through all the rings in turn, as a neck's are.
data Side { segment: Segment, next: Int, previous: Int, is_riser: Bool }

// The corner at which a side starts. It turns left if `turn` is positive.
data Corner { side: Int, place: Point, turn: F64 }

type Boundary { sides: List<Side>, limit: F64 }

type Way = forward | backward

// A rung's `from` end goes forward along one bank, and its `to` end goes backward along the other.
data Rung { span: Segment, from_side: Int, to_side: Int }

// A walk comes `around` if its thin place is a ring. At a dead end, it gets `narrower`.
type Ending = narrower | wider | around

// Slides a rung until its width is out of range. `reach` is the farthest that it has been.
data Walk {
  first: Rung,
  rung: Rung,
  least: F64,
  most: F64,
  reach: F64 = 0.0,
  has_steps: Bool = false,
  is_from_around: Bool = false,
  is_to_around: Bool = false,
  ending: Ending? = none,
}

// Returns the first neck that's wanted, and isn't only a step. Each ring has the polygon on its
// left.
pub fn find_pinch(rings: [List<Point>], limit: F64, is_wanted: fn(Neck) -> Bool) -> Neck? {
  necks = find_necks(rings, limit).filter(neck => is_wanted(neck))
  if necks.is_empty() { return none }
  boundary = Boundary(rings, limit)
  necks.first_where(neck => not boundary.is_only_step(neck))
}

// Returns the narrowest neck of each thin place, or both if it has just two, as a bridge does.
pub fn pick_necks(rings: [List<Point>], limit: F64) -> List<Neck> {
  necks = find_necks(rings, limit)
  if necks.is_empty() { return [] }
  boundary = Boundary(rings, limit)
  numbers = List.filled_by(necks.size, at => Int(at))
  by_corner = numbers.group_by(at => necks[at].from_side)

  // A place is known by its narrowest neck.
  var place_of = List<Int?>.filled(necks.size, none)
  for at in numbers.sorted_by(at => necks[at].span.length()) {
    if place_of[at] is not none or boundary.is_only_step(necks[at]) { continue }
    passed = boundary.necks_around(necks[at], necks, by_corner) + [at]
    place = passed.filter_map(other => place_of[other]).first() else at
    for other in passed {
      if place_of[other] is none { place_of[other] = place }
    }
  }

  var sizes = List.filled(necks.size, 0)
  for place in place_of { sizes[place else continue] += 1 }
  numbers.filter_map(at => {
    place = try place_of[at]
    is_kept = at == place or (sizes[place] == 2 and not boundary.is_only_step(necks[at]))
    if is_kept { necks[at] } else { none }
  })
}

fn Boundary.new(rings: [List<Point>], limit: F64) -> Boundary {
  var sides = List<Side>()
  for ring in rings {
    (first, segments) = (sides.size, sides_around(ring))
    for at, is_riser in find_risers(segments, limit) {
      (next, previous) = (first + (at + 1) % ring.size, first + (at - 1).floor_mod(ring.size))
      sides.push(Side { segment: segments[at], next, previous, is_riser })
    }
  }

  Boundary { sides, limit }
}

// Says of each side if it's in a riser, where the ring turns aside and soon turns back.
fn find_risers(ring: [Segment], limit: F64) -> List<Bool> {
  var corners = List<Corner>(), is_riser = List.filled(ring.size, false)
  for side, segment in ring {
    (arriving, leaving) = (ring[(side - 1).floor_mod(ring.size)].direction(), segment.direction())
    turn = turn_between(arriving, leaving)
    if turn.abs() > min_turn { corners.push(Corner { side, place: segment.from, turn }) }
  }

  for at, start in corners {
    before = corners[(at - 1).floor_mod(corners.size)]
    (end, after) = (corners[(at + 1) % corners.size], corners[(at + 2) % corners.size])
    (lesser, greater) =
      (min(start.turn.abs(), end.turn.abs()), max(start.turn.abs(), end.turn.abs()))

    // This is taken square to the line that's halfway through the turn, as a tooth's height is.
    height = distance(start.place, end.place) * (lesser / 2.0).sin()
    if start.turns_like(end) or height > max_step * limit { continue }

    // A curve does the same where it ends at a corner, or begins to wind the other way.
    is_winding = greater < sharp_turn and before.turns_like(start) and end.turns_like(after)
    if greater > 3.0 * lesser or is_winding { continue }
    for done in 0..(end.side - start.side).floor_mod(ring.size) {
      is_riser[(start.side + done) % ring.size] = true
    }
  }

  is_riser
}

fn Corner.turns_like(self, other: Corner) -> Bool { @turn * other.turn > 0.0 }

// Among steps, a neck only counts if the polygon widens on both sides of it before it gets any
// narrower, or if it's the root of an arm.
fn Boundary.is_only_step(self, neck: Neck) -> Bool {
  var ways = @walks_from(neck, neck.span.length() - narrowing * @limit)

  // They take turns, since the way that widens may be far longer.
  while not ways.any(walk => walk.ending == :narrower) {
    if ways.all(walk => walk.ending is not none) { return false }
    for edit walk in ways { @advance(edit walk) }
  }

  if ways[0].ending != :narrower { ways.reverse() }
  inward = ways[0]
  var outward = copy ways[1]
  while outward.ending is none
      and (outward.reach < inward.reach or not (inward.has_steps or outward.has_steps)) {
    @advance(edit outward)
  }

  (inward.has_steps or outward.has_steps) and not @is_arm(inward, outward)
}

fn Boundary.is_arm(self, inward: Walk, outward: Walk) -> Bool {
  if outward.ending != :wider { return false }
  var to_tip = Walk { first: inward.first, rung: inward.first, least: 0.0, most: inward.most }
  while to_tip.ending is none { @advance(edit to_tip) }
  inward.reach > even_share * (outward.reach + to_tip.reach)
}

// Returns the necks that can be reached from one before the polygon widens. `by_corner` has their
// positions in `all`, by the corner that each starts at.
fn Boundary.necks_around(
  self,
  neck: Neck,
  all: [Neck],
  by_corner: Map<Int, List<Int>>,
) -> List<Int> {
  var corners = Set.of([neck.from_side]), sides = Set.of([neck.from_side, neck.to_side])
  var ways = @walks_from(neck, 0.0)
  for edit walk in ways {
    while walk.ending is none {
      last = walk.rung
      @advance(edit walk)
      if walk.ending == :wider { break }
      (from_side, to_side) = (walk.rung.from_side, walk.rung.to_side)
      corners.add(if to_side == last.to_side { from_side } else { last.to_side })
      sides.extend([from_side, to_side])
    }
  }

  var found = List<Int>()
  for corner in corners {
    found.append((by_corner.get(corner) else continue).filter(at => sides.has(all[at].to_side)))
  }

  found
}

fn Boundary.walks_from(self, neck: Neck, least: F64) -> [Walk; 2] {
  (span, most) = (neck.span, neck.span.length() + widening * @limit)
  forth = Rung { span, from_side: neck.from_side, to_side: neck.to_side }
  back = Rung {
    span: Segment { from: span.to, to: span.from },
    from_side: neck.to_side,
    to_side: neck.from_side,
  }

  [Walk { first: forth, rung: forth, least, most }, Walk { first: back, rung: back, least, most }]
}

fn Boundary.advance(self, edit walk: Walk) {
  if walk.ending is not none { return }

  // An end that has gone all around a small hole waits there for the other.
  last = walk.rung
  is_from_leading = not walk.is_from_around and (walk.is_to_around or @is_led_by_from(last))
  rung = @next_rung(last, is_from_leading)
  if is_from_leading {
    walk.is_from_around = rung.from_side == walk.first.from_side
  } else {
    walk.is_to_around = rung.to_side == walk.first.to_side
  }

  (was, width) = (last.span.length(), rung.span.length())
  if width > walk.most and not @is_across_bend(rung, walk.most) {
    walk.ending = :wider
  } else if width < walk.least or rung.from_side == rung.to_side {
    walk.ending = :narrower
  } else if walk.is_from_around and walk.is_to_around {
    walk.ending = :around
  }

  // Between long sides, the width may leave its range well before the next corner.
  (start, end) = (was.clamp(walk.least, walk.most), width.clamp(walk.least, walk.most))
  part = if end == width or start != was { 1.0 } else { (end - was) / (width - was) }
  middle = last.span.middle().mix(rung.span.middle(), part)
  walk.reach = max(walk.reach, distance(walk.first.span.middle(), middle))
  walk.has_steps = walk.has_steps
    or (rung.span.from != last.span.from and @sides[last.from_side].is_riser)
    or (rung.span.to != last.span.to and @sides[last.to_side].is_riser)
  walk.rung = rung
}

// Moves one end of a rung to its next corner. The other follows as far as it can on its own side.
fn Boundary.next_rung(self, rung: Rung, is_from_leading: Bool) -> Rung {
  (one, other) = (@sides[rung.from_side], @sides[rung.to_side])
  (ahead, behind) = (one.segment.to, other.segment.from)
  if is_from_leading {
    to = Segment { from: rung.span.to, to: behind }.nearest(ahead)
    Rung { ..rung, span: Segment { from: ahead, to }, from_side: one.next }
  } else {
    from = Segment { from: rung.span.from, to: ahead }.nearest(behind)
    Rung { ..rung, span: Segment { from, to: behind }, to_side: other.previous }
  }
}

// The end that leads is the one that would leave the rung shorter. Each looks some way on, or it
// would wait at a riser while the other ran ahead.
fn Boundary.is_led_by_from(self, rung: Rung) -> Bool {
  (span, stride) = (rung.span, rung.span.length() / 2.0)
  if span.from == @sides[rung.from_side].segment.to { return true }
  if span.to == @sides[rung.to_side].segment.from { return false }
  ahead = @leg(span.from, rung.from_side, :forward, stride)
  behind = @leg(span.to, rung.to_side, :backward, stride)
  distance(ahead.to, behind.nearest(ahead.to)) <= distance(behind.to, ahead.nearest(behind.to))
}

// Returns the straight line from a place on a side to that side's end, or to where the ring has
// gone on for some length, whichever is later.
fn Boundary.leg(self, from: Point, side: Int, way: Way, length: F64) -> Segment {
  var at = side, to = from, left = length
  loop {
    each = @sides[at]
    rest = Segment {
      from: to,
      to: if way == :forward { each.segment.to } else { each.segment.from },
    }

    to = if at == side { rest.to } else { rest.point_at(left) }
    left -= rest.length()
    at = if way == :forward { each.next } else { each.previous }
    if left <= 0.0 or at == side { return Segment { from, to } }
  }
}

// Across a sharp bend, a rung is far longer than the strip is wide. Says whether this one is across
// such a bend, with neither of the strip's legs over `most` wide.
fn Boundary.is_across_bend(self, rung: Rung, most: F64) -> Bool {
  (from, to) = (rung.span.from, rung.span.to)
  [(from, rung.from_side, to), (to, rung.to_side, from)].any(((inner, side, outer)) => {
    arriving = -@leg(inner, side, :backward, @limit).direction()
    leaving = @leg(inner, side, :forward, @limit).direction()
    arriving.cross(leaving) < 0.0
      and arriving.dot(leaving) < 0.0
      and max(arriving.cross(outer - inner), leaving.cross(outer - inner)) <= most
  })
}
