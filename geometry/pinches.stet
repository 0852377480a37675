// Tells the necks that pinch a polygon from those that are only steps in a traced outline.
//
// From a neck, a rung is slid each way between the two banks, to see if the polygon gets wider or
// narrower there.

import ./necks { Neck, find_necks }
import ./shapes { Point, Segment, distance, sides_around }

// Lengths are parts of the limit, which is the thinnest neck that's allowed.
//
// A thin place ends where it's this much wider than its neck. Steps of an eighth on both its banks
// can add 0.36, and a half always has to count.
const widening = 0.4

// A place is only narrower than a neck if it's by this much.
const narrowing = 0.02

// This is an eighth, with room for rounding.
const max_step = 0.126

// A ring that turns less than this is taken to go straight on.
const min_turn = F64(3).to_radians()

// A traced outline turns by 45 or 90 degrees.
const sharp_turn = F64(40).to_radians()

// An arm keeps its width for over this part of its length. One step of a taper takes half at most,
// even on a curve that levels out.
const even_share = 0.6

// Sides are numbered through all the rings in turn, as a neck's are.
data Side { segment: Segment, next: Int, previous: Int, is_riser: Bool }

// The corner at which a side starts. It turns left if `turn` is positive.
data Corner { side: Int, place: Point, turn: F64 }

type Boundary { sides: List<Side>, limit: F64 }

// A rung's `from` end goes forward along one bank, and its `to` end goes backward along the other.
data Rung { span: Segment, from_side: Int, to_side: Int }

// A walk comes `around` if its thin place is a ring. At a dead end, it gets `narrower`.
type Ending = narrower | wider | around

// Slides a rung until its width is out of range. `reach` is the farthest that it has been.
data Walk {
  first: Rung,
  rung: Rung,
  least: F64,
  most: F64,
  reach: F64 = 0.0,
  has_steps: Bool = false,
  ending: Ending? = none,
}

// Each ring has the polygon on its left.
pub fn find_pinches(rings: [List<Point>], limit: F64) -> List<Neck> {
  necks = find_necks(rings, limit)
  if necks.is_empty() { return [] }
  boundary = Boundary(rings, limit)
  necks.filter(neck => not boundary.is_only_step(neck))
}

fn Boundary.new(rings: [List<Point>], limit: F64) -> Boundary {
  var sides = List<Side>()
  for ring in rings {
    (first, segments) = (sides.size, sides_around(ring))
    for at, is_riser in find_risers(segments, limit) {
      (next, previous) = (first + (at + 1) % ring.size, first + (at - 1).floor_mod(ring.size))
      sides.push(Side { segment: segments[at], next, previous, is_riser })
    }
  }

  Boundary { sides, limit }
}

// Says of each side if it's in a riser, where the ring turns aside and soon turns back.
fn find_risers(ring: [Segment], limit: F64) -> List<Bool> {
  var corners = List<Corner>(), is_riser = List.filled(ring.size, false)
  for side, segment in ring {
    (arriving, leaving) = (ring[(side - 1).floor_mod(ring.size)].direction(), segment.direction())
    turn = arriving.cross(leaving).atan2(arriving.dot(leaving))
    if turn.abs() > min_turn { corners.push(Corner { side, place: segment.from, turn }) }
  }

  for at, start in corners {
    before = corners[(at - 1).floor_mod(corners.size)]
    (end, after) = (corners[(at + 1) % corners.size], corners[(at + 2) % corners.size])
    (lesser, greater) =
      (min(start.turn.abs(), end.turn.abs()), max(start.turn.abs(), end.turn.abs()))

    // This is taken square to the line that's halfway through the turn, as a tooth's height is.
    height = distance(start.place, end.place) * (lesser / 2.0).sin()
    if start.turns_like(end) or height > max_step * limit { continue }

    // A curve does the same where it ends at a corner, or begins to wind the other way.
    is_winding = greater < sharp_turn and before.turns_like(start) and end.turns_like(after)
    if greater > 3.0 * lesser or is_winding { continue }
    for done in 0..(end.side - start.side).floor_mod(ring.size) {
      is_riser[(start.side + done) % ring.size] = true
    }
  }

  is_riser
}

fn Corner.turns_like(self, other: Corner) -> Bool { @turn * other.turn > 0.0 }

// Among steps, a neck only counts if the polygon widens on both sides of it before it gets any
// narrower, or if it's the root of an arm.
fn Boundary.is_only_step(self, neck: Neck) -> Bool {
  var ways = @walks_from(neck, neck.span.length() - narrowing * @limit)

  // They take turns, since the way that widens may be far longer.
  while not ways.any(walk => walk.ending == :narrower) {
    if ways.all(walk => walk.ending is not none) { return false }
    for edit walk in ways { @advance(edit walk) }
  }

  if ways[0].ending != :narrower { ways.reverse() }
  inward = ways[0]
  var outward = copy ways[1]
  while outward.ending is none
      and (outward.reach < inward.reach or not (inward.has_steps or outward.has_steps)) {
    @advance(edit outward)
  }

  (inward.has_steps or outward.has_steps) and not @is_arm(inward, outward)
}

fn Boundary.is_arm(self, inward: Walk, outward: Walk) -> Bool {
  if outward.ending != :wider { return false }
  var to_tip = Walk { ..inward, rung: inward.first, least: 0.0, ending: none }
  while to_tip.ending is none { @advance(edit to_tip) }
  inward.reach > even_share * (outward.reach + to_tip.reach)
}

fn Boundary.walks_from(self, neck: Neck, least: F64) -> [Walk; 2] {
  (span, most) = (neck.span, neck.span.length() + widening * @limit)
  forth = Rung { span, from_side: neck.from_side, to_side: neck.to_side }
  back = Rung {
    span: Segment { from: span.to, to: span.from },
    from_side: neck.to_side,
    to_side: neck.from_side,
  }

  [Walk { first: forth, rung: forth, least, most }, Walk { first: back, rung: back, least, most }]
}

fn Boundary.advance(self, edit walk: Walk) {
  if walk.ending is not none { return }
  (last, rung) = (walk.rung, @next_rung(walk.rung))
  (was, width) = (last.span.length(), rung.span.length())
  is_around = (rung.from_side != last.from_side and rung.from_side == walk.first.from_side)
    or (rung.to_side != last.to_side and rung.to_side == walk.first.to_side)
  if width > walk.most {
    walk.ending = :wider
  } else if width < walk.least or rung.from_side == rung.to_side {
    walk.ending = :narrower
  } else if is_around {
    walk.ending = :around
  }

  // Between long sides, the width may leave its range well before the next corner.
  kept = width.clamp(walk.least, walk.most)
  part = if kept == width { 1.0 } else { (kept - was) / (width - was) }
  middle = last.span.middle().mix(rung.span.middle(), part)
  walk.reach = max(walk.reach, distance(walk.first.span.middle(), middle))
  walk.has_steps = walk.has_steps
    or (rung.span.from != last.span.from and @sides[last.from_side].is_riser)
    or (rung.span.to != last.span.to and @sides[last.to_side].is_riser)
  walk.rung = rung
}

// Moves one end of a rung to its next corner, whichever leaves the rung shorter. The other end
// follows as far as it can along its own side.
fn Boundary.next_rung(self, rung: Rung) -> Rung {
  (one, other) = (@sides[rung.from_side], @sides[rung.to_side])
  ahead = Segment { from: rung.span.from, to: one.segment.to }
  behind = Segment { from: rung.span.to, to: other.segment.from }
  led_ahead = Segment { from: ahead.to, to: behind.nearest(ahead.to) }
  led_behind = Segment { from: ahead.nearest(behind.to), to: behind.to }
  if led_ahead.length() <= led_behind.length() {
    Rung { ..rung, span: led_ahead, from_side: one.next }
  } else {
    Rung { ..rung, span: led_behind, to_side: other.previous }
  }
}
