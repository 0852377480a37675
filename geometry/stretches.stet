// Finds where a polygon stays thin for a long way, as a spike or a sliver does.
//
// A disc as wide as the limit is rolled around the inside. A bank is a run of the boundary that it
// can't touch. A thin stretch has one bank, which goes along it and back, or else several with a
// neck between them. That neck may be too slight to have been listed.

import math { tau }
import ./bounds_tree { BoundsTree }
import ./necks { find_necks }
import ./shapes { Bounds, Part, Point, Segment, distance, point, sides_around, turn_between }
import ./spine

// Something is long if it stays thin for more than this many times the limit.
pub const long_stretch = 3.0

// Allows for rounding where the disc just fits.
const slack = 1e-6

// A neck is on a bank if it's within this part of the limit.
const margin = 0.01

// The disc turns around a corner by at most this angle at a time.
const max_turn = tau / 72.0

// One straight move of the disc. As it touches `side` along `foot`, its center moves along `track`.
// While it turns around the side's first corner, the foot stays still.
data Roll { side: Segment, foot: Segment, track: Segment }

data Bank { rolls: List<Roll>, is_closed: Bool }

type Disc { width: F64, sides: List<Segment>, tree: BoundsTree }

pub data Stretches {
  // The corners of all the banks that go along a long stretch and back.
  corners: List<Point>,

  // A line across each of those stretches, unless it has a neck that stands for it.
  lines: List<Segment>,

  // The necks that stand for the long stretches with several banks, and weren't known.
  slight_necks: List<Segment>,
}

// Finds the long stretches that are thinner than `limit`. `known` has the lines that are already
// listed, whose stretches need no other. Each ring has the polygon on its left.
pub fn find_stretches(rings: [List<Point>], limit: F64, known: [Segment]) -> Stretches {
  sides = rings.flat_map(ring => sides_around(ring))
  disc = Disc { width: limit, sides, tree: BoundsTree(sides.map(side => side.bounds())) }

  // Around a bend, the inner bank of a long stretch may be only half as long.
  banks = rings
    .flat_map(ring => disc.banks_along(ring))
    .filter(bank => bank.length() > long_stretch * limit / 2.0)

  listed = NeckEnds(known, limit)
  unlisted = banks.filter(bank => listed.on(bank).is_empty())
  slight_necks = necks_between(unlisted, rings, limit)
  all_known = NeckEnds(known + slight_necks, limit)
  var corners = List<Point>(), lines = List<Segment>()
  for bank in banks {
    if not bank.is_long(limit) { continue }
    corners.append(bank.path())
    if all_known.on(bank).is_empty() and disc.line_across(bank) is some(line) { lines.push(line) }
  }

  Stretches { corners, lines, slight_necks }
}

// Returns the narrowest neck between each long bank and the others.
fn necks_between(banks: [Bank], rings: [List<Point>], limit: F64) -> List<Segment> {
  if banks.size < 2 or not banks.any(bank => bank.is_long_one_way(limit)) { return [] }
  spans = find_necks(rings, limit).map(neck => neck.span).sorted_by(span => span.length())
  all = NeckEnds(spans, limit)
  met = banks.map(bank => all.on(bank))
  var bank_counts = List.filled(spans.size, 0), chosen = Set<Int>()
  for neck in met.flat_map(necks => necks) { bank_counts[neck] += 1 }
  for at, bank in banks {
    narrowest = met[at].filter(neck => bank_counts[neck] > 1).min() else continue
    if bank.is_long_one_way(limit) { chosen.add(narrowest) }
  }

  chosen.map(neck => spans[neck])
}

// Neck n is looked up by either end, as lines 2n and 2n + 1.
type NeckEnds { lines: List<Segment>, tree: BoundsTree, limit: F64 }

fn NeckEnds.new(necks: [Segment], limit: F64) -> NeckEnds {
  lines = necks.flat_map(neck => [neck, Segment { from: neck.to, to: neck.from }])
  near_starts = lines.map(line => Bounds.at(line.from).grown(margin * limit))
  NeckEnds { lines, tree: BoundsTree(near_starts), limit }
}

// Returns the necks that meet a bank, each once.
fn NeckEnds.on(self, bank: Bank) -> List<Int> {
  met = bank.rolls.flat_map(roll => {
    @tree.overlapping(roll.foot.bounds()).filter(at => roll.meets(@lines[at], @limit))
  })

  Set.of(met.map(line => line / 2)).keys()
}

// Returns the other sides that the disc could meet while it touches this one.
fn Disc.sides_near(self, side: Segment) -> List<Segment> {
  @tree.overlapping(side.bounds().grown(@width)).map(at => @sides[at]).filter(each => each != side)
}

fn Disc.banks_along(self, ring: [Point]) -> List<Bank> {
  sides = sides_around(ring)
  var runs: List<List<Roll>> = [[]]
  for at, side in sides {
    near = @sides_near(side)
    for roll in rolls_along(sides[(at - 1).floor_mod(sides.size)], side, @width / 2.0) {
      blocked = roll.track.parts_near(near, @width / 2.0 * (1.0 - slack))
      for part in blocked {
        if part.start > 0.0 { runs.push([]) }
        runs[runs.size - 1].push(roll.part(part))
      }

      if blocked.last()?.end != roll.track.length() { runs.push([]) }
    }
  }

  // The ring's first corner may be partway along a bank.
  is_closed = runs.size == 1
  if not is_closed {
    first = runs.swap_remove(0)
    runs[0].append(first)
  }

  runs.filter_map(rolls => if rolls.is_empty() { none } else { Bank { rolls, is_closed } })
}

// Rolls around the corner that a side starts at, if that juts into the polygon, and then along it.
fn rolls_along(before: Segment, side: Segment, radius: F64) -> List<Roll> {
  (from, to) = (before.normal(), side.normal())
  turn = min(turn_between(from, to), 0.0)
  count = (-turn / max_turn).ceil().to_int() else panic("an angle is finite")
  var rolls = List<Roll>()
  for at in 0..count {
    // The track goes outside the true arc, or the corner itself would block it.
    angle = turn / F64(count)
    reach = from * (radius / (angle / 2.0).cos())
    ends = [at, at + 1].map(done => side.from + turned(reach, angle * F64(done)))
    foot = Segment { from: side.from, to: side.from }
    rolls.push(Roll { side, foot, track: Segment { from: ends[0], to: ends[1] } })
  }

  track = Segment { from: side.from + to * radius, to: side.to + to * radius }
  rolls + [Roll { side, foot: side, track }]
}

fn turned(arrow: Point, angle: F64) -> Point { arrow.rotate(point(angle.cos(), angle.sin())) }

fn Roll.part(self, part: Part) -> Roll {
  Roll { ..self, foot: @foot.part(part), track: @track.part(part) }
}

fn Bank.path(self) -> List<Point> {
  starts = @rolls.map(roll => roll.foot.from)
  starts + [if @is_closed { starts[0] } else { @rolls[@rolls.size - 1].foot.to }]
}

fn Bank.length(self) -> F64 { @rolls.sum(roll => roll.foot.length()) }

// Measures in strides of half the limit, or the steps of a traced outline would add to the length.
fn Bank.is_long_one_way(self, limit: F64) -> Bool {
  path = @path()
  var length = 0.0, reached = copy path[0]
  for place in path {
    if distance(reached, place) < limit / 2.0 { continue }
    length += distance(reached, place)
    reached = place
  }

  length + distance(reached, path[path.size - 1]) > long_stretch * limit
}

fn Bank.is_long(self, limit: F64) -> Bool {
  // A bank goes along a stretch and back, so this rules out an ordinary corner.
  if @length() <= 2.0 * long_stretch * limit { return false }
  path = @path()

  // What's plainly long isn't measured, which would be slow.
  bounds = Bounds.around(path)
  (bounds.high - bounds.low).max_abs_component() > (long_stretch + 1.0) * limit
    or spine.length_along(path, limit) > long_stretch * limit
}

// Says whether a neck starts here. A corner may be on two banks, so this also asks which way it
// goes.
fn Roll.meets(self, neck: Segment, limit: F64) -> Bool {
  center = neck.from + neck.direction() * (limit / 2.0)
  @foot.is_near_point(neck.from, margin * limit)
    and (neck.from == neck.to or @track.is_near_point(center, margin * limit))
}

// Returns the squarest of the lines that cross a stretch from the middles of its bank's sides.
fn Disc.line_across(self, bank: Bank) -> Segment? {
  lines = bank.rolls.filter_map(roll => {
    if roll.foot.from == roll.foot.to { return none }
    span = try @line_from(roll.foot.middle(), roll.side)
    (span, span.direction().dot(roll.side.normal()))
  })

  (try lines.max_by(((_, squareness)) => squareness)).0
}

// Shrinks the disc at a place on a side until it fits, and joins the two places that it touches.
fn Disc.line_from(self, from: Point, side: Segment) -> Segment? {
  (inward, near) = (side.normal(), @sides_near(side))
  var found: Segment? = none, radius = @width / 2.0
  loop {
    center = from + inward * radius
    to = near.map(each => each.nearest(center)).min_by(each => distance(each, center)) else break
    smaller = (to - from).length_squared() / (2.0 * (to - from).dot(inward))
    if not 0.0 < smaller < radius * (1.0 - slack) { break }
    found = Segment { from, to }
    radius = smaller
  }

  found
}
