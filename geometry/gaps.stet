// Finds where the empty space between two pieces stays narrow for a long way.
//
// From each place on a piece's boundary, a rung goes to the nearest place that it can see on
// another. A gap's length is how far the rungs' middles move sideways, so a rough bank adds little.

import ./bounds_tree { BoundsTree }
import ./shapes { Bounds, Part, Point, Segment, distance }
import ./stretches { long_stretch }

// Allows for rounding where a gap is just as wide as the limit.
const slack = 1e-6

// A wall isn't split into parts that are shorter than this much of the limit.
const least_part = 1.0 / 32.0

// A side of a piece, with empty space on its left.
pub data Wall { piece: Int, side: Segment }

// A part of a wall that faces one side of another piece, and three of the rungs between them.
data Slat { piece: Int, start: Segment, middle: Segment, end: Segment }

type Space { limit: F64, walls: List<Wall>, tree: BoundsTree }

// Returns, for each piece, a line to each other piece that it stays near, as seen from its own
// side. That overstates a gap where the other piece turns away, so both should agree. Each ring
// goes around an empty area.
pub fn find_gaps(rings: [List<Wall>], piece_count: Size, limit: F64) -> List<Map<Int, Segment>> {
  claim result.size == piece_count

  walls = rings.flat_map(ring => ring)
  tree = BoundsTree(walls.map(wall => wall.side.bounds()))
  space = Space { limit: limit * (1.0 - slack), walls, tree }
  var gaps = List.filled(piece_count, Map<Int, Segment>())
  for ring in rings {
    // Any piece that meets a bank closes the gaps along it.
    banks = runs_of(ring, true, (before, after) => before.piece == after.piece)
    for bank in banks {
      for other, slats in bank
          .flat_map(wall => space.slats_along(wall))
          .group_by(slat => slat.piece) {
        for run in runs_of(
          slats,
          banks.size == 1,
          (before, after) => before.leads_to(after, limit),
        ) {
          if halfway_if_long(run, limit) is some(line) { gaps[bank[0].piece][other] = line }
        }
      }
    }
  }

  gaps
}

// Splits a list where neighbors aren't joined. In a ring, the last item is next to the first.
fn runs_of<T: Copy + Owned>(
  items: [T],
  is_ring: Bool,
  are_joined: fn(T, T) -> Bool,
) -> List<List<T>> {
  var runs = List<List<T>>()
  for at, item in items {
    if at == 0 or not are_joined(items[at - 1], item) { runs.push([]) }
    runs[runs.size - 1].push(item)
  }

  if is_ring and runs.size > 1 and are_joined(items[items.size - 1], items[0]) {
    first = runs.swap_remove(0)
    runs[0].append(first)
  }

  runs
}

// Returns the other walls that may come near some bounds.
fn Space.walls_near(self, wall: Wall, bounds: Bounds) -> List<Wall> {
  @tree.overlapping(bounds.grown(@limit)).map(at => @walls[at]).filter(other => other != wall)
}

fn Space.slats_along(self, wall: Wall) -> List<Slat> {
  var slats = List<Slat>()
  for part in @parts_of(wall) {
    for faced in @faced_from(wall, part.middle()) {
      (start, end) = (rung(part.from, faced), rung(part.to, faced))
      slats.push(Slat { piece: faced.piece, start, middle: rung(part.middle(), faced), end })
    }
  }

  slats
}

// Splits a wall wherever what it faces may change: opposite a corner, or where a side comes into
// reach. Returns no parts if no other piece is near.
fn Space.parts_of(self, wall: Wall) -> List<Segment> {
  side = wall.side
  near = @walls_near(wall, side.bounds())
  if near.all(other => other.piece == wall.piece) { return [] }
  var stops = List<F64>()
  for other in near {
    for part in side.parts_near([other.side], @limit) {
      stops.extend([part.start, part.end, distance(side.from, side.nearest(other.side.from))])
    }
  }

  var parts = List<Segment>(), start = 0.0
  for end in stops.sorted_by(stop => stop) {
    if min(end - start, side.length() - end) < least_part * @limit { continue }
    parts.push(side.part(Part { start, end }))
    start = end
  }

  parts + [side.part(Part { start, end: side.length() })]
}

// Returns each other piece's nearest wall, of those that can be seen from a place on this one.
fn Space.faced_from(self, wall: Wall, place: Point) -> List<Wall> {
  var near = @walls_near(wall, Bounds.at(place)).filter_map(other => {
    away = rung(place, other).length()
    if away < @limit { (away, other) } else { none }
  })

  near.sort_by(((away, _)) => away)
  var faced = List<Wall>()
  for at, (away, other) in near {
    if other.piece == wall.piece or faced.any(each => each.piece == other.piece) { continue }
    line = rung(place, other)
    is_hidden = (line.to - line.from).dot(wall.side.normal()) <= 0.0
      or near[..at].any(((_, nearer)) => line.crossing(nearer.side) is not none)
    if is_hidden { continue }

    // Past a corner, the piece may come nearer where it's hidden. Then this isn't across from it.
    is_aside = near[..at].any(((less, nearer)) => {
      less < away
        and nearer.piece == other.piece
        and [nearer.side.from, nearer.side.to].has(line.to)
    })

    if not is_aside { faced.push(other) }
  }

  faced
}

fn rung(from: Point, wall: Wall) -> Segment { Segment { from, to: wall.side.nearest(from) } }

// A gap goes on around a bend, and past a notch that's narrower than the limit.
fn Slat.leads_to(self, next: Slat, limit: F64) -> Bool {
  min(distance(@end.from, next.start.from), distance(@end.to, next.start.to)) < limit
}

fn halfway_if_long(run: [Slat], limit: F64) -> Segment? {
  var length = 0.0, reached = List<F64>(), last = run[0].start
  for slat in run {
    length += advance(last, slat.start) + advance(slat.start, slat.middle)
    reached.push(length)
    length += advance(slat.middle, slat.end)
    last = slat.end
  }

  if length <= long_stretch * limit { return none }
  run[try reached.find_min_by(each => (each - length / 2.0).abs())].middle
}

// Returns how far a gap goes on from one rung to the next.
fn advance(from: Segment, to: Segment) -> F64 {
  across = ((from.to - from.from) + (to.to - to.from)).normalize_or_zero()
  (to.middle() - from.middle()).cross(across)
}
