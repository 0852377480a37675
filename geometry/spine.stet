// Measures a thin area along its middle, however it bends or branches.
//
// Corners are clipped off, narrowest first, so the area is eaten away from its tips. Each side that
// is left remembers the longest trail that leads to it through what has gone.

import ./shapes { Point, Segment, distance, side_at }

// Sides are split into this many for each width of their length.
const sides_per_width = 16.0

// A trail takes strides of half the area's width there, or its zigzags would add to its length.
// It's `length` long up to `behind`, and is measured straight on from there, past its latest
// stride.
data Trail { length: F64, behind: Point, latest: Point }

// `trail` leads to the side that starts here. The corners beside a mouth are never clipped.
data Corner { place: Point, trail: Trail, is_fixed: Bool }

// Returns the length of the longest way through an area that's at most `width` across, and has no
// neck. It's on the left of `bank`. If that doesn't end where it starts, the gap is the area's
// mouth. The time grows with the square of the bank's length in widths.
pub fn length_along(bank: [Point], width: F64) -> F64 {
  var corners = corners_along(bank, width), longest = 0.0

  // From a round end, the trail that's kept may start off to one side. The straight way makes up
  // for that.
  for one in corners {
    for other in corners {
      longest = max(longest, one.trail.length_to(other.trail.behind))
    }
  }

  while corners.size > 2 {
    ear = narrowest_ear(corners) else return longest
    (before, after) = beside(ear, corners.size)
    across = Segment { from: corners[before].place, to: corners[after].place }
    (one, other) = (corners[before].trail, corners[ear].trail)
    longest = max(longest, one.joined_to(other, width))
    is_longer = one.length_to(across.middle()) > other.length_to(across.middle())
    corners[before].trail = (if is_longer { one } else { other }).continued_to(across)
    _ = corners.remove(ear)
  }

  max(longest, corners[0].trail.joined_to(corners[corners.size - 1].trail, width))
}

fn corners_along(bank: [Point], width: F64) -> List<Corner> {
  var places = List<Point>()
  for at in 1..bank.size {
    (from, to) = (bank[at - 1], bank[at])
    count = (distance(from, to) / width * sides_per_width).ceil().to_int()
      else panic("a bank is a few widths long")
    for step in 0..count { places.push(from.mix(to, F64(step) / F64(count))) }
  }

  mouth = Segment { from: bank[bank.size - 1], to: bank[0] }
  has_mouth = mouth.from != mouth.to
  if has_mouth { places.push(mouth.from) }
  List.filled_by(places.size, at => {
    // A way out through the mouth ends in the middle of it, and doesn't turn aside to its lips.
    is_lip = has_mouth and distance(places[at], mouth.middle()) <= width / 2.0
    start = if is_lip { mouth.middle() } else { side_at(places, at).middle() }
    trail = Trail { length: 0.0, behind: start, latest: start }
    Corner { place: places[at], trail, is_fixed: has_mouth and (at == 0 or at == places.size - 1) }
  })
}

// Returns the corner that juts out, and lies on the smallest circle with the two beside it.
fn narrowest_ear(corners: [Corner]) -> Int? {
  var found: Int? = none, least = F64.infinity()
  for at, corner in corners {
    (before, after) = beside(at, corners.size)
    (from, to) = (corners[before].place - corner.place, corners[after].place - corner.place)
    diameter = from.length() * to.length() * (to - from).length() / to.cross(from)
    if not corner.is_fixed and 0.0 < diameter < least {
      found = at
      least = diameter
    }
  }

  found
}

fn beside(at: Int, count: Int) -> (Int, Int) { ((at + count - 1) % count, (at + 1) % count) }

fn Trail.length_to(self, place: Point) -> F64 { @length + distance(@behind, place) }

// A trail that's shorter than the area is wide may only lead in from the side, so it's met by the
// straightest way. Longer ones are followed to where they meet.
fn Trail.joined_to(self, other: Trail, width: F64) -> F64 {
  (one_way, other_way) = (@length_to(@latest), other.length_to(other.latest))
  if min(one_way, other_way) < width { return @length_to(other.behind) + other.length }
  one_way + distance(@latest, other.latest) + other_way
}

fn Trail.continued_to(self, across: Segment) -> Trail {
  if distance(@latest, across.middle()) < across.length() / 2.0 { return self }
  Trail { length: @length_to(@latest), behind: @latest, latest: across.middle() }
}
