// Groups a polygon's necks into thin places, and picks those that stand for each. Two necks are in
// the same place if the polygon doesn't widen between them.

import ./necks { Neck, find_necks }
import ./pinches { is_pinch }
import ./rungs { Boundary }
import ./shapes { Point }

// Returns the narrowest neck of each thin place, or both if it has just two, as a bridge does.
pub fn pick_necks(rings: [List<Point>], limit: F64) -> List<Neck> {
  necks = find_necks(rings, limit)
  if necks.is_empty() { return [] }
  boundary = Boundary(rings, limit)
  numbers = List.filled_by(necks.size, at => Int(at))
  by_corner = numbers.group_by(at => necks[at].from_side)

  // A place is known by its narrowest neck.
  var place_of = List<Int?>.filled(necks.size, none)
  for at in numbers.sorted_by(at => necks[at].span.length()) {
    if place_of[at] is not none or not is_pinch(necks[at], boundary) { continue }
    passed = necks_around(necks[at], boundary, necks, by_corner) + [at]
    place = passed.filter_map(other => place_of[other]).first() else at
    for other in passed {
      if place_of[other] is none { place_of[other] = place }
    }
  }

  var sizes = List.filled(necks.size, 0)
  for place in place_of { sizes[place else continue] += 1 }
  numbers.filter_map(at => {
    place = try place_of[at]
    is_kept = at == place or (sizes[place] == 2 and is_pinch(necks[at], boundary))
    if is_kept { necks[at] } else { none }
  })
}

// Returns the necks that can be reached from one before the polygon widens. `by_corner` has their
// positions in `all`, by the corner that each starts at.
fn necks_around(
  neck: Neck,
  boundary: Boundary,
  all: [Neck],
  by_corner: Map<Int, List<Int>>,
) -> List<Int> {
  (corners, sides) = boundary.passed_from(neck)
  var found = List<Int>()
  for corner in corners {
    found.append((by_corner.get(corner) else continue).filter(at => sides.has(all[at].to_side)))
  }

  found
}
