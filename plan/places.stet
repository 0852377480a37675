// Numbers the points at which cuts meet. Cuts that meet have the very same point there.

import ../geometry/shapes { Point }

pub type Places { pub readonly points: List<Point>, numbers: Map<(u64, u64), Int> }

pub fn Places.new() -> Places { Places { points: [], numbers: Map() } }

// Returns a point's position in `points`, and adds it if it's new.
pub fn Places.number_of(edit self, place: Point) -> Int {
  // Adding 0 turns -0 into 0, which has other bits.
  key = ((place.x + 0.0).bits(), (place.y + 0.0).bits())
  number = copy @numbers.get_or_insert(key, @points.size)
  if number == @points.size { @points.push(place) }
  number
}
