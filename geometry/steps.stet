// Finds the steps in an outline, such as tracing it from pixels leaves. At a step, the outline
// turns aside and soon turns back.

import ./shapes { Point, Segment, distance, turn_between }

// A step is at most this part of the limit high. That's an eighth, with room for rounding.
const max_step = 0.126

// A ring that turns less than this is taken to go straight on.
const min_turn = F64(3).to_radians()

// A traced outline turns by 45 or 90 degrees.
const sharp_turn = F64(40).to_radians()

// The corner at which a side starts. It turns left if `turn` is positive.
data Corner { side: Int, place: Point, turn: F64 }

// Says of each of a ring's sides if it's in a step. `limit` is the thinnest neck that's allowed.
pub fn find_steps(ring: [Segment], limit: F64) -> List<Bool> {
  corners = corners_of(ring)
  var is_step = List.filled(ring.size, false)
  for at, start in corners {
    if not starts_step(corners, at, limit) { continue }
    end = corners[(at + 1) % corners.size]
    for done in 0..(end.side - start.side).floor_mod(ring.size) {
      is_step[(start.side + done) % ring.size] = true
    }
  }

  is_step
}

fn corners_of(ring: [Segment]) -> List<Corner> {
  var corners = List<Corner>()
  for side, segment in ring {
    (arriving, leaving) = (ring[(side - 1).floor_mod(ring.size)].direction(), segment.direction())
    turn = turn_between(arriving, leaving)
    if turn.abs() > min_turn { corners.push(Corner { side, place: segment.from, turn }) }
  }

  corners
}

// Says whether there's a step from one of a ring's corners to the next.
fn starts_step(corners: [Corner], at: Int, limit: F64) -> Bool {
  (before, start) = (corners[(at - 1).floor_mod(corners.size)], corners[at])
  (end, after) = (corners[(at + 1) % corners.size], corners[(at + 2) % corners.size])
  (lesser, greater) = (min(start.turn.abs(), end.turn.abs()), max(start.turn.abs(), end.turn.abs()))

  // This is taken square to the line that's halfway through the turn, as a tooth's height is.
  height = distance(start.place, end.place) * (lesser / 2.0).sin()
  if start.turns_like(end) or height > max_step * limit { return false }

  // A curve also turns back where it ends at a corner, or begins to wind the other way.
  is_winding = greater < sharp_turn and before.turns_like(start) and end.turns_like(after)
  not (greater > 3.0 * lesser or is_winding)
}

fn Corner.turns_like(self, other: Corner) -> Bool { @turn * other.turn > 0.0 }
