// The shape of a tab, apart from its size and place.
//
// A profile stands on y = 0, and its neck runs from x = -0.5 to 0.5. Each flank rises from a foot,
// curves in around a shoulder to the waist, swells out to a cheek, and arches over to the crown.
// Below the cheeks no point is inside the waist, so the neck is never thinner than 1, and both
// cheeks overhang it, so the tab locks.

import math { pi }
import random
import ../geometry/shapes { Point, point }

// A flank is drawn as short lines, and these count them from its foot.
const steps_to_waist = 8
pub const steps_to_head = 12
const steps_to_cheek = 16
pub const steps_to_crown = 24

// Two touching arcs. `shoulder` and `cheek` are their radii, and `flare` is the angle by which the
// flank leans out where they meet.
data Flank { shoulder: F64, cheek: F64, flare: F64 }

// The crown is `dome` above the higher cheek, and `lean` of the way from one cheek to the other.
// Then every height is multiplied by `stretch`.
pub type Profile { right: Flank, left: Flank, dome: F64, lean: F64, stretch: F64 }

const slightest = Flank { shoulder: 0.5, cheek: 0.35, flare: F64(42).to_radians() }
const boldest = Flank { shoulder: 0.8, cheek: 1.0, flare: F64(60).to_radians() }
const lowest_dome = 0.5
const highest_dome = 1.0
const least_stretch = 0.8
const most_stretch = 1.1

pub fn Profile.smallest() -> Profile {
  Profile {
    right: slightest,
    left: slightest,
    dome: lowest_dome,
    lean: 0.5,
    stretch: least_stretch,
  }
}

pub fn Profile.random(edit rng: random.Rng) -> Profile {
  Profile {
    right: Flank.random(edit rng),
    left: Flank.random(edit rng),
    dome: between(lowest_dome, highest_dome, edit rng),
    lean: between(0.3, 0.7, edit rng),
    stretch: between(least_stretch, most_stretch, edit rng),
  }
}

fn Flank.random(edit rng: random.Rng) -> Flank {
  Flank {
    shoulder: between(slightest.shoulder, boldest.shoulder, edit rng),
    cheek: between(slightest.cheek, boldest.cheek, edit rng),
    flare: between(slightest.flare, boldest.flare, edit rng),
  }
}

fn between(low: F64, high: F64, edit rng: random.Rng) -> F64 { low + (high - low) * rng.float() }

// The distance between the feet.
pub fn Profile.width(self) -> F64 { @left.shoulder + 1.0 + @right.shoulder }

// Draws the tab from one foot to the other, so that it stands out to the right of that direction.
pub fn Profile.outline(self, from: Point, to: Point) -> List<Point> {
  (right, left) = (@right.rise(), @left.rise().map(each => point(-each.x, each.y)))
  (right_cheek, left_cheek) = (right[steps_to_cheek], left[steps_to_cheek])
  crown = point(right_cheek.mix(left_cheek, @lean).x, max(right_cheek.y, left_cheek.y) + @dome)
  upright = right + arch(right_cheek, crown) + [crown] + (left + arch(left_cheek, crown)).reversed()

  turn_and_scale = (from - to) / @width()
  var placed =
    upright.map(each => from + point(each.x - right[0].x, each.y * @stretch).rotate(turn_and_scale))
  placed[placed.size - 1] = to  // Rounding mustn't lift the foot off its edge.
  placed
}

// Draws a right flank from its foot to its cheek.
fn Flank.rise(self) -> List<Point> {
  shoulder_center = point(0.5 + @shoulder, @shoulder)
  cheek_center = shoulder_center - toward(-@flare) * (@shoulder + @cheek)
  List.filled_by(steps_to_cheek + 1, step => {
    if step <= steps_to_waist {
      shoulder_center - toward(pi / 2.0 * progress(step, steps_to_waist, 0)) * @shoulder
    } else if step <= steps_to_head {
      shoulder_center - toward(-@flare * progress(step, steps_to_waist, steps_to_head)) * @shoulder
    } else {
      cheek_center + toward(-@flare * progress(step, steps_to_cheek, steps_to_head)) * @cheek
    }
  })
}

// Draws a quarter of an ellipse, without its ends.
fn arch(cheek: Point, crown: Point) -> List<Point> {
  steps = steps_to_crown - steps_to_cheek
  List.filled_by(steps - 1, step => {
    unit = toward(pi / 2.0 * progress(step + 1, 0, steps))
    point(crown.x + (cheek.x - crown.x) * unit.x, cheek.y + (crown.y - cheek.y) * unit.y)
  })
}

fn progress(step: Int, from: Int, to: Int) -> F64 { F64(step - from) / F64(to - from) }

fn toward(angle: F64) -> Point { point(angle.cos(), angle.sin()) }
