import math { tau }
import random
import ../tests/figures { toward }
import ./shapes { point }

fn path(corners: [(F64, F64)]) -> List<Point> { corners.map(((x, y)) => point(x, y)) }

test "a taper is measured from its tip to its mouth" {
  expect length_along(path([(0, -1), (6, 0), (0, 1)]), 2.0).is_near(6.0, 0.2)
}

test "a strip is measured from end to end, and its width adds under half a width" (seed: u32) {
  var rng = random.new(seed)
  (length, width, angle) = (4.0 + 4.0 * rng.float(), 0.05 + 1.95 * rng.float(), tau * rng.float())
  strip = path([(0, 0), (length, 0), (length, width), (0, width), (0, 0)])
  found = length_along(strip.map(each => each.rotate(toward(angle))), 2.0)
  expect length - 0.2 < found < length + 0.9
}

test "a round end counts in full" {
  turn = F64(each(0..6))
  half = List.filled_by(21, at => {
    angle = tau * (F64(at) / 40.0 - 0.25)
    (toward(angle) * 0.99 + point(2.51, 0)).rotate(toward(turn))
  })

  expect length_along(half + half.map(each => -each) + [half[0]], 2.0).is_near(7.0, 0.2)
}

test "a horn is measured around its curve" {
  (radius, length) = (each(1.5, 2.0, 5.0), 7.0)
  sides = [1.0, -1.0].map(way => List.filled_by(61, at => {
    (angle, half) = (length / radius * F64(at) / 60.0, 0.9 * (1.0 - F64(at) / 60.0))
    toward(angle) * (radius + way * half)
  }))

  expect length_along(sides[0] + sides[1][..60].reversed(), 2.0).is_near(length, 0.4)
}

test "of many branches, only the longest two count" {
  star = List.filled_by(13, at => {
    angle = tau * F64(at % 12) / 12.0
    toward(angle) * (if at % 2 == 0 { 2.0 } else { 0.4 })
  })

  expect length_along(star, 2.0).is_near(4.0, 0.4)
}
