import math { tau }
import random
import ../tests/figures { toward }
import ../tests/ruler { narrows }
import ./shapes { Polygon, point }

fn ring(corners: [(F64, F64)]) -> List<Point> { corners.map(((x, y)) => point(x, y)) }

fn widths(rings: [List<Point>], limit: F64) -> List<F64> {
  find_necks(rings, limit).map(neck => neck.span.length())
}

test "an hourglass has one neck" {
  hourglass = ring([(0, 0), (9, 0), (5, 5), (9, 9), (0, 9), (4, 5)])
  expect widths([hourglass], 1.1) == [1.0] and widths([hourglass], 1.0) == []
}

test "a hole makes a neck where it nears the outline" {
  outline = ring([(0, 0), (9, 0), (9, 9), (0, 9)])
  expect widths([outline, ring([(4, 0.5), (3, 5), (5, 5)])], 2.0) == [0.5]
}

test "a thin arm has a neck at its root" {
  expect widths([ring([(0, 0), (20, 0), (20, 1), (9, 1), (9, 9), (0, 9)])], 2.0) == [1.0]
}

test "a sharp tip isn't a neck, and nor is a narrow slot" {
  expect widths([ring([(0, 0), (15, 0), (20, 0), (9, 1), (0, 9)])], 2.0) == []
  slotted = ring([(0, 0), (9, 0), (9, 9), (5, 9), (5, 4), (4, 4), (4, 9), (0, 9)])
  expect widths([slotted], 2.0) == []
}

test "corners that face each other across a notch make no neck" {
  notched = ring([(9, -9), (9, 9), (1, 9), (0, 1), (-3, 3), (0.2, 0), (-3, -3), (0, -0.9), (1, -9)])
  expect widths([notched], 2.0) == []
}

fn expect_necks_of_a_spiky_ring(seed: Int) {
  var rng = random.new(seed)
  outline = List.filled_by(12, at => {
    angle = tau * (F64(at) + rng.float()) / 12.0
    toward(angle) * (0.2 + 5.0 * rng.float())
  })

  found = find_necks([outline], 2.0).map(neck => neck.span.from.mix(neck.span.to, 0.5))
  for (from, to) in narrows(Polygon { outline }, 2.0) {
    expect found.count(middle => (middle - from.mix(to, 0.5)).length() < 1e-9) == 1
  }

  allowed = narrows(Polygon { outline }, 2.0, slack)
  for middle in found {
    expect allowed.any(((from, to)) => (middle - from.mix(to, 0.5)).length() < 1e-9)
  }
}

test "finds just the necks that a plain search does, once each" (seed: u32) {
  expect_necks_of_a_spiky_ring(seed)
}

test "also where a line clips a notch, or is all but square to a side" {
  expect_necks_of_a_spiky_ring(each(2_852_795_562, 3_111_775_842, 2_205_589_448))
}

// Two blocks, joined by a straight bridge that's `width` across.
fn dumbbell(width: F64, length: F64, angle: F64, offset: F64) -> List<Point> {
  (x, y) = (length / 2.0, width / 2.0)
  half = ring([(-20, -9), (-x, -9), (-x, -y), (x, -y), (x, -9), (20, -9)])
  (half + half.map(corner => -corner)).map(corner => {
    corner.rotate(toward(angle)) + point(offset, offset)
  })
}

test "a neck is found far from the origin" {
  expect not widths([dumbbell(0.1, 2.0, F64(each(1..=9)), 1e10)], 2.0).is_empty()
}

test "a thin bridge is found, however it's turned and wherever it is" (seed: u32) {
  var rng = random.new(seed)
  (width, length) = (0.05 + 1.9 * rng.float().powi(2), 0.1 + 5.0 * rng.float())
  offset = 2e10 * F64(0.1).powi(rng.below(4)) * rng.float()
  found = widths([dumbbell(width, length, tau * rng.float(), offset)], 2.0)
  expect not found.is_empty() and found.all(each => each.is_near(width, 1e-4))
}
