import random
import ../tests/figures { toward }
import ../tests/ruler { mismatch }
import ./profile { Profile }

// Draws a tab at a random place and angle.
fn drawn(shape: Profile, neck: F64, edit rng: random.Rng) -> List<Point> {
  (from, angle) = (point(rng.float(), rng.float()) * 100.0, 7.0 * rng.float())
  shape.outline(from, from + toward(angle) * neck * shape.width())
}

fn some_tab(edit rng: random.Rng) -> List<Point> {
  (shape, neck) = (Profile.random(edit rng), 3.0 + rng.float())
  drawn(shape, neck, edit rng)
}

expect probes.size == probe_count

test "a gauge measures in 14 directions, which are well apart" {
  expect probes.size == 14
  for probe in probes {
    expect probes.count(
      other => other.first == probe.first and other.direction.dot(probe.direction) > 0.99
    ) == 1
  }
}

test "a tab matches itself, wherever it stands" (seed: u32) {
  var rng = random.new(seed)
  shape = Profile.random(edit rng)
  (first, second) = (drawn(shape, 3.0, edit rng), drawn(shape, 3.0, edit rng))
  expect Gauge(first).matches(Gauge(second), 0.0)
}

fn some_pair(seed: Int) -> (Gauge, Gauge, F64) {
  var rng = random.new(seed)
  (first, second) = (some_tab(edit rng), some_tab(edit rng))
  (Gauge(first), Gauge(second), mismatch(first, second))
}

test "a gauge misses no match of whole outlines" (seed: u32) {
  (first, second, apart) = some_pair(seed)
  expect first.matches(second, apart)
}

test "nor when the tolerance is over half a neck" {
  (first, second, apart) = some_pair(each(23_485, 220_382))
  expect first.matches(second, apart)
}

test "tabs that differ by twice the tolerance are told apart" {
  (first, second, apart) = some_pair(each(0..100))
  expect not first.matches(second, apart / 2.0)
}
