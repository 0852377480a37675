import random
import ./shapes { point }

fn some_bounds(edit rng: random.Rng) -> Bounds {
  low = point(F64(rng.below(100)), F64(rng.below(100)))
  Bounds { low, high: low + point(F64(rng.below(30)), F64(rng.below(30))) }
}

test "finds just what a plain search finds" (seed: u32, count: u8) {
  var rng = random.new(seed), all = List<Bounds>(), expected = List<Int>()
  target = some_bounds(edit rng)
  for at in 0..Int(count) {
    all.push(some_bounds(edit rng))
    if all[at].overlaps(target) { expected.push(at) }
  }

  expect BoundsTree(all).overlapping(target).sorted() == expected
}
