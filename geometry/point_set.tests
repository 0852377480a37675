import random
import ./shapes { distance, point }

fn some_point(edit rng: random.Rng) -> Point { point(F64(rng.below(30)), F64(rng.below(10))) }

test "finds a point as near as a plain search does, as they come and go" (seed: u32, count: u8) {
  var rng = random.new(seed), points = List<Point>(), present = Set<Int>()
  for _ in 0..=Int(count) { points.push(some_point(edit rng)) }
  var set = PointSet(points)
  for _ in 0..100 {
    (index, is_present) = (rng.below(points.size), rng.chance(0.6))
    set.set(index, is_present)
    if is_present { present.add(index) } else { _ = present.swap_remove(index) }

    target = some_point(edit rng) * 1.5
    found = set.nearest(target)
    expect found.map(at => distance(points[at], target))
      == present.map(at => distance(points[at], target)).min_by(length => length)
    if found is some(at) { expect present.has(at) }
  }
}

expect PointSet([]).nearest(point(0, 0)) is none
