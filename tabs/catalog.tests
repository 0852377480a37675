import random
import ../geometry/shapes { point }
import ./profile { Profile }

test "counts just what a plain search does" (seed: u32, hundredths: u8) {
  tolerance = F64(hundredths) / 100.0
  var rng = random.new(seed), filed = Catalog(tolerance), all = List<Gauge>()
  for _ in 0..40 {
    shape = Profile.random(edit rng)
    tab = Gauge(shape.outline(point(0, 0), point(6.0 + 3.0 * rng.float(), 0)))
    filed.add(tab)
    all.push(tab)
    matches = all.count(other => tab.matches(other, tolerance))
    expect filed.count_matches(tab, 99) == matches
    expect filed.count_matches(tab, 3) == min(matches, 3)
  }
}
