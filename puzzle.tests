import random
import ./jigsaw
import ./demo/meshes { moved, wheel }
import ./tests/designs { design_of }
import ./tests/ruler { tab_pairs }

// `cut` would reshape such a pair, so this asks again of tabs that are already placed.
test "a pair is listed if it's just at the tolerance, however far from the origin" (seed: u32) {
  var rng = random.new(seed)
  offset = if rng.chance(0.5) { 0.0 } else { 1e10 * rng.float() }
  mesh = wheel(1, 20)[..3].map(cell => moved(cell, offset, offset))
  cuts = jigsaw.cut(design_of(mesh, tolerance: 0.0), edit rng).cuts
  for (fit, apart) in tab_pairs(cuts) { expect list_false_fits(cuts, apart).has(fit) }
}
