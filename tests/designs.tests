// The tests' usual design, and a way to cut one without checking it.
//
// `checked_cut`, in rules.tests, checks every rule. `unchecked_cut` and `jigsaw.cut` run none of
// those checks. In this folder, a helper that returns what it has cut is named in the same way.

import jigsaw { Design, Polygon, Puzzle }
import random

pub fn design_of(
  take mesh: List<Polygon>,
  take silhouettes: List<Polygon> = [],
  min_neck: F64 = 2.0,
  tolerance: F64 = 0.2,
  snap: F64? = none,
) -> Design {
  Design { mesh, silhouettes, min_neck, tolerance, snap }
}

// This is for tests of other things, and for designs that would make the checks too slow, such as
// those with thousands of corners.
pub fn unchecked_cut(design: Design, seed: Int = 1) -> Puzzle {
  var rng = random.new(seed)
  jigsaw.cut(design, edit rng)
}
