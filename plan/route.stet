// Chooses the order and direction of the cuts.

import ./materials { Materials }
import ./schedule { Schedule, Step }

// Returns the steps in the order that they're cut.
pub fn find_route(found: Materials) -> List<Step> {
  var planned = Schedule(found)
  for cuts in found.outer_loops {
    for cut in cuts.reversed() { planned.add(Step { cut, is_reversed: false }) }
  }

  while not planned.is_complete() {
    for cut in 0..found.beside.size {
      if planned.can_add(cut) { planned.add(Step { cut, is_reversed: false }) }
    }
  }

  planned.last_first.reversed()
}
