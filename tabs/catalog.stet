// The tabs that have been placed, filed so that a new one's matches can be counted quickly.

import ./gauge { Gauge }

type Drawer = (Int, Int, Int)

pub type Catalog { tolerance: F64, drawers: Map<Drawer, List<Gauge>> = Map() }

pub fn Catalog.new(tolerance: F64) -> Catalog { Catalog { tolerance } }

pub fn Catalog.add(edit self, tab: Gauge) { @drawers.get_or_insert(@drawer_for(tab), []).push(tab) }

// Counts the tabs that match this one, and stops when it gets to `enough`.
pub fn Catalog.count_matches(self, tab: Gauge, enough: Int) -> Int {
  (height, head, neck) = @drawer_for(tab)
  var count = 0

  // A tab's own drawer is the likeliest to have a match, so it's searched first.
  for x in [height, height - 1, height + 1] {
    for y in [head, head - 1, head + 1] {
      for z in [neck, neck - 1, neck + 1] {
        filed = @drawers.get((x, y, z)) else continue
        for other in filed {
          if count >= enough { return count }
          if tab.matches(other, @tolerance) { count += 1 }
        }
      }
    }
  }

  count
}

// Tabs that match differ by at most one tolerance in height and two in width, so they're in the
// same drawer or next to each other.
fn Catalog.drawer_for(self, tab: Gauge) -> Drawer {
  (@slot(tab.height), @slot(tab.head_width() / 2.0), @slot(tab.neck_width() / 2.0))
}

fn Catalog.slot(self, length: F64) -> Int {
  // Where the tolerance is too fine to divide by, only lengths that are equal can match.
  (length / @tolerance).floor().to_int(0, 1 << 60) else Int(length.bits() >> 2)
}
