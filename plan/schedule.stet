// An order for the cuts, in which each is made in material that's held.
//
// It's built from the last cut to the first, as if the puzzle were being put back into the sheet. A
// cut can come before all those that are planned if they hold the material on one of its sides.
// Adding one only holds more, so no choice leads to a dead end.

import ../geometry/shapes { Point }
import ../puzzle { Cut }
import ./materials { Materials, Sides, sheet }

// A cut, by its place in the cutting list, and which way it's followed.
pub data Step { cut: Int, is_reversed: Bool }

internal fn Step.start(self, cuts: [Cut]) -> Point {
  path = cuts[@cut].path
  path[if @is_reversed { path.size - 1 } else { 0 }]
}

internal fn Step.end(self, cuts: [Cut]) -> Point {
  path = cuts[@cut].path
  path[if @is_reversed { 0 } else { path.size - 1 }]
}

pub type Schedule {
  pub readonly beside: List<Sides>,
  pub readonly last_first: List<Step>,
  pub readonly is_planned: List<Bool>,

  // Whether each material is joined to the sheet across the planned cuts.
  pub readonly is_held: List<Bool>,
}

pub fn Schedule.new(found: Materials) -> Schedule {
  is_planned = List.filled(found.beside.size, false)
  is_held = List.filled_by(found.count, material => material == sheet)
  Schedule { beside: found.beside, last_first: [], is_planned, is_held }
}

pub fn Schedule.can_add(self, cut: Int) -> Bool {
  not @is_planned[cut] and (@is_held[@beside[cut].left] or @is_held[@beside[cut].right])
}

// Puts a step before all the others.
pub fn Schedule.add(edit self, step: Step) {
  if not @can_add(step.cut) {
    panic("each cut is planned once, and in material that's held")
  }

  sides = @beside[step.cut]
  @is_held[sides.left] = true
  @is_held[sides.right] = true
  @is_planned[step.cut] = true
  @last_first.push(step)
}

pub fn Schedule.is_complete(self) -> Bool { @last_first.size == @beside.size }

// Returns a route's steps in the order that they're cut, having checked that it's a whole schedule.
pub fn cutting_order(last_first: [Step], found: Materials) -> List<Step> {
  var checked = Schedule(found)
  for step in last_first { checked.add(step) }
  if not checked.is_complete() { panic("a route has every cut") }
  checked.last_first.reversed()
}
