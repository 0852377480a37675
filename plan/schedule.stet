// An order for the cuts, in which each is made in material that's held.
//
// It's built from the last cut to the first, as if the puzzle were being put back into the sheet. A
// cut can come before all those that are planned if they hold the material on one of its sides.
// Adding one only holds more, so no choice leads to a dead end.

import ../geometry/shapes { Point }
import ../puzzle { Cut }
import ./materials { Materials, Sides, sheet }

// A cut, by its place in the cutting list, and which way it's followed.
pub data Step { cut: Int, is_reversed: Bool }

internal fn Step.start(self, cuts: [Cut]) -> Point {
  path = cuts[@cut].path
  path[if @is_reversed { path.size - 1 } else { 0 }]
}

internal fn Step.end(self, cuts: [Cut]) -> Point {
  path = cuts[@cut].path
  path[if @is_reversed { 0 } else { path.size - 1 }]
}

pub spec fn has_each_cut_once(steps: [Step], cut_count: Int) -> Bool {
  every cut: Int {
    steps.count(step => step.cut == cut) == Int(0 <= cut < cut_count)
  }
}

// A group of materials is free if it hasn't got the sheet, and no uncut edge joins it to any other.
pub spec fn is_free(group: [Int], uncut: [Step], beside: [Sides]) -> Bool {
  not group.has(sheet) and every step in uncut {
    beside.get(step.cut) is some(sides) and group.has(sides.left) == group.has(sides.right)
  }
}

// No step is beside a group that's free by then.
pub spec fn cuts_only_held(steps: [Step], beside: [Sides]) -> Bool {
  every at, step in steps {
    beside.get(step.cut) is some(sides) and every group: List<Int> {
      if is_free(group, steps[at..], beside) {
        not group.has(sides.left) and not group.has(sides.right)
      }
    }
  }
}

pub type Schedule {
  pub readonly beside: List<Sides>,
  pub readonly last_first: List<Step>,
  pub readonly is_planned: List<Bool>,

  // Whether each material is joined to the sheet across the planned cuts.
  pub readonly is_held: List<Bool>,
}

pub fn Schedule.new(found: Materials) -> Schedule {
  is_planned = List.filled(found.beside.size, false)
  is_held = List.filled_by(found.count, material => material == sheet)
  Schedule { beside: found.beside, last_first: [], is_planned, is_held }
}

pub fn Schedule.can_add(self, cut: Int) -> Bool {
  not @is_planned[cut] and (@is_held[@beside[cut].left] or @is_held[@beside[cut].right])
}

// Puts a step before all the others.
pub fn Schedule.add(edit self, step: Step) {
  if not @can_add(step.cut) {
    panic("each cut is planned once, and in material that's held")
  }

  sides = @beside[step.cut]
  @is_held[sides.left] = true
  @is_held[sides.right] = true
  @is_planned[step.cut] = true
  @last_first.push(step)
}

// Returns a route's steps in the order that they're cut, having checked that it's a whole schedule.
pub fn cutting_order(last_first: [Step], found: Materials) -> List<Step> {
  claim has_each_cut_once(result, found.beside.size)
  claim cuts_only_held(result, found.beside)

  var checked = Schedule(found)
  for done, step in last_first {
    invariant every cut: Int {
      last_first[..done].count(each => each.cut == cut)
        == Int(0 <= cut < found.beside.size and checked.is_planned[cut])
    }

    // Nothing that's marked as held could come free without one of the planned cuts.
    invariant every group: List<Int> {
      if is_free(group, last_first[..done], found.beside) {
        every material, is_held in checked.is_held { not (is_held and group.has(material)) }
      }
    }

    invariant every at in 0..done {
      found.beside.get(last_first[at].cut) is some(sides) and every group: List<Int> {
        if is_free(group, last_first[..at + 1], found.beside) {
          not group.has(sides.left) and not group.has(sides.right)
        }
      }
    }

    checked.add(step)
  }

  if checked.is_planned.has(false) { panic("a route has every cut") }
  last_first.reversed()
}
