// Chooses the silhouettes that a plan begins with, each as a closed stroke for each of its loops.

import graph { UnionFind }
import ../puzzle { Cut }
import ./loops { Loop }
import ./materials { Materials, sheet }
import ./places { Places }
import ./schedule { Step }

pub type LeadIn {
  // The loops that are cut for each silhouette that goes first, in order.
  pub readonly figures: List<List<Loop>>,

  // The silhouettes that are cut along with the rest, by their places in the design's list.
  pub readonly late: List<Int>,

  // For each cut that's in one of those loops, the first cut of that loop.
  pub readonly loop_of: List<Int?>,
}

// Takes each of the wanted silhouettes that can be cut whole after those that it's taken so far.
pub fn LeadIn.new(wanted: Map<Int, List<Loop>>, cuts: [Cut], found: Materials) -> LeadIn {
  claim result.late.size <= wanted.size

  var chosen = LeadIn { figures: [], late: [], loop_of: List.filled(cuts.size, none) }
  var progress = Progress(found)
  for figure, loops in wanted {
    // One that exactly fills another's hole has a loop in common with it.
    uncut = loops.filter(steps => not chosen.has_loop(steps))
    steps = uncut.flat_map(steps => steps)
    if chosen.can_have(steps, found) and progress.try_to_cut(steps, cuts, found) {
      chosen.add(uncut)
    } else {
      chosen.late.push(figure)
    }
  }

  chosen
}

// No loop is part of another, so if all of these steps are in one, they're the whole of it.
fn LeadIn.has_loop(self, steps: Loop) -> Bool {
  known = @loop_of[steps[0].cut] else return false
  steps.all(step => @loop_of[step.cut] == known)
}

// No cut is made twice, and the outer border has to come last.
fn LeadIn.can_have(self, steps: [Step], found: Materials) -> Bool {
  Set.of(steps.map(step => step.cut)).size == steps.size
    and steps.all(step => @loop_of[step.cut] is none and found.beside[step.cut].right != sheet)
}

fn LeadIn.add(edit self, take loops: List<Loop>) {
  for steps in loops {
    for step in steps { @loop_of[step.cut] = steps[0].cut }
  }

  @figures.push(loops)
}

// The cuts that have been made. `joined` has the places that they lead between.
type Progress { places: Places, joined: UnionFind, uncut_around: List<Int> }

fn Progress.new(found: Materials) -> Progress {
  var uncut_around = List.filled(found.count, 0)
  for sides in found.beside {
    for material in [sides.left, sides.right] { uncut_around[material] += 1 }
  }

  Progress { places: Places(), joined: UnionFind(), uncut_around }
}

// Makes some cuts, unless that would free material that has other cuts to come.
//
// Each cut that closes a loop frees one more area. An area has no cuts to come just if it's a
// single material with all its cuts made, so it's enough to compare two counts. A search from the
// sheet would cross the whole puzzle for each silhouette.
fn Progress.try_to_cut(edit self, steps: [Step], cuts: [Cut], found: Materials) -> Bool {
  links =
    steps.map(step => (@places.number_of(step.start(cuts)), @places.number_of(step.end(cuts))))
  var made_around = Map<Int, Int>()
  for step in steps {
    sides = found.beside[step.cut]
    for material in [sides.left, sides.right] { made_around.increment(material) }
  }

  finished = made_around.count((material, made) => made == @uncut_around[material])
  if @loops_closed_by(links) != finished { return false }
  for (from, to) in links { _ = @joined.union(from, to) }
  for material, made in made_around { @uncut_around[material] -= made }
  true
}

// A union can't be undone, so this tries the links on a small copy of just the groups they meet.
fn Progress.loops_closed_by(edit self, links: [(Int, Int)]) -> Int {
  var groups = Map<Int, Int>(), trial = UnionFind(), closed = 0
  for (from, to) in links {
    ends = [from, to].map(place => copy groups.get_or_insert(@joined.find(place), groups.size))
    if not trial.union(ends[0], ends[1]) { closed += 1 }
  }

  closed
}
