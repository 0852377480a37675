// Shortens a route's idle travel by moving trails. Like the route, it works from the last cut back.
//
// A pen that always goes to the nearest start passes some by, and has to come back for them. In a
// long, narrow puzzle, that can double its travel. Such a trail is better drawn on the way past.

import ../geometry/point_set { PointSet }
import ../geometry/shapes { Point, Segment, distance }
import ./materials { Materials, sheet }
import ./schedule { Step }

// A trail only moves if fetching it takes this many times the detour. Moving one for less tends to
// pull it away from those that follow it.
const least_gain = 4.0

// Another round is tried for as long as each saves this part of the travel.
const least_saving = 0.001

// Steps that the pen draws in order, going from one place to another.
pub data Trail { steps: List<Step>, from: Point, to: Point }

// Returns the trails in an order with no more travel. The first stays first.
pub fn gather_stragglers(take trails: List<Trail>, found: Materials) -> List<Trail> {
  loop {
    leg_of = assign_legs(trails, found)
    moved = List.filled_by(trails.size, at => at).sorted_by(at => leg_of[at]).map(at => trails[at])
    if not travel(moved) < (1.0 - least_saving) * travel(trails) { return trails }
    trails = moved
  }
}

fn travel(trails: [Trail]) -> F64 {
  var total = 0.0
  for at in 1..trails.size { total += distance(trails[at - 1].to, trails[at].from) }
  total
}

// A leg is some trails that are drawn in a row. Each trail in turn is added to the end of a leg
// that passes near it, or else begins a new last leg. Returns the leg that each is in.
fn assign_legs(trails: [Trail], found: Materials) -> List<Int> {
  var legs = List<Segment>(), leg_of = List<Int>(), ends = PointSet(trails.map(trail => trail.to))

  // A leg by whose end each material is held.
  var held_by = List<Int?>.filled(found.count, none)
  held_by[sheet] = 0
  for number, trail in trails {
    earliest = earliest_leg(trail, held_by, found)
    nearby = ends.nearest(trail.from).map(near => max(leg_of[near], earliest))
    if nearby is some(at) and is_on_the_way(trail, at, legs) {
      leg_of.push(at)
      legs[at].to = trail.to
    } else {
      leg_of.push(legs.size)
      legs.push(Segment { from: trail.from, to: trail.to })
    }

    ends.set(number, true)
    for step in trail.steps {
      for material in [found.beside[step.cut].left, found.beside[step.cut].right] {
        held_by[material] = held_by[material] else leg_of[number]
      }
    }
  }

  leg_of
}

// Returns a leg after which all of a trail is in held material.
fn earliest_leg(trail: Trail, held_by: [Int?], found: Materials) -> Int {
  var earliest = 0
  for step in trail.steps {
    sides = found.beside[step.cut]

    // If neither side is held yet, then the trail's own earlier steps hold one.
    leg = [sides.left, sides.right].filter_map(material => held_by[material]).min() else continue
    earliest = max(earliest, leg)
  }

  earliest
}

// Says whether a trail is much better drawn just after one leg than after them all.
fn is_on_the_way(trail: Trail, at: Int, legs: [Segment]) -> Bool {
  next = legs.get(at + 1) else return false
  detour = distance(legs[at].to, trail.from)
    + distance(trail.to, next.from)
    - distance(legs[at].to, next.from)
  least_gain * detour < distance(legs[legs.size - 1].to, trail.from)
}
