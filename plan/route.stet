// Chooses the order and direction of the cuts, for few starts and little idle travel.
//
// Like a schedule, it works from the last cut to the first. So a pen draws the plan backwards: it
// goes around the outer border, and then draws trails, each from near where the last one stopped.
//
// A trail only stops where nothing is left to draw. It can always get that far, since the next cut
// around a junction shares a material with one that's drawn. Some trail has to end at each junction
// with an odd number of cuts, so starting at those makes no needless ends.
//
// The lead-in's cuts are left until all the trails are drawn. So where two of its silhouettes
// touch, a trail may have to stop, since the material beyond them isn't held yet.

import ../geometry/point_set { PointSet }
import ../geometry/shapes { Point, Segment, distance }
import ../mesh/plane { twin }
import ../puzzle { Cut }
import ./lead_in { LeadIn }
import ./loops { Loop }
import ./materials { Materials }
import ./places { Places }
import ./schedule { Schedule, Step }
import ./stragglers { Trail, gather_stragglers }

// Returns the steps, from the last that's cut to the first.
pub fn find_route(cuts: [Cut], found: Materials, first: LeadIn) -> List<Step> {
  if cuts.is_empty() { return [] }

  // Starting at one end of the shape saves coming back for it. Either end may be much the better.
  pen = Pen(cuts, found, first)
  one_end = farthest(pen.places, pen.places[0])
  routes = [one_end, farthest(pen.places, one_end)].map(end => route_from(end, pen, cuts, found))
  best = if idle_travel(routes[0], cuts) <= idle_travel(routes[1], cuts) { 0 } else { 1 }
  var planned = Schedule(found)
  for step in routes[best] { planned.add(step) }
  for loops in reverse first.figures { add_loops(edit planned, loops, cuts) }
  planned.last_first
}

// Puts one silhouette's loops before all that's planned. A hole has to wait for the loop around it.
fn add_loops(edit planned: Schedule, take waiting: List<Loop>, cuts: [Cut]) {
  while not waiting.is_empty() {
    var passed_over = List<Loop>()
    for steps in waiting {
      if not add_loop(edit planned, steps, cuts) { passed_over.push(steps) }
    }

    if passed_over.size == waiting.size { panic("a silhouette is held until its last cut") }
    waiting = passed_over
  }
}

// A loop has to end beside held material, which then holds its piece for all the cuts before that.
// Returns false if it has none beside it yet.
fn add_loop(edit planned: Schedule, steps: Loop, cuts: [Cut]) -> Bool {
  next = planned.last_first[planned.last_first.size - 1].start(cuts)
  endings = List.filled_by(steps.size, at => at).filter(at => planned.can_add(steps[at].cut))
  last = endings.min_by(at => distance(steps[at].end(cuts), next)) else return false
  for step in reverse steps[last + 1..] + steps[..last + 1] { planned.add(step) }
  true
}

fn farthest(places: [Point], from: Point) -> Point {
  places.max_by(place => distance(place, from)) else panic("cuts have ends")
}

fn idle_travel(last_first: [Step], cuts: [Cut]) -> F64 {
  var total = 0.0
  for at in 1..last_first.size {
    total += distance(last_first[at].end(cuts), last_first[at - 1].start(cuts))
  }

  total
}

fn route_from(home: Point, take pen: Pen, cuts: [Cut], found: Materials) -> List<Step> {
  var here = home
  for cut in tour_loops(found.outer_loops, cuts, here).reversed() { pen.draw(twin(2 * cut)) }
  var trails: List<Trail> = [Trail { steps: pen.planned.last_first, from: here, to: here }]
  while (pen.odd_starts.nearest(here) else pen.starts.nearest(here)) is some(start) {
    drawn = pen.planned.last_first.size
    here = pen.places[pen.draw_trail(start)]
    trails.push(Trail {
      steps: copy pen.planned.last_first[drawn..],
      from: pen.places[start],
      to: here,
    })
  }

  gather_stragglers(trails, found).flat_map(trail => trail.steps)
}

// Returns the cuts of some loops, going around each from the nearest corner of any that's left.
fn tour_loops(loops: [List<Int>], cuts: [Cut], from: Point) -> List<Int> {
  var entries = List<(Int, Int)>()
  for number, ring in loops {
    for at in 0..ring.size { entries.push((number, at)) }
  }

  corners = entries.map(((number, at)) => cuts[loops[number][at]].path[0])
  var waiting = PointSet(corners), tour = List<Int>(), here = from
  for entry in 0..entries.size { waiting.set(entry, true) }
  while waiting.nearest(here) is some(entry) {
    (number, first) = entries[entry]
    tour.append(loops[number][first..] + loops[number][..first])
    for at in 0..loops[number].size { waiting.set(entry - first + at, false) }
    here = corners[entry]
  }

  tour
}

// A cut, seen from one of its ends. Dart 2n leaves the start of cut n, and its twin leaves the end.
data Dart { junction: Int, heading: Point }

// A junction is a point where cuts end, known by its position in `places`.
type Pen {
  planned: Schedule,
  darts: List<Dart>,
  places: List<Point>,
  undrawn: List<List<Int>>,  // The darts that leave each junction.
  around: List<List<Int>>,   // The cuts beside each material.
  undrawn_around: List<Int>,

  // The junctions where a trail can start, and those of them with an odd number of cuts left.
  starts: PointSet,
  odd_starts: PointSet,
}

fn Pen.new(cuts: [Cut], found: Materials, first: LeadIn) -> Pen {
  var ends = Places(), darts = List<Dart>(), around = List.filled(found.count, List<Int>())
  for at, cut in cuts {
    (path, last) = (cut.path, cut.path.size - 1)
    for (from, to) in [(path[0], path[1]), (path[last], path[last - 1])] {
      darts.push(Dart { junction: ends.number_of(from), heading: Segment { from, to }.direction() })
    }

    if first.loop_of[at] is not none { continue }
    around[found.beside[at].left].push(at)
    around[found.beside[at].right].push(at)
  }

  places = ends.points
  var undrawn = List.filled(places.size, List<Int>())
  for at, dart in darts {
    if first.loop_of[at / 2] is none { undrawn[dart.junction].push(at) }
  }

  (planned, starts) = (Schedule(found), PointSet(places))
  undrawn_around = around.map(beside => Int(beside.size))
  Pen { planned, darts, places, undrawn, around, undrawn_around, starts, odd_starts: starts }
}

// Returns the junction where it stops.
fn Pen.draw_trail(edit self, start: Int) -> Int {
  var dart = @tightest_way(start) else panic("a start has a cut that can be drawn")
  loop {
    @draw(dart)
    back = @darts[twin(dart)]
    is_crossing = @undrawn[back.junction].size % 2 == 1
    next = if is_crossing { @straightest_way(back) } else { @tightest_way(back.junction) }
    dart = next else return back.junction
  }
}

fn Pen.ways_from(self, junction: Int) -> List<Int> {
  @undrawn[junction].filter(dart => @planned.can_add(dart / 2))
}

// This keeps a grid's lines whole. The nearest line that's left is always beside the border or a
// line that's drawn, so all of it can be drawn.
fn Pen.straightest_way(self, back: Dart) -> Int? {
  @ways_from(back.junction).min_by(dart => @darts[dart].heading.dot(back.heading))
}

// Takes the way around whatever is most nearly finished. A trail that wandered off instead would
// leave single cuts all along it, to be fetched later.
fn Pen.tightest_way(self, junction: Int) -> Int? {
  @ways_from(junction).min_by(dart => {
    sides = @planned.beside[dart / 2]
    min(@undrawn_around[sides.left], @undrawn_around[sides.right])
  })
}

fn Pen.draw(edit self, dart: Int) {
  cut = dart / 2
  sides = @planned.beside[cut]
  for material in [sides.left, sides.right] { @undrawn_around[material] -= 1 }
  for end in [dart, twin(dart)] { @undrawn[@darts[end].junction].retain(other => other != end) }
  newly_held = [sides.left, sides.right].first_where(material => not @planned.is_held[material])

  // The machine goes the other way.
  @planned.add(Step { cut, is_reversed: dart % 2 == 0 })
  @offer_ends(cut)
  if newly_held is some(material) {
    for other in copy @around[material] { @offer_ends(other) }
  }
}

// A trail can start from either end of a cut, if one that's left there is beside held material.
fn Pen.offer_ends(edit self, cut: Int) {
  for dart in [2 * cut, twin(2 * cut)] {
    junction = @darts[dart].junction
    can_start = @undrawn[junction].any(way => @planned.can_add(way / 2))
    @starts.set(junction, can_start)
    @odd_starts.set(junction, can_start and @undrawn[junction].size % 2 == 1)
  }
}
