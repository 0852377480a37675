// Chooses the order and direction of the cuts, for few starts and little idle travel.
//
// Like a schedule, it works from the last cut to the first. So a pen draws the plan backwards: it
// goes around the outer border, and then draws trails, each from near where the last one stopped.
//
// A trail only stops where nothing is left to draw. It can always get that far, since the next cut
// around a junction shares a material with one that's drawn. Some trail has to end at each junction
// with an odd number of cuts, so starting at those makes no needless ends.

import ../geometry/point_set { PointSet }
import ../geometry/shapes { Point, Segment, distance }
import ../mesh/plane { twin }
import ../puzzle { Cut }
import ./materials { Materials }
import ./places { Places }
import ./schedule { Schedule, Step }
import ./stragglers { Trail, gather_stragglers }

// Returns the steps, from the last that's cut to the first.
pub fn find_route(cuts: [Cut], found: Materials) -> List<Step> {
  if cuts.is_empty() { return [] }

  // Starting at one end of the shape saves coming back for it. Either end may be much the better.
  pen = Pen(cuts, found)
  one_end = farthest(pen.places, pen.places[0])
  routes = [one_end, farthest(pen.places, one_end)].map(end => route_from(end, pen, cuts, found))
  if idle_travel(routes[0], cuts) <= idle_travel(routes[1], cuts) { routes[0] } else { routes[1] }
}

fn farthest(places: [Point], from: Point) -> Point {
  places.max_by(place => distance(place, from)) else panic("cuts have ends")
}

fn idle_travel(last_first: [Step], cuts: [Cut]) -> F64 {
  var total = 0.0
  for at in 1..last_first.size {
    total += distance(last_first[at].end(cuts), last_first[at - 1].start(cuts))
  }

  total
}

fn route_from(home: Point, take pen: Pen, cuts: [Cut], found: Materials) -> List<Step> {
  var here = home
  for cut in tour_loops(found.outer_loops, cuts, here).reversed() { pen.draw(twin(2 * cut)) }
  var trails: List<Trail> = [Trail { steps: pen.planned.last_first, from: here, to: here }]
  while not pen.planned.is_complete() {
    start = pen.odd_starts.nearest(here)
      else pen.starts.nearest(here)
      else panic("every material is joined to the sheet before it's cut")
    drawn = pen.planned.last_first.size
    here = pen.places[pen.draw_trail(start)]
    trails.push(Trail {
      steps: copy pen.planned.last_first[drawn..],
      from: pen.places[start],
      to: here,
    })
  }

  gather_stragglers(trails, found).flat_map(trail => trail.steps)
}

// Returns the cuts of some loops, going around each from the nearest corner of any that's left.
fn tour_loops(loops: [List<Int>], cuts: [Cut], from: Point) -> List<Int> {
  var entries = List<(Int, Int)>()
  for number, ring in loops {
    for at in 0..ring.size { entries.push((number, at)) }
  }

  corners = entries.map(((number, at)) => cuts[loops[number][at]].path[0])
  var waiting = PointSet(corners), tour = List<Int>(), here = from
  for entry in 0..entries.size { waiting.set(entry, true) }
  while waiting.nearest(here) is some(entry) {
    (number, first) = entries[entry]
    tour.append(loops[number][first..] + loops[number][..first])
    for at in 0..loops[number].size { waiting.set(entry - first + at, false) }
    here = corners[entry]
  }

  tour
}

// A cut, seen from one of its ends. Dart 2n leaves the start of cut n, and its twin leaves the end.
data Dart { junction: Int, heading: Point }

// A junction is a point where cuts end, known by its position in `places`.
type Pen {
  planned: Schedule,
  darts: List<Dart>,
  places: List<Point>,
  undrawn: List<List<Int>>,  // The darts that leave each junction.
  around: List<List<Int>>,   // The cuts beside each material.
  undrawn_around: List<Int>,

  // The junctions where a trail can start, and those of them with an odd number of cuts left.
  starts: PointSet,
  odd_starts: PointSet,
}

fn Pen.new(cuts: [Cut], found: Materials) -> Pen {
  var ends = Places(), darts = List<Dart>(), around = List.filled(found.count, List<Int>())
  for at, cut in cuts {
    (path, last) = (cut.path, cut.path.size - 1)
    for (from, to) in [(path[0], path[1]), (path[last], path[last - 1])] {
      darts.push(Dart { junction: ends.number_of(from), heading: Segment { from, to }.direction() })
    }

    around[found.beside[at].left].push(at)
    around[found.beside[at].right].push(at)
  }

  places = ends.points
  var undrawn = List.filled(places.size, List<Int>())
  for at, dart in darts { undrawn[dart.junction].push(at) }
  (planned, starts) = (Schedule(found), PointSet(places))
  undrawn_around = around.map(beside => Int(beside.size))
  Pen { planned, darts, places, undrawn, around, undrawn_around, starts, odd_starts: starts }
}

// Returns the junction where it stops.
fn Pen.draw_trail(edit self, start: Int) -> Int {
  var dart = @tightest_way(start) else panic("a start has a cut that can be drawn")
  loop {
    @draw(dart)
    back = @darts[twin(dart)]
    is_crossing = @undrawn[back.junction].size % 2 == 1
    next = if is_crossing { @straightest_way(back) } else { @tightest_way(back.junction) }
    dart = next else return back.junction
  }
}

fn Pen.ways_from(self, junction: Int) -> List<Int> {
  @undrawn[junction].filter(dart => @planned.can_add(dart / 2))
}

// This keeps a grid's lines whole. The nearest line that's left is always beside the border or a
// line that's drawn, so all of it can be drawn.
fn Pen.straightest_way(self, back: Dart) -> Int? {
  @ways_from(back.junction).min_by(dart => @darts[dart].heading.dot(back.heading))
}

// Takes the way around whatever is most nearly finished. A trail that wandered off instead would
// leave single cuts all along it, to be fetched later.
fn Pen.tightest_way(self, junction: Int) -> Int? {
  @ways_from(junction).min_by(dart => {
    sides = @planned.beside[dart / 2]
    min(@undrawn_around[sides.left], @undrawn_around[sides.right])
  })
}

fn Pen.draw(edit self, dart: Int) {
  cut = dart / 2
  sides = @planned.beside[cut]
  for material in [sides.left, sides.right] { @undrawn_around[material] -= 1 }
  for end in [dart, twin(dart)] { @undrawn[@darts[end].junction].retain(other => other != end) }
  @offer_ends(cut)
  for material in [sides.left, sides.right] {
    if @planned.is_held[material] { continue }
    for other in copy @around[material] { @offer_ends(other) }
  }

  // The machine goes the other way.
  @planned.add(Step { cut, is_reversed: dart % 2 == 0 })
}

// The cut is beside held material, so a trail can start from either end that has any cuts left.
fn Pen.offer_ends(edit self, cut: Int) {
  for dart in [2 * cut, twin(2 * cut)] {
    junction = @darts[dart].junction
    @starts.set(junction, @undrawn[junction].size > 0)
    @odd_starts.set(junction, @undrawn[junction].size % 2 == 1)
  }
}
