// Takes out the kinks that welding makes.
//
// Two sides that are welded together go through each other's points. If those are close together,
// the boundary zigzags between the two. There it's put back on the side that was drawn first.

import ../design { Design, snap_of }
import ../geometry/bounds_tree { BoundsTree }
import ../geometry/shapes { Bounds, Point, Segment, distance, encloses, turn_between }
import ./division { Division }
import ./layout { corner_turn }
import ./plane { Plane, twin }
import ./welding { max_follow }

// A boundary has a kink where it turns this much more than it was drawn to. Even one that's too
// slight for a corner can keep a tab off a curve.
const max_kink = F64(5).to_radians()

// Points that are within this many snaps of each other, or of a line, may only be apart by
// rounding.
const rounding = 0.01

// The points of the polygon that a face is made from, and how far it turns at each.
type Drawing { points: List<(Point, F64)>, tree: BoundsTree }

// A point on the boundary between two pieces. `is_first` says if it's one of the first piece's own,
// and `is_fixed` if it stands for a corner of either.
data Stop { place: Point, drawn_turn: F64, is_first: Bool, is_fixed: Bool }

pub fn smooth_edges(take welded: Division, asked: Design) -> Division {
  claim if (old welded).is_sound() { result.is_sound() }

  (drawn, snap) = (welded.plane, snap_of(asked))
  var drawings = Map<Int, Drawing>(), detours = List<List<Int>>()
  for darts in shared_boundaries(welded) {
    path = drawn.corners(darts + [twin(darts[darts.size - 1])])
    if every at in 1..darts.size { turn_at(path[at - 1], path[at], path[at + 1]) <= max_kink } {
      continue
    }

    (first, second) = (drawn.face_of[darts[0]], drawn.across(darts[0]))
    for face in [first, second] {
      _ = drawings.get_or_insert_by(face, () => Drawing(welded.drawn_rings(face, asked), snap))
    }

    one = drawings.get(first) else panic("it was just added")
    other = drawings.get(second) else panic("it was just added")
    kept = choose_stops(stops_along(path, one, other, snap), snap)
    for at in 1..kept.size {
      if kept[at] - kept[at - 1] > 1 { detours.push(copy darts[kept[at - 1]..kept[at]]) }
    }
  }

  if detours.is_empty() { welded } else { welded.straightened(safe_to_skip(detours, drawn, snap)) }
}

// Returns the darts between each two pieces, from one junction to the next, with the piece that was
// drawn first on their left.
fn shared_boundaries(welded: Division) -> List<List<Int>> {
  drawn = welded.plane
  var degrees = List.filled(drawn.points.size, 0), found = List<List<Int>>()
  for start in drawn.starts { degrees[start] += 1 }
  ranks = welded.origins.map(origin => origin.map(each => match each {
    :silhouette(at) => (0, at)
    :cells(cells) => (1, cells[0])
  }))

  for face, rank in ranks {
    own = rank else continue
    for ring in drawn.faces[face].rings {
      // Points are numbered as they're drawn, so a ring with no junction starts at one of its own.
      start = ring.find_min_by(dart => (degrees[drawn.starts[dart]] == 2, drawn.starts[dart]))
        else panic("a ring has darts")
      for at, dart in ring[start..] + ring[..start] {
        other = ranks[drawn.across(dart)] else continue
        if other <= own { continue }
        if at == 0 or degrees[drawn.starts[dart]] != 2 { found.push([]) }
        found[found.size - 1].push(dart)
      }
    }
  }

  found
}

fn Drawing.new(rings: [List<Point>], snap: F64) -> Drawing {
  var points = List<(Point, F64)>()
  for ring in rings {
    for at, place in ring {
      beside = [-1, 1].map(way => {
        var other = at
        for count in 1..ring.size {
          other = (at + way * count).floor_mod(ring.size)
          if distance(ring[other], place) > rounding * snap { break }
        }

        ring[other]
      })

      points.push((place, turn_at(beside[0], place, beside[1])))
    }
  }

  Drawing {
    points,
    tree: BoundsTree(points.map(((place, _)) => Bounds { low: place, high: place })),
  }
}

// Returns the points that may have been merged with one at some place.
fn Drawing.near(self, place: Point, snap: F64) -> List<(Point, F64)> {
  @tree.overlapping(Bounds { low: place, high: place }.grown(2.0 * snap)).map(at => @points[at])
}

fn stops_along(path: [Point], first: Drawing, second: Drawing, snap: F64) -> List<Stop> {
  List.filled_by(path.size, at => {
    place = path[at]
    own = first.near(place, snap)
    is_first = own.any(((each, _)) => each == place)
    if at == 0 or at == path.size - 1 {
      return Stop { place, drawn_turn: 0.0, is_first, is_fixed: true }
    }

    drawn_turn = drawn_turn_at(path, at, own + second.near(place, snap), snap)
    Stop { place, drawn_turn, is_first, is_fixed: drawn_turn > corner_turn }
  })
}

// Returns how far a path was drawn to turn at one of its points, given the drawn points near that.
fn drawn_turn_at(path: [Point], at: Int, near: [(Point, F64)], snap: F64) -> F64 {
  (before, place, after) = (path[at - 1], path[at], path[at + 1])
  turn = turn_at(before, place, after)

  // A drawn point stands at the nearest one. But where a crumb has gone, a crossing beside that may
  // be part of its corner too.
  is_cut_corner = turn > corner_turn and not near.any(((each, _)) => each == place)
  var most = 0.0
  for (each, drawn) in near {
    is_nearest = distance(each, place) < min(distance(each, before), distance(each, after))
    if is_nearest or is_cut_corner { most = max(most, drawn) }
  }

  // Welding may slide a junction along from the corner that makes it, and leave just a kink there.
  is_by_junction =
    [path[0], path[path.size - 1]].any(end => distance(end, place) < max_follow * snap)
  if is_by_junction and turn < most * 2.0 / 3.0 { 0.0 } else { most }
}

// Returns the positions of the stops that the boundary should go through.
fn choose_stops(stops: [Stop], snap: F64) -> List<Int> {
  var chosen: List<Int> = [0]
  for end in 1..stops.size {
    if not stops[end].is_fixed { continue }
    start = chosen[chosen.size - 1]
    var run = List.filled_by(end - start + 1, at => start + at)
    if any at in start + 1..end { is_kink(stops[at - 1], stops[at], stops[at + 1]) } {
      run.retain(at => stops[at].is_first or stops[at].is_fixed)
      for _ in 0..2 {
        ease_from_start(edit run, stops, snap)
        run.reverse()
      }
    }

    chosen.extend(run[1..])
  }

  chosen
}

// A run may start at a point that's off the first side. It then rejoins that side farther on.
fn ease_from_start(edit run: List<Int>, stops: [Stop], snap: F64) {
  start = stops[run[0]]
  if start.is_first { return }
  while run.size > 2 and is_kink(start, stops[run[1]], stops[run[2]]) {
    (kink, next) = (stops[run[1]].place, stops[run[2]].place)
    is_smoother = run.size == 3
      or turn_at(start.place, next, stops[run[3]].place) < turn_at(start.place, kink, next)
    skipped = stops[min(run[0], run[2])..=max(run[0], run[2])].map(stop => stop.place)
    if not (is_smoother and is_nearly_straight(skipped, snap)) { return }
    _ = run.remove(1)
  }
}

fn is_kink(before: Stop, stop: Stop, after: Stop) -> Bool {
  turn_at(before.place, stop.place, after.place) > min(stop.drawn_turn + max_kink, corner_turn)
}

fn turn_at(before: Point, place: Point, after: Point) -> F64 {
  turn_between(place - before, after - place).abs()
}

fn is_nearly_straight(path: [Point], snap: F64) -> Bool {
  chord = Segment { from: path[0], to: path[path.size - 1] }
  path.all(place => chord.is_near_point(place, max_follow * snap))
}

// Returns the detours that can each be replaced by one link. That mustn't stray from the detour,
// pass over another point, or be a link already.
fn safe_to_skip(detours: [List<Int>], drawn: Plane, snap: F64) -> List<List<Int>> {
  places = Set.of(drawn.starts).map(start => drawn.points[start])
  tree = BoundsTree(places.map(place => Bounds { low: place, high: place }))
  var links = Set<(Int, Int)>(), safe = List<List<Int>>()
  for dart, start in drawn.starts { links.add((start, drawn.starts[twin(dart)])) }
  for darts in detours {
    last = twin(darts[darts.size - 1])
    (from, to, path) = (drawn.starts[darts[0]], drawn.starts[last], drawn.corners(darts + [last]))
    if from == to or links.has((from, to)) or not is_nearly_straight(path, snap) { continue }
    chord = Segment { from: drawn.points[from], to: drawn.points[to] }
    is_blocked = tree.overlapping(Bounds.around(path).grown(snap)).any(at => {
      place = places[at]
      chord.is_near_point(place, max_follow * snap)
        and not path.has(place)
        and (chord.is_near_point(place, rounding * snap) or encloses(path, place))
    })

    if is_blocked { continue }
    links.extend([(from, to), (to, from)])
    safe.push(darts)
  }

  safe
}
