// Takes out the kinks that welding makes.
//
// Two sides that are welded together go through each other's points. If those are close together,
// the boundary zigzags between the two. There it's put back on the side that was drawn first.

import ../design { Design, snap_of }
import ../geometry/bounds_tree { BoundsTree }
import ../geometry/shapes { Bounds, Point, Segment, distance, encloses, turn_at }
import ./allowances { max_left_behind, max_rounding, max_slide }
import ./division { Division }
import ./layout { corner_turn }
import ./outlines { DrawnCorner, FaceOutlines, Outlines }
import ./plane { Plane, twin }

// A boundary has a kink where it turns this much more than it was drawn to. Even one that's too
// slight for a corner can keep a tab off a curve.
const max_kink = F64(5).to_radians()

// A point on the boundary between two pieces. `is_first` says if it's one of the first piece's own,
// and `is_fixed` if it stands for a drawn corner.
data Stop { place: Point, drawn_turn: F64, is_first: Bool, is_fixed: Bool }

pub fn smooth_edges(take welded: Division, asked: Design) -> Division {
  claim if (old welded).is_sound() { result.is_sound() }

  (plane, snap) = (welded.plane, snap_of(asked))
  var outlines = FaceOutlines(), detours = List<List<Int>>()
  for darts in shared_boundaries(welded) {
    path = plane.corners(darts + [twin(darts[darts.size - 1])])
    if every at in 1..darts.size { turn_at(path[at - 1], path[at], path[at + 1]) <= max_kink } {
      continue
    }

    face = plane.face_of[darts[0]]
    first = outlines.of(face, welded, asked)
    second = outlines.of(plane.across(darts[0]), welded, asked)
    is_silhouette = welded.is_silhouette(face)
    kept = choose_stops(stops_along(path, first, second, is_silhouette, snap), is_silhouette, snap)
    for at in 1..kept.size {
      if kept[at] - kept[at - 1] > 1 { detours.push(copy darts[kept[at - 1]..kept[at]]) }
    }
  }

  if detours.is_empty() { welded } else { welded.straightened(safe_to_skip(detours, plane, snap)) }
}

// Returns the darts between each two pieces, from one junction to the next, with the piece that was
// drawn first on their left.
fn shared_boundaries(welded: Division) -> List<List<Int>> {
  plane = welded.plane
  var degrees = List.filled(plane.points.size, 0), found = List<List<Int>>()
  for start in plane.starts { degrees[start] += 1 }
  ranks = welded.origins.map(origin => origin.map(each => match each {
    :silhouette(at) => (0, at)
    :cells(cells) => (1, cells[0])
  }))

  for face, rank in ranks {
    own = rank else continue
    for ring in plane.faces[face].rings {
      // Points are numbered as they're drawn, so a ring with no junction starts at one of its own.
      start = ring.find_min_by(dart => (degrees[plane.starts[dart]] == 2, plane.starts[dart]))
        else panic("a ring has darts")
      for at, dart in ring[start..] + ring[..start] {
        other = ranks[plane.across(dart)] else continue
        if other <= own { continue }
        if at == 0 or degrees[plane.starts[dart]] != 2 { found.push([]) }
        found[found.size - 1].push(dart)
      }
    }
  }

  found
}

// `is_silhouette` says whether the first piece is one.
fn stops_along(
  path: [Point],
  first: Outlines,
  second: Outlines,
  is_silhouette: Bool,
  snap: F64,
) -> List<Stop> {
  ends = [path[0], path[path.size - 1]]
  List.filled_by(path.size, at => {
    place = path[at]
    own = first.corners_near(place, snap)
    is_first = has_corner_at(place, own)
    if at == 0 or at == path.size - 1 {
      return Stop { place, drawn_turn: 0.0, is_first, is_fixed: true }
    }

    others = second.corners_near(place, snap)
    is_by_junction = ends.any(end => distance(end, place) < max_left_behind * snap)
    is_sharp_crossing = not (is_first or has_corner_at(place, others))
      and turn_at(path[at - 1], place, path[at + 1]) > corner_turn
    trusted = what_to_trust(is_by_junction, is_silhouette, is_sharp_crossing)
    drawn_turn = drawn_turn_at(path, at, trusted, own, others)
    Stop { place, drawn_turn, is_first, is_fixed: drawn_turn > corner_turn }
  })
}

// Which of the drawn corners near a point can show that the boundary was meant to turn there.
type Trusted =
  | merged_here  // Those that are nearer to it than to the points on either side.
  | both_here    // Those at the very point, by as much as both pieces turn.
  | first_here   // The first piece's, at the very point.
  | all_near     // Any that could have been merged with it.

// Merging may slide a junction away from the corners that make it, and leave them behind, so fewer
// are trusted beside one. But a sliver that a silhouette leaves of a cell ends at a sharp crossing,
// beside the cell's corner.
table what_to_trust(is_by_junction: Bool, is_silhouette: Bool, is_sharp_crossing: Bool) -> Trusted {
  false | _     | _     => :merged_here
  true  | false | _     => :both_here
  true  | true  | false => :first_here
  true  | true  | true  => :all_near
}

// Returns how far a boundary was drawn to turn at one of its inner points. `own` has the first
// piece's corners near there, and `others` has the second's.
fn drawn_turn_at(
  path: [Point],
  at: Int,
  trusted: Trusted,
  own: [DrawnCorner],
  others: [DrawnCorner],
) -> F64 {
  place = path[at]
  match trusted {
    :merged_here => max(
      sharpest(own, each => is_nearest(path, at, each)),
      sharpest(others, each => is_nearest(path, at, each)),
    )
    :both_here => min(sharpest(own, each => each == place), sharpest(others, each => each == place))
    :first_here => sharpest(own, each => each == place)
    :all_near => sharpest(own + others, _ => true)
  }
}

fn has_corner_at(place: Point, corners: [DrawnCorner]) -> Bool {
  corners.any(corner => corner.place == place)
}

// Returns the greatest turn at those of some corners that count.
fn sharpest(corners: [DrawnCorner], counts: fn(Point) -> Bool) -> F64 {
  var most = 0.0
  for corner in corners {
    if counts(corner.place) { most = max(most, corner.turn) }
  }

  most
}

// Says whether a place is nearer to one of a path's points than to those on either side.
fn is_nearest(path: [Point], at: Int, place: Point) -> Bool {
  distance(place, path[at]) < min(distance(place, path[at - 1]), distance(place, path[at + 1]))
}

// Returns the positions of the stops that the boundary should go through.
fn choose_stops(stops: [Stop], is_silhouette: Bool, snap: F64) -> List<Int> {
  var chosen: List<Int> = [0]
  for end in 1..stops.size {
    if not stops[end].is_fixed { continue }
    start = chosen[chosen.size - 1]
    var run = List.filled_by(end - start + 1, at => start + at)
    if any at in start + 1..end { is_kink(stops[at - 1], stops[at], stops[at + 1]) } {
      run.retain(at => stops[at].is_first or stops[at].is_fixed)
      for _ in 0..2 {
        // A silhouette gives up its own points only to meet a corner that's within a snap of it.
        if not is_silhouette {
          ease_from_start(edit run, stops, max_slide * snap)
        } else if not stops[run[0]].is_first {
          ease_from_start(edit run, stops, snap)
        }

        run.reverse()
      }
    }

    chosen.extend(run[1..])
  }

  chosen
}

// A run may start off the first side, where its corner is the other's or was merged. It then
// rejoins that side farther on.
fn ease_from_start(edit run: List<Int>, stops: [Stop], limit: F64) {
  start = stops[run[0]]
  while run.size > 2 and is_kink(start, stops[run[1]], stops[run[2]]) {
    (kink, next) = (stops[run[1]].place, stops[run[2]].place)
    is_smoother = run.size == 3
      or turn_at(start.place, next, stops[run[3]].place) < turn_at(start.place, kink, next)
    skipped = stops[min(run[0], run[2])..=max(run[0], run[2])].map(stop => stop.place)
    if not (is_smoother and is_nearly_straight(skipped, limit)) { return }
    _ = run.remove(1)
  }
}

fn is_kink(before: Stop, stop: Stop, after: Stop) -> Bool {
  turn_at(before.place, stop.place, after.place) > min(stop.drawn_turn + max_kink, corner_turn)
}

fn is_nearly_straight(path: [Point], limit: F64) -> Bool {
  chord = Segment { from: path[0], to: path[path.size - 1] }
  path.all(place => chord.is_near_point(place, limit))
}

// Returns the detours that can each be replaced by one link. That mustn't stray from the detour,
// pass over another point, or be a link already.
fn safe_to_skip(detours: [List<Int>], plane: Plane, snap: F64) -> List<List<Int>> {
  places = Set.of(plane.starts).map(start => plane.points[start])
  tree = BoundsTree(places.map(place => Bounds.at(place)))
  var links = Set<(Int, Int)>(), safe = List<List<Int>>()
  for dart, start in plane.starts { links.add((start, plane.starts[twin(dart)])) }
  for darts in detours {
    last = twin(darts[darts.size - 1])
    (from, to, path) = (plane.starts[darts[0]], plane.starts[last], plane.corners(darts + [last]))
    if from == to or links.has((from, to)) or not is_nearly_straight(path, max_slide * snap) {
      continue
    }

    chord = Segment { from: plane.points[from], to: plane.points[to] }
    is_blocked = tree.overlapping(Bounds.around(path).grown(snap)).any(at => {
      place = places[at]
      chord.is_near_point(place, max_slide * snap)
        and not path.has(place)
        and (chord.is_near_point(place, max_rounding * snap) or encloses(path, place))
    })

    if is_blocked { continue }
    links.extend([(from, to), (to, from)])
    safe.push(darts)
  }

  safe
}
