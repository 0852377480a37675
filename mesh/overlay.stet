// Draws all of a design's polygons on one plane, and finds which of them cover each face.

import ../design { Problem, Source }
import ../geometry/shapes { Polygon, signed_area }
import ./plane { Plane, outside, twin }
import ./welding { Network, Stroke, strokes_around }

// Merging corners can turn a narrow face inside out, and the sharper a tip is, the longer that
// face. This many snaps around allows for a tip of about 3 degrees.
const max_speck = 100.0

// How often each polygon winds around a face, if it does. In a sound design, that's once.
type Windings = Map<Source, Int>

pub data Overlay { plane: Plane, covers: List<List<Source>> }

pub fn Overlay.new(polygons: [(Source, Polygon)], snap: F64) -> Overlay fails Problem {
  network = weld(polygons, snap)
  var links = List<(Int, Int)>(), owners = List<List<Source>>()
  for link, (left, right) in owners_by_link(network) {
    if left.is_empty() and right.is_empty() { continue }
    links.push(link)
    owners.push(left.map(at => polygons[at].0))
    owners.push(right.map(at => polygons[at].0))
  }

  drawn = Plane(network.points, links)
  var covers = List<List<Source>>()
  for face, windings in find_windings(drawn, owners) {
    is_speck = drawn.is_narrow(face, 2.0 * snap) and drawn.perimeter(face) <= max_speck * snap
    covers.push(cover_of(windings, is_speck))
  }

  present = Set.of(covers.flat_map(cover => cover))
  for (source, _) in polygons {
    if not present.has(source) { fail :no_area(source) }
  }

  Overlay { plane: drawn, covers }
}

// Makes a network in which each side has its polygon on its left.
fn weld(polygons: [(Source, Polygon)], snap: F64) -> Network fails Problem {
  var figures = List<Stroke>(), mesh = List<Stroke>()
  for number, (source, polygon) in polygons {
    edit layer = if source is :cell(_) { mesh } else { figures }
    for at, ring in polygon.rings() {
      is_backward = (signed_area(ring) < 0.0) == (at == 0)
      layer.append(strokes_around(if is_backward { ring.reversed() } else { ring }, number))
    }
  }

  var network = Network(snap)
  network.add(figures)
  {
    network.add_beneath(mesh)
    network.split_sides()
  } catch e {
    fail :tangled(e.near)
  }

  network
}

// Returns the polygons that have a side along each link, as those on its left and on its right.
fn owners_by_link(network: Network) -> Map<(Int, Int), (List<Int>, List<Int>)> {
  var owners = Map<(Int, Int), (List<Int>, List<Int>)>()
  for side in network.sides {
    edit pair = owners.get_or_insert(side.link(), ([], []))
    if side.from < side.to {
      add_owner(side.polygon, edit pair.0, edit pair.1)
    } else {
      add_owner(side.polygon, edit pair.1, edit pair.0)
    }
  }

  owners
}

// Where a polygon runs out and back along one link, as a spike with no width does, the two cancel.
fn add_owner(polygon: Int, edit owners: List<Int>, edit opposite: List<Int>) {
  if opposite.find(polygon) is some(at) { _ = opposite.remove(at) } else { owners.push(polygon) }
}

// Walks inward from the outside. A step across a dart leaves the polygons that own it, and enters
// those that own its twin.
fn find_windings(drawn: Plane, owners: [List<Source>]) -> List<Windings> {
  var found = List.filled(drawn.faces.size, Windings())
  var is_reached = List.filled_by(drawn.faces.size, face => face == outside)
  var waiting: List<Int> = [outside]
  for _ in 0..drawn.faces.size {
    face = waiting.pop() else panic("every face can be reached from the outside")
    for dart in drawn.faces[face].darts() {
      next = drawn.across(dart)
      if is_reached[next] { continue }
      var windings = copy found[face]
      for left in owners[dart] { windings.get_or_insert(left, 0) -= 1 }
      for entered in owners[twin(dart)] { windings.get_or_insert(entered, 0) += 1 }
      windings.retain((_, count) => count != 0)
      found[next] = windings
      is_reached[next] = true
      waiting.push(next)
    }
  }

  found
}

// Returns the polygons that cover a face. A speck that's covered wrongly may be no fault of the
// design's, so it's left as a gap, which is filled later.
fn cover_of(windings: Windings, is_speck: Bool) -> List<Source> fails Problem {
  cover = windings.keys()
  crossed = cover.first_where(source => windings.get(source) != 1)
  cells = cover.count(source => source is :cell(_))
  if is_speck and (crossed is not none or cells > 1 or cover.size - cells > 1) { return [] }
  if crossed is some(source) { fail :crosses_itself(source) }
  cover
}
