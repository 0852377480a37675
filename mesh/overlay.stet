// Lays all of a design's polygons on one plane, and finds which of them cover each face.

import ../design { Problem, Source }
import ../geometry/shapes { Polygon, Segment, signed_area }
import ./plane { Plane, outside, twin }
import ./slivers { is_crumb, is_seam, is_speck }
import ./welding { Network, Side, Strand, strands_around }

// How often each polygon winds around a face, if it does. In a sound design, that's once.
type Windings = Map<Source, Int>

pub data Overlay { plane: Plane, covers: List<List<Source>> }

pub fn Overlay.new(polygons: [(Source, Polygon)], snap: F64) -> Overlay fails Problem {
  network = weld(polygons, snap)
  var links = List<(Int, Int)>(), owners = List<List<Source>>(), drawn = List<List<Segment>>()
  for link, (left, right) in owners_by_link(network) {
    if left.is_empty() and right.is_empty() { continue }
    links.push(link)
    owners.push(left.map(side => polygons[side.polygon].0))
    owners.push(right.map(side => polygons[side.polygon].0))
    drawn.push((left + right).map(side => side.drawn))
  }

  plane = Plane(network.points, links)
  var covers = List<List<Source>>(), seams = List<Int>()
  for face, windings in find_windings(plane, owners) {
    is_wrong = is_covered_wrongly(windings)
    if is_wrong and is_speck(plane, face, snap) {
      covers.push([])  // It's left as a gap, to be swept up with the other crumbs.
    } else if (is_wrong or not is_crumb(plane, face, snap)) and is_seam(plane, face, drawn, snap) {
      seams.push(face)
      covers.push([])
    } else {
      covers.push(cover_of(windings))
    }
  }

  // A seam is closed by giving it to what's beyond its longest side. One that's also a soundly
  // covered crumb isn't among these, and waits to be swept up.
  for seam in seams {
    darts = plane.faces[seam].darts()
    longest = darts.max_by(dart => plane.segment(dart).length()) else panic("a face has sides")
    covers[seam] = covers[plane.across(longest)]
  }

  present = Set.of(covers.flat_map(cover => cover))
  for (source, _) in polygons {
    if not present.has(source) { fail :no_area(source) }
  }

  Overlay { plane, covers }
}

// Makes a network in which each side has its polygon on its left.
fn weld(polygons: [(Source, Polygon)], snap: F64) -> Network fails Problem {
  var figures = List<Strand>(), mesh = List<Strand>()
  for number, (source, polygon) in polygons {
    edit layer = if source is :cell(_) { mesh } else { figures }
    for at, ring in polygon.rings() {
      is_backward = (signed_area(ring) < 0.0) == (at == 0)
      layer.append(strands_around(if is_backward { ring.reversed() } else { ring }, number))
    }
  }

  var network = Network(snap)
  network.add(figures)
  {
    network.add_beneath(mesh)
    network.split_sides()
  } catch e {
    fail :tangled(e.near)
  }

  network
}

// Returns the sides along each link, as those of the polygons on its left and on its right.
fn owners_by_link(network: Network) -> Map<(Int, Int), (List<Side>, List<Side>)> {
  var owners = Map<(Int, Int), (List<Side>, List<Side>)>()
  for side in network.sides {
    edit pair = owners.get_or_insert(side.link(), ([], []))
    if side.from < side.to {
      add_owner(side, edit pair.0, edit pair.1)
    } else {
      add_owner(side, edit pair.1, edit pair.0)
    }
  }

  owners
}

// Where a polygon runs out and back along one link, as a spike with no width does, the two cancel.
fn add_owner(side: Side, edit owners: List<Side>, edit opposite: List<Side>) {
  if opposite.find_where(other => other.polygon == side.polygon) is some(at) {
    _ = opposite.remove(at)
  } else {
    owners.push(side)
  }
}

// Walks inward from the outside. A step across a dart leaves the polygons that own it, and enters
// those that own its twin.
fn find_windings(plane: Plane, owners: [List<Source>]) -> List<Windings> {
  var found = List.filled(plane.faces.size, Windings())
  var is_reached = List.filled_by(plane.faces.size, face => face == outside)
  var waiting: List<Int> = [outside]
  for _ in 0..plane.faces.size {
    face = waiting.pop() else panic("every face can be reached from the outside")
    for dart in plane.faces[face].darts() {
      next = plane.across(dart)
      if is_reached[next] { continue }
      var windings = copy found[face]
      for left in owners[dart] { windings.get_or_insert(left, 0) -= 1 }
      for entered in owners[twin(dart)] { windings.get_or_insert(entered, 0) += 1 }
      windings.retain((_, count) => count != 0)
      found[next] = windings
      is_reached[next] = true
      waiting.push(next)
    }
  }

  found
}

// Returns the polygons that cover a face.
fn cover_of(windings: Windings) -> List<Source> fails Problem {
  for source, count in windings {
    if count != 1 { fail :crosses_itself(source) }
  }

  windings.keys()
}

fn is_covered_wrongly(windings: Windings) -> Bool {
  cells = windings.count((source, _) => source is :cell(_))
  windings.any((_, count) => count != 1) or cells > 1 or windings.size - cells > 1
}
