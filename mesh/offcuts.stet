// Mends what welding and carving leave of the polygons that were drawn, by joining pieces.

import ../design { Design, snap_of }
import ../geometry/bounds_tree { BoundsTree }
import ../geometry/pinches { find_pinch }
import ../geometry/shapes { Segment }
import ./allowances { max_crumb_width, max_hair }
import ./division { Division, Origin }
import ./slivers { is_crumb }

// What's left of a cell is a piece of its own if it has at least this part of the cell's area.
const least_share = 1.0 / 3.0

// Gives each crumb to a face beside it, or else leaves it empty.
pub fn sweep_crumbs(take welded: Division, asked: Design) -> Division {
  claim if (old welded).is_sound() { result.is_sound() }

  crumbs = crumbs_to_sweep(welded, snap_of(asked))
  fates = crumbs.map(crumb => (crumb, fate_of(welded, crumb, crumbs, asked)))
  var swept = welded, erased = List<Int>()
  for (crumb, fate) in fates {
    match fate {
      :goes_across(dart) => {
        swept.origins[crumb] = swept.origins[swept.plane.across(dart)]
        erased.push(dart)
      }
      :is_emptied => swept.origins[crumb] = none
      :stays => {}
    }
  }

  if erased.is_empty() { swept } else { swept.joined_across(erased) }
}

// A polygon's largest part is spared, or the polygon could vanish.
fn crumbs_to_sweep(welded: Division, snap: F64) -> Set<Int> {
  faces = welded.plane.faces
  var seen = Set<Origin>(), crumbs = Set<Int>()
  for face in List.filled_by(faces.size, face => face).sorted_by(face => -faces[face].area) {
    if welded.origins[face] is some(origin) and not seen.has(origin) {
      seen.add(origin)
    } else if is_crumb(welded.plane, face, snap) {
      crumbs.add(face)
    }
  }

  crumbs
}

type Fate = goes_across(Int) | is_emptied | stays

// A silhouette should keep its outline. So it only gets a crumb that has nothing else beside it, or
// a sliver of material that lies all along it and would be a hair on its other neighbor.
fn fate_of(welded: Division, crumb: Int, crumbs: Set<Int>, asked: Design) -> Fate {
  snap = snap_of(asked)
  other = toward_main_neighbor(welded, crumb, face => {
    not crumbs.has(face) and not welded.is_silhouette(face)
  })

  figure = toward_main_neighbor(welded, crumb, face => {
    not crumbs.has(face) and welded.is_silhouette(face)
  })

  best = (other else figure) else return :stays

  // In a gap, a hair of over half a neck could cover enough of a long crack to make it a short one.
  is_material = welded.origins[crumb] is not none
  allowed = if is_material { max_hair * snap } else { min(max_hair * snap, asked.min_neck / 2.0) }
  if not makes_hair(welded, best, allowed, snap) { return :goes_across(best) }
  if is_material and figure is some(dart) and not makes_hair(welded, dart, snap, snap) {
    return :goes_across(dart)
  }

  :is_emptied
}

// Says whether giving a dart's face to the one across it would add a hair of over some length. The
// hair is whatever part of the face isn't alongside its heir.
fn makes_hair(welded: Division, dart: Int, length: F64, snap: F64) -> Bool {
  (plane, heir) = (welded.plane, welded.plane.across(dart))
  if welded.origins[heir] is none { return false }
  var shared = List<Segment>(), others = List<Segment>()
  for each in plane.faces[plane.face_of[dart]].darts() {
    edit sides = if plane.across(each) == heir { shared } else { others }
    sides.push(plane.segment(each))
  }

  (tree, width) = (BoundsTree(shared.map(side => side.bounds())), max_crumb_width * snap)
  apart = others.sum(side => {
    near = tree.overlapping(side.bounds().grown(width)).map(at => shared[at])
    side.length() - side.parts_near(near, width).sum(part => part.end - part.start)
  })

  // A hair's outline goes along it and back.
  apart > 2.0 * length
}

pub fn absorb(take carved: Division, asked: Design) -> Division {
  claim if (old carved).is_sound() { result.is_sound() }

  var divided = carved

  // Each round leaves fewer faces, so there can't be more rounds than faces.
  for _ in 0..divided.origins.size {
    bitten = divided.pieces().filter_map(((face, origin)) => {
      :cells(cells) = origin else return none
      if touches_silhouette(divided, face) { (face, cells) } else { none }
    })

    // Scraps go first, since joining them removes many necks too.
    scraps =
      bitten.filter(((face, cells)) => is_scrap(divided.plane.faces[face].area, cells, asked))
    var erased = scraps.filter_map(((face, _)) => {
      toward_main_neighbor(divided, face, other => is_ordinary(divided, other))
    })

    if erased.is_empty() {
      erased = bitten.filter_map(((face, _)) => beside_thin_neck(divided, face, asked.min_neck))
    }

    if erased.is_empty() { break }
    divided = divided.joined_across(erased)
  }

  divided
}

fn is_scrap(area: F64, cells: [Int], asked: Design) -> Bool {
  cells.all(cell => area < least_share * asked.mesh[cell].area())
}

fn touches_silhouette(divided: Division, face: Int) -> Bool {
  divided.plane.faces[face].darts().any(dart => faces_silhouette(divided, dart))
}

fn faces_silhouette(divided: Division, dart: Int) -> Bool {
  divided.is_silhouette(divided.plane.across(dart))
}

fn faces_ordinary(divided: Division, dart: Int) -> Bool {
  is_ordinary(divided, divided.plane.across(dart))
}

fn is_ordinary(divided: Division, face: Int) -> Bool { divided.origins[face] is some(:cells(_)) }

// Returns a dart beside the face that shares the most boundary with this one, of those it may join.
fn toward_main_neighbor(divided: Division, face: Int, may_join: fn(Int) -> Bool) -> Int? {
  var shared = Map<Int, (Int, F64)>()
  for dart in divided.plane.faces[face].darts() {
    if not may_join(divided.plane.across(dart)) { continue }
    shared.get_or_insert(divided.plane.across(dart), (dart, 0.0)).1 += divided.plane.segment(dart)
      .length()
  }

  neighbors = shared.values()
  (try neighbors.max_by(((_, length)) => length)).0
}

// Returns a dart that passes so near a silhouette that the material between them would break.
fn beside_thin_neck(divided: Division, face: Int, min_neck: F64) -> Int? {
  darts = divided.plane.faces[face].darts()
  neck = try find_pinch(divided.rings_of(face), min_neck, each => {
    sides = [darts[each.from_side], darts[each.to_side]]
    sides.any(dart => faces_silhouette(divided, dart))
      and sides.any(dart => faces_ordinary(divided, dart))
  })

  [darts[neck.from_side], darts[neck.to_side]].first_where(dart => faces_ordinary(divided, dart))
}
