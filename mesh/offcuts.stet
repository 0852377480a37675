// Mends what carving a silhouette leaves of the cells around it, by joining pieces.

import ../design { Design }
import ./division { Division }

// What's left of a cell is a piece of its own if it has at least this part of the cell's area.
const least_share = 1.0 / 3.0

pub fn absorb(take carved: Division, asked: Design) -> Division {
  claim if (old carved).is_sound() { result.is_sound() }

  var divided = carved

  // Each round leaves fewer faces, so there can't be more rounds than faces.
  for _ in 0..divided.origins.size {
    bitten = divided.pieces().filter_map(((face, origin)) => {
      :cells(cells) = origin else return none
      if touches_silhouette(divided, face) { (face, cells) } else { none }
    })

    // Scraps go first, since joining them removes many necks too.
    scraps =
      bitten.filter(((face, cells)) => is_scrap(divided.plane.faces[face].area, cells, asked))
    var erased = scraps.filter_map(((face, _)) => toward_main_neighbor(divided, face))
    if erased.is_empty() {
      erased = bitten.filter_map(((face, _)) => beside_thin_neck(divided, face, asked.min_neck))
    }

    if erased.is_empty() { break }
    divided = divided.joined_across(erased)
  }

  divided
}

fn is_scrap(area: F64, cells: [Int], asked: Design) -> Bool {
  cells.all(cell => area < least_share * asked.mesh[cell].area())
}

fn touches_silhouette(divided: Division, face: Int) -> Bool {
  divided.plane.faces[face].darts().any(dart => faces_silhouette(divided, dart))
}

fn faces_silhouette(divided: Division, dart: Int) -> Bool {
  divided.is_silhouette(divided.plane.across(dart))
}

fn can_erase(divided: Division, dart: Int) -> Bool {
  divided.origins[divided.plane.across(dart)] is some(:cells(_))
}

// Returns a dart beside the ordinary piece that shares the most boundary with a face.
fn toward_main_neighbor(divided: Division, face: Int) -> Int? {
  var shared = Map<Int, (Int, F64)>()
  for dart in divided.plane.faces[face].darts() {
    if not can_erase(divided, dart) { continue }
    shared.get_or_insert(divided.plane.across(dart), (dart, 0.0)).1 += divided.plane.segment(dart)
      .length()
  }

  neighbors = shared.values()
  (try neighbors.max_by(((_, length)) => length)).0
}

// Returns a dart that passes so near a silhouette that the material between them would break.
fn beside_thin_neck(divided: Division, face: Int, min_neck: F64) -> Int? {
  darts = divided.plane.faces[face].darts()
  for neck in divided.necks_of(face, min_neck) {
    sides = [darts[neck.from_side], darts[neck.to_side]]
    if not sides.any(dart => faces_silhouette(divided, dart)) { continue }
    if sides.first_where(dart => can_erase(divided, dart)) is some(dart) { return dart }
  }

  none
}
