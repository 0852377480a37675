// Finds what's on each side of each cut: a piece, the waste in an enclosed gap, or the sheet.

import ../mesh/plane { Plane, outside }
import ../puzzle { Puzzle }
import ./places { Places }

// The material all around the shape, which is clamped.
pub const sheet = outside

pub data Sides { left: Int, right: Int }

// Each piece and each gap's waste has a number below `count`, as the sheet does.
pub data Materials {
  count: Size,
  beside: List<Sides>,

  // The cuts of each loop of the outer border, in order. Loops that touch at a point are one.
  outer_loops: List<List<Int>>,
}

// A puzzle doesn't say what's beyond a border cut. So the border gets a plane of its own, and
// the sheet and each gap are faces of that. The pieces are numbered after those.
pub fn Materials.new(cut_out: Puzzle) -> Materials {
  claim result.beside.size == cut_out.cuts.size

  var places = Places(), links = List<(Int, Int)>(), first_dart = Map<Int, Int>()
  for at, cut in cut_out.cuts {
    if cut.right is not none { continue }
    first_dart[at] = 2 * links.size
    numbers = cut.path.map(place => places.number_of(place))
    for end in 1..numbers.size { links.push((numbers[end - 1], numbers[end])) }
  }

  border = Plane(copy places.points, links)
  first_piece = border.faces.size
  beside = List.filled_by(cut_out.cuts.size, at => {
    cut = cut_out.cuts[at]
    right = match cut.right {
      some(piece) => first_piece + piece
      none => border.across(first_dart.get(at) else panic("every border cut has a dart"))
    }

    Sides { left: first_piece + cut.left, right }
  })

  // The sheet is on the cuts' right, so its rings run against them.
  cut_on_link = Map.of_pairs(first_dart.map((at, dart) => (dart / 2, at)))
  outer_loops = border.faces[outside].rings.map(ring => {
    ring.reversed().filter_map(dart => cut_on_link.get(dart / 2))
  })

  Materials { count: first_piece + cut_out.pieces.size, beside, outer_loops }
}
