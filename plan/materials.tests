import ../jigsaw { Polygon, grid }
import ../demo/meshes { box }
import ../tests/designs { design_of, unchecked_cut }

fn materials_of(take mesh: List<Polygon>) -> Materials { Materials(unchecked_cut(design_of(mesh))) }

// Returns how many cuts each gap has beside it, fewest first.
fn Materials.gap_sizes(self) -> List<Int> {
  var sizes = Map<Int, Int>()
  for sides in @beside {
    is_piece = @beside.any(other => other.left == sides.right)
    if sides.right != sheet and not is_piece { sizes.increment(sides.right) }
  }

  sizes.values().sorted()
}

test "a gap that meets the outside at a point isn't the sheet" {
  cells = grid(3, 3, 90, 90)
  found = materials_of(cells[1..4] + cells[5..])
  expect found.outer_loops.map(cuts => cuts.size) == [12] and found.gap_sizes() == [4]
  expect found.outer_loops[0].all(cut => found.beside[cut].right == sheet)
}

test "a piece in a hole has that hole's waste around it" {
  frame = Polygon { ..box(0, 0, 90, 90), holes: [box(10, 10, 80, 80).outline] }
  inner = Polygon { ..box(20, 20, 70, 70), holes: [box(30, 30, 60, 60).outline] }
  found = materials_of([inner, frame])
  expect found.outer_loops.map(cuts => cuts.size) == [4] and found.gap_sizes() == [4, 8]
}

test "parts that stand apart have a loop each, and those that touch share one" {
  found = materials_of([box(0, 0, 30, 30), box(30, 30, 60, 60), box(70, 0, 100, 30)])
  expect found.outer_loops.map(cuts => cuts.size).sorted() == [4, 8]
  expect found.gap_sizes().is_empty()
}
