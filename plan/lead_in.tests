import ../jigsaw { Polygon, grid }
import ../demo/meshes { box }
import ../tests/designs { design_of, unchecked_cut }
import ./loops { silhouette_loops }

// Carves silhouettes out of three rows of three cells, each 30 wide.
fn late_of(take silhouettes: List<Polygon>) -> List<Int> {
  design = design_of(grid(3, 3, 90, 90), silhouettes)
  cut_out = unchecked_cut(design)
  LeadIn(silhouette_loops(cut_out), cut_out.cuts, Materials(cut_out)).late
}

// A square ring in the middle, whose hole is `width` wide.
fn ring(width: F64) -> Polygon {
  (low, high) = (45.0 - width / 2.0, 45.0 + width / 2.0)
  Polygon { ..box(5, 5, 85, 85), holes: [box(low, low, high, high).outline] }
}

test "a silhouette is late if it has a side on the outer border" {
  expect late_of([box(40, 40, 50, 50), box(80, 20, 110, 40), box(200, 0, 230, 30)]) == [1, 2]
}

test "of two that share a side, the later is late, unless the earlier already is" {
  row = [box(0, 40, 20, 50), box(20, 40, 40, 50), box(40, 40, 60, 50), box(60, 40, 80, 50)]
  expect late_of(row) == [0, 2]
  expect late_of(row.reversed()) == [1, 3]
}

test "one with a hole is late if there are cuts to come in it" {
  expect late_of([ring(26)]).is_empty()
  expect late_of([ring(60)]) == [0]
}

test "so one inside another has to be given first" {
  expect late_of([box(40, 40, 50, 50), ring(26)]).is_empty()
  expect late_of([ring(26), box(40, 40, 50, 50)]) == [0]
}

test "one that exactly fills a hole shares that loop, but one that fills half of it can't" {
  expect late_of([ring(26), box(32, 32, 58, 58)]).is_empty()
  expect late_of([box(32, 32, 58, 58), ring(26)]).is_empty()
  expect late_of([box(32, 32, 45, 58), ring(26)]) == [1]
}

test "the last of some that touch in a ring is late if there are cuts to come inside it" {
  (right, late): (F64, List<Int>) = each((60.0, []), (75.0, [3]))
  sides = [
    box(30, 20, right, 30),
    box(right, 30, 85, 60),
    box(30, 60, right, 70),
    box(20, 30, 30, 60),
  ]
  expect late_of(sides) == late
}
