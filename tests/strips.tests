// Each thin place is listed once or twice, however many corners it has.

import jigsaw { Design, Polygon, ThinNeck }
import random
import ../demo/meshes { box, moved }
import ./figures { regular, traced }
import ./rules { checked_cut }

fn design_of(take cell: Polygon, take silhouettes: List<Polygon> = []) -> Design {
  Design { mesh: [cell], silhouettes, min_neck: 2.0, tolerance: 0.2 }
}

// The checks of every rule are slow on thousands of corners.
fn necks_of(take cell: Polygon, take silhouettes: List<Polygon> = []) -> List<ThinNeck> {
  var rng = random.new(1)
  jigsaw.cut(design_of(cell, silhouettes), edit rng).thin_necks
}

fn width_of(neck: ThinNeck) -> F64 { (neck.to - neck.from).length() }

test "a thin ring is listed once" {
  ring = Polygon { ..regular(64, 20), holes: [regular(64, 19).outline] }
  expect checked_cut(design_of(ring)).thin_necks.map(neck => width_of(neck).is_near(1.0, 0.01))
    == [true]
}

test "so is the place where a traced disc nears the border" {
  necks = necks_of(box(0, 0, 60, 60), [traced(moved(regular(3600, 14), 30, 15), 0.1)])
  expect necks.map(neck => width_of(neck).is_near(1.0, 0.01)) == [true]
}
