# jigsaw
Turns any division of a shape into jigsaw pieces. Give it a mesh of adjoining polygons, and it grows a locking tab on each shared edge, retrying those that crowd a corner or resemble another. You get piece outlines, their neighbors and a cutting list.

## Using it
Add this folder to your program with `stet add FOLDER puzzles/jigsaw`.

```stet
import puzzles/jigsaw { Design, grid, polygon }
import random

fn main() {
  design = Design {
    mesh: grid(6, 4, 180, 120),  // Any list of polygons will do, in any unit.
    silhouettes: [polygon([(90, 42), (108, 60), (90, 78), (72, 60)])],
    min_neck: 2.0,
    tolerance: 0.2,
  }

  var rng = random.new(7)
  puzzle = jigsaw.cut(design, edit rng)
  for cut in puzzle.cuts { Console.print(cut.path.map(point => "{point.x},{point.y}").join(" ")) }

  // Look at these before you cut anything.
  for at in puzzle.plain_edges { Log.line("cut {at} has no tab") }
  for fit in puzzle.false_fits { Log.line("cuts {fit.first} and {fit.second} may fit each other") }
  for neck in puzzle.thin_necks { Log.line("piece {neck.piece} may break") }
  for piece in puzzle.loose_pieces { Log.line("piece {piece} isn't locked to the rest") }
}
```

demo/ is a program to start from. It draws a `grid`, `pebbles`, `bricks` or `wheel` puzzle from a seed, with a cat and a star in it:

    stet build demo/main.stet -o tmp/demo
    tmp/demo pebbles 1 > tmp/puzzle.svg

### What goes in
| `Design` | |
|-|-|
| `mesh` | Polygons that adjoin. They may be concave, have holes, run either way, and meet partway along a side, as bricks do. Draw a curve as short sides. |
| `silhouettes` | Special pieces, which are carved out of the mesh and get no tabs. The scraps that they leave are joined to neighboring pieces. |
| `min_neck` | The thinnest material that a tab may have, or leave beside it. Add the width of your cut. |
| `tolerance` | Two tabs match if one can be laid on the other, with their edges in line, so that their outlines are nowhere farther apart than this. A near miss may count as a match. |
| `snap` | How far a corner may miss what it's meant to meet. A wider crack is a gap in the shape. The default is `min_neck / 100`. |

`cut` fails with a `Problem` if cells overlap, silhouettes overlap, a polygon crosses itself or has no area, or a number is out of range.

### What comes out
| `Puzzle` | |
|-|-|
| `pieces` | Each one's `shape`, its `neighbors`, and its `origin` in the design. |
| `cuts` | The cutting list, with each edge once and the border last. A cut has a `path`, the pieces on its `left` and `right`, and a `joint`. |
| `plain_edges` | The shared edges with no tab. Their `joint` says why: `:too_short` (under 4.5 necks), `:crowded` or `:silhouette`. |
| `false_fits` | The pairs of tabs that still match after reshaping. |
| `thin_necks` | Where the mesh or a silhouette itself pinches a piece thinner than `min_neck`. |
| `loose_pieces` | The pieces, apart from silhouettes, that aren't in the largest group that tabs hold together. |

### How large a puzzle can be
Only so many tabs of one size differ by a given tolerance. Past that, false fits and time both grow quickly. These are for a grid of 25 mm pieces, with a 2 mm neck:

| Pieces | Tolerance | False fits | Time |
|-:|-:|-:|-:|
| 1,024 | 0.2 mm | 0 | 0.04 s |
| 1,024 | 0.3 mm | 200 | 0.3 s |
| 10,000 | 0.2 mm | 1,100 | 3 s |
| 50,176 | 0.1 mm | 0 | 5 s |
| 50,176 | 0.2 mm | 190,000 | 50 s |

## What's proved
For every puzzle that `cut` returns:
- Growing tabs makes exactly one cut for each edge that was found, and an edge with no tab keeps its path. Finding the edges is only tested.
- `plain_edges` has just the shared cuts that have no tab.
- A piece's neighbors are just the pieces that it shares a cut with.
- No silhouette has a tab or a socket.
- Any two tabs that measure alike are in `false_fits`. The measure is a tab's height and its reach in 14 directions. That matching outlines always measure alike is only tested.

## What's only tested
The geometry is tested on grids, bricks, curved cells and random Voronoi meshes, by the checks in tests/rules.tests:
- Every line of every outline is cut exactly once, no cuts cross, and the pieces fill the shape.
- Every tab overhangs its neck on both sides, and that neck is at least `min_neck`.
- Every tab keeps `min_neck` from corners and other cuts. This is also checked as each one is placed.
- Silhouettes keep their outlines, and the same random numbers give the same puzzle.

The reports of thin necks and loose pieces, and the refusal of bad designs, are tested by examples. Indexes and sums are checked at run time.
