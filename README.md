# jigsaw
Turns any division of a shape into jigsaw pieces. Give it a mesh of adjoining polygons, and it grows a locking tab on each shared edge, retrying those that crowd a corner or resemble another. You get piece outlines, their neighbors and a cutting list, and from those a plan that a laser can follow, and its drawing.

## Using it
Add this folder to your program with `stet add FOLDER puzzles/jigsaw`.

```stet
import puzzles/jigsaw { Design, grid, polygon }
import random

fn main() {
  design = Design {
    mesh: grid(6, 4, 180, 120),  // Any list of polygons will do, in any unit.
    silhouettes: [polygon([(90, 42), (108, 60), (90, 78), (72, 60)])],
    min_neck: 2.0,
    tolerance: 0.2,
  }

  var rng = random.new(7)
  puzzle = jigsaw.cut(design, edit rng)
  plan = jigsaw.plan(puzzle, silhouettes_first: true)  // This option is off if it's left out.
  Console.print(jigsaw.drawing(plan, :millimeter, :up))  // Or :inch, and :down.
  Log.line("{puzzle.cuts.size} cuts in {plan.strokes.size} strokes")
  Log.line("{plan.cut_length.round()} mm cut, {plan.idle_travel.round()} mm idle")

  // Look at these before you cut anything.
  for at in puzzle.plain_edges { Log.line("cut {at} has no tab") }
  for fit in puzzle.false_fits { Log.line("cuts {fit.first} and {fit.second} may fit each other") }
  for neck in puzzle.thin_necks { Log.line("piece {neck.piece} may break") }
  for crack in puzzle.cracks { Log.line("pieces {crack.first} and {crack.second} don't quite meet") }
  for piece in puzzle.loose_pieces { Log.line("piece {piece} isn't locked to the rest") }
  for at in plan.late_silhouettes { Log.line("silhouette {at} may show start marks") }
}
```

demo/ is a program to start from. It previews the cutting list of a `grid`, `pebbles`, `bricks` or `wheel` puzzle from a seed, with a cat and a star in it:

    stet build demo/main.stet -o tmp/demo
    tmp/demo pebbles 1 > tmp/puzzle.svg

### What goes in
| `Design` | |
|-|-|
| `mesh` | Polygons that adjoin. They may be concave, have holes, run either way, and meet partway along a side, as bricks do. Draw a curve as short sides. |
| `silhouettes` | Special pieces, which are carved out of the mesh and get no tabs. The scraps that they leave are joined to neighboring pieces, and so is a piece that they pinch against another. That takes in as many cells as it has to, and only each piece's `origin` shows it. |
| `min_neck` | The thinnest material that a tab may have, or leave beside it. Add the width of your cut. |
| `tolerance` | Two tabs match if one can be laid on the other, with their edges in line, so that their outlines are nowhere farther apart than this. A near miss may count as a match. |
| `snap` | How far a corner may miss what it's meant to meet. Two smooth sides that stay this close are one edge, wherever each has its points. A wider crack is a gap in the shape, and is listed in `cracks`. A detail under twice as wide may be lost. The default is `min_neck / 100`. |

`cut` fails with a `Problem` if cells overlap, silhouettes overlap, a polygon crosses itself or has no area, a number is out of range, or sides are too tangled to be made to meet.

Rarely, a sound design is still refused as overlapping. That takes several corners within a few snaps of each other, each missing by up to a snap, and a silhouette's side that runs from there almost along a cell's. Try a larger `snap`. Where the points around a junction are only a snap or two apart, an edge may also end in a tiny one, which is listed as too short.

### What comes out
| `Puzzle` | |
|-|-|
| `pieces` | Each one's `shape`, its `neighbors`, and its `origin` in the design. |
| `cuts` | The cutting list, with each edge once and the border last. A cut has a `path`, the pieces on its `left` and `right`, and a `joint`. |
| `plain_edges` | The shared edges with no tab. Their `joint` says why: `:too_short` (under 4.5 necks), `:crowded` or `:silhouette`. |
| `false_fits` | The pairs of tabs that still match after reshaping. |
| `thin_necks` | Lines across a `piece`, where the mesh or a silhouette itself pinches it thinner than `min_neck`, or leaves it that thin for over three necks. That takes in spikes, tips sharper than about 19° and pieces that are thin all over. A neck with no length is where a piece touches itself, or a silhouette falls apart. |
| `cracks` | The pairs of pieces, `first` and `second`, with empty space between them that stays narrower than `min_neck` for over three necks, and a line across it. A crack isn't closed, so it gets two cuts and no tab. A `snap` that's larger than the crack closes it. |
| `loose_pieces` | The pieces, apart from silhouettes, that aren't in the largest group that tabs hold together. |

A crack between one and two snaps wide is listed too, and not closed. The exceptions are where corners on its two sides are merged, and where that seals off a part that one piece lies all along. There the pieces share an edge.

A thin stretch or a crack is always listed if it's over three and a half necks long, and never if it's under two and a half.

Necks are in the same thin place if the piece doesn't widen by over 0.4 of `min_neck` between them, and a bend doesn't count as widening. A place with three or more, such as a thin ring, is listed by just its narrowest. Each branch of a strip is a place of its own. A strip that's wide enough at its corners has a thin stretch between each two, and each long one is listed.

An outline that's traced from pixels keeps its steps. Where a piece only tapers, steps of up to an eighth of `min_neck` join nothing and make no neck. Among such steps, a place is a neck only if the piece widens by over 0.4 of `min_neck` on both sides before it gets any narrower, or if it's the root of an arm that keeps its width for over three fifths of its length. That's the limit of the rule: a slighter pinch among steps is missed, unless it's in a long thin stretch, and a taper that's mostly one long step is taken for an arm. Larger steps may be taken for necks.

### Cutting it out
Don't send the cutting list to a machine, since its order lets material come free before it's finished. `plan` turns a puzzle that `cut` returned into strokes, each of which is cut without stopping.

| `Plan` | |
|-|-|
| `strokes` | In the order that they're cut. Each has its whole `path`, and its `steps`. A step names a `cut` by its place in the cutting list, and says if it `is_reversed`. |
| `cut_length` | The length of all the cuts. |
| `idle_travel` | The straight lines from the end of each stroke to the start of the next. |
| `late_silhouettes` | The silhouettes that couldn't be cut first, by their places in the design's list, in order. It's empty unless you ask for `silhouettes_first`. |

Clamp the sheet, which is the material all around the shape. Every cut is made in material that's still joined to it. The waste in an enclosed gap comes free as a piece does, even if the gap meets the outside at a point. The outer border comes last, with one closed stroke for each loop, and those strokes say `is_outer_border`.

Each start and stop leaves a mark. With `silhouettes_first: true`, the plan begins with the silhouettes, in the order that you gave them. Each gets one closed stroke for each loop of its outline, with no other cuts, and the totals count those strokes too. A silhouette is listed in `late_silhouettes`, and cut along with the rest, if:
- It has a side on the outer border. Touching that at a point is fine, and so is a side on an enclosed gap.
- It shares a side with one that was cut first, unless one of them exactly fills a hole in the other.
- It has fallen into parts that share a side.
- Cutting it would free material that has other cuts to come. That may be in its hole, or in an area that it closes off by touching earlier silhouettes. So if one lies inside another, give the inner one first.

A fine curve that only touches the border or another silhouette may be cut with a short side there, since its next points are within `snap` too. Then it's listed as late.

A grid takes one stroke for each line. Bricks, hexagons and Voronoi cells take about one for each piece, and their idle travel is about a fifth of the length that's cut, or a third with no tabs. On a thin, branching shape, such as a cross that's one brick wide, it can be over half.

`drawing` takes a plan, your unit (`:millimeter` or `:inch`) and the way that your y points (`:up` or `:down`). It returns SVG text at true size, on a page that's just the puzzle's bounding box. It has a hairline path for each stroke, in order: red for the outer border, and black for the rest. Turn off any reordering of paths in your machine's software.

To cut from the back, mirror the design, and not the finished puzzle. `plan` may panic on a puzzle whose cuts were changed.

### How large a puzzle can be
Only so many tabs of one size differ by a given tolerance. Past that, false fits and time both grow quickly. These are for a grid of 25 mm pieces, with a 2 mm neck:

| Pieces | Tolerance | False fits | Time |
|-:|-:|-:|-:|
| 1,024 | 0.2 mm | 0 | 0.04 s |
| 1,024 | 0.3 mm | 200 | 0.3 s |
| 10,000 | 0.2 mm | 1,100 | 3 s |
| 50,176 | 0.1 mm | 0 | 5 s |
| 50,176 | 0.2 mm | 190,000 | 50 s |

False fits, and the memory for them, can grow with the square of the number of pieces. At a tolerance of 1 mm, 10,000 such pieces have 54 million, which take 1 GB. On pieces under about seven necks across, a larger tolerance can also leave more edges plain.

Looking for cracks adds about 1.5 s if all 50,176 pieces stand apart. It's slow where hundreds of separate pieces lie within one neck: 1,000 spokes with gaps between them take 10 s. Telling steps from necks is slow along a traced strip that stays thin for thousands of steps: one that's 2 m long, in pixels of 0.1 mm, takes 7 s.

Planning 10,000 pieces usually takes under 0.3 s. Drawing them takes about as long, and makes 20 to 30 MB of text. Planning is slow where thousands of rings lie one inside another with waste between them: 10,000 take 5 s, after `cut` has taken 20 s.

## What's proved
`cut` first turns your polygons into pieces with no tabs, bounded by straight lines. That step is only tested, so no proof says that the pieces fill your shape, or that a silhouette keeps the outline that you drew. From there on, for every puzzle that `cut` returns:
- Each of those lines is in exactly one edge, and each edge has exactly one cut, which names the pieces beside it. A cut with no tab is just those lines, and one with a tab has the same two ends.
- The cutting list has the border last.
- A piece's outline and holes are just the cuts beside it, each used once and joined end to end.
- A piece's neighbors are just the pieces that it shares a cut with.
- `plain_edges` has just the shared cuts that have no tab. Their reasons are only tested.
- No silhouette has a tab or a socket.
- Every tab belongs to a piece beside its cut, and the `neck` that it reports is at least `min_neck`.
- Tabs join all the pieces that aren't silhouettes or in `loose_pieces` into one group. That it's the largest group is only tested.
- `false_fits` has each pair of tabs that measure alike, once, and no other pair. A tab is measured as calipers would, by its height and by how far it reaches in 14 directions. Two measure alike if one can be slid along its edge until all of those agree within the tolerance. Taking the measures and allowing for rounding are only tested, and so is that tabs which really match always measure alike.
- Every piece, even a silhouette, is searched for necks before it gets its tabs, and each neck that the search picks is in `thin_necks`. Finding necks, leaving out steps and picking one for each thin place are only tested. So are finding and listing thin stretches, and places where a piece touches itself.
- Each entry in `cracks` names two different pieces, the lower first, and the pairs are in order, each once. Finding the cracks and their lines is only tested.

A tab's shape is only tested: that it locks, that it's as thick as its `neck` says, that it makes no thin place in a piece, and that the cut follows its `outline`.

For every plan:
- A stroke's path is just its cuts' paths, each beginning where the last one ended, with each shared end given once.
- Without `silhouettes_first`, no silhouette is listed as late.

A plan's main rules are checked on every call, as the next section says. That its outer border comes last, its totals and its drawing are only tested.

The compiler also checks that `cut` reads nothing but the design and the random numbers, and `plan` nothing but the puzzle and its option.

No proof says that `cut` accepts a good design, that an edge gets a tab, or that `cut` and `plan` never panic.

## What's checked on every call
- No line has the same piece on both sides, and the two pieces beside an edge agree on its lines. The proofs about edges and outlines rest on this. If it were false, `cut` would panic and return no puzzle.
- A tab is only placed if the `neck` that it reports is thick enough, and it keeps `min_neck` from corners and from its pieces' other cuts.
- A plan has every cut exactly once and no other, and none is beside material that has come free of the sheet. It's proved that a plan which passes the check keeps both rules, and one that didn't pass would be a panic. Working out which material is beside each cut, and so telling gaps from the sheet, is only tested.
- With `silhouettes_first`, each silhouette is either listed as late, or cut whole at the start. That is, its strokes are closed and have no other cuts, and only those of earlier silhouettes come before them. It's proved that a plan which passes the check keeps that rule, and one that didn't pass would be a panic. That a silhouette is listed only if it has to be, and that the list is in order, are only tested.
- Indexes and sums are in range.

## What's only tested
The geometry is tested on grids, bricks, curved and serrated cells, random Voronoi meshes and meshes whose corners crowd within a few snaps, with straight and curved silhouettes. The checks are in tests/rules.tests, and they measure with tests/ruler.tests, which shares no code with the package:
- No cuts cross, the pieces fill the shape, and no shared edge has become two borders.
- Every tab overhangs its neck on both sides, is as thick as it says, and keeps `min_neck` from corners and other cuts.
- Apart from its tabs, no piece runs on more than 100 snaps past the polygons that it's made from.
- The points where a piece touches itself and the loose pieces are those that a plain search finds. Each neck that it finds is listed, unless its piece has steps, or an entry that's no wider. One that plainly widens by half of `min_neck` on both sides always has an entry.
- A piece that stays thin along a straight side has an entry, and so does a crack along one. Each entry's line crosses its piece or its gap.
- Silhouettes keep their outlines, to within four times the default `snap`.

Traced tapers, pinches, arms and waists are drawn at random, and have to be joined and listed just as their shapes call for. Thin frames, zigzags and strings of beads have to get one or two entries for each thin place. Walls with cracks of one to two snaps have to have each closed or listed, and smooth sides within a snap have to be one edge.

Bent spikes, thin pieces and curved or toothed cracks are drawn at random, on both sides of the limit of length, and have to get just one entry or none. Crescents are tested to stay in one piece, and necks to be found far from the origin. False fits are compared with the tabs' real outlines, on straight and curved edges, and just at the tolerance. Examples test the refusal of bad designs, the joining of scraps and crumbs, the reports of a silhouette that falls apart and of a ring that's pinched, and that the same random numbers give the same puzzle. A script in test/ adds the package to a new program, and proves and runs the example above there.

Each puzzle that those rules check is also planned, as are meshes with random gaps, and rings within rings. tests/machine.tests follows the plan, and looks inside each loop as it's closed, so it needn't know which material is which. It also checks the totals, the strokes of the outer border, and that no other stroke begins where the last one ended, unless that one went around a silhouette. Puzzles with silhouettes are also planned with those first, as are random ones whose silhouettes touch, adjoin and nest, and the checker works out for itself which have to be listed. Ten plans without the option are compared with what they were before it was added. The number of strokes and the idle travel are tested on random grids, and on a hundred or more bricks, hexagons, Voronoi cells and wavy squares, in blocks and strips, with tabs and without. Drawings are read back from their text. Another script times the planning of 10,000 pieces, with the option and without.
