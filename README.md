# jigsaw
This package turns any division of a shape into jigsaw pieces, for a puzzle app or a cutting workshop. You give it polygons that adjoin, and it grows a locking tab on each edge that two of them share. It retries a tab that crowds a corner or resembles another. You get the pieces, a plan that a laser can follow, and an SVG drawing of that plan.

## From a design to a drawing
Add this folder to your program with `stet add FOLDER puzzles/jigsaw`. Save this example as src/main.stet, and run `stet run src/main.stet > puzzle.svg`.

```stet
import puzzles/jigsaw { Design, grid, polygon }
import random

fn main() {
  design = Design {
    mesh: grid(6, 4, 180, 120),  // Any list of polygons will do, in any unit.
    silhouettes: [polygon([(90, 42), (108, 60), (90, 78), (72, 60)])],  // One piece is a diamond.
    min_neck: 2.0,  // No tab is thinner than this.
    tolerance: 0.2,  // Tabs should differ by more than this.
  }

  var rng = random.new(7)
  puzzle = jigsaw.cut(design, edit rng)
  plan = jigsaw.plan(puzzle, silhouettes_first: true)  // This option is off if it's left out.
  Console.print(jigsaw.drawing(plan, :millimeter, :up))  // Or :inch, and :down.
  Log.line("{puzzle.cuts.size} cuts in {plan.strokes.size} strokes")
  Log.line("{plan.cut_length.round()} mm cut, {plan.idle_travel.round()} mm idle")

  // Look at these warnings before you cut anything.
  for at in puzzle.plain_edges { Log.line("cut {at} has no tab") }
  for fit in puzzle.false_fits { Log.line("cuts {fit.first} and {fit.second} may fit each other") }
  for neck in puzzle.thin_necks { Log.line("piece {neck.piece} may break") }
  for crack in puzzle.cracks { Log.line("pieces {crack.first} and {crack.second} don't quite meet") }
  for piece in puzzle.loose_pieces { Log.line("piece {piece} isn't locked to the rest") }
  for at in plan.late_silhouettes { Log.line("silhouette {at} may show start marks") }
}
```

It draws a puzzle of 25 pieces, and warns only that the diamond's four sides have no tabs.

### 1. Describe the design
- The `mesh` is a list of polygons that adjoin, which are called *cells*. They may be concave, have holes, run either way, and meet partway along a side, as bricks do. Draw a curve as short sides.
- The `silhouettes` are special pieces, such as a cat. They're carved out of the mesh, and get no tabs, so only the pieces around them hold them in. If one leaves just a scrap of a cell, that's joined to a neighboring piece. So is a piece that it *pinches*, or makes too thin, against its neighbor.
- `min_neck` is the thinnest material that a tab may have, or leave beside it. Add the width of your cut. This page also uses a *neck* as a unit of length, so in the example, three necks are 6 mm.
- `tolerance` says how alike two tabs may be. They *match* if one can be laid on the other, with their edges in line, so that their outlines are nowhere farther apart than this.
- `snap` is how far a corner may miss what it's meant to meet. Two smooth sides that stay this close are one edge, wherever each has its points. The default is `min_neck / 100`, and a *snap* is used as a unit too.

### 2. Make the puzzle
`cut` returns a `Puzzle`. Each of its `pieces` has a `shape`, its `neighbors`, and an `origin`, which names the cells or the silhouette that it's made from. Its `cuts` are the cutting list, with each edge once and the border last. A cut has a `path`, the pieces on its `left` and `right`, and a `joint`, which is a tab, a plain edge or the border. Pieces, cuts and silhouettes are known by their places in their lists.

`cut` fails with a `Problem` if cells overlap, silhouettes overlap, a polygon crosses itself or has no area, a number is out of range, or sides are too tangled to be made to meet.

### 3. Plan and draw it
Don't send the cutting list to a machine, since its order lets material come free before it's finished. `plan` arranges the cuts into `strokes`, each of which is cut without stopping. A stroke has its whole `path`, and `steps` that each name a `cut` and say if it `is_reversed`. The plan's `cut_length` is the length of all the cuts, and its `idle_travel` is that of the straight moves between strokes.

Clamp the *sheet*, which is the material all around the shape. Every cut is made in material that's still joined to it. The outer border comes last, with one closed stroke for each loop, and those strokes say `is_outer_border`.

Each start and stop leaves a mark. With `silhouettes_first: true`, the plan begins with the silhouettes, in the order that you gave them. Each gets one closed stroke for each loop of its outline, with no other cuts.

`drawing` takes a plan, your unit and the way that your y points. It returns SVG text at true size, on a page that's just the puzzle's bounding box. It has a hairline path for each stroke, in order: red for the outer border, and black for the rest. Turn off any reordering of paths in your machine's software.

To cut from the back, mirror the design, and not the finished puzzle.

### 4. Look at the warnings
| List | What an entry means | What to do |
|-|-|-|
| `plain_edges` | A shared edge has no tab. Its `joint` says why: it's `:too_short` (under 4.5 necks), `:crowded`, or beside a `:silhouette`. | Leave it if no piece is loose. Otherwise enlarge the cells there, or lower `min_neck` if your material allows. |
| `false_fits` | Two tabs still match after reshaping, so one may go into the other's socket. | Try another seed, larger or fewer pieces, or a smaller `tolerance`. |
| `thin_necks` | Your design pinches a `piece` thinner than `min_neck`, or leaves it that thin for over three necks, as at a tip sharper than about 19°. The entry is a line across the place. It has no length where a piece touches itself, or a silhouette falls apart. | Widen the polygon there, or move the silhouette. |
| `cracks` | Empty space between two pieces stays narrower than `min_neck` for over three necks. The entry has a line across it. It gets two cuts and no tab. | Redraw the cells so that they meet, or make `snap` larger than the crack. |
| `loose_pieces` | A piece that isn't a silhouette is outside the largest group that tabs hold together. | Give it an edge with room for a tab, or make its cell part of a neighbor. |
| `late_silhouettes` | The plan couldn't cut a silhouette first, and cuts it along with the rest. | Move it clear of the border and of other silhouettes. If one lies inside another, give the inner one first. |

### A larger example
demo/ previews the cutting list of a `grid`, `pebbles`, `bricks` or `wheel` puzzle from a seed, with a cat and a star in it:

    stet build demo/main.stet -o tmp/demo
    tmp/demo pebbles 1 > tmp/puzzle.svg

## What's proved
`cut` first turns your polygons into pieces with no tabs, bounded by straight lines. That step is only tested. From there on, these are proved for every puzzle that it returns:
- Each of those lines is in exactly one edge, and each edge has exactly one cut, which names the pieces beside it. A cut with no tab is just those lines, and one with a tab has the same two ends. The cutting list has the border last.
- A piece's outline and holes are just the cuts beside it, each used once and joined end to end. Its neighbors are just the pieces that it shares a cut with.
- `plain_edges` has just the shared cuts that have no tab.
- Every tab belongs to a piece beside its cut, and the `neck` that it reports is at least `min_neck`. No silhouette has a tab or a socket.
- Tabs join all the pieces that aren't silhouettes or in `loose_pieces` into one group.
- `false_fits` has each pair of tabs that measure alike, once, and no other pair. A tab is measured as calipers would, by its height and by how far it reaches in 14 directions. Two measure alike if one can be slid along its edge until all of those agree within the tolerance.
- Every piece is searched for pinches before it gets its tabs, and each that the search picks is in `thin_necks`.
- Each entry in `cracks` names two different pieces, the lower first, and the pairs are in order, each once.

In every plan, a stroke's path is proved to be just its cuts' paths, joined end to end. Without `silhouettes_first`, no silhouette is listed as late. The compiler also checks that `cut` and `plan` read nothing but their arguments.

## What's checked on every call
A tab is only placed if the `neck` that it reports is thick enough, and it keeps `min_neck` from corners and from its pieces' other cuts. If any of the following were false, the call would panic:
- No line has the same piece on both sides, and the two pieces beside an edge agree on its lines. The proofs about edges and outlines rest on this.
- A plan has every cut exactly once and no other, and none is beside material that has come free of the sheet.
- With `silhouettes_first`, each silhouette is either listed as late, or cut whole at the start, after only earlier ones.
- Indexes and sums are in range.

It's proved that a plan which passes its checks keeps those rules.

## What's only tested
- The pieces fill your shape, no cuts cross, silhouettes keep their outlines, and pieces are joined only for a scrap or a pinch.
- A tab locks, is as thick as it says and makes no thin place, and its cut follows its `outline`. An edge with room gets a tab, and a plain one gives the right reason.
- Tabs are measured correctly, so that those which really match always measure alike.
- Pinches, thin stretches, touches and cracks are found, and get the right entries. The group that isn't loose is the largest.
- A plan works out which material is beside each cut, puts the outer border last, and lists only the silhouettes that have to be late, in order. Its totals and its drawing are right, and it has few strokes and little idle travel.
- `cut` accepts a good design, and neither it nor `plan` panics.

The tests use fixed and random designs, with straight, curved and traced sides. tests/rules.tests checks puzzles with the plain geometry in tests/ruler.tests, and tests/machine.tests follows plans as a machine would. They share no code with what they check. The scripts in test/ run the example above in a new program, and time the planning of 10,000 pieces. To check everything, run `stet prove --thorough` and `stet test --thorough --scripts`.

## Limits
### Small details
- A detail under two snaps wide may be lost, even from a silhouette, and a side may end up about three snaps from where you drew it.
- A crack between one and two snaps wide is listed, and not closed. But the pieces share an edge where corners on its two sides are merged, and where that seals off a part that one piece lies all along.
- Where the points around a junction are only a snap or two apart, an edge may end in a tiny one, which is listed as too short.
- Rarely, a sound design is refused as overlapping. That takes several corners within a few snaps of each other, each missing by up to a snap, and a silhouette's side that runs from there almost along a cell's. Try a larger `snap`.
- `min_neck` and `snap` have to be from 1e-30 to 1e30, and `tolerance` from 0 to 1e30. No coordinate may be over 1e12 snaps from the origin.

### Tabs
- Two tabs that nearly match may be listed as a false fit.
- On pieces under about seven necks across, a larger tolerance can leave more edges plain.
- A curve that's too tight for a tab is `:crowded`. With a 2 mm neck, that's a round piece under about 25 mm across.

### Thin places
- Joining pinched pieces takes in as many cells as it has to, and only each piece's `origin` shows it.
- A thin stretch or a crack is always listed if it's over three and a half necks long, and never if it's under two and a half.
- Pinches are in the same thin place if the piece doesn't widen by over 0.4 of a neck between them, and a bend isn't widening. A place with three or more, such as a thin ring, is listed by just its narrowest.
- Each branch of a strip is a place of its own. A frame that's wide enough only at its corners gets an entry for each long side.

### Outlines traced from pixels
A traced outline keeps its steps. Where a piece only tapers, steps of up to an eighth of a neck join nothing and aren't listed, but larger ones may be taken for pinches. Among small steps, a place is a pinch only if the piece widens by over 0.4 of a neck on both sides before it gets any narrower, or if it's the root of an arm that keeps its width for over three fifths of its length. That rule can be wrong in three ways:
- A slighter pinch among steps is missed, unless it's in a long thin stretch.
- A taper that's mostly one long step is taken for an arm.
- An arm that slants across the pixels may be taken for a taper. Then it isn't joined, though it's still listed if it's long.

### Plans
`plan` may panic on a puzzle whose cuts were changed, even if they were only mirrored.

The waste in an enclosed gap comes free as a piece does, even if the gap meets the outside at a point.

A grid takes one stroke for each line. Bricks, hexagons and Voronoi cells take about one for each piece, and their idle travel is about a fifth of the length that's cut, or a third with no tabs. It can be over half if parts stand far apart, or on a thin, branching shape, such as a cross that's one brick wide.

A silhouette is late in just these cases:
- It has a side on the outer border. Touching that at a point is fine, and so is a side on an enclosed gap.
- It shares a side with one that was cut first, unless one of them exactly fills a hole in the other.
- It has fallen into parts that share a side.
- Cutting it would free material that has other cuts to come. That may be in its hole, or in an area that it closes off by touching earlier silhouettes.

A fine curve that only touches the border or another silhouette may be cut with a short side there, since its next points are within a snap too. Then it's late.

### Size and speed
Only so many tabs of one size differ by a given tolerance. Past that, false fits and time both grow quickly. These figures are for a grid of 25 mm pieces, with a 2 mm neck:

| Pieces | Tolerance | False fits | Time |
|-:|-:|-:|-:|
| 1,024 | 0.2 mm | 0 | 0.04 s |
| 1,024 | 0.3 mm | 200 | 0.3 s |
| 10,000 | 0.2 mm | 1,100 | 3 s |
| 50,176 | 0.1 mm | 0 | 5 s |
| 50,176 | 0.2 mm | 190,000 | 50 s |

- False fits, and the memory for them, can grow with the square of the number of pieces. At a tolerance of 1 mm, 10,000 such pieces have 54 million, which take 1 GB.
- Looking for cracks adds about 1.5 s if all 50,176 pieces stand apart. It's slow where hundreds of separate pieces lie within one neck: 1,000 spokes with gaps between them take 10 s.
- A traced strip that stays thin for thousands of steps is slow: one that's 2 m long, in pixels of 0.1 mm, takes 7 s.
- Planning 10,000 pieces usually takes under 0.3 s. Drawing them takes about as long, and makes 20 to 30 MB of text.
- Planning is slow where thousands of rings lie one inside another with waste between them: 10,000 take 5 s, after `cut` has taken 20 s.
