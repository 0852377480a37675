# Reviews

## 2027-01-08, at 6bb47e7
Two bugs, both where sides were drawn slightly apart. None in planning, cutting the silhouettes first, false fits or drawing. All inputs below have a `min_neck` of 2, a `tolerance` of 0.2 and `random.new(1)`. `box` is the one in demo/meshes.stet: left, bottom, right, top.

### Bugs
**1. A crack between one and two snaps wide isn't listed, and becomes a hair on one piece.**
- Input: two rows of bricks that are 0.03 apart, with the default `snap` of 0.02. The mesh is `box(0, 0, 60, 30)`, `box(60, 0, 120, 30)`, `box(0, 30.03, 30, 60)`, `box(30, 30.03, 90, 60)` and `box(90, 30.03, 120, 60)`.
- Right answer: `cracks` has (0, 2), (0, 3), (1, 3) and (1, 4), as it does if the rows are 0.05 apart. README.md says that a crack wider than `snap` is listed, and so does rule 9 in NOTES.md. Closing it would be fair too, with 7 tabs and no plain edge, as at 0.015. Either way, each piece is its own brick.
- What it did: `cracks` is empty. Piece 0 runs from x = 0 to 120, with a tail that's 60 long and 0.03 thick, lying between piece 1 and the row above. Both sides of the tail are cut, as `:crowded` edges. Piece 1's only neighbor is piece 0, and piece 4 has piece 0 as a neighbor, though their bricks are 30 apart. Besides those two plain edges, the only warning is one thin neck, at (60, 30). It's the same at 0.021.
- In a wall of 105 such bricks, 600 wide and with 0.03 between its ten rows, nine pieces are 540 to 600 long. 154 of the 275 shared cuts have no tab, and no crack is listed.
- NOTES.md lets a crumb go to what's beside it, and README.md lets a narrow detail be lost. But nothing is lost here: a piece gains a part that nobody drew, and that can't be made.

**2. Closing a crack along a curve can make a saw edge with no tab.**
- Input: a disc in a frame, with a `snap` of 0.1. The disc is a regular 180-gon of radius 20. The frame is `box(-40, -40, 40, 40)`, and its hole is a regular 200-gon of radius 20.08. Both are centered on the origin, with a corner on the positive x axis, and they're nowhere 0.1 apart. With the default `snap`, this is listed as a crack, and README.md says that a larger `snap` closes one.
- Right answer: one shared edge, about 126 long, with a tab. NOTES.md says that sides drawn within `snap` of each other stay one edge, and neither curve turns by more than 2°. That's what comes back if the hole has 180 corners too, or if `snap` is 0.2.
- What it did: the cut zigzags between the two curves, and is 180 edges, all `:too_short`. There's no tab, and the frame is in `loose_pieces`.
- It happens with the default `snap` too. A 1,440-gon of radius 20, in a 1,500-gon of radius 20.015, gives 420 such edges and no tab. So does a straight side, 30 long, whose two cells are 0.015 apart and have a point every 0.1, staggered: 600 edges and no tab.

### For the owner to decide
- **A round silhouette that only touches is listed as late, if it's finely drawn.** On `grid(6, 4, 180, 120)`, a 360-gon of radius 20 at (75, 20) touches the outer border at one corner. Its next corners are within `snap` of the border, so it's cut with a short side there, and is listed. So is the second of two at (70, 60) and (110, 60). With 120 corners, none is listed. README.md says that touching at a point is fine.
- **A large `tolerance` can take a lot of memory.** 10,000 pieces of 25 mm, at 1 mm, list 54 million false fits, in 6 s and 1 GB. The pairs grow with the square of the count, and README.md's table stops at 0.3 mm.
- **A mirrored puzzle can't be planned.** Negating each x in a puzzle's cuts, as for cutting from the back, makes `plan` panic. NOTES.md allows that, but README.md doesn't warn of it. Mirroring the design avoids it.

### What was tried
A separate caller fed designs to the package, and a checker that shares no code with it read the answers. Neither is committed.
- 6,000 lattice designs full of ties, whose silhouettes touch, adjoin, nest and have holes, among gaps, turned and far from the origin. The pieces fill the shape, and silhouettes keep their outlines. With the option on and off, each cut is made once and in held material, just the right silhouettes are late, and the drawing matches the plan.
- 4,500 lattice, curved and Voronoi designs, with stars, hearts and spirals, where a pixel search found no thin material that wasn't listed. 15,000 more with a `snap` up to 0.5 gave no panic, and were refused only as having a polygon with no area.
- 5,000 draws of Voronoi cells with cracks from 0.06 to 1.9 wide. Each long crack was listed, and no short one.
- Every pair of tabs in 16 puzzles, at tolerances from 0.2 to 3, slid along each other by brute force. No match was missing from `false_fits`.
- 2,500 plans of bricks, hexagons and Voronoi cells, in strips, rings and combs and with gaps. The worst had 1.11 strokes a piece, and idle travel of 0.47 of the length that's cut.
- Units from 1e-30 to 4e29, repeated, empty and crossed polygons, a puzzle's own pieces as a mesh, curves of 40,000 points, and 10,000 silhouettes or holes, which take about 3 s.
- The other gaps that README.md and NOTES.md name. 30,000 designs with crowded corners under a silhouette were never refused as overlapping. The times for 1,000 spokes and 10,000 rings are as stated. A heart's cusp, on a figure 32 wide, is 0.14 shorter than drawn.

## 2027-01-08, at 7baf4fa
One more bug, in joining pieces around a silhouette. The code hasn't changed since the review above, so its two bugs are still open. Unless they say otherwise, the inputs below have a `min_neck` of 2, a `tolerance` of 0.2, the default `snap` and `random.new(1)`.

### Bugs
**3. A silhouette that's traced from pixels fuses the pieces around it, with no warning.**
- Input: `grid(10, 7, 300, 210)`, with a disc as its silhouette. The disc is a regular 3,600-gon of radius 40 around (140, 100), with a corner at (180, 100), and each coordinate is rounded to 0.1. That makes its outline a staircase, as tracing a picture at 254 dpi does.
- Right answer: about the 68 pieces that the same disc gives without rounding, where just two scraps are joined, in cells 14 and 24, and 35 and 36. Rounding moves no point by more than 0.071, and pinches nothing: where the disc crosses a line of the grid, the piece only tapers to its corner. NOTES.md joins pieces for a scrap or a pinch, and says that a neck "narrows and widens again".
- What it did: there are 59 pieces. All 12 cells around the disc are one piece, a ring as large as seven cells, with the disc in its hole. `thin_necks` and `loose_pieces` are empty, so only that piece's `origin` shows it.
- It's the same when rounded to 0.25. A disc of radius 70 at (150, 105), traced in pixels of 0.1, leaves two pieces of 11 cells each, where the smooth one leaves none of more than 2.
- Such corners are also reported as necks. Take one cell, the triangle (0, 0), (30, 0), (30, 30), with its long side drawn as 300 steps of 0.1. It has 38 `thin_necks`, all in its two 45° corners, though it never widens again toward either. Drawn straight, it has none.

### For the owner to decide
- **Joining has no limit, and isn't listed, even where the pinches are real.** On `grid(3, 3, 90, 90)`, a diamond of radius 14 at (45, 45) makes five cells one piece. On `grid(6, 4, 180, 120)`, four such diamonds at (45, 45), (105, 45), (75, 75) and (135, 75) make one piece of 14 cells. NOTES.md allows that, but README.md only says that scraps are joined.
- **Avoiding false fits costs tabs where pieces are small.** On `grid(20, 20, 240, 240)`, 2 edges are plain at a `tolerance` of 0, 20 at 0.2 and 36 at 0.5. Over eight seeds, it's 2 to 5 at 0, and 24 to 42 at 0.5. They're all reported, and no piece is loose, but NOTES.md says that an edge never goes plain to avoid a false fit.
- **A thin, branching shape goes over the limit on idle travel.** Take a cross with a 20 by 20 square in its middle, and four arms of 26 bricks, each 40 by 20, laid end to end. With a `min_neck` of 6, it has no tabs, and its idle travel is 0.58 of the length that's cut. NOTES.md promises under half, unless parts stand far apart.

### What was tried
This review looked at joining, at outlines that come from real data, and at which edges get tabs. It used a separate caller, which isn't committed.
- 8,000 grids, bricks, hexagons and Voronoi meshes, each with two stars, cats, discs, rings or boxes. None was refused, and no neck between a silhouette and an ordinary piece was left unjoined. Each was cut again mirrored, with its cells shuffled and its rings' first points repeated. That changed the number of pieces in 2% of them, which no rule forbids.
- 400 designs with rough coasts drawn finer than `snap`, with pixel outlines from 300 to 2,400 dpi, or with curves that each cell samples differently. None panicked, and the 17 that were refused really did cross themselves.
- 3,000 cracks with pixel or noisy banks, and as many thin arms, at any angle. Each long crack and each arm was listed, and no short crack.
- Round pieces from 18 to 79 across, with 15 to 360 corners. All those over 25 across got a tab, as NOTES.md says.
- A `min_neck` from 1e-30 up to twice the puzzle's width, and the demo's four styles with 255 seeds each.
- Times for 10,000 pieces as a pie, a strip, a checkerboard, nested rings and dots in one background, and for 500 traced pieces with 176,000 cuts. Each was planned in under 0.4 s. The slowest to cut were the pie, in 31 s, and the rings, in 24 s.
