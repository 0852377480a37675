# Reviews

## 2027-01-08, at 6bb47e7
Two bugs, both where sides were drawn slightly apart. None in planning, cutting the silhouettes first, false fits or drawing. All inputs below have a `min_neck` of 2, a `tolerance` of 0.2 and `random.new(1)`. `box` is the one in demo/meshes.stet: left, bottom, right, top.

### Bugs
**1. A crack between one and two snaps wide isn't listed, and becomes a hair on one piece.**
- Input: two rows of bricks that are 0.03 apart, with the default `snap` of 0.02. The mesh is `box(0, 0, 60, 30)`, `box(60, 0, 120, 30)`, `box(0, 30.03, 30, 60)`, `box(30, 30.03, 90, 60)` and `box(90, 30.03, 120, 60)`.
- Right answer: `cracks` has (0, 2), (0, 3), (1, 3) and (1, 4), as it does if the rows are 0.05 apart. README.md says that a crack wider than `snap` is listed, and so does rule 9 in NOTES.md. Closing it would be fair too, with 7 tabs and no plain edge, as at 0.015. Either way, each piece is its own brick.
- What it did: `cracks` is empty. Piece 0 runs from x = 0 to 120, with a tail that's 60 long and 0.03 thick, lying between piece 1 and the row above. Both sides of the tail are cut, as `:crowded` edges. Piece 1's only neighbor is piece 0, and piece 4 has piece 0 as a neighbor, though their bricks are 30 apart. Besides those two plain edges, the only warning is one thin neck, at (60, 30). It's the same at 0.021.
- In a wall of 105 such bricks, 600 wide and with 0.03 between its ten rows, nine pieces are 540 to 600 long. 154 of the 275 shared cuts have no tab, and no crack is listed.
- NOTES.md lets a crumb go to what's beside it, and README.md lets a narrow detail be lost. But nothing is lost here: a piece gains a part that nobody drew, and that can't be made.

**2. Closing a crack along a curve can make a saw edge with no tab.**
- Input: a disc in a frame, with a `snap` of 0.1. The disc is a regular 180-gon of radius 20. The frame is `box(-40, -40, 40, 40)`, and its hole is a regular 200-gon of radius 20.08. Both are centered on the origin, with a corner on the positive x axis, and they're nowhere 0.1 apart. With the default `snap`, this is listed as a crack, and README.md says that a larger `snap` closes one.
- Right answer: one shared edge, about 126 long, with a tab. NOTES.md says that sides drawn within `snap` of each other stay one edge, and neither curve turns by more than 2°. That's what comes back if the hole has 180 corners too, or if `snap` is 0.2.
- What it did: the cut zigzags between the two curves, and is 180 edges, all `:too_short`. There's no tab, and the frame is in `loose_pieces`.
- It happens with the default `snap` too. A 1,440-gon of radius 20, in a 1,500-gon of radius 20.015, gives 420 such edges and no tab. So does a straight side, 30 long, whose two cells are 0.015 apart and have a point every 0.1, staggered: 600 edges and no tab.

### For the owner to decide
- **A round silhouette that only touches is listed as late, if it's finely drawn.** On `grid(6, 4, 180, 120)`, a 360-gon of radius 20 at (75, 20) touches the outer border at one corner. Its next corners are within `snap` of the border, so it's cut with a short side there, and is listed. So is the second of two at (70, 60) and (110, 60). With 120 corners, none is listed. README.md says that touching at a point is fine.
- **A large `tolerance` can take a lot of memory.** 10,000 pieces of 25 mm, at 1 mm, list 54 million false fits, in 6 s and 1 GB. The pairs grow with the square of the count, and README.md's table stops at 0.3 mm.
- **A mirrored puzzle can't be planned.** Negating each x in a puzzle's cuts, as for cutting from the back, makes `plan` panic. NOTES.md allows that, but README.md doesn't warn of it. Mirroring the design avoids it.

### What was tried
A separate caller fed designs to the package, and a checker that shares no code with it read the answers. Neither is committed.
- 6,000 lattice designs full of ties, whose silhouettes touch, adjoin, nest and have holes, among gaps, turned and far from the origin. The pieces fill the shape, and silhouettes keep their outlines. With the option on and off, each cut is made once and in held material, just the right silhouettes are late, and the drawing matches the plan.
- 4,500 lattice, curved and Voronoi designs, with stars, hearts and spirals, where a pixel search found no thin material that wasn't listed. 15,000 more with a `snap` up to 0.5 gave no panic, and were refused only as having a polygon with no area.
- 5,000 draws of Voronoi cells with cracks from 0.06 to 1.9 wide. Each long crack was listed, and no short one.
- Every pair of tabs in 16 puzzles, at tolerances from 0.2 to 3, slid along each other by brute force. No match was missing from `false_fits`.
- 2,500 plans of bricks, hexagons and Voronoi cells, in strips, rings and combs and with gaps. The worst had 1.11 strokes a piece, and idle travel of 0.47 of the length that's cut.
- Units from 1e-30 to 4e29, repeated, empty and crossed polygons, a puzzle's own pieces as a mesh, curves of 40,000 points, and 10,000 silhouettes or holes, which take about 3 s.
- The other gaps that README.md and NOTES.md name. 30,000 designs with crowded corners under a silhouette were never refused as overlapping. The times for 1,000 spokes and 10,000 rings are as stated. A heart's cusp, on a figure 32 wide, is 0.14 shorter than drawn.
