# Notes

## Open questions
None.

## Rules that must always hold
As lengths, a neck is `min_neck` and a snap is `snap`.

1. Every shared edge is in the cutting list exactly once.
2. The pieces fill my shape with no gap or overlap, and their outlines are just what the cuts make.
3. Every tab locks, and no tab leaves material thinner than my thinnest neck or crowds a corner.
4. I'm told of every shared edge that has no tab.
5. Any two tabs that match within my tolerance are listed as a possible false fit.
6. A silhouette keeps the outline that I drew.
7. The same design and the same random numbers give the same puzzle.
8. I'm told of all material that stays thinner than my thinnest neck for over three and a half necks, and of every place where a piece touches itself.
9. I'm told of every crack of that length between two pieces.
10. The machine never cuts material that has already come free of the sheet.
11. The plan makes every cut exactly once, and cuts nothing else.
12. If I ask for the silhouettes first, each is either cut whole at the start of the plan, or listed.
13. Pieces are joined only for a scrap or a real pinch.
14. No piece gains a long hair that I didn't draw. Apart from its tabs, none runs on more than 100 snaps past the cells that it's made from.
15. Smooth sides that I drew within `snap` of each other are one edge.

## Other rules
These are the ones that neither SPEC.md nor README.md gives.

### Making sides meet
- Points within two snaps are merged. A side bends to meet a corner that was drawn within a snap of it, even one that was then merged. If 64 rounds of splitting can't make the sides meet cleanly, `cut` fails with `:tangled`.
- A sliver that merging may have made goes to what's beside it, which may be the outside. So a sharp tip may be shortened, but leaves no extra piece.
  - A crumb averages under two snaps wide, and may be material or an enclosed gap. It's given away unless it's a polygon's largest part, and to a silhouette only if nothing else is there. But it goes to no piece that it would run on past by over 90 snaps, or for a gap, half a neck if that's less. It's then left empty, unless it's material that lies all along a silhouette, which takes it.
  - A speck is a crumb that's at most 100 snaps around. It isn't refused, even if it's an overlap or a self-crossing.
  - A seam opens where merging parts sides that were drawn within a snap of each other. It goes to what's beyond its longest side, if it averages under six snaps wide and at most 20 snaps of its outline were drawn apart.
- Where making two sides meet leaves a kink of over 5° that neither was drawn with, their edge follows just one of them, as far as the corners on each side. That's a silhouette's, or else the one that comes first in the design. Near a corner that's off that side, it takes a short cut of up to four snaps, or one for a silhouette.

### Pieces and silhouettes
- Pieces come in the mesh's order, and then the silhouettes. With no silhouettes, piece n is cell n, unless a cell is pinched to a point, which makes it two pieces. A piece that only touches itself stays one.
- A silhouette may fill a gap in the mesh, or stick out of it. To protect a polygon of the mesh, give it as a silhouette too.
- A silhouette that's pinched to nothing is cut as drawn, so it falls apart, and each part is in `thin_necks`.
- A scrap is a part that's less than a third of its cell, even one that a single traced step cuts off. It joins the ordinary piece that it shares most boundary with, whose origin then has that cell too. With no such neighbor, it stays a loose piece.
- A pinch joins two pieces only if a silhouette makes it against another ordinary piece, and then whether or not it would have been listed. Other pinches, and stretches, touches and cracks, are only reported, and change no cut.

### Tabs
- An edge ends where three or more boundaries meet, or where it turns by more than 25°. It gets at most one tab, however long it is.
- A tab is sized for the smaller of its two pieces, and goes first to the piece with fewer tabs for its sockets. After up to 100 tries, an edge keeps the safe tab with the fewest matches.
- Tabs are compared without their edges, wherever they sit and however long those are, because such a tab still goes into the wrong socket. Tabs that differ only by rounding match, even with a tolerance of 0. A tab doesn't match its mirror image, since pieces aren't turned face down.

### Thin places and cracks
- A pinch is a place that narrows to under `min_neck` and widens again, however short it is. Each is in `thin_necks`, apart from those that README.md's limits leave out.
- A step is a side whose ends turn opposite ways, and that stands up to an eighth of a neck from the line halfway through its turn. So a single stub that's under about a sixth of a neck long is one too.
- Material is thin where a disc as wide as `min_neck` can't reach. A thin stretch is measured along it, by the longest way through if it branches. A long one gets one entry, a line across it that's shorter than `min_neck`, unless a pinch in it is listed.
- If a hole meets its outline or another hole along a length, the entry of no length is at one end of that. So it is for a silhouette inside a cell, if it leaves a tip sharper than 40°, as a curve does, even a traced one. One that doesn't, or that crosses the cell's side, only takes a bite. The entry is left out if the tip is part of a listed stretch, if a pinch or a touch is listed beside it, or if the polygon is in several pieces.
- A crack goes on around bends, and past a notch narrower than `min_neck`. It ends where its pieces touch, unless they were drawn over a snap apart there, or where another comes between them. A slot in one piece isn't a crack.

### Plans and drawings
- Material is held while it's joined to the sheet across cuts that haven't been made yet, through any pieces or waste. Touching at a point holds nothing, and the pieces inside an enclosed gap come free with its waste.
- The outer border is the cuts that have the sheet beside them. Its strokes have no other cuts, and loops of it that touch at a point share one.
- A silhouette's loops are those of its pieces, as they were cut, and those that touch at a point get a stroke each. If one silhouette exactly fills a hole in another, one stroke serves both, and is cut with the earlier. A plan's totals count these strokes too.
- No stroke begins where the one before it ended, unless it's a stroke of the outer border, or follows a silhouette's closed stroke.
- On the package's own grid, with no silhouettes, the order of the cells doesn't stop each inner line from being one stroke.
- A hundred or more bricks, hexagons, Voronoi cells or wavy squares of like size, with a few silhouettes or none, take at most 1.25 strokes a piece. Their idle travel is under half the length that's cut, with tabs or without, except on the shapes that README.md names. Both bounds leave out the silhouettes' closed strokes, and the moves from them.
- Planning 10,000 pieces takes under two seconds, except for README.md's nested rings. The same puzzle always gives the same plan.
- Each point of a drawing is within 0.001 mm of its place. Its lines are 0.025 mm or 0.001 in wide, since many lasers engrave a wider line and don't cut it. A puzzle with no pieces gets a page of no size.
