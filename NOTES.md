# Notes

## Open questions
None.

## Rules that must always hold
1. Every shared edge is in the cutting list exactly once.
2. The pieces fill my shape with no gap or overlap, and their outlines are just what the cuts make.
3. Every tab locks, and no tab leaves material thinner than my thinnest neck or crowds a corner.
4. I'm told of every shared edge that has no tab.
5. Any two tabs that match within my tolerance are listed as a possible false fit.
6. A silhouette keeps the outline that I drew.
7. The same design and the same random numbers give the same puzzle.
8. I'm told of all material that stays thinner than my thinnest neck for over three and a half necks, and of every place where a piece touches itself.
9. I'm told of every crack of that length between two pieces.
10. The machine never cuts material that has already come free of the sheet.
11. The plan makes every cut exactly once, and cuts nothing else.
12. If I ask for the silhouettes first, each is either cut whole at the start of the plan, or listed.
13. Pieces are joined only for a scrap or a real pinch.
14. No piece gains a long hair that I didn't draw. Apart from its tabs, none runs on more than 100 snaps past the cells that it's made from.
15. Smooth sides that I drew within `snap` of each other are one edge.

## Other rules
- Silhouettes are laid over the mesh and carved out. To protect a polygon of the mesh, give it as a silhouette too.
- Silhouettes get no tabs, since a tab would spoil the figure. Only the pieces around them hold them in.
- Tabs are compared without their edges, wherever they sit and however long those are, because such a tab still goes into the wrong socket. A tab doesn't match its mirror image, since pieces aren't turned face down.
- A curve that's too tight for a tab stays plain, and is reported as `:crowded`. With a 2 mm neck, that's a round piece under about 25 mm across.
- An edge ends where three or more boundaries meet, or where it turns by more than 25°. It gets at most one tab, however long it is.
- A tab is sized for the smaller of its two pieces, and goes first to the piece with fewer tabs for its sockets.
- Tabs that differ only by rounding match, even with a tolerance of 0.
- After up to 100 tries, an edge keeps the safe tab with the fewest matches. Even so, on pieces under about seven necks across, a larger tolerance can leave more edges plain.
- Points within twice `snap` are merged, so a detail that narrow may be lost, even from a silhouette. A side bends to meet a corner that was drawn within `snap` of it, even one that was then merged, and so may end up about three times `snap` from where it was drawn.
- A crumb is an area that averages under twice `snap` wide, and is an enclosed gap or a polygon's lesser part. It goes to what's beside it, which may be the outside, and is a silhouette only if nothing else is there. So a sharp tip may be shortened, but leaves no extra piece.
- But no crumb goes to a piece that it would run on past by over 90 times `snap`, or for a gap, half of `min_neck` if that's less. Such a crumb is left empty, unless it's material that lies all along a silhouette, which then takes it.
- An overlap or a self-crossing that's as narrow as a crumb, and at most 100 times `snap` around, is treated as one and isn't refused. Merging can make those.
- Sides that were drawn within `snap` of each other stay one edge, even if merging parts them. The sliver between them goes to what's beyond its longest side. That holds if it averages under six times `snap` wide, and no more than 20 times `snap` of its outline was drawn apart.
- Where welding two sides leaves a kink of over 5° that neither was drawn with, their edge follows just one of them, as far as the corners on each side. That's a silhouette's, or else the one that comes first in the design. Near a corner that's off that side, it takes a short cut of up to four times `snap`, or one for a silhouette.
- Pieces come in the mesh's order, and then the silhouettes. With no silhouettes, piece n is cell n, unless a cell is pinched to a point, which makes it two pieces.
- A silhouette that's pinched to nothing is cut as drawn, so it falls apart. Each part is in `thin_necks`, with a neck of no length where it comes apart.
- A silhouette may fill a gap in the mesh, or stick out of it.
- If a silhouette leaves less than a third of a cell, that part joins the ordinary piece that it shares most boundary with. With no such neighbor, it stays a loose piece.
- If a silhouette pinches a piece against another ordinary piece, the two are joined, however many pieces that makes one. Any other pinch is reported.
- A neck is a place that narrows and widens again. Each that's thinner than `min_neck` is in `thin_necks`, however short, unless it's one of three or more in a thin place, or only a step. README.md has both rules. Any but a step may join pieces, whether it would be listed or not.
- A step is a side whose ends turn opposite ways, and that stands up to an eighth of `min_neck` from the line halfway through its turn. So a single stub that's under about a sixth of `min_neck` long is one too.
- Where a traced outline crosses a slanting side, a step may cut a speck from a cell. That's a scrap, so the piece that takes it has that cell in its origin too.
- So is each stretch of a piece that stays thinner than `min_neck` for over three necks, measured along it. It gets one entry, a line across it that's shorter than `min_neck`, unless a neck in it is listed.
- Material is thin where a disc as wide as `min_neck` can't reach. A stretch that branches is as long as the longest way through it.
- A piece that touches itself stays one piece, and has a neck of no length there.
- If a hole meets its outline or another hole along a length, the neck of no length is at one end of that. So it is for a silhouette inside a cell, if it leaves a tip sharper than 40°, as a curve does, even a traced one. One that doesn't, or that crosses the cell's side, only takes a bite. Such a neck is left out if the tip is part of a listed stretch, if a neck is listed beside it, or if the polygon is in several pieces.
- Two pieces have a crack if empty space between them stays narrower than `min_neck` for over three necks. Each pair is listed once, with the lower piece first, in order.
- A crack goes on around bends, and past a notch narrower than `min_neck`. It ends where its pieces touch, unless they were drawn over `snap` apart there, or where another comes between them. A slot in one piece isn't a crack.
- A stretch or a crack from two and a half to three and a half necks long may be listed or not. A shorter one never is.
- Stretches, touches and cracks are only reported. No piece is joined, and no cut changes, because of them.
- `min_neck` and `snap` are from 1e-30 to 1e30, `tolerance` may also be less or 0, and no coordinate is over 1e12 snaps from the origin. These limits come from F64.
- If sides cross or graze each other so often that 64 rounds of splitting can't make them meet cleanly, `cut` fails with `:tangled`.
- The sheet is the material all around the shape, and it's clamped. Material is held while it's joined to the sheet across cuts that haven't been made yet, through any pieces or waste. Touching at a point holds nothing.
- The waste in an enclosed gap isn't the sheet, even if the gap meets the outside at points. It comes free as a piece does, and so do the pieces inside it.
- The outer border is the cuts that have the sheet beside them, and it comes last in a plan. Each of its loops is one closed stroke, with no other cuts. Loops that touch at a point share one.
- No stroke begins where the one before it ended, unless it's a stroke of the outer border, or follows a silhouette's closed stroke.
- With `silhouettes_first`, they're taken in the design's order, and one is listed only if it can't be cut whole after the unlisted ones before it. So of two that share a side, the later is listed, unless the earlier already is. One that lies around a later one, with other material between them, is listed.
- A silhouette's loops are those of its pieces, as they were cut. Loops that touch at a point get a stroke each. If two parts of one silhouette share a side, it's listed.
- If one silhouette exactly fills a hole in another, the closed stroke between them serves both, and neither is listed for it. It's cut with the earlier of the two.
- On the package's own grid, with no silhouettes, each inner line from border to border is one stroke, whatever order the cells are in.
- A hundred or more bricks, hexagons, Voronoi cells or wavy squares of like size, with a few silhouettes or none, take at most 1.25 strokes a piece. Their idle travel is under half the length that's cut, with tabs or without, unless the shape has parts that stand far apart, or is thin and branching. Both limits leave out the silhouettes' closed strokes, and the moves from them.
- Planning 10,000 pieces takes under two seconds. README.md gives the one kind of shape that's known to take longer. The same puzzle always gives the same plan.
- `plan` is for a puzzle as `cut` returned it. It may panic on one whose cuts were changed by hand, even just mirrored.
- A drawing is at true size, on a page that's just the puzzle's bounding box, and each point is within 0.001 mm of its place. A puzzle with no pieces gets a page of no size.
- A drawing's lines are 0.025 mm or 0.001 in wide, since many lasers engrave a wider line and don't cut it.
