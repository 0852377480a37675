# Notes

## Open questions
- **Is a silhouette one of the mesh's polygons, or laid over them?** It's laid over them and carved out, which covers both: to protect a polygon of the mesh, give it as a silhouette too.
- **Do silhouettes get tabs?** No, since a tab would spoil the figure. Their edges are reported as plain, and only the pieces around them hold them in.
- **Is a silhouette that's pinched to nothing refused?** No. It's cut as drawn, so it falls into several pieces, and it's reported, as a wider pinch is.
- **Do two tabs match if their edges differ?** Yes. Only the tabs are compared, wherever they sit and however long their edges are, because such a tab still goes into the wrong socket. This lists more pairs than comparing whole edges would.
- **Can a piece be turned face down?** No, so a tab doesn't match its mirror image.
- **Should material be reported if it's thin but isn't a neck?** It isn't today, though it can break. A silhouette 0.5 by 20 mm is in no list, with a 2 mm neck. Nor is the 25 mm spike, under 0.8 mm thick, that a silhouette leaves where it meets a side at a shallow angle. Every corner tapers, so a report needs a length from the owner, such as "thinner than `min_neck` for over three necks".
- **Should a ring that's pinched to nothing be reported?** It isn't today. If a hole is 0.03 mm from its outline, that's a thin neck. At 0.01 mm the two touch, the ring is cut open and stays one piece, and nothing is listed. It could get a neck of no length, as a silhouette that falls apart does.
- **Should a crack just wider than `snap` be reported?** It isn't today, since it's a gap. Two cells that are 0.05 mm apart get two border cuts and no tab, and are only listed if that leaves one loose. `cut` could list such cracks, or close them by default.
- **Should a tab stand on a tight curve?** It can't today. With a 2 mm neck, a round piece under about 25 mm across gets none, and is listed as `:crowded` and loose. A tab that bent with its edge would fit, but would be harder to compare with others.

## Rules that must always hold
1. Every shared edge is in the cutting list exactly once.
2. The pieces fill my shape with no gap or overlap, and their outlines are just what the cuts make.
3. Every tab locks, and no tab leaves material thinner than my thinnest neck or crowds a corner.
4. I'm told of every shared edge that has no tab.
5. Any two tabs that match within my tolerance are listed as a possible false fit.
6. A silhouette keeps the outline that I drew.
7. The same design and the same random numbers give the same puzzle.

## Other rules
- An edge ends where three or more boundaries meet, or where it turns by more than 25°. It gets at most one tab, however long it is.
- A tab is sized for the smaller of its two pieces, and goes first to the piece with fewer tabs for its sockets.
- Tabs that differ only by rounding match, even with a tolerance of 0.
- An edge never goes plain to avoid a false fit. After up to 100 tries, it keeps the safe tab with the fewest matches.
- Points within twice `snap` are merged, so a detail that narrow may be lost, even from a silhouette. A side bends to meet a corner that was drawn within `snap` of it, even one that was then merged, and so may end up about three times `snap` from where it was drawn.
- A crumb is an area that averages under twice `snap` wide, and is an enclosed gap or a polygon's lesser part. It goes to what's beside it, which may be the outside, and is a silhouette only if nothing else is there. So a sharp tip may be shortened, but leaves no extra piece.
- An overlap or a self-crossing that's as narrow as a crumb, and at most 100 times `snap` around, is treated as one and isn't refused. Merging can make those.
- Sides that were drawn within `snap` of each other stay one edge, even if merging parts them. The sliver between them goes to what's beyond its longest side. That holds if it averages under six times `snap` wide, and no more than 20 times `snap` of its outline was drawn apart.
- Pieces come in the mesh's order, and then the silhouettes. With no silhouettes, piece n is cell n, unless a cell is pinched to a point, which makes it two pieces.
- Each part of a silhouette that falls apart is in `thin_necks`, with a neck of no length where it comes apart.
- A silhouette may fill a gap in the mesh, or stick out of it.
- If a silhouette leaves less than a third of a cell, that part joins the ordinary piece that it shares most boundary with. With no such neighbor, it stays a loose piece.
- If a silhouette pinches a piece against another ordinary piece, the two are joined. Any other pinch is reported.
- A thin neck is a place that narrows and widens again. A tapering tip isn't reported, and nor is a convex cell that's thin all over, or a place where a hole just touches its outline.
- `min_neck` and `snap` are from 1e-30 to 1e30, `tolerance` may also be less or 0, and no coordinate is over 1e12 snaps from the origin. These limits come from F64.
- If sides cross or graze each other so often that 64 rounds of splitting can't make them meet cleanly, `cut` fails with `:tangled`.
