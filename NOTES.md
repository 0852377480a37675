# Notes

## Open questions
- **Is a silhouette one of the mesh's polygons, or laid over them?** It's laid over them and carved out, which covers both: to protect a polygon of the mesh, give it as a silhouette too.
- **Do silhouettes get tabs?** No, since a tab would spoil the figure. Their edges are reported as plain.
- **Do two tabs match if their edges differ?** Yes. Only the tabs are compared, wherever they sit and however long their edges are, because such a tab still goes into the wrong socket. This lists more pairs than comparing whole edges would.
- **Can a piece be turned face down?** No, so a tab doesn't match its mirror image.

## Rules that must always hold
1. Every shared edge is in the cutting list exactly once.
2. The pieces fill my shape with no gap or overlap, and their outlines are just what the cuts make.
3. Every tab locks, and no tab leaves material thinner than my thinnest neck or crowds a corner.
4. I'm told of every shared edge that has no tab.
5. Any two tabs that match within my tolerance are listed as a possible false fit.
6. A silhouette keeps the outline that I drew.
7. The same design and the same random numbers give the same puzzle.
