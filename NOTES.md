# Notes

## Open questions about the spec
- Does "the drawing" mean the ornament, or the whole picture? We take the stricter reading: the
  silhouette and the copies in the collage count toward the number of shapes too. The paper, the
  ruler and the lettering don't.
- The spec gives no formula for the score. Ours is the cells covered, less the cells of spill, less
  the cells of overlap.

## Rules that must always hold
1. Every placement makes the shape smaller, so the ornament always stops growing.
2. A placement that I fixed stays exactly as I gave it.
3. An adjustment is kept only if it raises the score that's counted on the grid.
4. The picture never has more shapes than I asked for.
5. The collage has just as many copies as I asked for.
6. The ornament is grown from the very placements that the collage shows.
7. My outline's file is never overwritten.
