# Notes

## Open questions
None.

## Rules that must always hold
The map:

1. Whatever I insert and remove, and however the map grows, it answers as a plain list of pairs would.
2. A map that I keep inserting into and removing from never hangs, and doesn't keep growing.
3. Testing eight control bytes at once finds just the bytes that testing them one by one would.

The mesh:

4. Corners with equal coordinates always share a vertex, and both zeros count as one. Without a tolerance,
   no other corners do. So a tolerance never opens a crack.
5. Every triangle comes back from a weld in its place, with its corners in their order. Without a
   tolerance, it keeps its positions exactly.
6. Vertices are numbered in the order that they're first met, so the mesh doesn't depend on the seed,
   the number of cores or how the triangles were batched and flushed.
7. With a tolerance, each corner in turn takes the nearest of the vertices so far that are near it, and the
   lowest-numbered in a tie. If none is near, it's copied as the next vertex. Rule 4 comes first, even if a
   nearer vertex has appeared between two equal corners. So each corner without a NaN is near its vertex,
   and no two vertices are near each other. Near means that on each axis the coordinates are equal, or
   differ by at most the tolerance with no rounding. Nearest goes by the largest difference on any axis,
   rounded to a 32-bit float.
8. Dropping collapsed triangles drops just those with one vertex at two or three corners, and tells me
   which. The rest keep their order, corner order and positions, and no vertex is left unused.

The work:

9. Ten million triangles weld in seconds however I batch and flush, with any tolerance or none, and with
   no allocation per entry. I accept up to about half a minute for the shuffled lattice with a tolerance
   and a flush after every triangle, so long as README.md says so. Without a tolerance, few key comparisons
   are wasted, and the time grows in proportion to the triangles, and is no worse than about what the same
   calls take with one.
10. After a flush, the count of wasted comparisons covers every triangle added so far.

## Other rules
- Screening a corner against the eight before it doesn't count as a wasted key comparison.
- After a `Welder.add` has failed, rule 6's order counts the corners that the refused triangle left as
  vertices, though they may stay unused. Rule 4 counts none of that triangle's corners, since they aren't
  in the mesh.
- The map mixes a caller's hash once, however weak it is.
- The order of a map's entries changes with its seed and as it grows.
- A map that's over half full, counting the room that `reserve` asks for, may double while its keys
  turn over, though its size stays the same.
