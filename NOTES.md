# Notes

## Open questions
None.

## Rules that must always hold
1. Whatever I insert and remove, and however the map grows, it answers as a plain list of pairs would.
2. Without a tolerance, two corners share a vertex exactly when their coordinates are equal. Both zeros
   count as one.
3. Every triangle comes back from a weld in its place, with its corners in their order. Without a
   tolerance, it keeps its positions exactly.
4. Testing eight control bytes at once finds just the bytes that testing them one by one would.
5. Ten million triangles weld in seconds however I batch and flush, with any tolerance or none, and with
   no allocation per entry. Without a tolerance, few key comparisons are wasted, and the time grows in
   proportion to the triangles, and is no worse than about what the same calls take with one.
6. A map that I keep inserting into and removing from never hangs, and doesn't keep growing.
7. Vertices are numbered in the order that they're first met, so the mesh doesn't depend on the seed,
   the number of cores or how the triangles were batched and flushed. That holds with a tolerance too.
8. With a tolerance, each corner in turn takes the nearest of the vertices so far that are near it, and the
   lowest-numbered in a tie, unless rule 10 has settled its vertex. If none is near, it's copied as the
   next vertex. Near means that on each axis the coordinates are equal, or differ by at most the tolerance
   with no rounding. Nearest goes by the largest difference on any axis, rounded to a 32-bit float.
9. With any tolerance, each corner without a NaN is near its vertex, and no two vertices are near each
   other.
10. Corners with equal coordinates always share a vertex, even if a nearer one has appeared between them,
    so a tolerance never opens a crack.
11. Dropping collapsed triangles drops just those with one vertex at two or three corners, and tells me
    which. The rest keep their order, corner order and positions, and no vertex is left unused.
12. Taking the nearest vertex gives the same vertices, bit for bit, as taking the lowest-numbered near one
    would, and leaves no corner farther from its vertex.
13. After a flush, the count of wasted comparisons covers every triangle added so far.
14. A weld that's whole, or that flushes only at the end, pays no time or memory for frequent flushes.

## Other rules
- Coordinates are 32-bit floats, and indices are 32-bit.
- Infinities are ordinary coordinates, and are welded.
- Screening a corner against the eight before it doesn't count as a wasted key comparison.
- A `Welder.add` that fails isn't undone. The triangles before the one that didn't fit stay in the mesh,
  with up to two of that one's vertices, perhaps unused. From then on rule 7's order counts those
  corners too. Rule 10 doesn't, since they aren't in the mesh.
- The map mixes a caller's hash once, however weak it is.
- The order of a map's entries changes with its seed and as it grows.
- A map that's over half full, counting the room that `reserve` asks for, may double while its keys
  turn over, though its size stays the same.
