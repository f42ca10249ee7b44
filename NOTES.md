# Notes

## Open questions
- SPEC.md doesn't say how wide a coordinate or an index is. Coordinates are 32-bit floats and
  indices are 32-bit, as STL files and graphics cards have them.
- SPEC.md asks for few wasted key comparisons, which is taken to mean the maps'. The welder also
  screens each corner against the eight before it, with one comparison on vectors that isn't counted.
- Should a failed `Welder.add` undo its whole batch? It keeps the triangles before the one that didn't
  fit, and up to two of that one's vertices, perhaps unused. From then on rule 7's order
  counts those corners too. This takes a mesh of 2^32 vertices.
- Should the map make up for a caller's weak hash? It mixes the result once, which leaves some evenly
  spaced keys wasting two comparisons each. Mixing twice mends that, and slows some jobs by about
  a tenth.

## Rules that must always hold
1. Whatever I insert and remove, and however the map grows, it answers as a plain list of pairs would.
2. Two corners share a vertex exactly when their coordinates are equal. Both zeros count as one.
3. Every triangle comes back in its place, with its positions, and its corners in their order.
4. Testing eight control bytes at once finds just the bytes that testing them one by one would.
5. Ten million triangles weld in seconds, with no allocation per entry and few wasted key comparisons.
6. A map that I keep inserting into and removing from never hangs, and doesn't keep growing.
7. Vertices are numbered in the order that they're first met, so the mesh doesn't depend on the seed,
   the number of cores or how the triangles were batched.

## Other rules
- Infinities are ordinary coordinates, and are welded.
- When `Welder.add` fails, the triangles before the one that didn't fit stay in the mesh.
- `entries` and `clear` take time for a map's whole capacity, however few entries it has.
- A map never shrinks, and the order of its entries changes with its seed and as it grows.
- A map that's over half full, counting the room that `reserve` asks for, may double while its keys
  turn over, though its size stays the same.
