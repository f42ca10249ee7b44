# weld
A flat hash map that screens eight control bytes at a time with arithmetic on one ordinary word,
and a welder built on it that turns loose triangles into a vertex list and indices.

Add it to a program with `stet add PATH/TO/THIS/FOLDER mesh/weld`, and then:

```stet
import mesh/weld { Point }
import mesh/weld/flat_map { FlatMap }

fn at(x: F32, y: F32) -> Point { Point { x, y, z: 0.0 } }

fn main() {
  square = weld.weld([
    [at(0.0, 0.0), at(1.0, 0.0), at(0.0, 1.0)],
    [at(1.0, -0.0), at(1.0, 1.0), at(0.0, 1.0)],
  ])
  Console.print("{square.vertices.size} {square.indices}")  // 4 [0, 1, 2, 1, 3, 2]

  var uses_of = FlatMap<u32, Int>.new()
  for index in square.indices { uses_of.get_or_insert(index, 0) += 1 }
  Console.print("{uses_of.get(1) else 0}")  // 2
}
```

demo/main.stet is a longer example, with a key type of its own.

## The welder
`weld(triangles)` returns a `Mesh`, with three indices for each triangle. For triangles that arrive
in batches, make a `Welder`, `add` each batch and call `finish`.

- Corners share a vertex exactly when their coordinates are equal, unless you give a tolerance.
- 0 and -0 are equal, and a vertex has the signs of the first corner that was there.
- A NaN is equal to nothing, so each corner that has one gets its own vertex.
- Welding drops no triangle, even if its corners coincide, and keeps its corners in their order.
- Indices are `u32`, so it fails with `TooManyVertices` past 2^32 vertices.
- A large mesh is welded on every core, and is the same on any number of them. `STET_CORES` limits
  how many are used.

It works in three stages, so that every map is small enough for the cache:
1. Each corner is screened against the eight before it, on vectors (neighbors.stet).
2. What's left of each patch of about 20,000 triangles goes through a `FlatMap` (patch.stet). Its
   keys are 32-bit fingerprints, and a match is confirmed by comparing the coordinates.
3. The patches' vertices are dealt into shards by their hashes, and each shard goes through a
   `FlatMap` too (shards.stet and join.stet). A whole mesh that's in no order starts here.

A `Welder` collects small batches before it welds them, so some calls of `add` take much longer than
others, and `finish` does about a third of the work. `wasted_comparisons` counts the work done so
far, so call `flush` first for the full count.

You can flush as often as you like. It never changes the mesh, and the time stays in proportion to the
triangles. Stage 3 goes over every vertex again, so a flush with too little new work to pay for that
instead looks its corners up, on one core, in a map of all the vertices (catalog.stet). The welder keeps
that map until it finishes. It takes 25 to 49 bytes for each vertex, and peaks at 72 while it doubles. A
weld that's whole, or that flushes only at the end, never makes it.

## Welding within a tolerance
Corners that should meet often differ by rounding. To close those cracks, call
`weld_within(triangles, tolerance)`, or for batches start with `Welder.within(tolerance)`. Both take
a `seed` too.

```stet
var mesh = weld.weld_within(triangles, 1e-5)
dropped = weld.drop_collapsed(edit mesh)  // The old numbers of the triangles that went.
```

- Two points are near when, on each axis, their coordinates are equal or differ by at most the
  tolerance, with no rounding. So an infinity is near only the same infinity, and a NaN nothing.
- Each corner in turn takes the nearest of the vertices so far that are near it, or else is copied as
  the next one. Vertices never move, so a row of close corners doesn't chain into one.
- The nearest goes by the largest difference on any axis, rounded as `F32` subtraction rounds it. Equal
  infinities differ by 0, and a tie goes to the lowest number.
- A corner that equals an earlier one takes that one's vertex, even if a nearer one has appeared since.
  So a tolerance never opens a crack.
- A tolerance of 0 or -0 gives `weld`'s mesh. A negative, infinite or NaN one fails with
  `InvalidTolerance`.

Equal corners are welded first, as above, and only the vertices of that mesh are merged
(tolerant.stet). Space is divided into cubes four tolerances wide, so a point has to search at most
eight (cells.stet), which it finds through a `FlatMap` (grid.stet). Every core searches, and one adds
the new vertices (merging.stet). A `Welder` leaves that to `flush` or `finish`, which so do most of
the work, and until then it keeps every corner that differs from the others. After a `flush` it
still keeps those that are about half a tolerance or more from their vertices, in case they come again
(choices.stet). At rest that takes 25 to 49 bytes each, by how full their map is. While the map doubles
it peaks at 72 bytes each, so size a job by that. There are none if the tolerance is well over twice the
gaps that it closes.

With a tolerance, `wasted_comparisons` also counts each vertex that a point was measured against and
didn't take, even a near one that lost to another. Equal corners are measured only once
between flushes, and looking up a cube or an earlier corner isn't counted. So the count says how crowded the
cubes are, and a high one doesn't mean a poor hash. It's about 0.1 per corner or less when the
tolerance is far below the spacing of the vertices, and can pass 100 in a solid block of vertices
that are only just over a tolerance apart. Unlike the mesh, it can change with the seed and the
batches.

## Dropping collapsed triangles
`drop_collapsed(edit mesh)` takes any mesh that the welder made, with or without a tolerance. It
drops each triangle that has one vertex at two or three of its corners, and returns their old
numbers from 0, ascending. The rest keep their order, corner order and positions. Unused vertices go
too, and the others are numbered in the order that the kept triangles first meet them.

## The map
`FlatMap<K, V>` has `get`, `has`, `insert`, `get_or_insert`, `remove`, `entries`, `reserve`, `clear`
and `prefetch`. A key is `Text`, `Int`, `i32`, `u8` to `u64`, or your own `Hashable` type.

Entries lie in one flat list of slots, which is allocated only when the table is made or rebuilt.
Each group of eight slots has one `u64` of control bytes, which say empty, deleted, or seven bits of
the key's hash. A search moves between groups in steps of 1, 2, 3 and so on, and the load limit is
7/8. The hash is a folded multiplication, which isn't cryptographic. If strangers choose the keys or
the triangles, pass a random `seed` to `FlatMap.new`, `weld` or `Welder.new`.

Have your own `hash` mix each part into its state, as demo/main.stet does. One that just returns the
key works, but evenly spaced keys can then waste about two comparisons each, and not 0.06.

**`entries` and `clear` take time for the map's whole capacity,** however few entries it has, and a map
never shrinks. That makes two uses slow:
- **Removing the first key of a fresh `entries`, again and again,** takes quadratic time, which is about
  a minute for 200,000 keys. List the keys once instead, and skip those that have gone. That takes
  milliseconds:

  ```stet
  for start in unvisited.entries().map(entry => entry.key) {
    if unvisited.has(start) { remove_island(edit unvisited, start) }
  }
  ```
- **Clearing a map that was once large** takes as long each time, which is about 20 ms after five million
  keys. Write `map = FlatMap.new(seed)` instead, which frees the memory and starts small.

## Speed
`stet build bench/main.stet -o tmp/bench && tmp/bench` does each of these jobs on ten million
triangles, and `tmp/bench ordered 20` repeats one. All but `scattered` use a closed, bumpy surface
with five million vertices. These are medians on a busy, shared Xeon server, which was up to a third
faster when it was quiet. Peak memory leaves out the 343 MB of triangles, and includes the mesh.

| Job | What it does | Four cores | One core | Peak memory |
|-|-|-:|-:|-:|
| `ordered` | Welds the surface whole | 0.16 s | 0.45 s | 280 MB |
| `shuffled` | The same, with its triangles shuffled | 0.45 s | 1.5 s | 350 MB |
| `batches` | The same, in order, 4,000 triangles at a time | 0.20 s | 0.52 s | 300 MB |
| `singly` | The same, one triangle at a time | 0.40 s | 0.63 s | 300 MB |
| `patches` | Welds 20,000 meshes of 500 triangles | 0.17 s | 0.17 s | 1 MB |
| `pairs` | Welds five million meshes of two triangles | 0.70 s | 0.70 s | 1 MB |
| `scattered` | Welds triangles that share no corner | 0.25 s | 0.82 s | 485 MB |
| `edges` | Pairs up 15 million edges with the map alone | 0.43 s | 0.43 s | |

Each wastes at most 0.02 key comparisons per corner. A smaller mesh in no order can waste 0.06.

A tolerance makes small meshes 12 to 16 times slower. These jobs weld the same ten million triangles as
separate meshes, and were timed together when the server was quiet. A busy one can take much longer.

| Jobs | Triangles in each mesh | No tolerance | Tolerance 1e-6 |
|-|-:|-:|-:|
| `patches` and `patches_within` | 500 | 0.12 s | 1.9 s |
| `pairs` and `pairs_within` | 2 | 0.43 s | 5.3 s |
| `singles` and `singles_within` | 1 | 0.58 s | 9.0 s |

`tmp/bench within` does the large meshes that have a tolerance. The ring and the sheet have five million
vertices, and the shaken sheet has each corner moved by up to 1/64 of a square on each axis. The
doubled sheet is half of the sheet, and then that half moved by a quarter of a square. The lattice is
a solid block of thirty million points, 1 apart. Each job flushes once, at the end. Waste is per corner.

| Job | What it welds | Tolerance | Four cores | One core | Waste | Peak memory |
|-|-|-:|-:|-:|-:|-:|
| `seams` | A ring whose seams don't quite meet | 1e-5 | 1.6 s | 2.0 s | 0.02 | 490 MB |
| `tiny` | The sheet | 2^-100 | 1.3 s | 1.5 s | 0.02 | 490 MB |
| `huge` | The sheet, into one vertex | 4,096 | 0.6 s | 1.0 s | 0.01 | 200 MB |
| `doubled` | The doubled sheet | 0.75 | 1.2 s | 1.7 s | 3 | 450 MB |
| `shaken` | The shaken sheet | 1/16 | 2.6 s | 5.3 s | 0.03 | 800 MB |
| `shaken_shuffled` | The same, shuffled | 1/16 | 3.5 s | 6.9 s | 0.03 | 780 MB |
| `shaken_batches` | In order, 4,000 triangles at a time | 1/16 | 3.1 s | 5.9 s | 0.05 | 840 MB |
| `shaken_singly` | Shuffled, one triangle at a time | 1/16 | 3.7 s | 7.5 s | 0.05 | 840 MB |
| `shaken_wide` | Shuffled and whole | 0.9 | 4.8 s | 11 s | 25 | 810 MB |
| `shaken_tight` | The same, so that the flush keeps many corners | 1/32 | 4.9 s | 8.6 s | 0.06 | 1,280 MB |
| `sparse` | The lattice, shuffled | 0.0013 | 8.8 s | 15 s | 0.11 | 2,550 MB |
| `packed` | The same | 0.99 | 11 s | 24 s | 105 | 1,850 MB |

The last two are the slowest kind that we know to weld whole, since every corner becomes a vertex.
After any of them, `drop_collapsed` takes at most 0.6 s, on one core.

`tmp/bench flushing` does the jobs that flush after each batch, with no tolerance and then with 1e-5.
They were timed on four cores when the server was quiet. Waste and memory are for no tolerance.

| Job | What it welds | Triangles in each batch | No tolerance | 1e-5 | Waste | Peak memory |
|-|-|-|-:|-:|-:|-:|
| `flushed_seldom` | The sheet | A million | 0.2 s | 0.7 s | 0.02 | 270 MB |
| `flushed` | The sheet | 4,000 | 0.9 s | 1.1 s | 0.02 | 380 MB |
| `flushed_singly` | The sheet | One | 2.1 s | 9.4 s | 0.06 | 380 MB |
| `flushed_midway` | The sheet | Half, then one 1,000 times, then the rest | 0.3 s | 0.7 s | 0.03 | 340 MB |
| `flushed_shuffled` | The sheet, shuffled | 4,000 | 1.5 s | 2.1 s | 0.04 | 350 MB |
| `flushed_scattered` | The lattice, in order | 4,000 | 3.7 s | 5.9 s | 0.08 | 2,470 MB |

Two more, whose names end in `_small`, have fewer triangles. Smaller meshes can waste more. Over a
range of sizes and batches, the most was 0.18 per corner, on 45,000 triangles that shared no corner.

With a tolerance, flushing often costs most when nearly every corner has to be kept. The shuffled lattice with a tolerance
of 1 takes 5 s and 480 MB whole. With a flush every 4,000 triangles it takes 13 s and 1,190 MB, and with
one after every triangle, 31 s.

## What's proved, and what's tested
Proved of the welder, for every input and seed, whole or through any batches and flushes:
- **Without a tolerance, corners share a vertex exactly when their coordinates are equal.** Each
  triangle keeps its place, positions and corner order. Vertices come in the order first met, and each
  is a copy of the first corner there.
- **With a tolerance, each corner takes the nearest vertex so far that's near it,** and the
  lowest-numbered in a tie, or else is copied as the next. A corner that equals an earlier one takes
  that one's vertex instead. So each corner without a NaN is near its vertex, no two vertices are near
  each other, equal corners share a vertex, and the seed and the batches change nothing.
- **No corner is farther from its vertex than from the lowest-numbered one that's near it.** Taking that
  one instead would give the same list of vertices. These rules are about corners, so a tolerance can
  still collapse a triangle or turn it over.
- A tolerance is refused exactly when it's negative, infinite or NaN. One of 0 or -0 keeps the rules
  for no tolerance.
- **Dropping reports just the collapsed triangles.** The others keep their order and positions, and
  corners that shared a vertex still do. The vertices are numbered as first met, with none unused.
- Up to 2^32 corners are never refused. A `Welder` refuses a batch only when it has 2^32 vertices,
  and never has more.
- Equal corners have one hash, and its arithmetic never lets two coordinates hide a change in the
  third. Different points can still collide.

Proved of the map:
- **It answers as a list of pairs does,** and has its size, through any series of `get`, `insert`,
  `get_or_insert`, `remove`, `reserve` and `clear` (proved.stet). `has` agrees with `get`, and changing
  a value in place changes no other. That's for any key type and however poor a hash, provided that
  equal keys have equal hashes.
- **Searching, placing an entry and removing one always end.** At least one slot in eight is empty.
- **It grows only with its size.** It never grows to more than four times what it needs at that
  moment, counting room that you reserve. Each rebuild at least doubles it, or leaves half of it to spare.
- With `Int` keys, its `wasted_comparisons` counts every comparison that `insert`, `get_or_insert` or
  `remove` makes, apart from the one that finds the key. The proof sees only those made through
  `is_same_key`, which is how the map compares keys.
- Testing eight control bytes at once finds just the bytes that testing them one by one would.

Where those proofs stop:
- "Near" is whatever `is_near` says, and "nearest" and "farther" go by `distance`. That those two
  functions measure as this page describes is only tested.
- The rules for a mesh cover a `Welder` only as long as no `add` has failed.
- They don't rule out a panic, except in the arithmetic on control bytes and in the package's own
  hashing. Other indexes and counts are checked at run time, and so is the limit of eight cubes around
  a point. That the welder's own loops end is only tested.
- They take a parallel loop to give a plain loop's result, as Stet promises.
- They take any NaN as a copy of any other. So do the tests, since Stet gives every NaN the same
  bits.

The compiler checks that `has`, `remove` and storing an entry in its slot don't allocate, for the key
types used here.

Only tested:
- `entries` visits each entry once.
- `is_near` agrees with whole-number arithmetic, at the edge of tolerances of every size, and
  `distance` agrees with plain subtraction.
- What's left in a mesh after `add` fails. Those tests lower the limit, and none reaches 2^32.
- The built welder gives a plain one's mesh, bit for bit, with and without a tolerance, on one to
  four cores (test/cores.sh).
- `insert` and `get_or_insert` allocate only when the table is rebuilt. On each of its routes, the
  welder keeps to a budget that one more byte for each corner would overspend.
- However a welder without a tolerance is batched and flushed, its waste and the bytes that it allocates
  stay in proportion to the corners. Its time is tested only for the jobs above.
- The welder's count of wasted comparisons. It leaves out the one that a corner with a NaN can cost,
  and those made once the mesh has all the vertices that it can hold.
- Your seed reaches the hashes, and so parts keys or points that were made to collide. Only the first
  step is proved, which is that `weld` and `weld_within` give it to the welder that they start.
- The time that ten million triangles take to weld and to drop, and that few comparisons are wasted
  on a ball, a lattice and flat sheets. Someone who knows the seed can still choose points that
  collide.

rules.stet states the welder's rules, and proofs/ has the lemmas. `stet doc FILE --code` prints a file
without its claims and proof steps.
