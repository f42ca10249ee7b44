# weld
Sculpting programs often end up with loose triangles that each have their own copies of their corners.
This Stet package welds them into a mesh, which is a list of shared vertices and three indices for each
triangle. It welds ten million triangles in well under a second. It can also close small cracks, and drop
the triangles that collapse when it does. The flat hash map that it's built on is yours to use too.

## A first example
This is demo/tour.stet:

```stet
import weld { Point, Welder }
import weld/flat_map { FlatMap }

fn at(x: F32, y: F32) -> Point { Point { x, y, z: 0.0 } }

fn main() {
  // The two halves of a square have two corners in common.
  lower = [at(0.0, 0.0), at(1.0, 0.0), at(0.0, 1.0)]
  upper = [at(1.0, 0.0), at(1.0, 1.0), at(0.0, 1.0)]
  whole = weld.weld([lower, upper])
  Console.print("whole: {whole.vertices.size} vertices, {whole.indices}")

  // A welder takes triangles as they arrive, and gives the same mesh.
  var welder = Welder.new()
  welder.add([lower])
  welder.add([upper])
  batched = welder.finish()
  Console.print("in batches: {batched.vertices.size} vertices, {batched.indices}")

  // A tolerance closes the crack between these halves, and collapses the sliver that filled it.
  sliver = [at(1.0, 0.0), at(1.001, 0.0), at(0.0, 1.0)]
  shifted = [at(1.001, 0.0), at(1.0, 1.0), at(0.0, 1.0)]
  var mended = weld.weld_within([lower, sliver, shifted], 0.01)
  Console.print("within 0.01: {mended.vertices.size} vertices, {mended.indices}")
  dropped = weld.drop_collapsed(edit mended)
  Console.print("dropped {dropped}, leaving {mended.indices}")

  // The map can be used by itself.
  var uses_of = FlatMap<u32, Int>.new()
  for index in whole.indices { uses_of.get_or_insert(index, 0) += 1 }
  Console.print("vertex 1 is used {uses_of.get(1) else 0} times")
}
```

Run it from this folder:

```sh
stet run demo/tour.stet
```

It prints:

```text
whole: 4 vertices, [0, 1, 2, 1, 3, 2]
in batches: 4 vertices, [0, 1, 2, 1, 3, 2]
within 0.01: 4 vertices, [0, 1, 2, 1, 1, 2, 1, 3, 2]
dropped [1], leaving [0, 1, 2, 1, 3, 2]
vertex 1 is used 2 times
```

To use the package in a program of your own, run `stet add PATH/TO/THIS/FOLDER mesh/weld` there, and
import `mesh/weld` and `mesh/weld/flat_map` instead. demo/main.stet is another example, with a key type
of its own.

## Welding
`weld(triangles)` returns a `Mesh`. Corner `c` of triangle `t` is at `vertices[indices[3 * t + c]]`.

- Corners share a vertex exactly when their coordinates are equal, unless you give a tolerance.
- Coordinates are `F32`, and an infinity is welded like any other.
- 0 and -0 are equal, and a vertex has the signs of the first corner that was there.
- A NaN is equal to nothing, so each corner that has one gets its own vertex.
- Vertices are numbered in the order that they're first met.
- Welding drops no triangle, even if its corners coincide, and keeps its corners in their order.
- Indices are `u32`, so it fails with `TooManyVertices` past 2^32 vertices.
- A large mesh is welded on every core, and is the same on any number of them. `STET_CORES` limits
  how many are used.

**If strangers choose the triangles or a map's keys, pass a random `seed`.** The hash isn't cryptographic,
so someone who knows the seed can choose points that collide, and stall the weld. `weld`, `weld_within`,
`Welder.new`, `Welder.within` and `FlatMap.new` each take one as their last argument. It never changes the mesh.

## Welding in batches
If the triangles arrive a few at a time, as from a file, make a `Welder`, `add` each batch and call
`finish`. You get the mesh that `weld` would give. An `add` that fails isn't undone, so the mesh keeps the
triangles before the one that didn't fit, and perhaps one or two of that one's vertices.

A `Welder` collects small batches before it welds them, so some calls of `add` take much longer than
others, and `finish` does about a third of the work. `wasted_comparisons` says how often a corner was
compared with a vertex that it didn't take. It counts only the work done so far, so call `flush` first for
the full count.

You can flush as often as you like. It never changes the mesh, and the time stays in proportion to the
triangles. A welder that's flushed often keeps a map of all its vertices until it finishes. **That map takes
25 to 49 bytes for each vertex, and peaks at 72 while it doubles.** A weld that's whole, or that flushes
only at the end, never makes it.

## Welding within a tolerance
Corners that should meet often differ by rounding. To close those cracks, call
`weld_within(triangles, tolerance)`, or for batches start with `Welder.within(tolerance)`.

- Two points are near when, on each axis, their coordinates are equal or differ by at most the
  tolerance, with no rounding. So an infinity is near only the same infinity, and a NaN nothing.
- Each corner in turn takes the nearest of the vertices so far that are near it, or else is copied as
  the next one. Vertices never move, so a row of close corners doesn't chain into one.
- The nearest goes by the largest difference on any axis, rounded as `F32` subtraction rounds it. Equal
  infinities differ by 0, and a tie goes to the lowest number.
- A corner that equals an earlier one takes that one's vertex, even if a nearer one has appeared since.
  So a tolerance never opens a crack.
- A tolerance of 0 or -0 gives `weld`'s mesh. A negative, infinite or NaN one fails with
  `InvalidTolerance`.

**A tolerance can collapse a triangle or turn it over.** You can drop the collapsed ones, but nothing tells
you of one that has turned.

A `Welder` with a tolerance leaves most of its work to `flush` or `finish`, and until then it keeps every
corner that differs from the others. After a `flush` it still keeps those that are about half a tolerance
or more from their vertices, in case they come again. **At rest they take 25 to 49 bytes each, by how full
their map is. While the map doubles it peaks at 72 bytes each, so size a job by that.** There are none if
the tolerance is well over twice the gaps that it closes.

With a tolerance, `wasted_comparisons` also counts each vertex that a point was measured against and
didn't take, even a near one that lost to another. Equal corners are measured only once between flushes,
and looking up a region of space or an earlier corner isn't counted. So the count says how crowded the
vertices are, and a high one doesn't mean a poor hash. It's about 0.1 per corner or less when the
tolerance is far below the spacing of the vertices, and can pass 100 in a solid block of vertices
that are only just over a tolerance apart. Unlike the mesh, it can change with the seed and the
batches.

## Dropping collapsed triangles
`drop_collapsed(edit mesh)` takes any mesh that the welder made, with or without a tolerance. It
drops each triangle that has one vertex at two or three of its corners, and returns their old
numbers from 0, ascending. The rest keep their order, corner order and positions. Unused vertices go
too, and the others are numbered in the order that the kept triangles first meet them.

## The map
`FlatMap<K, V>` has `get`, `has`, `insert`, `get_or_insert`, `remove`, `entries`, `reserve`, `clear`
and `prefetch`. A key is `Text`, `Int`, `i32`, `u8` to `u64`, or your own `Hashable` type.

Have your own `hash` mix each part into its state, as demo/main.stet does. One that just returns the
key works, but evenly spaced keys can then waste about two comparisons each, and not 0.06.

**`entries` and `clear` take time for the map's whole capacity,** however few entries it has, and a map
never shrinks. That makes two uses slow:
- **Removing the first key of a fresh `entries`, again and again,** takes quadratic time, which is about
  a minute for 200,000 keys. List the keys once instead, and skip those that have gone. That takes
  milliseconds:

  ```stet
  for start in unvisited.entries().map(entry => entry.key) {
    if unvisited.has(start) { remove_island(edit unvisited, start) }
  }
  ```
- **Clearing a map that was once large** takes as long each time, which is about 20 ms after five million
  keys. Write `map = FlatMap.new(seed)` instead, which frees the memory and starts small.

## Time and memory
To time the jobs yourself, build the benchmark. It checks each answer too.

```sh
stet build bench/main.stet -o tmp/bench
tmp/bench             # One mesh, many small meshes and the map alone.
tmp/bench within      # One mesh, with a tolerance.
tmp/bench flushing    # A flush after each batch.
tmp/bench ordered 20  # The median of twenty runs of one job.
```

Each job in the table has ten million triangles, in one of these shapes:
- The **ball** is a closed, bumpy surface, and the **sheet** is a flat one of unit squares. The **ring** has
  seams that don't quite meet. Each has five million vertices.
- The **shaken sheet** has each corner moved by up to 1/64 of a square on each axis.
- The **doubled sheet** is half of the sheet, and then that half moved by a quarter of a square.
- The **lattice** is a solid block of thirty million points, 1 apart, so its triangles share no corner.

All of the times come from one sitting on a shared Xeon server, so you can compare any two. Each is the
median of three passes through the whole table, and a single pass could be up to two fifths off. Waste is
in comparisons per corner. Peak memory includes the mesh, but not the 343 MB of triangles, and is blank
where we haven't measured it. A job flushes once, at the end, unless its heading says otherwise.

| Job | What it does | Tolerance | Four cores | One core | Waste | Peak memory |
|-|-|-:|-:|-:|-:|-:|
| **One mesh** | | | | | | |
| `ordered` | The ball, whole | none | 0.18 s | 0.49 s | 0.01 | 280 MB |
| `shuffled` | The ball, shuffled | none | 0.46 s | 1.4 s | 0.01 | 350 MB |
| `batches` | The ball, 4,000 triangles at a time | none | 0.23 s | 0.57 s | 0.01 | 300 MB |
| `singly` | The ball, one triangle at a time | none | 0.45 s | 0.71 s | 0.01 | 300 MB |
| `lattice` | The lattice | none | 0.27 s | 0.81 s | 0.02 | 485 MB |
| **One mesh, with a tolerance** | | | | | | |
| `seams` | The ring | 1e-5 | 1.5 s | 2.3 s | 0.02 | 490 MB |
| `tiny` | The sheet | 2^-100 | 1.2 s | 1.5 s | 0.02 | 490 MB |
| `huge` | The sheet, into one vertex | 4,096 | 0.62 s | 1.1 s | 0.01 | 200 MB |
| `doubled` | The doubled sheet | 0.75 | 1.2 s | 2.0 s | 3 | 450 MB |
| `shaken` | The shaken sheet | 1/16 | 3.0 s | 4.2 s | 0.03 | 800 MB |
| `shaken_shuffled` | The shaken sheet, shuffled | 1/16 | 3.5 s | 5.4 s | 0.03 | 780 MB |
| `shaken_batches` | The shaken sheet, 4,000 at a time | 1/16 | 3.3 s | 5.3 s | 0.05 | 840 MB |
| `shaken_singly` | The shaken sheet, shuffled, one at a time | 1/16 | 4.2 s | 6.8 s | 0.05 | 840 MB |
| `shaken_wide` | The shaken sheet, shuffled | 0.9 | 5.2 s | 10 s | 25 | 810 MB |
| `shaken_tight` | The same, where the flush keeps many corners | 1/32 | 5.3 s | 7.4 s | 0.06 | 1,280 MB |
| `sparse` | The lattice, shuffled | 0.0013 | 8.7 s | 11 s | 0.11 | 2,550 MB |
| `packed` | The lattice, shuffled | 0.99 | 11 s | 19 s | 105 | 1,850 MB |
| **A flush after each batch** | | | | | | |
| `flushed_seldom` | The sheet, a million at a time | none | 0.32 s | 0.99 s | 0.02 | 270 MB |
| | The same | 1e-5 | 1.1 s | 1.5 s | 0.02 | |
| `flushed` | The sheet, 4,000 at a time | none | 1.1 s | 1.0 s | 0.02 | 380 MB |
| | The same | 1e-5 | 1.7 s | 1.9 s | 0.03 | |
| `flushed_singly` | The sheet, one at a time | none | 2.8 s | 2.8 s | 0.06 | 380 MB |
| | The same | 1e-5 | 14 s | 11 s | 0.02 | |
| `flushed_midway` | Half of the sheet, then 1,000 singly, then the rest | none | 0.56 s | 1.3 s | 0.03 | 340 MB |
| | The same | 1e-5 | 1.0 s | 1.4 s | 0.02 | |
| `flushed_shuffled` | The sheet, shuffled, 4,000 at a time | none | 2.0 s | 2.2 s | 0.04 | 350 MB |
| | The same | 1e-5 | 3.2 s | 4.9 s | 0.03 | |
| `flushed_lattice` | The lattice, 4,000 at a time | none | 4.7 s | 5.0 s | 0.08 | 2,470 MB |
| | The same | 1e-5 | 7.8 s | 9.5 s | 0.13 | |
| **Many small meshes** | | | | | | |
| `patches` | The ball, as meshes of 500 triangles | none | 0.17 s | 0.20 s | 0.01 | 1 MB |
| `patches_within` | The same | 1e-6 | 3.1 s | 3.4 s | 0.04 | |
| `pairs` | The ball, as meshes of two triangles | none | 0.84 s | 0.77 s | 0.01 | 1 MB |
| `pairs_within` | The same | 1e-6 | 8.1 s | 7.6 s | 0.02 | |
| `singles` | The ball, as meshes of one triangle | none | 0.92 s | 1.1 s | 0.01 | |
| `singles_within` | The same | 1e-6 | 14 s | 11 s | 0.02 | |
| **The map alone** | | | | | | |
| `edges` | Pairing up the ball's 15 million edges | | 0.41 s | 0.33 s | 0.02 | |

`drop_collapsed` takes at most 0.6 s after any of them, on one core. Smaller meshes can waste more without
a tolerance. One in no order can waste 0.06 per corner. With frequent flushes, the most that we found was
0.18, on 45,000 triangles that shared no corner. The benchmark has two smaller jobs that flush, whose names
end in `_small`.

Three uses of a tolerance are slow:
- **Small meshes take 10 to 18 times as long** as they do without one.
- **A mesh in which every corner becomes a vertex,** as in `sparse` and `packed`, is the slowest kind that
  we know to weld whole.
- **Flushing often can take up to about half a minute,** when nearly every corner has to be kept. The
  shuffled lattice with a tolerance of 1 takes 9 s and 480 MB whole. With a flush every 4,000 triangles it
  takes 11 s and 1,190 MB, and with a flush after every triangle it takes 32 s.

## What's proved, and what's tested
These are proved of the welder, for every input and seed, whole or through any batches and flushes:
- **Without a tolerance, corners share a vertex exactly when their coordinates are equal.** Each
  triangle keeps its place, positions and corner order. Vertices come in the order first met, and each
  is a copy of the first corner there.
- **With a tolerance, each corner takes the nearest vertex so far that's near it,** and the
  lowest-numbered in a tie, or else is copied as the next. A corner that equals an earlier one takes
  that one's vertex instead. So each corner without a NaN is near its vertex, no two vertices are near
  each other, equal corners share a vertex, and the seed and the batches change nothing.
- **No corner is farther from its vertex than from the lowest-numbered one that's near it.** Taking that
  one instead would give the same list of vertices. These rules are about corners, so a tolerance can
  still collapse a triangle or turn it over.
- A tolerance is refused exactly when it's negative, infinite or NaN. One of 0 or -0 keeps the rules
  for no tolerance.
- **Dropping reports just the collapsed triangles.** The others keep their order and positions, and
  corners that shared a vertex still do. The vertices are numbered as first met, with none unused.
- Up to 2^32 corners are never refused. A `Welder` refuses a batch only when it has 2^32 vertices,
  and never has more.
- Equal corners have one hash, and its arithmetic never lets two coordinates hide a change in the
  third. Different points can still collide.

These are proved of the map:
- **It answers as a list of pairs does,** and has its size, through any series of `get`, `insert`,
  `get_or_insert`, `remove`, `reserve` and `clear` (proved.stet). `has` agrees with `get`, and changing
  a value in place changes no other. That's for any key type and however poor a hash, provided that
  equal keys have equal hashes.
- **Searching, placing an entry and removing one always end.** At least one slot in eight is empty.
- **It grows only with its size.** It never grows to more than four times what it needs at that
  moment, counting room that you reserve. Each rebuild at least doubles it, or leaves half of it to spare.
- With `Int` keys, its `wasted_comparisons` counts every comparison that `insert`, `get_or_insert` or
  `remove` makes, apart from the one that finds the key. The proof sees only those made through
  `is_same_key`, which is how the map compares keys.
- Testing eight control bytes at once finds just the bytes that testing them one by one would.

Those proofs have limits:
- "Near" is whatever `is_near` says, and "nearest" and "farther" go by `distance`. That those two
  functions measure as this page describes is only tested.
- The rules for a mesh cover a `Welder` only as long as no `add` has failed.
- They don't rule out a panic, except in the arithmetic on control bytes and in the package's own
  hashing. Other indexes and counts are checked at run time, and so is the limit of eight cubes around
  a point. That the welder's own loops end is only tested.
- They take a parallel loop to give a plain loop's result, as Stet promises.
- They take any NaN as a copy of any other. So do the tests, since Stet gives every NaN the same
  bits.

The compiler checks that `has`, `remove` and storing an entry in its slot don't allocate, for the key
types used here.

These are only tested:
- `entries` visits each entry once.
- `is_near` agrees with whole-number arithmetic, at the edge of tolerances of every size, and
  `distance` agrees with plain subtraction.
- A failed `add` leaves the mesh as this page describes. Those tests lower the limit, and none reaches 2^32.
- The built welder gives a plain one's mesh, bit for bit, with and without a tolerance, on one to
  four cores (test/cores.sh).
- `insert` and `get_or_insert` allocate only when the table is rebuilt. On each of its routes, the
  welder keeps to a budget that one more byte for each corner would overspend.
- However a welder without a tolerance is batched and flushed, its waste and the bytes that it allocates
  stay in proportion to the corners. Its time is tested only for the benchmark's jobs.
- The welder counts its wasted comparisons. It leaves out the one that a corner with a NaN can cost,
  and those made once the mesh has all the vertices that it can hold.
- Your seed reaches the hashes, and so parts keys or points that were made to collide. Only the first
  step is proved, which is that `weld` and `weld_within` give it to the welder that they start.
- Ten million triangles weld and drop in seconds, and few comparisons are wasted on a ball, a lattice
  and flat sheets. Someone who knows the seed can still choose points that collide.

To run the proofs and the tests, which takes several minutes, use these two commands:

```sh
stet prove --thorough
stet test --thorough --scripts
```

## How it works
You don't need this section to use the package.

**The map** (flat_map.stet) keeps its entries in one flat list of slots, which is allocated only when the
table is made or rebuilt. Each group of eight slots has one `u64` of control bytes, which say empty,
deleted, or seven bits of the key's hash. A search tests all eight at once, with arithmetic on that word
(control.stet). It moves between groups in steps of 1, 2, 3 and so on, and the load limit is 7/8. The hash
is a folded multiplication (hashing.stet).

**The public calls** are in weld.stet, which hands the triangles to one of three welders.

The bulk welder (bulk.stet) does nearly every weld that has no tolerance. It works in three stages, so that
every map is small enough for the cache, and bulk/routes.stet chooses which of them the triangles go through.
1. Each corner is screened against the eight before it, on vectors (neighbors.stet).
2. What's left of each patch of about 20,000 triangles goes through a `FlatMap` (patch.stet). Its
   keys are 32-bit fingerprints, and a match is confirmed by comparing the coordinates.
3. The patches' vertices are dealt into shards by their hashes, and each shard goes through a
   `FlatMap` too (shards.stet and join.stet). A whole mesh that's in no order starts here.

Stage 3 goes over every vertex again. So a flush with too little new work to pay for that instead searches
for its corners, on one core, in a map of all the vertices (catalog.stet).

The corner welder (corner_welder.stet) uses such a map alone. It takes meshes of under six triangles, and
those that are near the limit on vertices.

The tolerant welder (tolerant.stet) has the bulk welder weld equal corners first, and merges only the
vertices of that mesh. Space is divided into cubes four tolerances wide, so a point has to search at most
eight (cells.stet), which it finds through a `FlatMap` (grid.stet). Every core searches, and one adds the
new vertices (merging.stet). choices.stet keeps the corners that might come again.

**The claims** on the welder are written in the terms of rules.stet, and proofs/ has the lemmas.
`stet doc FILE --code` prints a file without its claims and proof steps.

**The tests** of a module are in the .tests file beside it. weld.tests checks the mesh without a tolerance,
and tolerant.tests checks it with one. limit.tests, waste.tests and allocation.tests cover the limit on
vertices, wasted comparisons and memory for both. testing/ has the plain welders that they compare with and
the makers of their input. The scripts in test/ run the built welder, on every job in bench/jobs.stet.
