# weld
A flat hash map that screens eight control bytes at a time with arithmetic on one ordinary word,
and a welder built on it that turns loose triangles into a vertex list and indices.

Add it to a program with `stet add PATH/TO/THIS/FOLDER mesh/weld`, and then:

```stet
import mesh/weld { Point }
import mesh/weld/flat_map { FlatMap }

fn at(x: F32, y: F32) -> Point { Point { x, y, z: 0.0 } }

fn main() {
  square = weld.weld([
    [at(0.0, 0.0), at(1.0, 0.0), at(0.0, 1.0)],
    [at(1.0, -0.0), at(1.0, 1.0), at(0.0, 1.0)],
  ])
  Console.print("{square.vertices.size} {square.indices}")  // 4 [0, 1, 2, 1, 3, 2]

  var uses_of = FlatMap<u32, Int>.new()
  for index in square.indices { uses_of.get_or_insert(index, 0) += 1 }
  Console.print("{uses_of.get(1) else 0}")  // 2
}
```

demo/main.stet is a longer example, with a key type of its own.

## The welder
`weld(triangles)` returns a `Mesh`, with three indices for each triangle. For triangles that arrive
in batches, make a `Welder`, `add` each batch and call `finish`.

- Corners share a vertex exactly when their coordinates are equal. There's no tolerance.
- 0 and -0 are equal, and a vertex has the signs of the first corner that was there.
- A NaN is equal to nothing, so each corner that has one gets its own vertex.
- No triangle is dropped or turned, even if its corners coincide.
- Indices are `u32`, so it fails with `TooManyVertices` past 2^32 vertices.
- A large mesh is welded on every core, and is the same on any number of them. `STET_CORES` limits
  how many are used.

It works in three stages, so that every map is small enough for the cache:
1. Each corner is screened against the eight before it, on vectors (neighbors.stet).
2. What's left of each patch of about 20,000 triangles goes through a `FlatMap` (patch.stet). Its
   keys are 32-bit fingerprints, and a match is confirmed by comparing the coordinates.
3. The patches' vertices are dealt into shards by their hashes, and each shard goes through a
   `FlatMap` too (shards.stet and join.stet). A whole mesh that's in no order starts here.

A `Welder` collects small batches before it welds them, so some calls of `add` take much longer than
others, and `finish` does about a third of the work. `wasted_comparisons` counts the work done so
far, so call `flush` first for the full count.

## The map
`FlatMap<K, V>` has `get`, `has`, `insert`, `get_or_insert`, `remove`, `entries`, `reserve`, `clear`
and `prefetch`. A key is `Text`, `Int`, `i32`, `u8` to `u64`, or your own `Hashable` type.

Entries lie in one flat list of slots, which is allocated only when the table is made or rebuilt.
Each group of eight slots has one `u64` of control bytes, which say empty, deleted, or seven bits of
the key's hash. A search moves between groups in steps of 1, 2, 3 and so on, and the load limit is
7/8. The hash is a folded multiplication, which isn't cryptographic. If strangers choose the keys or
the triangles, pass a random `seed` to `FlatMap.new`, `weld` or `Welder.new`.

Have your own `hash` mix each part into its state, as demo/main.stet does. One that just returns the
key works, but evenly spaced keys can then waste about two comparisons each, and not 0.06.

## Speed
`stet build bench/main.stet -o tmp/bench && tmp/bench` does each of these jobs on ten million
triangles, and `tmp/bench ordered 20` repeats one. All but `scattered` use a closed, bumpy surface
with five million vertices. These are medians on a busy, shared Xeon server, which was up to a third
faster when it was quiet. Peak memory leaves out the 343 MB of triangles, and includes the mesh.

| Job | What it does | Four cores | One core | Peak memory |
|-|-|-:|-:|-:|
| `ordered` | Welds the surface whole | 0.16 s | 0.45 s | 280 MB |
| `shuffled` | The same, with its triangles shuffled | 0.45 s | 1.5 s | 350 MB |
| `batches` | The same, in order, 4,000 triangles at a time | 0.20 s | 0.52 s | 300 MB |
| `singly` | The same, one triangle at a time | 0.40 s | 0.63 s | 300 MB |
| `patches` | Welds 20,000 meshes of 500 triangles | 0.17 s | 0.17 s | 1 MB |
| `pairs` | Welds five million meshes of two triangles | 0.70 s | 0.70 s | 1 MB |
| `scattered` | Welds triangles that share no corner | 0.25 s | 0.82 s | 485 MB |
| `edges` | Pairs up 15 million edges with the map alone | 0.43 s | 0.43 s | |

Each wastes at most 0.02 key comparisons per corner. A smaller mesh in no order can waste 0.06.

## What's proved, and what's tested
Proved, for every input and seed:
- **The mesh follows the rules** (rules.stet). Corners share a vertex exactly when their coordinates
  are equal. Each triangle keeps its place, positions and corner order. Vertices come in the order
  first met, and each is a copy of the first corner there. That holds for `weld`, and for a `Welder`
  through any batches and flushes, as long as no `add` has failed. The proof goes through the real
  code of all three stages, and of the welder that goes a corner at a time.
- Up to 2^32 corners are never refused. A `Welder` fails only when it has 2^32 vertices, and never has
  more. Every point in a join has an id.
- **The map answers as a list of pairs does,** and has its size, through any series of `get`,
  `insert`, `get_or_insert`, `remove`, `reserve` and `clear` (proved.stet). `has` agrees with `get`,
  and changing a value in place changes no other. That's for any key type and however poor a hash,
  provided that equal keys have equal hashes.
- **The map's searches end,** as do the loops that place and remove an entry. Its control bytes and
  overflow counts are always right, and at least one slot in eight is empty.
- **A map grows only with its size,** to a capacity of at most four times its entries and the room
  that was reserved. Each rebuild either doubles it or leaves half of it to spare.
- The map's `wasted_comparisons` counts every comparison that `insert`, `get_or_insert` or `remove`
  makes, apart from the one that finds the key. That's proved for `Int` keys, provided that the map
  compares them only through `is_same_key`.
- Testing a word of control bytes finds just the bytes that testing them one by one would.
- Equal corners have one 64-bit hash, and changing one coordinate's bits always changes it, apart
  from a zero's sign or a NaN's bits. Fingerprints keep 32 of those bits, and so can still collide.
- The arithmetic on control bytes, and the package's own hashing, never panic.

Where those proofs stop:
- Apart from the last, they don't rule out a panic. The map's and the welder's indexes and counts are
  checked at run time. That the welder's own loops end is only tested.
- They take a parallel loop to give a plain loop's result, as Stet promises.
- They take any NaN as a copy of any other. So do the tests, since Stet gives every NaN the same bits.

The compiler checks that `has`, `remove` and storing an entry in its slot don't allocate, for the key
types used here.

Only tested:
- `entries` visits each entry once.
- What's left in a mesh after `add` fails. Those tests lower the limit, and none reaches 2^32.
- The built welder gives a plain one's mesh, bit for bit, on one to four cores (test/cores.sh).
- `insert` and `get_or_insert` allocate only when the table is rebuilt. On each of its routes, the
  welder keeps to a budget that one more byte for each corner would overspend.
- The welder's count of wasted comparisons. It leaves out the one that a corner with a NaN can cost,
  and those made once the mesh has all the vertices that it can hold.
- Another seed parts keys or points that were made to collide. That `weld` hands its seed to its
  welder is proved.
- The time that ten million triangles take, and that few comparisons are wasted on a ball, a lattice
  and flat sheets. Someone who knows the seed can still choose points that collide.

proofs/ has the lemmas. `stet doc FILE --code` prints a file without its claims and proof steps.
