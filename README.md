# weld
A flat hash map that screens eight control bytes at a time with arithmetic on one ordinary word,
and a welder built on it that turns loose triangles into a vertex list and indices.

Add it to a program with `stet add PATH/TO/THIS/FOLDER mesh/weld`, and then:

```stet
import mesh/weld { Point }
import mesh/weld/flat_map { FlatMap }

fn at(x: F32, y: F32) -> Point { Point { x, y, z: 0.0 } }

fn main() {
  square = weld.weld([
    [at(0.0, 0.0), at(1.0, 0.0), at(0.0, 1.0)],
    [at(1.0, -0.0), at(1.0, 1.0), at(0.0, 1.0)],
  ])
  Console.print("{square.vertices.size} {square.indices}")  // 4 [0, 1, 2, 1, 3, 2]

  var uses_of = FlatMap<u32, Int>.new()
  for index in square.indices { uses_of.get_or_insert(index, 0) += 1 }
  Console.print("{uses_of.get(1) else 0}")  // 2
}
```

demo/main.stet is a longer example, with a key type of its own.

## The welder
`weld(triangles)` returns a `Mesh`, with three indices for each triangle. For triangles that arrive
in batches, make a `Welder`, `add` each batch and call `finish`.

- Corners share a vertex exactly when their coordinates are equal. There's no tolerance.
- 0 and -0 are equal, and a vertex has the signs of the first corner that was there.
- A NaN is equal to nothing, so each corner that has one gets its own vertex.
- No triangle is dropped or turned, even if its corners coincide.
- Indices are `u32`, so it fails with `TooManyVertices` past 2^32 vertices.
- A large mesh is welded on every core, and is the same on any number of them. `STET_CORES` limits
  how many are used.

It works in three stages, so that every map is small enough for the cache:
1. Each corner is screened against the eight before it, on vectors (neighbors.stet).
2. What's left of each patch of about 20,000 triangles goes through a `FlatMap` (patch.stet). Its
   keys are 32-bit fingerprints, and a match is confirmed by comparing the coordinates.
3. The patches' vertices are dealt into shards by their hashes, and each shard goes through a
   `FlatMap` too (shards.stet and join.stet). A whole mesh that's in no order starts here.

A `Welder` collects small batches before it welds them, so some calls of `add` take much longer than
others, and `finish` does about a third of the work. `wasted_comparisons` counts the work done so
far, so call `flush` first for the full count.

## The map
`FlatMap<K, V>` has `get`, `has`, `insert`, `get_or_insert`, `remove`, `entries`, `reserve`, `clear`
and `prefetch`. A key is `Text`, `Int`, `i32`, `u8` to `u64`, or your own `Hashable` type.

Entries lie in one flat list of slots, which is allocated only when the table is made or rebuilt.
Each group of eight slots has one `u64` of control bytes, which say empty, deleted, or seven bits of
the key's hash. A search moves between groups in steps of 1, 2, 3 and so on, and the load limit is
7/8. The hash is a folded multiplication, which isn't cryptographic. If strangers choose the keys or
the triangles, pass a random `seed` to `FlatMap.new`, `weld` or `Welder.new`.

## Speed
`stet build bench/main.stet -o tmp/bench && tmp/bench` does each of these jobs on ten million
triangles, and `tmp/bench ordered 20` repeats one. All but `scattered` use a closed, bumpy surface
with five million vertices. These are medians on a busy, shared Xeon server, which was up to a third
faster when it was quiet. Peak memory leaves out the 343 MB of triangles, and includes the mesh.

| Job | What it does | Four cores | One core | Peak memory |
|-|-|-:|-:|-:|
| `ordered` | Welds the surface whole | 0.16 s | 0.45 s | 280 MB |
| `shuffled` | The same, with its triangles shuffled | 0.45 s | 1.5 s | 350 MB |
| `batches` | The same, in order, 4,000 triangles at a time | 0.20 s | 0.52 s | 300 MB |
| `singly` | The same, one triangle at a time | 0.40 s | 0.63 s | 300 MB |
| `patches` | Welds 20,000 meshes of 500 triangles | 0.17 s | 0.17 s | 1 MB |
| `pairs` | Welds five million meshes of two triangles | 0.70 s | 0.70 s | 1 MB |
| `scattered` | Welds triangles that share no corner | 0.25 s | 0.82 s | 485 MB |
| `edges` | Pairs up 15 million edges with the map alone | 0.43 s | 0.43 s | |

Each wastes at most 0.02 key comparisons per corner.

## What's proved, and what's tested
Proved, for every input:
- Testing a word of control bytes finds just the bytes that testing them one by one would.
  Writing one byte leaves the other seven alone, and emptying the deleted ones leaves the tags alone.
- Corners with equal coordinates get the same hash, from which their fingerprint and shard are taken.
- Two corners get the same full key exactly when their coordinates are equal, and one with a NaN
  gets none. Full keys are used where fingerprints collide, for fewer than six triangles, and near
  the limit on vertices.
- That arithmetic, and the package's own hashing, never panic.

The compiler also checks that `has`, `remove` and storing an entry in its slot don't allocate, for
the key types used here.

Only tested:
- The map answers as a list of pairs does, through inserts, removals and growth, even when every
  key has the same hash. Its searches end, and a steady turnover of keys doesn't keep it growing.
- The welder shares exactly the equal corners, and keeps each triangle's positions and corner
  order. It's compared with a plain welder, whole and in batches. Those tests run on one core, and
  the benchmark, which runs on all of them, checks all thirty million corners.
- The time that ten million triangles take, and how few comparisons are wasted.

The map's and the welder's indexes and counts are checked at run time.
