# weld
A flat hash map that screens eight control bytes at a time with arithmetic on one ordinary word,
and a welder built on it that turns loose triangles into a vertex list and indices.

Add it to a program with `stet add PATH/TO/THIS/FOLDER mesh/weld`, and then:

```stet
import mesh/weld { Point }
import mesh/weld/flat_map { FlatMap }

fn at(x: F32, y: F32) -> Point { Point { x, y, z: 0.0 } }

fn main() {
  square = weld.weld([
    [at(0.0, 0.0), at(1.0, 0.0), at(0.0, 1.0)],
    [at(1.0, -0.0), at(1.0, 1.0), at(0.0, 1.0)],
  ])
  Console.print("{square.vertices.size} {square.indices}")  // 4 [0, 1, 2, 1, 3, 2]

  var uses_of = FlatMap<u32, Int>.new()
  for index in square.indices { uses_of.get_or_insert(index, 0) += 1 }
  Console.print("{uses_of.get(1) else 0}")  // 2
}
```

demo/main.stet is a longer example, with a key type of its own.

## The welder
`weld(triangles)` returns a `Mesh`, with three indices for each triangle. For triangles that arrive
in batches, make a `Welder`, `add` each batch and call `finish`.

- Corners share a vertex exactly when their coordinates are equal. There's no tolerance.
- 0 and -0 are equal, and a vertex has the signs of the first corner that was there.
- A NaN is equal to nothing, so each corner that has one gets its own vertex.
- No triangle is dropped or turned, even if its corners coincide.
- Indices are `u32`, so it fails with `TooManyVertices` past 2^32 vertices.

## The map
`FlatMap<K, V>` has `get`, `has`, `insert`, `get_or_insert`, `remove`, `entries`, `reserve`, `clear`
and `prefetch`. A key is `Text`, `Int`, `i32`, `u8` to `u64`, or your own `Hashable` type.

Entries lie in one flat list of slots, which is allocated only when the table is made or rebuilt.
Each group of eight slots has one `u64` of control bytes, which say empty, deleted, or seven bits of
the key's hash. A search moves between groups in steps of 1, 2, 3 and so on, and the load limit is
7/8. The hash is a folded multiplication, which isn't cryptographic. If strangers choose the keys or
the triangles, pass a random `seed` to `FlatMap.new`, `weld` or `Welder.new`.

## Speed
`stet build bench/main.stet -o tmp/bench && tmp/bench` welds ten million triangles in four ways, and
needs 3 GB of memory. On one core of a Xeon server:

| Triangles | Vertices | Time | Wasted key comparisons per corner |
|-|-:|-:|-:|
| A terrain, in order | 5 million | 0.6 s | 0.02 |
| The same, added one at a time | 5 million | 1.1 s | 0.06 |
| The same, shuffled | 5 million | 1.0 s | 0.02 |
| With no corner in common | 30 million | 2.6 s | 0.06 |

## What's proved, and what's tested
Proved, for every input:
- Testing a word of control bytes finds just the bytes that testing them one by one would, and
  writing one byte leaves the other seven alone.
- Two corners get the same key exactly when their coordinates are equal. One with a NaN gets none.
- That arithmetic, and the package's own hashing, never panic.

The compiler also checks that `has`, `remove` and storing an entry in its slot don't allocate, for
the key types used here.

Only tested:
- The map answers as a list of pairs does, through inserts, removals and growth, even when every
  key has the same hash. Its searches end, and a steady turnover of keys doesn't keep it growing.
- The welder shares exactly the equal corners, and keeps each triangle's positions and corner
  order. It's compared with a plain welder, and the benchmark checks all thirty million corners.
- The time that ten million triangles take, and how few comparisons are wasted.

The map's and the welder's indexes and counts are checked at run time.
