// Welds a patch, which is a run of triangles few enough that its map stays in the cache.

import ./fingerprints { Fingerprint, PointHasher, fingerprint_of }
import ./flat_map { FlatMap }
import ./geometry { Point, Triangle }
import ./lookalikes { Lookalikes }
import ./neighbors { weld_neighbors }
import ./proofs/covering { is_welded }
import ./rules { all_corners }

// Sixteen bits can number a patch's corners.
pub const max_triangles = 21_824

pub data Patch { vertices: List<Point>, wasted_comparisons: Int }

// Returns the vertices in the order that they're first met, and sets each corner's index.
pub simd fn weld_patch(triangles: [Triangle], edit indices: [u32], seed: u64) -> Patch {
  require triangles.size <= max_triangles, indices.size == 3 * triangles.size
  claim is_welded(all_corners(triangles), indices, result.vertices)

  var points = weld_neighbors(triangles, edit indices)
  hasher = PointHasher(seed)
  spec (kept, kept_at) = (points, indices)

  // Each point's fingerprint is replaced by its vertex's index, and the vertices are moved to the
  // front of `points`.
  var renumbered = points.map(point => fingerprint_of(hasher.hash(point)).bits)
  var index_of = FlatMap<Fingerprint, u32>.new(), lookalikes = Lookalikes(seed), count: u32 = 0
  index_of.reserve(points.size * 5 / 4)  // With room to spare, few groups fill up.
  for at, edit number in renumbered {
    invariant every later in at..kept.size {
      identical(points[later], kept[later])
        and renumbered[later] == hasher.fingerprint(kept[later]).bits
    }

    invariant is_welded(kept[..at], renumbered[..at], points[..count])
    invariant finds_all(index_of, lookalikes, hasher, points[..count])

    spec before = points[..count]
    proof finds_equals_alike(lookalikes, hasher, before, kept[at])
    var index = index_of.copy_or_insert(Fingerprint { bits: number }, count)
    if index != count and points[index] != points[at] {
      index = lookalikes.number_for(points[at], count)
    }

    if index == count {
      points[count] = points[at]
      count += 1
    }

    number = index
    proof {
      covering.welds_one(kept, renumbered, at, before, points[..count])
    }
  }

  proof {
    covering.keeps_positions(all_corners(triangles), kept_at, kept, 0, kept.size)
    if count == kept.size { covering.keeps_all(kept, renumbered, points) }
  }

  if count < points.size {
    points.truncate(count)
    renumber(edit indices, renumbered)
  }

  proof covering.composes(
    all_corners(triangles),
    kept_at,
    kept,
    renumbered,
    indices,
    points,
    0,
    count,
  )
  points.shrink_to_fit()
  Patch {
    vertices: points,
    wasted_comparisons: index_of.wasted_comparisons + lookalikes.wasted_comparisons(),
  }
}

pub simd fn renumber(edit indices: [u32], renumbered: [u32]) {
  claim every at, index in old indices { renumbered.get(index) == indices[at] }

  for edit index in indices { index = renumbered[index] }
}

// Each vertex is either the one that its fingerprint leads to, or is among the lookalikes.
spec fn finds_all(
  index_of: FlatMap<Fingerprint, u32>,
  lookalikes: Lookalikes,
  hasher: PointHasher,
  vertices: [Point],
) -> Bool {
  (every key: Fingerprint {
    if index_of.value_of(key) is some(index) { index < vertices.size }
  })
    and (every point: Point {
      if lookalikes.number_of(point) is some(index) {
        index < vertices.size and vertices[index] == point
      }
    })
    and every index, vertex in vertices {
      index_of.value_of(hasher.fingerprint(vertex)) is some(first)
        and (first == index or vertex != vertex or lookalikes.number_of(vertex) is not none)
    }
}

proof fn finds_equals_alike(
  others: Lookalikes,
  hasher: PointHasher,
  vertices: [Point],
  point: Point,
) {
  claim every vertex in vertices {
    if vertex == point {
      hasher.hashed(vertex) == hasher.hashed(point)
        and others.number_of(vertex) == others.number_of(point)
    }
  } by {
    fingerprints.equal_points_have_one_hash(hasher, vertex, point)
  }
}
