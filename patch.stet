// Welds a patch, which is a run of triangles few enough that its map stays in the cache.

import ./fingerprints { Fingerprint, PointHasher, fingerprint_of }
import ./flat_map { FlatMap }
import ./geometry { Point, Triangle }
import ./lookalikes { Lookalikes }
import ./neighbors { weld_neighbors }

// Sixteen bits can number a patch's corners.
pub const max_triangles = 21_824

pub data Patch { vertices: List<Point>, wasted_comparisons: Int }

// Returns the vertices in the order that they're first met, and sets each corner's index.
pub simd fn weld_patch(triangles: [Triangle], edit indices: [u32], seed: u64) -> Patch {
  require triangles.size <= max_triangles, indices.size == 3 * triangles.size

  var points = weld_neighbors(triangles, edit indices)
  hasher = PointHasher(seed)

  // Each point's fingerprint is replaced by its vertex's index, and the vertices are moved to the
  // front of `points`.
  var renumbered = points.map(point => fingerprint_of(hasher.hash(point)).bits)
  var index_of = FlatMap<Fingerprint, u32>.new(), lookalikes = Lookalikes(seed), count: u32 = 0
  index_of.reserve(points.size * 5 / 4)  // With room to spare, few groups fill up.
  for at, edit number in renumbered {
    var index = copy index_of.get_or_insert(Fingerprint { bits: number }, count)
    if index != count and points[index] != points[at] {
      index = lookalikes.number_for(points[at], count)
    }

    if index == count {
      points[count] = points[at]
      count += 1
    }

    number = index
  }

  if count < points.size {
    points.truncate(count)
    renumber(edit indices, renumbered)
  }

  points.shrink_to_fit()
  Patch {
    vertices: points,
    wasted_comparisons: index_of.wasted_comparisons + lookalikes.wasted_comparisons(),
  }
}

pub simd fn renumber(edit indices: [u32], renumbered: [u32]) {
  for edit index in indices { index = renumbered[index] }
}
