import random
import ./geometry { Triangle }
import ./testing/plain
import ./weld { Mesh }
import ./testing/samples { at, corners_of, triangles_of }

// Joins the triangles in blocks of both kinds, and returns how many comparisons were wasted.
fn expect_joined(
  triangles: [Triangle],
  block_size: Int,
  seed: u64,
  shard_size: Int,
) -> ignorable Int {
  corners = corners_of(triangles)
  var blocks = List<Block>(), indices = List.filled(corners.size, u32(0))
  for number, part in triangles.chunks(block_size) {
    blocks.push(
      if number % 2 == 0 {
        :corners(part)
      } else {
        :vertices(corners.chunk_up_to(number, 3 * block_size))
      }
    )
  }

  joined = Join(blocks, seed, shard_size)
  for number in 0..blocks.size {
    joined.write_indices(number, edit indices.chunk_up_to(number, 3 * block_size))
  }

  plain.expect_same_mesh(
    Mesh { vertices: joined.vertices(blocks), indices },
    plain.weld_by_std(corners),
  )
  joined.wasted_comparisons()
}

test "blocks are joined as the plain welder does it, in any number of shards" (seed: u64) {
  var rng = random.new(seed)
  triangles = samples.mixed_triangles(edit rng, rng.below(300))
  expect_joined(triangles, 40 + rng.below(200), seed, 1 + rng.below(30))
}

test "no blocks have no vertices" { expect expect_joined([], 1, 0, 1) == 0 }

test "points with one fingerprint are told apart across blocks, and counted as waste" {
  triangles = triangles_of(List.filled_by(90, n => samples.lookalike(n % 20)))
  expect expect_joined(triangles, 4, 0, 10) >= 85
}

test "NaNs stay apart, and waste nothing" {
  expect expect_joined(triangles_of(List.filled(90, at(1.0, F32.nan()))), 7, 0, 10) == 0
}
