import random
import ./testing/plain { expect_same_mesh }
import ./weld { Mesh }
import ./testing/samples { corners_of, triangles_of }

// Returns how many comparisons were wasted.
fn expect_patch_welded(triangles: [Triangle], seed: u64) -> ignorable Int {
  var indices = List.filled(3 * triangles.size, u32(0))
  Patch { vertices, wasted_comparisons } = weld_patch(triangles, edit indices, seed)
  expect_same_mesh(Mesh { vertices, indices }, plain.weld_by_std(corners_of(triangles)))
  wasted_comparisons
}

test "a patch is welded as the plain welder does it" (seed: u64) {
  var rng = random.new(seed)
  expect_patch_welded(samples.mixed_triangles(edit rng, rng.below(200)), seed)
  expect_patch_welded(samples.crowded_triangles(edit rng, rng.below(200)), seed)
}

test "points with one fingerprint are told apart, and counted as waste" {
  triangles = triangles_of(List.filled_by(90, n => samples.lookalike(n % 20)))
  expect expect_patch_welded(triangles, 0) >= 85
}
