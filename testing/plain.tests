import random
import ./samples { corners_of }

pub fn expect_same_mesh(mesh: Mesh, expected: Mesh) {
  expect mesh.indices == expected.indices
  expect mesh.vertices.map(bits) == expected.vertices.map(bits)
}

test "the two plain welders agree" (seed: u64) {
  var rng = random.new(seed)
  corners = corners_of(samples.mixed_triangles(edit rng, 60))
  expect_same_mesh(weld_by_std(corners), plain_weld(corners))
}

test "the two plain welders with a tolerance agree" (seed: u64) {
  var rng = random.new(seed)
  corners = samples.dust(edit rng, 100, 5) + samples.clusters(edit rng, 50, 1.0)
  expect_same_mesh(weld_within_one_by_std(corners), plain_weld_within(corners, 1.0))
}
