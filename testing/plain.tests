import random
import ../geometry { Triangle }
import ./samples { corners_of }

pub fn expect_same_mesh(mesh: Mesh, expected: Mesh) {
  expect mesh.indices == expected.indices
  expect mesh.vertices.map(bits) == expected.vertices.map(bits)
}

// Checks the spec's rules on the mesh itself, and then that it's the plain welder's.
pub fn expect_welded(triangles: [Triangle], mesh: Mesh) {
  corners = corners_of(triangles)
  expect_rules_kept(corners, mesh)
  expect_same_mesh(mesh, plain_weld(corners))
}

pub fn expect_rules_kept(corners: [Point], mesh: Mesh) {
  expect mesh.indices.size == corners.size
  for i, corner in corners {
    vertex = mesh.vertices[mesh.indices[i]]
    expect is_same_place(vertex, corner) or bits(vertex) == bits(corner)
    expect every j in 0..i {
      (mesh.indices[i] == mesh.indices[j]) == is_same_place(corner, corners[j])
    }
  }
}

test "the two plain welders agree" (seed: u64) {
  var rng = random.new(seed)
  corners = corners_of(samples.mixed_triangles(edit rng, 60))
  expect_same_mesh(weld_by_std(corners), plain_weld(corners))
}

test "the two plain welders with a tolerance agree" (seed: u64) {
  var rng = random.new(seed)
  corners = samples.dust(edit rng, 100, 5) + samples.clusters(edit rng, 50, 1.0)
  expect_same_mesh(weld_within_one_by_std(corners), plain_weld_within(corners, 1.0))
}
