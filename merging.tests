import random
import ./cells { Cells }
import ./geometry { Mesh }
import ./testing/plain { expect_same_mesh }
import ./testing/samples

test "rounds of any size give each point the nearest vertex so far, up to the limit" (seed: u64) {
  var rng = random.new(seed)
  tolerance = samples.any_size(edit rng)
  points = samples.clusters(edit rng, rng.below(150), tolerance)
  limit = [1 << 32, rng.below(40)][rng.below(2)]

  var expected = Mesh { vertices: [], indices: [] }
  for point in points {
    index = plain.nearest_to(point, expected.vertices, tolerance)
    if index == limit { break }
    if index == expected.vertices.size { expected.vertices.push(point) }
    expected.indices.push(u32(index))
  }

  for size in [1, 1 + rng.below(50), max_round] {
    var settled = Grid(Cells(tolerance, seed))
    indices = merge(edit settled, points, limit, size).indices
    expect_same_mesh(Mesh { vertices: settled.into_vertices(), indices }, expected)
  }
}
