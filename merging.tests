import random
import ./cells { Cells }
import ./geometry { Mesh }
import ./plain { expect_same_mesh }

test "rounds of any size give the plain welder's mesh, up to the limit" (seed: u64) {
  var rng = random.new(seed)
  tolerance = plain.any_size(edit rng)
  points = plain.crowds(edit rng, rng.below(150), tolerance)
  limit = [1 << 32, rng.below(40)][rng.below(2)]

  var expected = plain.plain_weld_within(points, tolerance)
  if expected.indices.find_where(index => index == limit) is some(first) {
    expected.indices.truncate(first)
    expected.vertices.truncate(limit)
  }

  for size in [1, 1 + rng.below(50), max_round] {
    var settled = Grid(Cells(tolerance, seed))
    indices = merge(edit settled, points, limit, size).indices
    expect_same_mesh(Mesh { vertices: settled.into_vertices(), indices }, expected)
  }
}
