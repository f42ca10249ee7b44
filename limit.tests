// What a welder does near its limit on vertices, with and without a tolerance. The real limit is
// too large to reach, so these lower it.
import random
import ./block { max_points }
import ./bulk
import ./patch
import ./testing/feeding { add_and_flush_batches, add_batches }
import ./testing/plain { bits, expect_rules_kept, expect_same_mesh, expect_welded }
import ./testing/samples { at, corners_of, square, triangles_of }
import ./weld {
  Mesh, Point, TooManyVertices, Welder, drop_collapsed, goes_by_corner, limited, weld, welder_with,
}

test "a mesh at the limit still takes triangles on its vertices, and fails on a new one" {
  var welder = limited(Welder(), 4)
  welder.add(square)
  newcomer = each(at(5.0, 5.0), at(F32.nan(), 0.0))
  expect welder.add([square[0], [at(0.0, 0.0), newcomer, at(1.0, 0.0)]]) fails TooManyVertices {}
  mesh = welder.finish()
  expect mesh.vertices.size == 4 and mesh.indices == [0, 1, 2, 1, 3, 2, 0, 1, 2]
}

test "dropping removes the vertices that a failed batch left unused" {
  var welder = limited(Welder(), 4)
  expect welder.add([
    square[0],
    [at(5.0, 5.0), at(6.0, 6.0), at(7.0, 7.0)],
  ]) fails TooManyVertices {}
  var mesh = welder.finish()
  expect mesh.vertices.size == 4
  expect drop_collapsed(edit mesh) == []
  expect mesh == weld([square[0]])
}

test "a welder that nears the limit goes on a corner at a time, with the same mesh" (seed: u64) {
  var rng = random.new(seed)
  var welder = limited(welder_with(seed, bulk.Sizes { patch: 10, round: 2 }), 6 << 16)
  triangles = samples.mixed_triangles(edit rng, 70)
  add_batches(edit welder, triangles[..35], 7)
  expect not goes_by_corner(welder)
  welder.add(triangles[35..])
  expect goes_by_corner(welder)
  expect_welded(triangles, welder.finish())
}

test "a welder that's flushed often still stops at the limit, with the same mesh" (seed: u64) {
  var rng = random.new(seed), welder = Welder(seed)
  triangles = samples.mixed_triangles(edit rng, 40)
  add_and_flush_batches(edit welder, triangles, 1 + rng.below(10))
  welder = limited(welder, weld(triangles).vertices.size)
  expect welder.add([[at(0.5, 9.0); 3]]) fails TooManyVertices {}
  expect_welded(triangles, welder.finish())
}

test "a welder that goes on after failures keeps each triangle that it took" (seed: u64) {
  var rng = random.new(seed), taken = List<Point>()
  limit = rng.below(60)
  var welder = limited(Welder(seed), limit)
  triangles = samples.mixed_triangles(edit rng, 40)
  unlimited = plain.plain_weld(corners_of(triangles + triangles))
  for n, triangle in triangles + triangles {
    if unlimited.indices.chunk(n, 3).all(index => index < limit) {
      welder.add([triangle])
      taken.extend(triangle)
    } else {
      expect welder.add([triangle]) fails TooManyVertices {}
    }
  }

  mesh = welder.finish()
  expect_rules_kept(taken, mesh)

  // That includes any that the first refused triangle had room for.
  expect mesh.vertices.map(bits) == unlimited.vertices.first_items(limit).map(bits)
}

test "with a tolerance, the limit counts vertices, however many corners differ" {
  var welder = limited(Welder.within(0.25), 4)
  welder.add(square)
  close = [at(0.25, 0.0), at(1.0, 0.25), at(0.0, 0.75)]
  newcomer = each(at(0.5, 0.5), at(F32.nan(), 0.0))
  expect welder.add([close, [at(0.0, 0.0), newcomer, at(1.0, 0.0)]]) fails TooManyVertices {}
  mesh = welder.finish()
  expect mesh.vertices.size == 4 and mesh.indices == [0, 1, 2, 1, 3, 2, 0, 1, 2]
}

test "a welder with a tolerance keeps each triangle that it took, through failures" (seed: u64) {
  var rng = random.new(seed), taken = List<Point>(), indices = List<u32>()
  (limit, tolerance) = (rng.below(40), samples.any_size(edit rng))
  var welder = limited(Welder.within(tolerance, seed), limit)
  corners = samples.clusters(edit rng, 90, tolerance)

  // A corner is refused when none of the vertices that fitted is near it.
  by_first = plain.weld_to_first_near(corners, tolerance)
  var vertex_count = 0
  for n, triangle in triangles_of(corners) {
    is_taken = by_first.indices.chunk(n, 3).all(index => index < limit)
    for number, corner in triangle {
      vertex_count = min(max(vertex_count, by_first.indices[3 * n + number] + 1), limit)
      if not is_taken { continue }
      nearest = plain.nearest_to(corner, by_first.vertices[..vertex_count], tolerance)
      own = if corner == corner { u32(nearest) } else { by_first.indices[3 * n + number] }
      indices.push(if taken.find(corner) is some(first) { indices[first] } else { own })
      taken.push(corner)
    }

    if is_taken {
      welder.add([triangle])
    } else {
      expect welder.add([triangle]) fails TooManyVertices {}
    }
  }

  vertices = by_first.vertices.first_items(limit)
  expect_same_mesh(welder.finish(), Mesh { vertices, indices })
}

test "near the limit, equal corners in one batch still share a vertex" {
  var welder = limited(Welder.within(1.0), 2)
  welder.add(triangles_of([F32(0), 1.0, 1.5, 1.0, 1.125, 0.0].map(x => at(x, 0.0))))
  expect welder.finish().indices == [0, 0, 1, 0, 1, 0]
}

test "a corner of a refused triangle doesn't hold a later one to its vertex" {
  var welder = limited(Welder.within(1.0), 2)
  welder.add([[at(0.0, 0.0); 3]])
  expect welder.add([[at(1.0, 0.0), at(1.5, 0.0), at(9.0, 0.0)]]) fails TooManyVertices {}
  welder.add([[at(1.0, 0.0); 3]])
  expect welder.finish().indices == [0, 0, 0, 1, 1, 1]
}

test "a welder with a tolerance does what it put off before a batch that might not fit" {
  var rng = random.new(1), welder = limited(Welder.within(1.0), 2 * max_points)
  few = triangles_of(samples.clusters(edit rng, 60, 1.0))
  many = List.filled(patch.max_triangles, [at(50.0, 0.0), at(50.5, 0.0), at(52.0, 0.0)])
  welder.add([many[0]] + few)
  welder.add(many)
  expect_same_mesh(
    welder.finish(),
    plain.plain_weld_within(corners_of([many[0]] + few + many), 1.0),
  )
}
