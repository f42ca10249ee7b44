import random
import ./testing/feeding { Batch, add_and_flush_batches, feed }
import ./testing/plain { expect_same_mesh, weld_by_std }
import ./testing/samples { at, corners_of, triangles_of }
import ./weld { bulk_of, welder_with }

test "any sizes and batches give the plain welder's mesh, in order or shuffled" (seed: u64) {
  var rng = random.new(seed)
  var corners = corners_of(samples.mixed_triangles(edit rng, rng.below(200)))
  if rng.below(2) == 0 { rng.shuffle(edit corners) }

  sizes = Sizes {
    patch: 10 + rng.below(70),
    round: 1 + rng.below(3),
    backlog: rng.below(300),
    shard: 1 + rng.below(40),
  }

  var welder = welder_with(seed, sizes)
  flush_odds = [1, 3, 20][rng.below(3)]
  feed(edit welder, triangles_of(corners), _ => {
    Batch { size: rng.below(2 << rng.below(8)), is_flushed: rng.below(flush_odds) == 0 }
  })

  expect_same_mesh(welder.finish(), weld_by_std(corners))
}

test "a welder that flushes only at the end has an empty catalog, whatever its batches" (
  seed: u64,
) {
  var rng = random.new(seed)
  sizes = Sizes { patch: 1 + rng.below(40), round: 1 + rng.below(3), backlog: rng.below(300) }
  var welder = BulkWelder(seed, sizes)

  // A welder with a tolerance takes the mesh at each of its flushes.
  for _ in 0..2 {
    var count = 0
    for _ in 0..rng.below(8) {
      corners = List.filled_by(3 * rng.below(2 << rng.below(7)), n => at(F32(count + n), 0.0))
      welder.add(triangles_of(corners))
      count += corners.size
    }

    for _ in 0..3 { welder.flush() }
    expect welder.catalog.size == 0 and welder.catalog.map.is_empty()
    expect welder.take_mesh().vertices.size == count
  }
}

test "a large batch between frequent flushes is joined, and the catalog then catches up" {
  var rng = random.new(4), welder = welder_with(0, Sizes { patch: 20, round: 2 })
  triangles = samples.mixed_triangles(edit rng, 200)
  add_and_flush_batches(edit welder, triangles[..100], 1)
  listed = bulk_of(welder).vertices.size
  expect bulk_of(welder).catalog.size == listed
  welder.add(triangles[100..])
  welder.flush()
  expect bulk_of(welder).catalog.size == listed and bulk_of(welder).vertices.size > listed

  add_and_flush_batches(edit welder, triangles, 1)
  expect bulk_of(welder).catalog.size == bulk_of(welder).vertices.size
  expect_same_mesh(welder.finish(), weld_by_std(corners_of(triangles + triangles)))
}

test "a long stream over few places doesn't pile up unjoined vertices" {
  var rng = random.new(1), welder = BulkWelder(0, Sizes { patch: 20, round: 2, backlog: 200 })
  for _ in 0..100 {
    welder.add(triangles_of(List.filled_by(30, _ => at(F32(rng.below(50)), 1.0))))
    expect welder.unjoined.sum(welded => welded.vertices.size) <= 200
  }
}

test "a mesh of several real patches is the plain welder's, in order or shuffled" {
  set_time_limit(120s)
  is_shuffled = each(false, true)
  var rng = random.new(2), welder = BulkWelder(0)
  var corners = corners_of(samples.mixed_triangles(edit rng, 100_000))
  if is_shuffled { rng.shuffle(edit corners) }
  triangles = triangles_of(corners)
  expect neighbors.is_in_order(triangles) != is_shuffled

  // The second join starts from more than a block of vertices.
  welder.add(triangles[..95_000])
  expect welder.vertices.size > block.max_points
  welder.add(triangles[95_000..])
  expect_same_mesh(welder.take_mesh(), weld_by_std(corners))
}

test "there's room only if the waiting triangles and the new ones can each end in a short block" {
  var rng = random.new(3), welder = BulkWelder(0, Sizes { patch: 10 })
  welder.add(samples.mixed_triangles(edit rng, 1))
  expect welder.has_room(11, 3 << 16) and not welder.has_room(11, (3 << 16) - 1)

  // They do take three blocks.
  welder.weld_waiting()
  welder.weld_patches(samples.mixed_triangles(edit rng, 11))
  expect welder.unjoined.size == 3
}

test "a whole mesh is welded in bulk until its blocks might not all have numbers" {
  welder = BulkWelder(0)
  expect welder.has_room(65_535 * patch.max_triangles - 1, 1 << 32)
  expect not welder.has_room(65_535 * patch.max_triangles, 1 << 32)
}
