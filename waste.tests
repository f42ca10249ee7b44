// How many comparisons a welder wastes, and that it counts them.
import random
import sim
import ./testing/feeding { Batch, add_and_flush_batches, feed }
import ./testing/plain { expect_same_mesh }
import ./testing/samples { at, triangles_of }
import ./weld { Point, Route, Triangle, Welder, goes_by_corner, limited, weld, welder_for }

fn waste_of(triangles: [Triangle], take welder: Welder = Welder()) -> Int {
  welder.add(triangles)
  welder.flush()
  welder.wasted_comparisons()
}

test "a flat sheet wastes few comparisons, whichever way it faces" {
  sheet = samples.sheet(40, each(0..3), each(samples.blind_height, 0.0, 1.0, F32.infinity()))
  expect waste_of(sheet) < 3 * sheet.size / 50
}

test "a flat sheet wastes few comparisons at any height" (height: u32) {
  sheet = samples.sheet(24, each(0..3), F32.from_bits(height))
  expect waste_of(sheet) < 3 * sheet.size / 50
}

test "a flush after each batch wastes few comparisons" {
  sheet = samples.sheet(100, 2, 0.0)
  var welder = each(Welder(), Welder.within(0.0))
  add_and_flush_batches(edit welder, sheet, 40)
  expect welder.wasted_comparisons() < 3 * sheet.size / 5
  expect_same_mesh(welder.finish(), weld(sheet))
}

// A test can't time the welder, but going over its vertices again takes memory and comparisons.
test "however it's batched and flushed, the work is in proportion to the corners" (seed: u64) {
  set_time_limit(120s)
  var rng = random.new(seed), triangles = samples.sheet(30 + rng.below(60), 2, 0.0)
  match rng.below(3) {
    0 => rng.shuffle(edit triangles)
    1 => triangles = triangles_of(List.filled_by(3 * triangles.size, n => at(F32(n), 1.0)))
    else => {}
  }

  // The batches come in runs of one size, so that large and tiny ones follow each other.
  var welder = Welder(seed), rest = triangles[..]
  bytes = sim.bytes_allocated(() => {
    while not rest.is_empty() {
      (size, flush_every) = (1 + rng.below(1 << rng.below(14)), 1 + rng.below(3))
      run = rest.first_items(size * (1 + rng.below(100)))
      feed(edit welder, run, number => Batch { size, is_flushed: number % flush_every == 0 })
      rest = rest[run.size..]
    }

    welder.flush()
  })

  expect welder.wasted_comparisons() < 3 * triangles.size / 5
  expect bytes < 250 * 3 * triangles.size
  expect_same_mesh(welder.finish(), weld(triangles))
}

fn waste_by(route: Route, points: [Point], seed: u64) -> Int {
  // Repeats make the triangles look as if they're in order.
  triangles = if route is :patches { points.map(one => [one; 3]) } else { triangles_of(points) }

  waste_of(triangles, welder_for(route, seed, 4))
}

test "points that were chosen to collide have each miss counted, and another seed parts them" {
  points = samples.colliding_points(24)

  // All but the first miss by their fingerprint, and then miss each other by their full keys.
  together = 23 + 23 * 22 / 2
  (route, expected) = each(
    (Route.one_patch, together),
    (Route.patches, 6 * (3 + 3) + together),
    (Route.loose, together),
    (Route.by_corner, 24 * 23 / 2),
  )

  expect waste_by(route, points, 0) == expected
  expect waste_by(route, points, each(u64(1), 1 << 32, 1 << 63)) <= 3
}

test "each flush counts the misses of all that it welds, and another seed parts them" {
  var welder = Welder(), seeded = Welder(1)
  for n, triangle in triangles_of(samples.colliding_points(24)) {
    welder.add([triangle])
    welder.flush()
    seeded.add([triangle])
    seeded.flush()

    // The first three waste 3 as a patch. Then each point misses all of those before it.
    count = 3 * (n + 1)
    expect welder.wasted_comparisons() == if n == 0 { 3 } else { 3 + count * (count - 1) / 2 }
  }

  expect seeded.wasted_comparisons() <= 3
}

test "the waste so far is kept when a welder goes on a corner at a time" {
  var welder = Welder()
  welder.add(triangles_of(samples.colliding_points(24)))
  welder.flush()
  expect welder.wasted_comparisons() == 276

  // Its new map compares all of the vertices again.
  welder = limited(welder, 24)
  welder.add([])
  expect goes_by_corner(welder) and welder.wasted_comparisons() == 2 * 276
}

test "a match of tags is counted as waste, though the fingerprints differ" {
  points = List.filled_by(3000, n => at(F32(n), 1.0))
  expect 10 < waste_by(each(Route.one_patch, Route.loose), points, 0) < 300
}

test "with a tolerance, each vertex that's measured and not taken is waste" {
  // These are all in one cell. The second misses one vertex, and the third takes one of two.
  var welder = Welder.within(1.0)
  welder.add(List.filled(10, [at(-0.75, 0.0), at(0.75, 0.0), at(0.0, 0.0)]))
  welder.flush()
  expect welder.wasted_comparisons() == 2
  expect waste_of([[at(0.5, 0.0), at(100.0, 0.0), at(F32.nan(), 0.0)]], welder) == 3
}

test "a near vertex that loses to one from another flush is waste" {
  var welder = Welder.within(1.0)
  welder.add([[at(-0.75, 0.0); 3]])
  welder.flush()

  // The first misses the old vertex, and the second takes one of the two.
  x = each(F32(-0.125), 0.125)
  expect waste_of([[at(0.75, 0.0), at(x, 0.0), at(x, 0.0)]], welder) == 2
}

test "a sheet wastes few comparisons if the tolerance is well under its spacing" {
  sheet = samples.sheet(40, each(0..3), each(F32(1), F32.max_value(), F32.infinity()))
  expect waste_of(sheet, Welder.within(each(F32(1e-3), 1e-9, 1e-45))) < 3 * sheet.size / 20
}
