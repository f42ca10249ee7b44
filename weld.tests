import random
import sim
import ./patch
import ./testing/feeding { Batch, add_and_flush_batches, add_batches, feed }
import ./testing/plain { bits, expect_same_mesh, is_same_place }
import ./testing/samples { at, corners_of, on_x_axis, triangles_of }

// Other files' tests reach a welder's private parts through these.

pub fn welder_with(seed: u64, sizes: bulk.Sizes) -> Welder {
  Welder { method: :in_bulk(BulkWelder(seed, sizes)) }
}

pub fn bulk_of(welder: Welder) -> read BulkWelder {
  :in_bulk(inner) = welder.method else panic("it doesn't weld in bulk")
  inner
}

const square: [Triangle; 2] = [
  [at(0.0, 0.0), at(1.0, 0.0), at(0.0, 1.0)],
  [at(1.0, 0.0), at(1.0, 1.0), at(0.0, 1.0)],
]

test "two triangles share the ends of their common edge" {
  mesh = weld(square)
  expect mesh.vertices == [at(0.0, 0.0), at(1.0, 0.0), at(0.0, 1.0), at(1.0, 1.0)]
  expect mesh.indices == [0, 1, 2, 1, 3, 2]
}

test "no triangles make an empty mesh" { expect weld([]) == Mesh { vertices: [], indices: [] } }

test "flushes and an empty batch waste nothing, and leave the mesh empty" {
  var welder = each(Welder(), Welder.within(1.0))
  welder.flush()
  welder.add([])
  welder.flush()
  expect welder.wasted_comparisons() == 0
  expect welder.finish() == Mesh { vertices: [], indices: [] }
}

test "a copy of a welder that has been flushed goes its own way" {
  var original = Welder()
  add_and_flush_batches(edit original, triangles_of(on_x_axis([0.0, 1.0, 2.0, 2.0, 1.0, 3.0])), 1)

  var twin = copy original
  original.add(triangles_of(on_x_axis([4.0, 3.0, 5.0])))
  original.flush()
  twin.add(triangles_of(on_x_axis([5.0, 0.0, 4.0])))
  expect original.finish() == Mesh {
    vertices: on_x_axis([0.0, 1.0, 2.0, 3.0, 4.0, 5.0]),
    indices: [0, 1, 2, 2, 1, 3, 4, 3, 5],
  }

  expect twin.finish() == Mesh {
    vertices: on_x_axis([0.0, 1.0, 2.0, 3.0, 5.0, 4.0]),
    indices: [0, 1, 2, 2, 1, 3, 4, 0, 5],
  }
}

test "each failure says what went wrong" {
  expect "{InvalidTolerance {}}" == "a tolerance can't be negative, infinite or NaN"
  expect "{TooManyVertices {}}" == "the mesh has more vertices than 32-bit indices can tell apart"
}

test "both zeros are one vertex, which keeps the first corner's signs" {
  first = at(-0.0, 0.0, -0.0)
  mesh = weld([[first, at(0.0, -0.0, 0.0), at(0.0, 0.0, 0.0)]])
  expect mesh.indices == [0, 0, 0]
  expect mesh.vertices.map(bits) == [[0x8000_0000, 0, 0x8000_0000]]
}

test "flushing changes nothing about zeros, NaNs or infinities" {
  (lost, endless) = (at(F32.nan(), 0.0), at(F32.infinity(), 0.0))
  triangles = [
    [at(-0.0, 0.0), at(1.0, 0.0), lost],
    [at(0.0, -0.0), lost, at(1.0, 0.0)],
    [endless, endless, at(0.0, 0.0)],
  ]

  var welder = Welder()
  add_and_flush_batches(edit welder, triangles, 1)
  expect_same_mesh(welder.finish(), Mesh {
    vertices: [at(-0.0, 0.0), at(1.0, 0.0), lost, lost, endless],
    indices: [0, 1, 2, 0, 3, 1, 4, 4, 0],
  })
}

test "there's no tolerance, so the next float along is another vertex" {
  expect weld([[at(1.0, 0.0), at(F32(1).nextafter(2.0), 0.0), at(1.0, 0.0)]]).indices == [0, 1, 0]
}

test "each corner with a NaN gets its own vertex, without a search" {
  lost = at(1.0, F32.nan())
  var welder = Welder { ..Welder(), max_vertices: each(2001, 1 << 32) }
  welder.add(List.filled(1000, [lost, at(1.0, 2.0), lost]))
  welder.flush()
  if welder.method is :by_corner(inner) { expect inner.catalog.index_at.size == 1 }
  expect welder.wasted_comparisons() == 0
  mesh = welder.finish()
  expect mesh.vertices.size == 2001 and mesh.indices[..6] == [0, 1, 2, 3, 1, 4]
}

test "a mesh at the limit still takes triangles on its vertices, and fails on a new one" {
  var welder = Welder { ..Welder(), max_vertices: 4 }
  welder.add(square)
  newcomer = each(at(5.0, 5.0), at(F32.nan(), 0.0))
  expect welder.add([square[0], [at(0.0, 0.0), newcomer, at(1.0, 0.0)]]) fails TooManyVertices {}
  mesh = welder.finish()
  expect mesh.vertices.size == 4 and mesh.indices == [0, 1, 2, 1, 3, 2, 0, 1, 2]
}

test "dropping removes the vertices that a failed batch left unused" {
  var welder = Welder { ..Welder(), max_vertices: 4 }
  expect welder.add([
    square[0],
    [at(5.0, 5.0), at(6.0, 6.0), at(7.0, 7.0)],
  ]) fails TooManyVertices {}
  var mesh = welder.finish()
  expect mesh.vertices.size == 4
  expect drop_collapsed(edit mesh) == []
  expect mesh == weld([square[0]])
}

// Checks the spec's rules on the mesh itself, and then that it's the plain welder's.
fn expect_welded(triangles: [Triangle], mesh: Mesh) {
  corners = corners_of(triangles)
  expect_rules_kept(corners, mesh)
  expect_same_mesh(mesh, plain.plain_weld(corners))
}

fn expect_rules_kept(corners: [Point], mesh: Mesh) {
  expect mesh.indices.size == corners.size
  for i, corner in corners {
    vertex = mesh.vertices[mesh.indices[i]]
    expect is_same_place(vertex, corner) or bits(vertex) == bits(corner)
    expect every j in 0..i {
      (mesh.indices[i] == mesh.indices[j]) == is_same_place(corner, corners[j])
    }
  }
}

test "any triangles are welded by the rules" (triangles: List<Triangle>, seed: u64) {
  expect_welded(triangles, weld(triangles, seed))
}

test "crowded triangles are welded by the rules, in batches of any size" (seed: u64) {
  var rng = random.new(seed), welder = Welder(seed)
  triangles = samples.crowded_triangles(edit rng, 100)
  add_batches(edit welder, triangles, 1 + rng.below(100))
  expect_welded(triangles, welder.finish())
}

test "a welder that nears the limit goes on a corner at a time, with the same mesh" (seed: u64) {
  var rng = random.new(seed)
  var welder = Welder {
    method: :in_bulk(BulkWelder(seed, bulk.Sizes { patch: 10, round: 2 })),
    max_vertices: 6 << 16,
  }

  triangles = samples.mixed_triangles(edit rng, 70)
  add_batches(edit welder, triangles[..35], 7)
  expect welder.method is :in_bulk(_)
  welder.add(triangles[35..])
  expect welder.method is :by_corner(_)
  expect_welded(triangles, welder.finish())
}

test "a welder that's flushed often still stops at the limit, with the same mesh" (seed: u64) {
  var rng = random.new(seed), welder = Welder(seed)
  triangles = samples.mixed_triangles(edit rng, 40)
  add_and_flush_batches(edit welder, triangles, 1 + rng.below(10))
  welder.max_vertices = weld(triangles).vertices.size
  expect welder.add([[at(0.5, 9.0); 3]]) fails TooManyVertices {}
  expect_welded(triangles, welder.finish())
}

test "a welder that goes on after failures keeps each triangle that it took" (seed: u64) {
  var rng = random.new(seed), taken = List<Point>()
  limit = rng.below(60)
  var welder = Welder { ..Welder(seed), max_vertices: limit }
  triangles = samples.mixed_triangles(edit rng, 40)
  unlimited = plain.plain_weld(corners_of(triangles + triangles))
  for n, triangle in triangles + triangles {
    if unlimited.indices.chunk(n, 3).all(index => index < limit) {
      welder.add([triangle])
      taken.extend(triangle)
    } else {
      expect welder.add([triangle]) fails TooManyVertices {}
    }
  }

  mesh = welder.finish()
  expect_rules_kept(taken, mesh)

  // That includes any that the first refused triangle had room for.
  expect mesh.vertices.map(bits) == unlimited.vertices.first_items(limit).map(bits)
}

test "mixed triangles are welded whole by the rules" (seed: u64) {
  var rng = random.new(seed)
  triangles = samples.mixed_triangles(edit rng, rng.below(80))
  expect_welded(triangles, weld(triangles, seed))
}

fn waste_of(triangles: [Triangle], take welder: Welder = Welder()) -> Int {
  welder.add(triangles)
  welder.flush()
  welder.wasted_comparisons()
}

test "a flat sheet wastes few comparisons, whichever way it faces" {
  sheet = samples.sheet(40, each(0..3), each(samples.blind_height, 0.0, 1.0, F32.infinity()))
  expect waste_of(sheet) < 3 * sheet.size / 50
}

test "a flat sheet wastes few comparisons at any height" (height: u32) {
  sheet = samples.sheet(24, each(0..3), F32.from_bits(height))
  expect waste_of(sheet) < 3 * sheet.size / 50
}

test "a flush after each batch wastes few comparisons" {
  sheet = samples.sheet(100, 2, 0.0)
  var welder = each(Welder(), Welder.within(0.0))
  add_and_flush_batches(edit welder, sheet, 40)
  expect welder.wasted_comparisons() < 3 * sheet.size / 5
  expect_same_mesh(welder.finish(), weld(sheet))
}

// A test can't time the welder, but going over its vertices again takes memory and comparisons.
test "however it's batched and flushed, the work is in proportion to the corners" (seed: u64) {
  set_time_limit(120s)
  var rng = random.new(seed), triangles = samples.sheet(30 + rng.below(60), 2, 0.0)
  match rng.below(3) {
    0 => rng.shuffle(edit triangles)
    1 => triangles = triangles_of(List.filled_by(3 * triangles.size, n => at(F32(n), 1.0)))
    else => {}
  }

  // The batches come in runs of one size, so that large and tiny ones follow each other.
  var welder = Welder(seed), rest = triangles[..]
  bytes = sim.bytes_allocated(() => {
    while not rest.is_empty() {
      (size, flush_every) = (1 + rng.below(1 << rng.below(14)), 1 + rng.below(3))
      run = rest.first_items(size * (1 + rng.below(100)))
      feed(edit welder, run, number => Batch { size, is_flushed: number % flush_every == 0 })
      rest = rest[run.size..]
    }

    welder.flush()
  })

  expect welder.wasted_comparisons() < 3 * triangles.size / 5
  expect bytes < 250 * 3 * triangles.size
  expect_same_mesh(welder.finish(), weld(triangles))
}

// The ways that a welder's triangles can go.
type Route = one_patch | patches | loose | by_corner

fn welder_for(route: Route, seed: u64, patch: Int) -> Welder {
  match route {
    :one_patch => Welder(seed)
    :patches | :loose => welder_with(seed, bulk.Sizes { patch })
    :by_corner => Welder { ..Welder(seed), max_vertices: 60_000 }
  }
}

fn waste_by(route: Route, points: [Point], seed: u64) -> Int {
  // Repeats make the triangles look as if they're in order.
  triangles = if route is :patches { points.map(one => [one; 3]) } else { triangles_of(points) }

  waste_of(triangles, welder_for(route, seed, 4))
}

test "points that were chosen to collide have each miss counted, and another seed parts them" {
  points = samples.colliding_points(24)

  // All but the first miss by their fingerprint, and then miss each other by their full keys.
  together = 23 + 23 * 22 / 2
  (route, expected) = each(
    (Route.one_patch, together),
    (Route.patches, 6 * (3 + 3) + together),
    (Route.loose, together),
    (Route.by_corner, 24 * 23 / 2),
  )

  expect waste_by(route, points, 0) == expected
  expect waste_by(route, points, each(u64(1), 1 << 32, 1 << 63)) <= 3
}

test "each flush counts the misses of all that it welds, and another seed parts them" {
  var welder = Welder(), seeded = Welder(1)
  for n, triangle in triangles_of(samples.colliding_points(24)) {
    welder.add([triangle])
    welder.flush()
    seeded.add([triangle])
    seeded.flush()

    // The first three waste 3 as a patch. Then each point misses all of those before it.
    count = 3 * (n + 1)
    expect welder.wasted_comparisons() == if n == 0 { 3 } else { 3 + count * (count - 1) / 2 }
  }

  expect seeded.wasted_comparisons() <= 3
}

test "the waste so far is kept when a welder goes on a corner at a time" {
  var welder = Welder()
  welder.add(triangles_of(samples.colliding_points(24)))
  welder.flush()
  expect welder.wasted_comparisons() == 276

  // Its new map compares all of the vertices again.
  welder.max_vertices = 24
  welder.add([])
  expect welder.method is :by_corner(_) and welder.wasted_comparisons() == 2 * 276
}

test "a match of tags is counted as waste, though the fingerprints differ" {
  points = List.filled_by(3000, n => at(F32(n), 1.0))
  expect 10 < waste_by(each(Route.one_patch, Route.loose), points, 0) < 300
}

// Only bytes can be counted, and not calls. Each budget is what the welder's lists and maps take,
// rounded up, so it's overspent by one more byte for each corner, or six for each vertex.
test "the welder allocates nothing for each corner or vertex, beyond its share of the lists" {
  set_time_limit(120s)
  (route, bytes_per_corner) =
    each((Route.one_patch, 39), (Route.patches, 43), (Route.loose, 38), (Route.by_corner, 20))

  var corners = corners_of(samples.sheet(100, 0, 1.0)), rng = random.new(1)
  if route is :loose { rng.shuffle(edit corners) }
  triangles = triangles_of(corners)
  var welder = welder_for(route, 0, 5000)
  bytes = sim.bytes_allocated(() => {
    welder.add(triangles)
    welder.flush()
  })

  expect bytes <= bytes_per_corner * corners.size
}

test "a flush after each triangle allocates nothing, beyond its share of the lists and the map" {
  triangles = samples.sheet(100, 0, 1.0)
  var welder = Welder()
  bytes = sim.bytes_allocated(() => add_and_flush_batches(edit welder, triangles, 1))
  expect bytes <= 32 * 3 * triangles.size
}

test "with a tolerance, the limit counts vertices, however many corners differ" {
  var welder = Welder { ..Welder.within(0.25), max_vertices: 4 }
  welder.add(square)
  close = [at(0.25, 0.0), at(1.0, 0.25), at(0.0, 0.75)]
  newcomer = each(at(0.5, 0.5), at(F32.nan(), 0.0))
  expect welder.add([close, [at(0.0, 0.0), newcomer, at(1.0, 0.0)]]) fails TooManyVertices {}
  mesh = welder.finish()
  expect mesh.vertices.size == 4 and mesh.indices == [0, 1, 2, 1, 3, 2, 0, 1, 2]
}

test "a welder with a tolerance keeps each triangle that it took, through failures" (seed: u64) {
  var rng = random.new(seed), taken = List<Point>(), indices = List<u32>()
  (limit, tolerance) = (rng.below(40), samples.any_size(edit rng))
  var welder = Welder { ..Welder.within(tolerance, seed), max_vertices: limit }
  corners = samples.clusters(edit rng, 90, tolerance)

  // A corner is refused when none of the vertices that fitted is near it.
  by_first = plain.weld_to_first_near(corners, tolerance)
  var vertex_count = 0
  for n, triangle in triangles_of(corners) {
    is_taken = by_first.indices.chunk(n, 3).all(index => index < limit)
    for number, corner in triangle {
      vertex_count = min(max(vertex_count, by_first.indices[3 * n + number] + 1), limit)
      if not is_taken { continue }
      nearest = plain.nearest_to(corner, by_first.vertices[..vertex_count], tolerance)
      own = if corner == corner { u32(nearest) } else { by_first.indices[3 * n + number] }
      indices.push(if taken.find(corner) is some(first) { indices[first] } else { own })
      taken.push(corner)
    }

    if is_taken {
      welder.add([triangle])
    } else {
      expect welder.add([triangle]) fails TooManyVertices {}
    }
  }

  vertices = by_first.vertices.first_items(limit)
  expect_same_mesh(welder.finish(), Mesh { vertices, indices })
}

test "near the limit, equal corners in one batch still share a vertex" {
  var welder = Welder { ..Welder.within(1.0), max_vertices: 2 }
  welder.add(triangles_of([F32(0), 1.0, 1.5, 1.0, 1.125, 0.0].map(x => at(x, 0.0))))
  expect welder.finish().indices == [0, 0, 1, 0, 1, 0]
}

test "a corner of a refused triangle doesn't hold a later one to its vertex" {
  var welder = Welder { ..Welder.within(1.0), max_vertices: 2 }
  welder.add([[at(0.0, 0.0); 3]])
  expect welder.add([[at(1.0, 0.0), at(1.5, 0.0), at(9.0, 0.0)]]) fails TooManyVertices {}
  welder.add([[at(1.0, 0.0); 3]])
  expect welder.finish().indices == [0, 0, 0, 1, 1, 1]
}

test "a welder with a tolerance does what it put off before a batch that might not fit" {
  var rng = random.new(1), welder = Welder { ..Welder.within(1.0), max_vertices: 2 * max_points }
  few = triangles_of(samples.clusters(edit rng, 60, 1.0))
  many = List.filled(patch.max_triangles, [at(50.0, 0.0), at(50.5, 0.0), at(52.0, 0.0)])
  welder.add([many[0]] + few)
  welder.add(many)
  expect_same_mesh(
    welder.finish(),
    plain.plain_weld_within(corners_of([many[0]] + few + many), 1.0),
  )
}

test "with a tolerance, each vertex that's measured and not taken is waste" {
  // These are all in one cell. The second misses one vertex, and the third takes one of two.
  var welder = Welder.within(1.0)
  welder.add(List.filled(10, [at(-0.75, 0.0), at(0.75, 0.0), at(0.0, 0.0)]))
  welder.flush()
  expect welder.wasted_comparisons() == 2
  expect waste_of([[at(0.5, 0.0), at(100.0, 0.0), at(F32.nan(), 0.0)]], welder) == 3
}

test "a near vertex that loses to one from another flush is waste" {
  var welder = Welder.within(1.0)
  welder.add([[at(-0.75, 0.0); 3]])
  welder.flush()

  // The first misses the old vertex, and the second takes one of the two.
  x = each(F32(-0.125), 0.125)
  expect waste_of([[at(0.75, 0.0), at(x, 0.0), at(x, 0.0)]], welder) == 2
}

test "a sheet wastes few comparisons if the tolerance is well under its spacing" {
  sheet = samples.sheet(40, each(0..3), each(F32(1), F32.max_value(), F32.infinity()))
  expect waste_of(sheet, Welder.within(each(F32(1e-3), 1e-9, 1e-45))) < 3 * sheet.size / 20
}

// As above, the budget is overspent by one more byte for each corner.
test "a welder with a tolerance allocates nothing for each corner, vertex or cell" {
  set_time_limit(120s)
  (tolerance, bytes_per_corner) = each((F32(1e-4), 89), (F32(0.009), 85), (F32(0.015), 76))
  triangles = samples.sheet(100, 0, 1.0)
  var welder = Welder.within(tolerance)
  bytes = sim.bytes_allocated(() => {
    welder.add(triangles)
    welder.flush()
  })

  expect bytes <= bytes_per_corner * 3 * triangles.size
}
