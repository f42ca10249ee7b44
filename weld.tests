// The mesh that a welder gives without a tolerance. tolerant.tests has the mesh with one, and
// limit.tests, waste.tests and allocation.tests cover both kinds of welder.
import random
import ./point_map { size_of }
import ./testing/feeding { add_and_flush_batches, add_batches }
import ./testing/plain { bits, expect_same_mesh, expect_welded }
import ./testing/samples { at, on_x_axis, square, triangles_of }

test "two triangles share the ends of their common edge" {
  mesh = weld(square)
  expect mesh.vertices == [at(0.0, 0.0), at(1.0, 0.0), at(0.0, 1.0), at(1.0, 1.0)]
  expect mesh.indices == [0, 1, 2, 1, 3, 2]
}

test "no triangles make an empty mesh" { expect weld([]) == Mesh { vertices: [], indices: [] } }

test "flushes and an empty batch waste nothing, and leave the mesh empty" {
  var welder = each(Welder(), Welder.within(1.0))
  welder.flush()
  welder.add([])
  welder.flush()
  expect welder.wasted_comparisons() == 0
  expect welder.finish() == Mesh { vertices: [], indices: [] }
}

test "a copy of a welder that has been flushed goes its own way" {
  var original = Welder()
  add_and_flush_batches(edit original, triangles_of(on_x_axis([0.0, 1.0, 2.0, 2.0, 1.0, 3.0])), 1)

  var twin = copy original
  original.add(triangles_of(on_x_axis([4.0, 3.0, 5.0])))
  original.flush()
  twin.add(triangles_of(on_x_axis([5.0, 0.0, 4.0])))
  expect original.finish() == Mesh {
    vertices: on_x_axis([0.0, 1.0, 2.0, 3.0, 4.0, 5.0]),
    indices: [0, 1, 2, 2, 1, 3, 4, 3, 5],
  }

  expect twin.finish() == Mesh {
    vertices: on_x_axis([0.0, 1.0, 2.0, 3.0, 5.0, 4.0]),
    indices: [0, 1, 2, 2, 1, 3, 4, 0, 5],
  }
}

test "each failure says what went wrong" {
  expect "{InvalidTolerance {}}" == "a tolerance can't be negative, infinite or NaN"
  expect "{TooManyVertices {}}" == "the mesh has more vertices than 32-bit indices can tell apart"
}

test "both zeros are one vertex, which keeps the first corner's signs" {
  first = at(-0.0, 0.0, -0.0)
  mesh = weld([[first, at(0.0, -0.0, 0.0), at(0.0, 0.0, 0.0)]])
  expect mesh.indices == [0, 0, 0]
  expect mesh.vertices.map(bits) == [[0x8000_0000, 0, 0x8000_0000]]
}

test "flushing changes nothing about zeros, NaNs or infinities" {
  (lost, endless) = (at(F32.nan(), 0.0), at(F32.infinity(), 0.0))
  triangles = [
    [at(-0.0, 0.0), at(1.0, 0.0), lost],
    [at(0.0, -0.0), lost, at(1.0, 0.0)],
    [endless, endless, at(0.0, 0.0)],
  ]

  var welder = Welder()
  add_and_flush_batches(edit welder, triangles, 1)
  expect_same_mesh(welder.finish(), Mesh {
    vertices: [at(-0.0, 0.0), at(1.0, 0.0), lost, lost, endless],
    indices: [0, 1, 2, 0, 3, 1, 4, 4, 0],
  })
}

test "there's no tolerance, so the next float along is another vertex" {
  expect weld([[at(1.0, 0.0), at(F32(1).nextafter(2.0), 0.0), at(1.0, 0.0)]]).indices == [0, 1, 0]
}

test "each corner with a NaN gets its own vertex, without a search" {
  lost = at(1.0, F32.nan())
  var welder = limited(Welder(), each(2001, 1 << 32))
  welder.add(List.filled(1000, [lost, at(1.0, 2.0), lost]))
  welder.flush()
  if welder.method is :by_corner(inner) { expect size_of(inner.catalog.map) == 1 }
  expect welder.wasted_comparisons() == 0
  mesh = welder.finish()
  expect mesh.vertices.size == 2001 and mesh.indices[..6] == [0, 1, 2, 3, 1, 4]
}

test "any triangles are welded by the rules" (triangles: List<Triangle>, seed: u64) {
  expect_welded(triangles, weld(triangles, seed))
}

test "crowded triangles are welded by the rules, in batches of any size" (seed: u64) {
  var rng = random.new(seed), welder = Welder(seed)
  triangles = samples.crowded_triangles(edit rng, 100)
  add_batches(edit welder, triangles, 1 + rng.below(100))
  expect_welded(triangles, welder.finish())
}

test "mixed triangles are welded whole by the rules" (seed: u64) {
  var rng = random.new(seed)
  triangles = samples.mixed_triangles(edit rng, rng.below(80))
  expect_welded(triangles, weld(triangles, seed))
}

// The tests in other files reach a welder's private fields through the rest of this one.

pub fn welder_with(seed: u64, sizes: bulk.Sizes) -> Welder {
  Welder { method: :in_bulk(BulkWelder(seed, sizes)) }
}

pub fn bulk_of(welder: Welder) -> read BulkWelder {
  :in_bulk(inner) = welder.method else panic("it doesn't weld in bulk")
  inner
}

pub fn limited(take welder: Welder, max_vertices: Int) -> Welder {
  welder.max_vertices = max_vertices
  welder
}

pub fn goes_by_corner(welder: Welder) -> Bool { welder.method is :by_corner(_) }

// The ways that a welder's triangles can go.
pub type Route = one_patch | patches | loose | by_corner

pub fn welder_for(route: Route, seed: u64, patch: Int) -> Welder {
  match route {
    :one_patch => Welder(seed)
    :patches | :loose => welder_with(seed, bulk.Sizes { patch })
    :by_corner => limited(Welder(seed), 60_000)
  }
}
