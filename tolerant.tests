import random
import ./testing/feeding { Batch, feed }
import ./testing/plain { bits, expect_same_mesh }
import ./weld { InvalidTolerance, Welder, drop_collapsed, weld_within }
import ./testing/samples { at, corners_of, on_x_axis, triangles_of }

fn two_to(power: Int) -> F32 { F32(1).ldexp(power) }

test "a wider tolerance closes more, and a vertex stays where its first corner was" {
  triangles = [
    [at(0.0, 0.0), at(1.0, 0.0), at(0.0, 1.0)],
    [at(1.125, -0.125, 0.125), at(1.0, 1.0), at(0.0, 1.25)],
  ]

  expect weld_within(triangles, 0.0).indices == [0, 1, 2, 3, 4, 5]
  expect weld_within(triangles, 0.125).indices == [0, 1, 2, 1, 3, 4]
  expect weld_within(triangles, 0.125).vertices[1] == at(1.0, 0.0)
  expect weld_within(triangles, 0.25).indices == [0, 1, 2, 1, 3, 2]
}

// Welds them whole, and a triangle at a time with and without flushes.
fn expect_mesh_of(corners: [Point], tolerance: F32, expected: Mesh) {
  triangles = triangles_of(corners)
  expect weld_within(triangles, tolerance) == expected
  for is_flushed in [false, true] {
    var welder = Welder.within(tolerance)

    // The last triangle is left to `finish`, which keeps no choices.
    feed(edit welder, triangles, n => {
      Batch { size: 1, is_flushed: is_flushed and n + 1 < triangles.size }
    })

    expect welder.finish() == expected
  }
}

test "a row of close corners doesn't chain into one vertex, whole or in batches" {
  expected = Mesh { vertices: on_x_axis([0.0, 1.5, 3.0]), indices: [0, 0, 1, 1, 1, 2] }
  expect_mesh_of(on_x_axis([0.0, 0.75, 1.5, 1.0, 2.25, 3.0]), 1.0, expected)
}

test "a corner takes the nearest vertex, which keeps its triangle from collapsing" {
  triangles = [
    [at(0.0, 0.0), at(1.25, 0.0), at(0.0, 3.0)],
    [at(1.0, 0.0), at(0.25, 0.0), at(0.0, -3.0)],
  ]

  var mesh = weld_within(triangles, 1.0)
  expect mesh.indices == [0, 1, 2, 1, 0, 3]
  expect drop_collapsed(edit mesh) == []
}

test "a tie goes to the lowest-numbered vertex, whole or in batches" {
  expected = Mesh { vertices: on_x_axis([2.0, 0.0]), indices: [0, 1, 0, 1, 0, 0] }
  expect_mesh_of(on_x_axis([2.0, 0.0, 1.0, 0.75, 1.25, 3.5]), 1.5, expected)
}

test "the nearest goes by the largest difference on any axis" {
  triangle = [at(0.875, 0.0), at(-0.75, 0.75, 0.75), at(0.0, 0.0)]
  expect weld_within([triangle], 1.0).indices == [0, 1, 1]
}

test "a corner chooses only among the vertices so far" {
  expected = Mesh { vertices: on_x_axis([0.0, 1.5]), indices: [0, 0, 1, 1, 0, 0] }
  expect_mesh_of(on_x_axis([0.0, 1.0, 1.5, 1.125, 0.5, 0.75]), 1.0, expected)
}

test "a corner that comes again keeps its vertex, though a nearer one has appeared" {
  expected = Mesh { vertices: on_x_axis([0.0, 1.5, 5.0, 9.0]), indices: [0, 0, 1, 0, 2, 3] }
  expect_mesh_of(on_x_axis([0.0, 1.0, 1.5, 1.0, 5.0, 9.0]), 1.0, expected)
}

test "a corner that comes again keeps its vertex, though its triangle collapses" {
  expected = Mesh { vertices: on_x_axis([0.0, 1.5, 9.0]), indices: [0, 0, 1, 0, 0, 2] }
  expect_mesh_of(on_x_axis([0.0, 1.0, 1.5, 1.0, 0.0, 9.0]), 1.0, expected)
}

test "a copy of a welder keeps its own choices" {
  var original = Welder.within(1.0)
  original.add([[at(0.0, 0.0); 3]])
  original.flush()

  var twin = copy original
  original.add(triangles_of(on_x_axis([1.0, 1.5, 9.0])))
  twin.add(triangles_of(on_x_axis([1.5, 1.0, 9.0])))
  original.flush()
  twin.flush()
  original.add([[at(1.0, 0.0); 3]])
  twin.add([[at(1.0, 0.0); 3]])

  vertices = on_x_axis([0.0, 1.5, 9.0])
  expect original.finish() == Mesh { vertices, indices: [0, 0, 0, 0, 1, 2, 0, 0, 0] }
  expect twin.finish() == Mesh { vertices, indices: [0, 0, 0, 1, 1, 2, 1, 1, 1] }
}

test "equal infinities add nothing to a distance" {
  endless = F32.infinity()
  triangles = [
    [at(endless, 0.0), at(endless, 1.5), at(endless, 1.0)],
    [at(-endless, 1.0), at(F32.nan(), 1.0), at(endless, 0.5)],
  ]

  expect weld_within(triangles, 1.0).indices == [0, 1, 1, 2, 3, 0]
}

fn indices_of(xs: [F32], tolerance: F32) -> List<u32> {
  weld_within(triangles_of(on_x_axis(xs)), tolerance).indices
}

test "differences aren't rounded to tell what's near" {
  expect indices_of([1.0, -two_to(-100), 0.0], 1.0) == [0, 1, 1]
}

test "differences are rounded to choose the nearest" {
  xs = [1.0, -1.0, -two_to(-100), -two_to(-20), two_to(-20), 0.0]
  expect_mesh_of(on_x_axis(xs), 1.5, Mesh {
    vertices: on_x_axis([1.0, -1.0]),
    indices: [0, 1, 0, 1, 0, 0],
  })
}

test "an infinity matches only the same infinity, and a NaN nothing" {
  (endless, lost) = (F32.infinity(), at(F32.nan(), 0.0))
  triangles = [
    [at(endless, 0.0), at(endless, 0.5), at(-endless, 0.0)],
    [lost, lost, at(two_to(127), 0.0)],
  ]

  expect weld_within(triangles, 0.5).indices == [0, 0, 1, 2, 3, 4]
}

test "a tolerance can be tiny or huge beside the coordinates" {
  (tiny, huge) = (two_to(-149), two_to(127))
  expect indices_of([0.0, tiny, two_to(-148), huge, huge, -huge], tiny) == [0, 0, 1, 2, 2, 3]
  expect indices_of([-huge, huge, 0.0], huge) == [0, 1, 0]
}

test "a tolerance that's negative, infinite or NaN is refused, even with no triangles" {
  tolerance = each(F32(-1), -two_to(-149), F32.infinity(), -F32.infinity(), F32.nan())
  expect weld_within([], tolerance) fails InvalidTolerance {}
  expect weld_within([[at(0.0, 0.0); 3]], tolerance) fails InvalidTolerance {}
  expect Welder.within(tolerance) fails InvalidTolerance {}
}

test "no triangles give an empty mesh, with nothing to drop" {
  var mesh = weld_within([], each(F32(-0.0), 1.0))
  expect mesh == Mesh { vertices: [], indices: [] }
  expect drop_collapsed(edit mesh) == []
}

test "the slivers that a tolerance collapses can be dropped" {
  triangles = [
    [at(5.0, 5.0), at(5.25, 5.0), at(0.0, 1.0)],
    [at(0.0, 0.0), at(1.0, 0.0), at(0.0, 1.0)],
    [at(1.0, 0.0), at(9.0, 9.0, 9.0), at(1.0, 0.25)],
    [at(0.0, 0.0), at(1.0, 0.0), at(2.0, 0.0)],
  ]

  var mesh = weld_within(triangles, 0.25)
  expect mesh.indices == [0, 0, 1, 2, 3, 1, 3, 4, 3, 2, 3, 5]
  expect drop_collapsed(edit mesh) == [0, 2]
  vertices = [at(0.0, 0.0), at(1.0, 0.0), at(0.0, 1.0), at(2.0, 0.0)].list()
  expect mesh == Mesh { vertices, indices: [0, 1, 2, 0, 1, 3] }
  expect drop_collapsed(edit mesh) == []
  expect mesh == Mesh { vertices, indices: [0, 1, 2, 0, 1, 3] }
}

test "what's left after dropping is the mesh that welding it again gives" {
  var mesh = weld_within(triangles_of(on_x_axis([5.0, 5.5, 0.0, 0.75, 5.25, 9.0])), 1.0)
  expect mesh == Mesh { vertices: on_x_axis([5.0, 0.0, 9.0]), indices: [0, 0, 1, 1, 0, 2] }
  expect drop_collapsed(edit mesh) == [0]
  expect mesh == Mesh { vertices: on_x_axis([0.0, 5.0, 9.0]), indices: [0, 1, 2] }

  left = triangles_of(mesh.indices.map(index => mesh.vertices[index]))
  expect weld_within(left, 1.0) == mesh
}

test "a tolerance of either zero gives the mesh that none does" (seed: u64) {
  var rng = random.new(seed)
  (triangles, zero) = (samples.mixed_triangles(edit rng, rng.below(20)), each(F32(0), -0.0))
  var welder = Welder.within(zero, seed)
  welder.add(triangles)
  expect_same_mesh(welder.finish(), weld.weld(triangles))
  expect_same_mesh(weld_within(triangles, zero, seed), weld.weld(triangles))
}

// Checks the rules that must hold on the mesh itself, and then that it's the plain welder's.
fn expect_welded_within(triangles: [Triangle], tolerance: F32, mesh: Mesh) {
  corners = corners_of(triangles)
  expect mesh.indices.size == corners.size
  for n, corner in corners {
    vertex = mesh.vertices[mesh.indices[n]]
    expect plain.is_truly_near(corner, vertex, tolerance) or bits(corner) == bits(vertex)
    if corners.find(corner) is some(first) { expect mesh.indices[first] == mesh.indices[n] }
  }

  for n, vertex in mesh.vertices {
    expect not mesh.vertices[..n].any(other => plain.is_truly_near(vertex, other, tolerance))
  }

  by_first = plain.weld_to_first_near(corners, tolerance)
  expect mesh.vertices.map(bits) == by_first.vertices.map(bits)
  for n, corner in corners {
    (taken, first) = (mesh.vertices[mesh.indices[n]], mesh.vertices[by_first.indices[n]])
    expect mesh.indices[n] == by_first.indices[n]
      or plain.rounded_distance(corner, taken) < plain.rounded_distance(corner, first)
  }

  expect_same_mesh(mesh, plain.plain_weld_within(corners, tolerance))
}

test "any triangles are welded within any tolerance" (triangles: List<Triangle>, seed: u64) {
  var rng = random.new(seed)
  tolerance = samples.any_size(edit rng)
  expect_welded_within(triangles, tolerance, weld_within(triangles, tolerance, seed))
}

test "crowded triangles get one mesh, however they're batched and flushed" (seed: u64) {
  var rng = random.new(seed)
  tolerance = samples.any_size(edit rng)
  triangles = triangles_of(samples.clusters(edit rng, 3 * rng.below(40), tolerance))
  mesh = weld_within(triangles, tolerance)
  expect_welded_within(triangles, tolerance, mesh)

  var welder = Welder.within(tolerance, seed)
  size = 1 + rng.below(20)
  feed(edit welder, triangles, _ => Batch { size, is_flushed: rng.below(2) == 0 })
  expect_same_mesh(welder.finish(), mesh)
}
