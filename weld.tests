import random

fn at(x: F32, y: F32, z: F32 = 0.0) -> Point { Point { x, y, z } }

fn is_same_place(a: Point, b: Point) -> Bool { a.x == b.x and a.y == b.y and a.z == b.z }

// Unlike `==`, this tells the zeros apart, and matches a NaN with a NaN.
fn bits(point: Point) -> [u32; 3] { [point.x.bits(), point.y.bits(), point.z.bits()] }

const square: [Triangle; 2] = [
  [at(0.0, 0.0), at(1.0, 0.0), at(0.0, 1.0)],
  [at(1.0, 0.0), at(1.0, 1.0), at(0.0, 1.0)],
]

test "two triangles share the ends of their common edge" {
  mesh = weld(square)
  expect mesh.vertices == [at(0.0, 0.0), at(1.0, 0.0), at(0.0, 1.0), at(1.0, 1.0)]
  expect mesh.indices == [0, 1, 2, 1, 3, 2]
}

test "no triangles make an empty mesh" { expect weld([]) == Mesh { vertices: [], indices: [] } }

test "both zeros are one vertex, which keeps the first corner's signs" {
  first = at(-0.0, 0.0, -0.0)
  mesh = weld([[first, at(0.0, -0.0, 0.0), at(0.0, 0.0, 0.0)]])
  expect mesh.indices == [0, 0, 0]
  expect mesh.vertices.map(bits) == [[0x8000_0000, 0, 0x8000_0000]]
}

test "there's no tolerance, so the next float along is another vertex" {
  expect weld([[at(1.0, 0.0), at(F32(1).nextafter(2.0), 0.0), at(1.0, 0.0)]]).indices == [0, 1, 0]
}

test "each corner with a NaN gets its own vertex, without a search" {
  lost = at(1.0, F32.nan())
  var welder = Welder()
  welder.add(List.filled(1000, [lost, at(1.0, 2.0), lost]))
  expect welder.index_at.size == 1 and welder.wasted_comparisons() == 0
  mesh = welder.finish()
  expect mesh.vertices.size == 2001 and mesh.indices[..6] == [0, 1, 2, 3, 1, 4]
}

test "a mesh at the limit still takes triangles on its vertices, and fails on a new one" {
  var welder = Welder { ..Welder(), max_vertices: 4 }
  welder.add(square)
  newcomer = each(at(5.0, 5.0), at(F32.nan(), 0.0))
  expect welder.add([square[0], [at(0.0, 0.0), newcomer, at(1.0, 0.0)]]) fails TooManyVertices {}
  mesh = welder.finish()
  expect mesh.vertices.size == 4 and mesh.indices == [0, 1, 2, 1, 3, 2, 0, 1, 2]
}

// The plain welder, which compares each corner with every vertex so far.
fn plain_weld(corners: [Point]) -> Mesh {
  var vertices = List<Point>(), indices = List<u32>()
  for corner in corners {
    index = vertices.find_where(vertex => is_same_place(vertex, corner)) else vertices.size
    if index == vertices.size { vertices.push(corner) }
    indices.push(u32(index))
  }

  Mesh { vertices, indices }
}

// Checks the spec's rules on the mesh itself, and then that it's the plain welder's.
fn expect_welded(triangles: [Triangle], mesh: Mesh) {
  corners = triangles.flat_map(triangle => triangle.list())
  expect mesh.indices.size == corners.size
  for i, corner in corners {
    vertex = mesh.vertices[mesh.indices[i]]
    expect is_same_place(vertex, corner) or bits(vertex) == bits(corner)
    expect every j in 0..i {
      (mesh.indices[i] == mesh.indices[j]) == is_same_place(corner, corners[j])
    }
  }

  plain = plain_weld(corners)
  expect mesh.indices == plain.indices and mesh.vertices.map(bits) == plain.vertices.map(bits)
}

test "any triangles are welded by the rules" (triangles: List<Triangle>, seed: u64) {
  expect_welded(triangles, weld(triangles, seed))
}

// With so few coordinates, many corners coincide, and many more differ on only one axis.
const coordinates: [F32; 7] = [0.0, -0.0, 1.0, -1.0, F32.from_bits(1), F32.infinity(), F32.nan()]

fn crowded_triangles(edit rng: random.Rng, count: Size) -> List<Triangle> {
  values = List.filled_by(9 * count, _ => coordinates[rng.below(coordinates.size)])
  corners = values.chunks(3).map(xyz => at(xyz[0], xyz[1], xyz[2]))
  corners.chunks(3).map(three => [three[0], three[1], three[2]])
}

test "crowded triangles are welded by the rules, in batches of any size" (seed: u64) {
  var rng = random.new(seed), welder = Welder(seed)
  triangles = crowded_triangles(edit rng, 100)
  for batch in triangles.chunks(1 + rng.below(100)) { welder.add(batch) }
  expect_welded(triangles, welder.finish())
}
