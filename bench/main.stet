// Welds ten million generated triangles of several kinds, times that, and checks each mesh.
import random
import weld { Mesh, Point, Triangle, Welder }

const columns = 2500
const rows = 2000
const triangle_count = 2 * columns * rows

// A point on rolling ground. Many have a zero coordinate, which `zero` gives a sign to.
fn ground(column: Int, row: Int, zero: F32) -> Point {
  x = F32(column) / 64.0
  y = F32(row) / 64.0
  height = x.sin() * y.cos()
  Point { x, y, z: if height > 0.0 { height } else { zero } }
}

// A surface, in the order that a program would write it. Most vertices belong to six triangles.
fn terrain() -> List<Triangle> {
  var triangles = List<Triangle>()
  for row in 0..rows {
    for column in 0..columns {
      triangles.push([
        ground(column, row, 0.0),
        ground(column + 1, row, 0.0),
        ground(column, row + 1, 0.0),
      ])
      triangles.push([
        ground(column + 1, row, -0.0),
        ground(column + 1, row + 1, -0.0),
        ground(column, row + 1, -0.0),
      ])
    }
  }

  triangles
}

// The map's hardest case: every corner is new. Whole numbers differ in few bits, which tests the
// hash.
fn confetti() -> List<Triangle> {
  List.filled_by(triangle_count, n => [lattice(3 * n), lattice(3 * n + 1), lattice(3 * n + 2)])
}

fn lattice(n: Int) -> Point {
  Point { x: F32(n % 320), y: F32(n / 320 % 320), z: F32(n / 320 / 320) }
}

data WrongMesh { reason: Text }

// If each corner's vertex is in the right place, and there are only as many vertices as places,
// then corners share a vertex exactly when they should.
fn check(triangles: [Triangle], mesh: Mesh, vertex_count: Int) {
  if mesh.vertices.size != vertex_count or mesh.indices.size != 3 * triangles.size {
    fail WrongMesh { reason: "{mesh.vertices.size} vertices and {mesh.indices.size} indices" }
  }

  for at, index in mesh.indices {
    if mesh.vertices[index] != triangles[at / 3][at % 3] {
      fail WrongMesh { reason: "corner {at} has moved" }
    }
  }
}

fn measure(name: Str, triangles: [Triangle], vertex_count: Int, batch_size: Int = triangle_count) {
  start = Clock.monotonic()
  var welder = Welder()
  for batch in triangles.chunks(batch_size) { welder.add(batch) }
  wasted = F64(welder.wasted_comparisons()) / F64(3 * triangles.size)
  mesh = welder.finish()
  seconds = (Clock.monotonic() - start).float_seconds()

  check(triangles, mesh, vertex_count)
  Console.print(
    "{name}: {triangles.size} triangles, {mesh.vertices.size} vertices, {seconds.to_fixed(2)} s, {wasted.to_fixed(3)} wasted comparisons per corner"
  )
}

fn main() {
  var triangles = terrain(), rng = random.new(1)
  terrain_vertices = (columns + 1) * (rows + 1)
  measure("terrain", triangles, terrain_vertices)
  measure("singly", triangles, terrain_vertices, batch_size: 1)
  rng.shuffle(edit triangles)
  measure("shuffled", triangles, terrain_vertices)
  triangles = confetti()
  measure("confetti", triangles, 3 * triangle_count)
}
