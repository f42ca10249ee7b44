// Welds an octahedron's loose faces, and then uses a map of its edges to see that it has no holes.
import weld { Mesh, Point, Triangle }
import weld/flat_map { FlatMap }
import weld/hashing { Hashable }

fn loose_octahedron() -> List<Triangle> {
  signs = [F32(1), -1.0]
  var faces = List<Triangle>()
  for x in signs {
    for y in signs {
      for z in signs {
        // Mirroring a face turns some of its zeros into -0, as it would in a sculpting program.
        faces.push([
          Point { x, y: 0.0 * y, z: 0.0 * z },
          Point { x: 0.0 * x, y, z: 0.0 * z },
          Point { x: 0.0 * x, y: 0.0 * y, z },
        ])
      }
    }
  }

  faces
}

data Edge { low: u32, high: u32 }

Edge is Hashable {
  fn hash(self, state: u64) -> u64 { @high.hash(@low.hash(state)) }
}

fn count_faces_per_edge(mesh: Mesh) -> FlatMap<Edge, Int> {
  var counts = FlatMap<Edge, Int>.new()
  for face in mesh.indices.chunks(3) {
    for corner, a in face {
      b = face[(corner + 1) % 3]
      counts.get_or_insert(Edge { low: min(a, b), high: max(a, b) }, 0) += 1
    }
  }

  counts
}

fn main() {
  mesh = weld.weld(loose_octahedron())
  Console.print("{mesh.indices.size} corners share {mesh.vertices.size} vertices")

  edges = count_faces_per_edge(mesh)
  is_closed = edges.entries().all(entry => entry.value == 2)
  Console.print("{edges.size} edges, {if is_closed { "and no holes" } else { "with holes" }}")
}
