// Drops the triangles that welding has collapsed to a line or a point.

import ./geometry { Mesh, Point }
import ./rules { collapsed_triangles, is_collapsed, renumbers, without_collapsed }

// Returns the dropped triangles' numbers.
pub fn drop_triangles(edit indices: List<u32>) -> List<Int> {
  claim result == collapsed_triangles(old indices)
  claim if old indices.size % 3 == 0 { indices == without_collapsed(old indices) }

  var dropped = List<Int>(), kept = List<u32>()
  kept.reserve(indices.size)
  for number in 0..indices.size / 3 {
    invariant dropped == range_list(0, number).filter(earlier => is_collapsed(indices, earlier))

    (a, b, c) = (indices[3 * number], indices[3 * number + 1], indices[3 * number + 2])
    if a == b or b == c or c == a { dropped.push(number) } else { kept.extend([a, b, c]) }
  }

  indices = kept
  dropped
}

// Keeps only the vertices that are used, in the order that they're first met.
pub fn renumber_vertices(edit mesh: Mesh) {
  claim renumbers(old mesh.indices, old mesh.vertices, mesh)

  var vertices = List<Point>(), new_indices: List<u32?> = List.filled(mesh.vertices.size, none)
  for at in 0..mesh.indices.size {
    invariant every done in 0..at {
      (old mesh.indices)[done] < new_indices.size
        and new_indices[(old mesh.indices)[done]] == mesh.indices[done]
    }

    invariant every a, held in new_indices {
      if held is some(number) {
        number < vertices.size
          and identical(vertices[number], mesh.vertices[a])
          and every b in 0..a { new_indices[b] != held }
      }
    }

    index = mesh.indices[at]
    if new_indices[index] is some(new_index) {
      mesh.indices[at] = new_index
    } else {
      mesh.indices[at] = u32(vertices.size)
      new_indices[index] = u32(vertices.size)
      vertices.push(mesh.vertices[index])
    }
  }

  mesh.vertices = vertices
}
