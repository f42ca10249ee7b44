// Drops the triangles that welding has collapsed to a line or a point.

import ./geometry { Mesh, Point }

// Returns the dropped triangles' numbers.
pub fn drop_triangles(edit indices: List<u32>) -> List<Int> {
  var dropped = List<Int>(), kept = List<u32>()
  kept.reserve(indices.size)
  for number in 0..indices.size / 3 {
    (a, b, c) = (indices[3 * number], indices[3 * number + 1], indices[3 * number + 2])
    if a == b or b == c or c == a { dropped.push(number) } else { kept.extend([a, b, c]) }
  }

  indices = kept
  dropped
}

// Keeps only the vertices that are used, in the order that they're first met.
pub fn renumber_vertices(edit mesh: Mesh) {
  var vertices = List<Point>(), new_indices: List<u32?> = List.filled(mesh.vertices.size, none)
  for at in 0..mesh.indices.size {
    index = mesh.indices[at]
    if new_indices[index] is some(new_index) {
      mesh.indices[at] = new_index
    } else {
      mesh.indices[at] = u32(vertices.size)
      new_indices[index] = u32(vertices.size)
      vertices.push(mesh.vertices[index])
    }
  }

  mesh.vertices = vertices
}
