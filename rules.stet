// The welder's rules, as its claims state them. `corners` has each triangle's three, in order.

import ./geometry { Mesh, Point, Triangle, origin }

pub spec fn follows_rules(corners: [Point], mesh: Mesh) -> Bool {
  keeps_every_corner(corners, mesh.indices, mesh.vertices)
    and shares_exactly_equal_corners(corners, mesh.indices)
    and numbers_as_first_met(corners, mesh.indices, mesh.vertices)
}

// A corner with a NaN isn't `==` to its own copy.
pub spec fn keeps_every_corner(corners: [Point], indices: [u32], vertices: [Point]) -> Bool {
  indices.size == corners.size and every at, index in indices {
    index < vertices.size
      and (vertices[index] == corners[at] or identical(vertices[index], corners[at]))
  }
}

pub spec fn shares_exactly_equal_corners(corners: [Point], indices: [u32]) -> Bool {
  indices.size == corners.size and every a in 0..indices.size {
    every b in 0..a { (indices[a] == indices[b]) == (corners[a] == corners[b]) }
  }
}

// Each vertex is a copy of the first corner that uses it, and no later vertex is used before that.
pub spec fn numbers_as_first_met(corners: [Point], indices: [u32], vertices: [Point]) -> Bool {
  indices.size == corners.size and every number, vertex in vertices {
    indices.find_where(index => index == number) is some(first)
      and identical(vertex, corners[first])
      and every earlier in 0..first { indices[earlier] < number }
  }
}

pub spec fn all_corners(triangles: [Triangle]) -> [Point] {
  opaque

  claim result.size == 3 * triangles.size
  claim every at in 0..result.size { identical(result[at], triangles[at / 3][at % 3]) }

  range_list(0, 3 * triangles.size)
    .map(at => triangles.get(at / 3)?.get(at % 3) else geometry.origin)
}
