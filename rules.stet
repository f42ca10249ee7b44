// The welder's rules, as its claims state them. `corners` has each triangle's three, in order.

import ./geometry { Mesh, Point, Triangle, origin }
import ./nearness { are_near, distance_between }

pub spec fn follows_rules(corners: [Point], mesh: Mesh) -> Bool {
  keeps_every_corner(corners, mesh.indices, mesh.vertices)
    and shares_exactly_equal_corners(corners, mesh.indices)
    and numbers_as_first_met(corners, mesh.indices, mesh.vertices)
}

// A corner with a NaN isn't `==` to its own copy.
pub spec fn keeps_every_corner(corners: [Point], indices: [u32], vertices: [Point]) -> Bool {
  indices.size == corners.size and every at, index in indices {
    index < vertices.size
      and (vertices[index] == corners[at] or identical(vertices[index], corners[at]))
  }
}

pub spec fn shares_exactly_equal_corners(corners: [Point], indices: [u32]) -> Bool {
  indices.size == corners.size and every a in 0..indices.size {
    every b in 0..a { (indices[a] == indices[b]) == (corners[a] == corners[b]) }
  }
}

// Each vertex is a copy of the first corner that uses it, and no later vertex is used before that.
pub spec fn numbers_as_first_met(corners: [Point], indices: [u32], vertices: [Point]) -> Bool {
  indices.size == corners.size and every number, vertex in vertices {
    indices.find_where(index => index == number) is some(first)
      and identical(vertex, corners[first])
      and every earlier in 0..first { indices[earlier] < number }
  }
}

// With a tolerance above zero, `takes_nearest` leaves no choice of mesh. The others say what that's
// for.
pub spec fn follows_rules_within(corners: [Point], tolerance: F32, mesh: Mesh) -> Bool {
  takes_nearest(corners, mesh.indices, mesh.vertices, tolerance)
    and keeps_corners_near(corners, mesh.indices, mesh.vertices, tolerance)
    and improves_on_first_near(corners, mesh.indices, mesh.vertices, tolerance)
    and keeps_vertices_apart(mesh.vertices, tolerance)
    and opens_no_crack(corners, mesh.indices)
    and numbers_as_first_met(corners, mesh.indices, mesh.vertices)
}

pub spec fn keeps_corners_near(
  corners: [Point],
  indices: [u32],
  vertices: [Point],
  tolerance: F32,
) -> Bool {
  indices.size == corners.size and every at, index in indices {
    index < vertices.size
      and (corners[at] != corners[at] or are_near(corners[at], vertices[index], tolerance))
  }
}

// A corner passes over the lowest-numbered vertex that's near it only for one that's closer.
pub spec fn improves_on_first_near(
  corners: [Point],
  indices: [u32],
  vertices: [Point],
  tolerance: F32,
) -> Bool {
  indices.size == corners.size and every at, corner in corners {
    first = first_near(corner, vertices, tolerance)
    corner != corner
      or indices[at] == first
      or (first < indices[at] < vertices.size
        and distance_between(corner, vertices[indices[at]])
          < distance_between(corner, vertices[first]))
  }
}

pub spec fn keeps_vertices_apart(vertices: [Point], tolerance: F32) -> Bool {
  every a in 0..vertices.size {
    every b in 0..vertices.size { a == b or not are_near(vertices[a], vertices[b], tolerance) }
  }
}

pub spec fn opens_no_crack(corners: [Point], indices: [u32]) -> Bool {
  indices.size == corners.size and every a in 0..indices.size {
    every b in 0..a {
      if corners[a] == corners[b] { indices[a] == indices[b] }
    }
  }
}

// The lowest index of a vertex that's near a point, or else the number of vertices.
pub spec fn first_near(point: Point, vertices: [Point], tolerance: F32) -> Int {
  opaque

  claim 0 <= result <= vertices.size
  claim result == vertices.size or are_near(point, vertices[result], tolerance)
  claim every lower in 0..result { not are_near(point, vertices[lower], tolerance) }

  vertices.find_where(vertex => are_near(point, vertex, tolerance)) else vertices.size
}

// The index of the closest vertex that's near a point, and the lowest in a tie, or else the number
// of vertices.
pub spec fn nearest(point: Point, vertices: [Point], tolerance: F32) -> Int {
  opaque

  decreases vertices.size
  claim 0 <= result <= vertices.size
  claim result == vertices.size or are_near(point, vertices[result], tolerance)
  claim every other, vertex in vertices {
    if are_near(point, vertex, tolerance) {
      result < vertices.size
        and distance_between(point, vertices[result]) <= distance_between(point, vertex)
        and (result <= other
          or distance_between(point, vertices[result]) < distance_between(point, vertex))
    }
  }

  if vertices.size == 0 { return 0 }
  last = vertices.size - 1
  best = nearest(point, vertices[..last], tolerance)
  if not are_near(point, vertices[last], tolerance) {
    return if best < last { best } else { vertices.size }
  }

  if best < last
      and distance_between(point, vertices[best]) <= distance_between(point, vertices[last]) {
    best
  } else {
    last
  }
}

// The vertices, once each corner in turn that's near none of them has been copied to the end.
pub spec fn vertices_after(corners: [Point], earlier: [Point], tolerance: F32) -> [Point] {
  opaque

  decreases corners.size
  claim earlier.size <= result.size <= earlier.size + corners.size

  last = corners.last() else return earlier
  so_far = vertices_after(corners[..corners.size - 1], earlier, tolerance)
  if first_near(last, so_far, tolerance) < so_far.size { so_far } else { so_far + [last] }
}

// The vertex that a corner takes after those `before` it. It's the nearest that there was when a
// corner first came to that place, or else the one that this first corner became.
pub spec fn vertex_for(corner: Point, before: [Point], tolerance: F32) -> Int {
  opaque

  nearest(corner, vertices_after(before[..first_equal(corner, before)], [], tolerance), tolerance)
}

// The position of the first of some points that equals this one, or else their number.
pub spec fn first_equal(point: Point, points: [Point]) -> Int {
  opaque

  claim 0 <= result <= points.size and (result == points.size or points[result] == point)
  claim every lower in 0..result { points[lower] != point }

  points.find_where(other => other == point) else points.size
}

pub spec fn takes_nearest(
  corners: [Point],
  indices: [u32],
  vertices: [Point],
  tolerance: F32,
) -> Bool {
  opaque

  claim if result { indices.size == corners.size }

  identical(vertices, vertices_after(corners, [], tolerance))
    and indices.size == corners.size
    and every at, index in indices { index == vertex_for(corners[at], corners[..at], tolerance) }
}

// Whether each corner in turn took the nearest vertex so far, or else became the next. That alone
// could part equal corners.
pub spec fn merges(
  corners: [Point],
  indices: [u32],
  earlier: [Point],
  vertices: [Point],
  tolerance: F32,
) -> Bool {
  opaque

  claim if result {
    indices.size == corners.size and earlier.size <= vertices.size <= earlier.size + corners.size
  }

  identical(vertices, vertices_after(corners, earlier, tolerance))
    and indices.size == corners.size
    and every at, index in indices {
      index == nearest(corners[at], vertices_after(corners[..at], earlier, tolerance), tolerance)
    }
}

// Whether a triangle has one vertex at two or three of its corners.
pub spec fn is_collapsed(indices: [u32], number: Int) -> Bool {
  (a, b, c) = (indices.get(3 * number), indices.get(3 * number + 1), indices.get(3 * number + 2))
  a == b or a == c or b == c
}

pub spec fn collapsed_triangles(indices: [u32]) -> [Int] {
  range_list(0, indices.size / 3).filter(number => is_collapsed(indices, number))
}

// The other triangles' indices, in order.
pub spec fn without_collapsed(indices: [u32]) -> [u32] {
  decreases indices.size
  claim result.size % 3 == 0
    and every number in 0..result.size / 3 { not is_collapsed(result, number) }

  if indices.size < 3 { return [] }
  (earlier, last) = (indices[..indices.size - 3], indices[indices.size - 3..])
  if is_collapsed(last, 0) { without_collapsed(earlier) } else { without_collapsed(earlier) + last }
}

// Whether a mesh has the same corners on the same vertices, numbered as first met, and none unused.
pub spec fn renumbers(indices: [u32], vertices: [Point], mesh: Mesh) -> Bool {
  mesh.indices.size == indices.size
    and (every at, index in mesh.indices {
      index < mesh.vertices.size
        and indices[at] < vertices.size
        and identical(mesh.vertices[index], vertices[indices[at]])
        and every earlier in 0..at {
          (mesh.indices[earlier] == index) == (indices[earlier] == indices[at])
        }
    })
    and is_in_first_met_order(mesh.indices, mesh.vertices.size)
}

pub spec fn is_in_first_met_order(indices: [u32], vertex_count: Int) -> Bool {
  every number in 0..vertex_count {
    indices.find_where(index => index == number) is some(first)
      and every earlier in 0..first { indices[earlier] < number }
  }
}

pub spec fn all_corners(triangles: [Triangle]) -> [Point] {
  opaque

  claim result.size == 3 * triangles.size
  claim every at in 0..result.size { identical(result[at], triangles[at / 3][at % 3]) }

  range_list(0, 3 * triangles.size)
    .map(at => triangles.get(at / 3)?.get(at % 3) else geometry.origin)
}
