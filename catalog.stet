// Welds a corner at a time, through a map of all of a mesh's vertices.

import ./geometry { Point, Triangle }
import ./point_map { PointMap }
import ./proofs/covering { all_differ, covers, extends, is_next_index }
import ./rules { all_corners }

// It has been given the first `size` of a mesh's vertices, which its owner keeps.
pub type Catalog { pub readonly map: PointMap, pub readonly size: Size = 0 }

// Whether it has just these vertices.
pub spec fn Catalog.lists(self, vertices: [Point]) -> Bool {
  @size == vertices.size
    and (every vertex in vertices { vertex != vertex or @map.index_of(vertex) is not none })
    and every point: Point {
      if @map.index_of(point) is some(index) { index < vertices.size and vertices[index] == point }
    }
}

// Whether it has the first of these vertices, and so can catch up with them.
pub spec fn Catalog.follows(self, vertices: [Point]) -> Bool {
  @size <= vertices.size and @lists(vertices[..@size])
}

pub fn Catalog.new(seed: u64) -> Catalog {
  claim result.lists([])

  Catalog { map: PointMap(seed) }
}

pub fn Catalog.wasted_comparisons(self) -> Int { @map.wasted_comparisons() }

// This many points are asked for together, so that their waits for memory overlap.
const group_size = 64

// Adds the vertices that it doesn't have yet.
internal fn Catalog.catch_up(edit self, vertices: [Point]) {
  proved require @follows(vertices)
  claim @lists(vertices)

  for index in @size..vertices.size {
    if index % group_size == 0 { @prefetch_group(vertices[index..]) }
    _ = @map.get_or_insert(vertices[index], u32(index))
    @size += 1
  }
}

inline fn Catalog.prefetch_group(self, upcoming: [Point]) {
  @map.prefetch_group(upcoming.first_items(group_size), will_insert: true)
}

// Returns the index of the vertex that equals a corner, if there is one.
inline fn Catalog.find(self, corner: Point, vertices: [Point]) -> u32? {
  proved require @lists(vertices)
  claim if result is some(index) {
    index < vertices.size and vertices[index] == corner
  } else {
    every vertex in vertices { vertex != corner }
  }

  @map.get(corner)
}

// Returns the index of a corner's vertex, which it adds if there is none yet.
inline fn Catalog.index_for(edit self, corner: Point, edit vertices: List<Point>) -> u32 {
  proved require @lists(vertices)
  claim @lists(vertices) and is_next_index(result, corner, old vertices, vertices)

  proof finds_equals_alike(@map, corner, vertices)
  next = u32(vertices.size)
  index = @map.get_or_insert(corner, next)
  if index == next {
    vertices.push(corner)
    @size += 1
  }

  index
}

// The same, but returns none for a corner that would be a vertex too many.
inline fn Catalog.index_if_fits(
  edit self,
  corner: Point,
  edit vertices: List<Point>,
  max_vertices: Int,
) -> u32? {
  proved require @lists(vertices)
  claim @lists(vertices)
  claim if result is some(index) {
    is_next_index(index, corner, old vertices, vertices)
  } else {
    identical(vertices, old vertices)
  }

  claim (result is none)
    == (old vertices.size == max_vertices and every vertex in old vertices { vertex != corner })

  if vertices.size == max_vertices { return @find(corner, vertices) }
  @index_for(corner, edit vertices)
}

// Sets each point's index in turn, and adds the vertices that are new.
internal fn Catalog.weld_points(
  edit self,
  points: [Point],
  edit indices: [u32],
  edit vertices: List<Point>,
) {
  proved require @lists(vertices), all_differ(vertices), indices.size == points.size
  claim @lists(vertices) and all_differ(vertices) and extends(vertices, old vertices)
  claim covers(points, indices, vertices, old vertices.size, vertices.size)

  for at, point in points {
    // Each point so far has become a vertex, or has found one that equals it.
    invariant covers(points[..at], indices[..at], vertices, old vertices.size, vertices.size)

    spec (before, earlier) = (vertices, indices)
    if at % group_size == 0 { @prefetch_group(points[at..]) }
    indices[at] = @index_for(point, edit vertices)
    proof covering.carries_over(
      points[..at],
      earlier[..at],
      before,
      vertices,
      old vertices.size,
      before.size,
    )
  }
}

// How many triangles ahead the map's memory is asked for.
const lookahead = 4

// Like `weld_points`, for triangles' corners, but stops at one that would be a vertex too many.
// Returns how many of the triangles fitted.
internal inline fn Catalog.weld_triangles(
  edit self,
  triangles: [Triangle],
  edit indices: [u32],
  edit vertices: List<Point>,
  max_vertices: Int,
) -> Size {
  spec corners = all_corners(triangles)
  spec known = old vertices.size

  proved require @lists(vertices), all_differ(vertices), indices.size == 3 * triangles.size
  claim @lists(vertices) and all_differ(vertices) and extends(vertices, old vertices)
  claim if result == triangles.size {
    covers(corners, indices, vertices, known, vertices.size)
  } else {
    result < triangles.size and vertices.size == max_vertices < known + corners.size
  }

  claim if known <= max_vertices { vertices.size <= max_vertices }

  // The loop comes to the first few too soon to ask for them. A new map has nothing to wait for.
  if @size > 0 {
    for triangle in triangles.first_items(lookahead) { @prefetch_group(triangle) }
  }

  for number, triangle in triangles {
    if triangles.get(number + lookahead) is some(upcoming) { @map.prefetch_ahead(upcoming) }
    for place, corner in triangle {
      spec at = 3 * number + place

      // Each corner so far has become a vertex, or has found one that equals it.
      invariant covers(corners[..at], indices[..at], vertices, known, vertices.size)

      spec (before, earlier) = (vertices, indices)
      index = @index_if_fits(corner, edit vertices, max_vertices) else return number
      indices[3 * number + place] = index
      proof covering.carries_over(
        corners[..at],
        earlier[..at],
        before,
        vertices,
        known,
        before.size,
      )
    }
  }

  triangles.size
}

proof fn finds_equals_alike(map: PointMap, corner: Point, vertices: [Point]) {
  claim every vertex in vertices {
    if vertex == corner { map.index_of(vertex) == map.index_of(corner) }
  }
}
