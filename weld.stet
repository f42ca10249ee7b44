// Turns loose triangles, which each have their own corners, into a mesh of shared vertices.
//
// Two corners share a vertex exactly when their coordinates are equal by `==`. So 0 and -0 are the
// same, and a corner with a NaN in it gets a vertex to itself.

pub module

import ./flat_map { FlatMap }
import ./geometry { Position, position_of }
import ./patch { weld_patch }

pub type Point = geometry.Point
pub type Triangle = geometry.Triangle

// Corner `c` of triangle `t` is at `vertices[indices[3 * t + c]]`. The vertices are in the order
// that they were first met, and each is a copy of the first corner that was there.
pub data Mesh { vertices: List<Point>, indices: List<u32> }

pub data TooManyVertices {}

TooManyVertices is Shown {
  fn text(self) -> Text {
    "the mesh has more vertices than 32-bit indices can tell apart"
  }
}

// Fewer than this are welded soonest a corner at a time.
const few_triangles = 16

// Welds triangles that are all in memory. If they come from strangers, pass a random seed, so that
// they can't have been chosen to collide. The mesh is the same for every seed.
pub fn weld(triangles: [Triangle], seed: u64 = 0) -> Mesh fails TooManyVertices {
  tested claim if succeeds { keeps_every_corner(triangles, result) }
  tested claim if succeeds { shares_exactly_equal_corners(triangles, result) }

  if few_triangles <= triangles.size <= patch.max_triangles {
    var indices = List.filled(3 * triangles.size, u32(0))
    vertices = weld_patch(triangles, edit indices, seed).vertices
    return Mesh { vertices, indices }
  }

  var welder = Welder(seed)
  welder.add(triangles)
  welder.finish()
}

// Welds triangles that arrive in batches, as from a file, so that they needn't all be kept.
pub type Welder {
  index_at: FlatMap<Position, u32>,
  mesh: Mesh = Mesh { vertices: [], indices: [] },
  max_vertices: Int = 1 << 32,  // Only a test lowers this.
}

pub fn Welder.new(seed: u64 = 0) -> Welder { Welder { index_at: FlatMap.new(seed) } }

// If this fails, the mesh keeps the triangles before the one that didn't fit, and perhaps one or
// two of that one's vertices.
pub fn Welder.add(edit self, triangles: [Triangle]) fails TooManyVertices {
  // A closed surface has about half as many vertices as triangles. Starting there saves most
  // rebuilds.
  if @index_at.size == 0 { @index_at.reserve(triangles.size / 2) }
  @mesh.indices.reserve(3 * triangles.size)
  for at, triangle in triangles {
    if triangles.get(at + lookahead) is some(upcoming) { @prefetch(upcoming) }
    indices = [@index_for(triangle[0]), @index_for(triangle[1]), @index_for(triangle[2])]
    @mesh.indices.extend(indices)
  }
}

// How often a corner has been compared with a vertex that turned out to be somewhere else.
pub fn Welder.wasted_comparisons(self) -> Int { @index_at.wasted_comparisons }

pub fn Welder.finish(take self) -> Mesh { @mesh }

// How many triangles ahead the map's memory is asked for.
const lookahead = 4

fn Welder.prefetch(self, triangle: Triangle) {
  for corner in triangle {
    if position_of(corner) is some(key) { @index_at.prefetch(key) }
  }
}

// Returns the index of a corner's vertex, which it adds if there is none yet.
inline fn Welder.index_for(edit self, corner: Point) -> u32 fails TooManyVertices {
  position = position_of(corner)
  if @mesh.vertices.size == @max_vertices {
    if position is some(key) and @index_at.get(key) is some(index) { return index }
    fail TooManyVertices {}
  }

  // NaNs stay out of the map, where each would be compared in vain with all of those before it.
  next = u32(@mesh.vertices.size)
  index = if position is some(key) { @index_at.get_or_insert(key, next) } else { next }
  if index == next { @mesh.vertices.push(corner) }
  index
}

// The claims on `weld` are written in these terms.

spec fn keeps_every_corner(triangles: [Triangle], mesh: Mesh) -> Bool {
  mesh.indices.size == 3 * triangles.size and every at, index in mesh.indices {
    corner = triangles[at / 3][at % 3]
    index < mesh.vertices.size
      and (mesh.vertices[index] == corner or identical(mesh.vertices[index], corner))
  }
}

spec fn shares_exactly_equal_corners(triangles: [Triangle], mesh: Mesh) -> Bool {
  every a in 0..mesh.indices.size {
    every b in 0..a {
      (mesh.indices[a] == mesh.indices[b]) == (triangles[a / 3][a % 3] == triangles[b / 3][b % 3])
    }
  }
}
