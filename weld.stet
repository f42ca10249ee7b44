// Turns loose triangles, which each have their own corners, into a mesh of shared vertices.
//
// Two corners share a vertex exactly when their coordinates are equal by `==`. So 0 and -0 are the
// same, and a corner with a NaN in it gets a vertex to itself.

pub module

import ./bulk { BulkWelder }
import ./flat_map { FlatMap }
import ./geometry { Position, position_of }

pub type Point = geometry.Point
pub type Triangle = geometry.Triangle

// Corner `c` of triangle `t` is at `vertices[indices[3 * t + c]]`. The vertices are in the order
// that they were first met, and each is a copy of the first corner that was there.
pub type Mesh = geometry.Mesh

pub data TooManyVertices {}

TooManyVertices is Shown {
  fn text(self) -> Text {
    "the mesh has more vertices than 32-bit indices can tell apart"
  }
}

// Fewer than this are welded soonest a corner at a time.
const few_triangles = 6

const vertex_limit = 1 << 32

// Welds triangles that are all in memory. If they come from strangers, pass a random seed, so that
// they can't have been chosen to collide. The mesh is the same for every seed.
pub fn weld(triangles: [Triangle], seed: u64 = 0) -> Mesh fails TooManyVertices {
  tested claim if succeeds { keeps_every_corner(triangles, result) }
  tested claim if succeeds { shares_exactly_equal_corners(triangles, result) }

  // The mesh doesn't show which seed was used, so no test would notice if it were dropped here.
  claim before BulkWelder.new(given, _) { given == seed }
  claim before CornerWelder.new(_, given, _) { given == seed }

  if triangles.size >= few_triangles {
    var bulk = BulkWelder(seed)
    if bulk.has_room(triangles.size, vertex_limit) {
      bulk.add_at_once(triangles)
      return bulk.take_mesh()
    }
  }

  var welder = CornerWelder(Mesh { vertices: [], indices: [] }, seed)
  welder.add(triangles, vertex_limit)
  welder.mesh
}

// Welds triangles that arrive in batches, as from a file, so that they needn't all be kept.
pub type Welder {
  method: Method,
  max_vertices: Int = vertex_limit,  // Only a test lowers this.
}

// Welding in bulk puts work off, so it can't tell which triangle would be one too many. A welder
// that gets near the limit goes on a corner at a time.
type Method = in_bulk(BulkWelder) | by_corner(CornerWelder)

pub fn Welder.new(seed: u64 = 0) -> Welder { Welder { method: :in_bulk(BulkWelder(seed)) } }

// If this fails, the mesh keeps the triangles before the one that didn't fit, and perhaps one or
// two of that one's vertices.
pub fn Welder.add(edit self, triangles: [Triangle]) fails TooManyVertices {
  if edit @method is :in_bulk(bulk) and not bulk.has_room(triangles.size, @max_vertices) {
    mesh = bulk.take_mesh()
    @method = :by_corner(CornerWelder(mesh, bulk.seed, bulk.wasted_comparisons))
  }

  match edit @method {
    :in_bulk(bulk) => bulk.add(triangles)
    :by_corner(welder) => welder.add(triangles, @max_vertices)
  }
}

// Does the work that `add` has put off. `finish` does that too, so this is only for a caller that
// wants the full count of wasted comparisons. It may go over every vertex, so call it seldom.
pub fn Welder.flush(edit self) {
  if edit @method is :in_bulk(bulk) { bulk.flush() }
}

// How often, in the work done so far, a map has matched a corner with a vertex that turned out to
// be somewhere else.
pub fn Welder.wasted_comparisons(self) -> Int {
  match @method {
    :in_bulk(bulk) => bulk.wasted_comparisons
    :by_corner(welder) => welder.wasted_before + welder.index_at.wasted_comparisons
  }
}

pub fn Welder.finish(take self) -> Mesh {
  match edit @method {
    :in_bulk(bulk) => bulk.take_mesh()
    :by_corner(welder) => replace(edit welder.mesh, Mesh { vertices: [], indices: [] })
  }
}

// Welds a corner at a time, with one map of every vertex.
type CornerWelder { mesh: Mesh, index_at: FlatMap<Position, u32>, wasted_before: Int }

// Goes on from a mesh that's welded already.
fn CornerWelder.new(take mesh: Mesh, seed: u64, wasted_before: Int = 0) -> CornerWelder {
  var index_at = FlatMap<Position, u32>.new(seed)
  for index, vertex in mesh.vertices {
    if position_of(vertex) is some(key) { index_at.insert(key, u32(index)) }
  }

  CornerWelder { mesh, index_at, wasted_before }
}

// How many triangles ahead the map's memory is asked for.
const lookahead = 4

fn CornerWelder.add(edit self, triangles: [Triangle], max_vertices: Int) fails TooManyVertices {
  @mesh.indices.reserve(3 * triangles.size)
  for at, triangle in triangles {
    if triangles.get(at + lookahead) is some(upcoming) { @prefetch(upcoming) }
    var indices = [u32(0); 3]
    for number, corner in triangle { indices[number] = @index_for(corner, max_vertices) }
    @mesh.indices.extend(indices)
  }
}

fn CornerWelder.prefetch(self, triangle: Triangle) {
  for corner in triangle {
    if position_of(corner) is some(key) { @index_at.prefetch(key) }
  }
}

// Returns the index of a corner's vertex, which it adds if there is none yet.
inline fn CornerWelder.index_for(edit self, corner: Point, max_vertices: Int) -> u32
    fails TooManyVertices {
  position = position_of(corner)
  if @mesh.vertices.size == max_vertices {
    if position is some(key) and @index_at.get(key) is some(index) { return index }
    fail TooManyVertices {}
  }

  // NaNs stay out of the map, where each would be compared in vain with all of those before it.
  next = u32(@mesh.vertices.size)
  index = if position is some(key) { @index_at.get_or_insert(key, next) } else { next }
  if index == next { @mesh.vertices.push(corner) }
  index
}

// The claims on `weld` are written in these terms.

spec fn keeps_every_corner(triangles: [Triangle], mesh: Mesh) -> Bool {
  mesh.indices.size == 3 * triangles.size and every at, index in mesh.indices {
    corner = triangles[at / 3][at % 3]
    index < mesh.vertices.size
      and (mesh.vertices[index] == corner or identical(mesh.vertices[index], corner))
  }
}

spec fn shares_exactly_equal_corners(triangles: [Triangle], mesh: Mesh) -> Bool {
  every a in 0..mesh.indices.size {
    every b in 0..a {
      (mesh.indices[a] == mesh.indices[b]) == (triangles[a / 3][a % 3] == triangles[b / 3][b % 3])
    }
  }
}
