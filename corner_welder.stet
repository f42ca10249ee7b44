// The welder for a few triangles, and for a mesh that's near the limit on vertices. It puts no work
// off, so it can tell just which corner would be one too many.

import ./catalog { Catalog }
import ./geometry { Mesh, Point, Triangle }
import ./proofs/covering { all_differ, is_welded }
import ./rules { all_corners }

pub type CornerWelder {
  pub readonly mesh: Mesh,
  pub readonly catalog: Catalog,
  wasted_in_bulk: Int,
}
  claim @catalog.lists(@mesh.vertices) and all_differ(@mesh.vertices)

// Goes on from the mesh that a bulk welder has made, or from an empty one.
internal fn CornerWelder.new(take mesh: Mesh, seed: u64, wasted_in_bulk: Int = 0) -> CornerWelder {
  proved require all_differ(mesh.vertices)
  claim identical(result.mesh, mesh)

  var catalog = Catalog(seed)
  catalog.catch_up(mesh.vertices)
  CornerWelder { mesh, catalog, wasted_in_bulk }
}

// Returns false if a triangle didn't fit. `earlier` is the corners that it has welded so far.
pub fn CornerWelder.add(
  edit self,
  triangles: [Triangle],
  max_vertices: Int,
  earlier: ProofOnly<List<Point>>,
) -> Bool {
  spec was_welded = is_welded(earlier, old @mesh.indices, old @mesh.vertices)
  spec corners = earlier + all_corners(triangles)

  claim if result and was_welded { is_welded(corners, @mesh.indices, @mesh.vertices) }
  claim result or @mesh.vertices.size == max_vertices
  claim if old @mesh.vertices.size + 3 * triangles.size <= max_vertices { result }
  claim if old @mesh.vertices.size <= max_vertices { @mesh.vertices.size <= max_vertices }

  spec before = @mesh.vertices
  start = @mesh.indices.size
  @mesh.indices.grow_by(3 * triangles.size, 0)
  count = @catalog.weld_triangles(
    triangles,
    edit @mesh.indices[start..],
    edit @mesh.vertices,
    max_vertices,
  )
  @mesh.indices.truncate(start + 3 * count)
  proof if count == triangles.size and was_welded {
    covering.welds_more(corners, @mesh.indices, start, before, @mesh.vertices)
  }

  count == triangles.size
}

pub fn CornerWelder.wasted_comparisons(self) -> Int {
  @wasted_in_bulk + @catalog.wasted_comparisons()
}

pub fn CornerWelder.into_mesh(take self) -> Mesh {
  claim identical(result, @mesh)

  take @mesh
}
