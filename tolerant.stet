// The welder for a tolerance above zero.
//
// Equal corners always get one vertex, and the exact welder finds those far sooner than a grid can.
// So triangles go through that first, and only its vertices are merged.

import ./bulk { BulkWelder }
import ./cells { Cells }
import ./geometry { Mesh, Point, Triangle }
import ./grid { Grid }
import ./merging { max_round, merge }
import ./nearness { Tolerance }

pub type TolerantWelder {
  grid: Grid,
  indices: List<u32> = [],
  exact: BulkWelder,  // It has the triangles that come after those with indices.
  wasted_before: Int = 0,
}

pub fn TolerantWelder.new(tolerance: Tolerance, seed: u64) -> TolerantWelder {
  TolerantWelder { grid: Grid(Cells(tolerance, seed)), exact: BulkWelder(seed) }
}

// Returns false if a triangle didn't fit.
internal fn TolerantWelder.add(edit self, triangles: [Triangle], max_vertices: Int) -> Bool {
  if @exact.has_room(triangles.size, max_vertices - @grid.vertices.size) {
    @exact.add(triangles)
    return true
  }

  // The limit is on merged vertices, so only merging can tell whether these fit.
  @flush()
  corners = List.filled_by(3 * triangles.size, at => triangles[at / 3][at % 3])
  indices = @merge(corners, max_vertices)
  @indices.extend(indices[..indices.size - indices.size % 3])
  indices.size == corners.size
}

internal fn TolerantWelder.flush(edit self) {
  var welded = @exact.take_mesh()
  new_indices = @merge(welded.vertices, @grid.vertices.size + welded.vertices.size)
  welded.indices.parallel_each((_, edit index) => index = new_indices[index])
  @indices.append(take welded.indices)
}

fn TolerantWelder.merge(edit self, points: [Point], max_vertices: Int) -> List<u32> {
  merged = merge(edit @grid, points, max_vertices, max_round)
  @wasted_before += merged.wasted_comparisons
  merged.indices
}

pub fn TolerantWelder.wasted_comparisons(self) -> Int {
  @wasted_before + @exact.wasted_comparisons + @grid.wasted_comparisons()
}

// Leaves the welder empty.
internal fn TolerantWelder.take_mesh(edit self) -> Mesh {
  @flush()
  vertices = replace(edit @grid, Grid(@grid.cells)).into_vertices()
  Mesh { vertices, indices: @indices.take() }
}
