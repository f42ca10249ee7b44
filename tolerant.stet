// The welder for a tolerance above zero.
//
// Equal corners always get one vertex, and the exact welder finds those far sooner than a grid can.
// So triangles go through that first, and only its vertices are merged.

import ./block { max_blocks, max_points }
import ./bulk { BulkWelder }
import ./cells { Cells }
import ./geometry { Mesh, Point, Triangle }
import ./grid { Grid }
import ./merging { max_round, merge }
import ./nearness { Tolerance }

pub type TolerantWelder {
  grid: Grid,
  indices: List<u32> = [],
  exact: BulkWelder,  // It has the triangles that come after those with indices.
  wasted_before: Int = 0,
}

// Those that have been merged.
pub spec fn TolerantWelder.vertices(self) -> [Point] { @grid.vertices }

// How many there would be if none of the other corners were merged.
pub spec fn TolerantWelder.most_vertices(self) -> Int {
  @grid.vertices.size + @exact.corners().size
}

// Whether the work that it has put off is sure to fit.
pub spec fn TolerantWelder.has_room_in(self, max_vertices: Int) -> Bool {
  @grid.vertices.size + @exact.block_count(0) * max_points
    <= max_vertices
    <= max_blocks * max_points
}

pub fn TolerantWelder.new(tolerance: Tolerance, seed: u64) -> TolerantWelder {
  claim result.most_vertices() == 0 and result.has_room_in(0)

  TolerantWelder { grid: Grid(Cells(tolerance, seed)), exact: BulkWelder(seed) }
}

// Returns false if a triangle didn't fit.
internal fn TolerantWelder.add(edit self, triangles: [Triangle], max_vertices: Int) -> Bool {
  spec most = (old self).most_vertices() + 3 * triangles.size

  proved require @has_room_in(max_vertices)
  claim @has_room_in(max_vertices) and @most_vertices() <= most
  claim result or @vertices().size == max_vertices < most

  if @exact.has_room(triangles.size, max_vertices - @grid.vertices.size) {
    @exact.add(triangles)
    return true
  }

  // The limit is on merged vertices, so only merging can tell whether these fit.
  @flush()
  corners = List.filled_by(3 * triangles.size, at => triangles[at / 3][at % 3])
  indices = @merge(corners, max_vertices)
  @indices.extend(indices[..indices.size - indices.size % 3])
  indices.size == corners.size
}

internal fn TolerantWelder.flush(edit self) {
  proved require @exact.block_count(0) <= max_blocks
  claim @exact.corners().size == 0 and @exact.block_count(0) == 0
  claim @vertices().size <= (old self).most_vertices()
  claim @vertices().size <= (old self).vertices().size + (old @exact).block_count(0) * max_points

  var welded = @exact.take_mesh()
  new_indices = @merge(welded.vertices, @grid.vertices.size + welded.vertices.size)
  welded.indices.parallel_each((_, edit index) => index = new_indices[index])
  @indices.append(take welded.indices)
}

fn TolerantWelder.merge(edit self, points: [Point], max_vertices: Int) -> List<u32> {
  merged = merge(edit @grid, points, max_vertices, max_round)
  @wasted_before += merged.wasted_comparisons
  merged.indices
}

pub fn TolerantWelder.wasted_comparisons(self) -> Int {
  @wasted_before + @exact.wasted_comparisons + @grid.wasted_comparisons()
}

// Leaves the welder empty.
internal fn TolerantWelder.take_mesh(edit self) -> Mesh {
  proved require @exact.block_count(0) <= max_blocks
  claim result.vertices.size
    <= (old self).vertices().size + (old @exact).block_count(0) * max_points

  @flush()
  vertices = replace(edit @grid, Grid(@grid.cells)).into_vertices()
  Mesh { vertices, indices: @indices.take() }
}
