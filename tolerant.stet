// The welder for a tolerance above zero.
//
// Equal corners always get one vertex, and the exact welder finds those far sooner than a grid can.
// So triangles go through that first, and only its vertices are merged.

import ./block { max_blocks, max_points }
import ./bulk { BulkWelder }
import ./cells { Cells }
import ./choices { Arrival, Choices }
import ./geometry { Mesh, Point, Triangle }
import ./grid { Grid }
import ./merging { max_round, merge }
import ./nearness { Tolerance }
import ./proofs/choosing
import ./proofs/remembering
import ./rules { all_corners, takes_nearest }

pub type TolerantWelder {
  grid: Grid,
  choices: Choices,
  indices: List<u32> = [],
  exact: BulkWelder,  // It has the triangles that come after those with indices.
  wasted_in_merging: Int = 0,
  indexed: ProofOnly<List<Point>> = proof_only([]),  // The corners that `exact` doesn't have.
}

// Every corner that it has been given.
pub spec fn TolerantWelder.corners(self) -> [Point] { @indexed + @exact.corners() }

pub spec fn TolerantWelder.tolerance(self) -> Tolerance { @grid.cells.tolerance }

// That's so until a triangle doesn't fit.
pub spec fn TolerantWelder.is_on_track(self) -> Bool {
  @has_right_mesh() and @choices.are_of(@indexed, @tolerance())
}

pub spec fn TolerantWelder.has_right_mesh(self) -> Bool {
  takes_nearest(@indexed, @indices, @grid.vertices, @tolerance())
}

// Those that have been merged.
pub spec fn TolerantWelder.vertices(self) -> [Point] { @grid.vertices }

// How many there would be if none of the other corners were merged.
pub spec fn TolerantWelder.most_vertices(self) -> Int {
  @grid.vertices.size + @exact.corners().size
}

// Whether the work that it has put off is sure to fit.
pub spec fn TolerantWelder.has_room_in(self, max_vertices: Int) -> Bool {
  @grid.vertices.size + @exact.block_count(0) * max_points
    <= max_vertices
    <= max_blocks * max_points
}

pub fn TolerantWelder.new(tolerance: Tolerance, seed: u64) -> TolerantWelder {
  claim result.corners().size == 0 and result.is_on_track() and result.tolerance() == tolerance
  claim result.most_vertices() == 0 and result.has_room_in(0)
  claim before Cells.new(_, given) { given == seed }
  claim before Choices.new(given) { given == seed }
  claim before BulkWelder.new(given, _) { given == seed }

  TolerantWelder {
    grid: Grid(Cells(tolerance, seed)),
    choices: Choices(seed),
    exact: BulkWelder(seed),
  }
}

// Returns false if a triangle didn't fit.
internal fn TolerantWelder.add(edit self, triangles: [Triangle], max_vertices: Int) -> Bool {
  spec most = (old self).most_vertices() + 3 * triangles.size

  proved require @has_room_in(max_vertices)
  claim @has_room_in(max_vertices) and @most_vertices() <= most
  claim result or @vertices().size == max_vertices < most
  claim identical(@corners(), (old self).corners() + all_corners(triangles))
  claim identical(@tolerance(), (old self).tolerance())
  claim if result and (old self).is_on_track() { @is_on_track() }

  if not @exact.has_room(triangles.size, max_vertices - @grid.vertices.size) {
    return @add_near_limit(triangles, max_vertices)
  }

  @exact.add(triangles)
  true
}

// The last flush needn't keep any choices, since no corner comes after it.
internal fn TolerantWelder.flush(edit self, is_last: Bool = false) {
  proved require @exact.block_count(0) <= max_blocks
  claim @exact.corners().size == 0 and @exact.block_count(0) == 0
  claim @vertices().size <= (old self).most_vertices()
  claim @vertices().size <= (old self).vertices().size + (old @exact).block_count(0) * max_points
  claim identical(@corners(), (old self).corners())
    and identical(@tolerance(), (old self).tolerance())
  claim if (old self).is_on_track() { @has_right_mesh() and (is_last or @is_on_track()) }

  spec corners = @exact.corners()
  var welded = @exact.take_mesh()
  var new_indices = @merge(welded.vertices, @grid.vertices.size + welded.vertices.size)
  spec (first, kept) = (welded.indices, welded.vertices)
  arrival: Arrival = if is_last { :last } else { :all_different }
  @choices.settle(welded.vertices, edit new_indices, arrival, @grid, @indexed)
  welded.indices.parallel_each((_, edit index) => index = new_indices[index])
  proof if (old self).is_on_track() {
    choosing.composes(@indexed, corners, first, kept, new_indices, welded.indices, @tolerance())
    choosing.adds_up(@indexed, @indices, corners, welded.indices, @tolerance())
    if not is_last {
      remembering.skips_repeats(@choices, @indexed, corners, first, kept, @tolerance())
    }
  }

  @indices.append(take welded.indices)
  @indexed = proof_only(@indexed + corners)
}

// The limit is on merged vertices, so only merging can tell whether these triangles fit. They skip
// the exact welder, which may have no room for them.
fn TolerantWelder.add_near_limit(edit self, triangles: [Triangle], max_vertices: Int) -> Bool {
  spec most = (old self).most_vertices() + 3 * triangles.size

  proved require @has_room_in(max_vertices)
  claim @has_room_in(max_vertices) and @most_vertices() <= most
  claim result or @vertices().size == max_vertices < most
  claim identical(@corners(), (old self).corners() + all_corners(triangles))
  claim identical(@tolerance(), (old self).tolerance())
  claim if result and (old self).is_on_track() { @is_on_track() }

  @flush()
  corners = List.filled_by(3 * triangles.size, at => triangles[at / 3][at % 3])
  var indices = @merge(corners, max_vertices)
  has_fitted = indices.size == corners.size
  indices.truncate(indices.size - indices.size % 3)
  @choices.settle(corners[..indices.size], edit indices, :with_repeats, @grid, @indexed)
  proof if has_fitted and (old self).is_on_track() {
    prove identical(corners[..indices.size], corners) and identical(corners, all_corners(triangles))
    choosing.adds_up(@indexed, @indices, corners, indices, @tolerance())
  }

  @indices.extend(indices)
  @indexed = proof_only(@indexed + all_corners(triangles))
  has_fitted
}

// Gives each point the nearest vertex so far, or the next. It stops at one that doesn't fit.
fn TolerantWelder.merge(edit self, points: [Point], max_vertices: Int) -> List<u32> {
  merged = merge(edit @grid, points, max_vertices, max_round)
  @wasted_in_merging += merged.wasted_comparisons
  merged.indices
}

pub fn TolerantWelder.wasted_comparisons(self) -> Int {
  @wasted_in_merging
    + @exact.wasted_comparisons
    + @grid.wasted_comparisons()
    + @choices.wasted_comparisons()
}

internal fn TolerantWelder.into_mesh(take self) -> Mesh {
  proved require @exact.block_count(0) <= max_blocks
  claim result.vertices.size
    <= (old self).vertices().size + (old @exact).block_count(0) * max_points
  claim if (old self).is_on_track() {
    takes_nearest((old self).corners(), result.indices, result.vertices, (old self).tolerance())
  }

  @flush(is_last: true)
  Mesh { vertices: (take @grid).into_vertices(), indices: take @indices }
}
