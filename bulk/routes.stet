// Every choice of which way triangles go. They all lead to the same mesh, and differ only in time,
// memory and waste.
//
// A large batch is welded at once, by a `Route`. Any other waits, and the waiting triangles are
// made into patches whenever they fill a round. A `Flush` then brings all that's left into the
// mesh.
part of bulk

// A join goes over every vertex again, so one batch only gets its own if it outweighs the rest.
inline fn BulkWelder.is_large_batch(self, triangle_count: Size) -> Bool {
  triangle_count > max(@sizes.patch, 2 * (@indices.size / 3 + @waiting.size))
}

// How a batch is welded at once.
type Route =
  | one_patch  // It's all that there is, and fits in one patch, which needs no join.
  | patches    // It's cut into patches, and those are joined.
  | loose      // Its corners are joined as they are.

fn BulkWelder.route_for(self, triangles: [Triangle]) -> Route {
  if @indices.size == 0 and triangles.size <= @sizes.patch { return :one_patch }

  // In no order, a patch would have nearly as many vertices as corners, and only be a copy of them.
  if neighbors.is_in_order(triangles) { :patches } else { :loose }
}

// Whether to join the patches without waiting for a flush, so that their vertices don't pile up.
fn BulkWelder.has_long_backlog(self) -> Bool {
  @unjoined.sum(welded => welded.vertices.size) > max(@sizes.backlog, 2 * @vertices.size)
}

// How a flush welds the patches and the waiting triangles.
type Flush =
  | no_work
  | at_once     // The waiting triangles are welded as one large batch would be.
  | by_join     // They're made into patches, and all of the patches are joined.
  | by_catalog  // Each point is searched for in a map of all the vertices, on one core.

fn BulkWelder.next_flush(self) -> Flush {
  if @waiting.size == 0 and @unjoined.is_empty() { return :no_work }

  // With nothing welded yet, they're a whole mesh, and can take its shorter routes. A small one
  // couldn't afford a join, and would be left to fill a catalog that it may never need again.
  if @indices.size == 0 { return :at_once }

  if @join_price() <= @unspent_corners() { :by_join } else { :by_catalog }
}

// With more, the joins of a small mesh in no order could waste over 0.2 comparisons per corner.
const rejoins_per_corner = 2

// A join is the faster way to flush, but it goes over every vertex again. So each corner pays for
// going over a few, which keeps the time in proportion and is always enough for the first flush.
// Even a join of few vertices takes about as long as a patch.
fn BulkWelder.join_price(self) -> Int { (@vertices.size + 3 * @sizes.patch) / rejoins_per_corner }

fn BulkWelder.unspent_corners(self) -> Int { @indices.size + 3 * @waiting.size - @spent_corners }

// Fewer triangles than this go to the catalog as they are, since making a patch would allocate.
const min_patch_triangles = 64

fn BulkWelder.is_worth_a_patch(self) -> Bool { @waiting.size >= min_patch_triangles }
