// Turns loose triangles, which each have their own corners, into a mesh of shared vertices.
//
// Without a tolerance, two corners share a vertex exactly when their coordinates are equal by `==`.
// So 0 and -0 are the same, and a corner with a NaN in it gets a vertex to itself.

pub module

import ./block { max_points }
import ./bulk { BulkWelder }
import ./collapsed
import ./corner_welder { CornerWelder }
import ./geometry
import ./nearness { Tolerance }
import ./proofs/choosing
import ./proofs/covering { is_welded }
import ./rules { all_corners, follows_rules, follows_rules_within }
import ./tolerant { TolerantWelder }

pub type Point = geometry.Point
pub type Triangle = geometry.Triangle

// Corner `c` of triangle `t` is at `vertices[indices[3 * t + c]]`. The vertices are in the order
// that they were first met, and each is a copy of the first corner that was there.
pub type Mesh = geometry.Mesh

pub data TooManyVertices {}

TooManyVertices is Shown {
  fn text(self) -> Text {
    "the mesh has more vertices than 32-bit indices can tell apart"
  }
}

pub data InvalidTolerance {}

InvalidTolerance is Shown {
  fn text(self) -> Text { "a tolerance can't be negative, infinite or NaN" }
}

// Fewer triangles than this are welded soonest a corner at a time.
const min_bulk_triangles = 6

const vertex_limit = 1 << 32

// Welds triangles that are all in memory. If they come from strangers, pass a random seed, so that
// they can't have been chosen to collide. The mesh is the same for every seed.
pub fn weld(triangles: [Triangle], seed: u64 = 0) -> Mesh fails TooManyVertices {
  claim if succeeds { follows_rules(all_corners(triangles), result) }
  claim if 3 * triangles.size <= vertex_limit { succeeds }

  // The mesh doesn't show which seed was used, so no test would notice if it were dropped here.
  claim before BulkWelder.new(given, _) { given == seed }
  claim before CornerWelder.new(_, given, _) { given == seed }

  if triangles.size >= min_bulk_triangles {
    var bulk = BulkWelder(seed)
    if bulk.has_room(triangles.size, vertex_limit) {
      bulk.add_at_once(triangles)
      mesh = bulk.take_mesh()
      proof covering.gives_the_rules(all_corners(triangles), mesh)
      return mesh
    }
  }

  var welder = CornerWelder(Mesh { vertices: [], indices: [] }, seed)
  if not welder.add(triangles, vertex_limit, proof_only([])) { fail TooManyVertices {} }
  welder.into_mesh()
}

// Like `weld`, but each corner in turn takes the nearest of the vertices that are near it, or else
// becomes the next vertex. Two points are near when, on each axis, their coordinates are equal or
// differ by at most the tolerance, with no rounding. A tie goes to the lowest-numbered vertex, and
// a corner that equals an earlier one takes that one's vertex, so that no crack opens.
pub fn weld_within(triangles: [Triangle], tolerance: F32, seed: u64 = 0) -> Mesh
    fails InvalidTolerance | TooManyVertices {
  claim if succeeds and tolerance == 0.0 { follows_rules(all_corners(triangles), result) }
  claim if succeeds and tolerance != 0.0 {
    follows_rules_within(all_corners(triangles), tolerance, result)
  }

  claim (fails InvalidTolerance) == (tolerance < 0.0 or not tolerance.is_finite())
  claim if fails TooManyVertices { 3 * triangles.size > vertex_limit }
  claim before weld(_, given) { given == seed }
  claim before TolerantWelder.new(_, given) { given == seed }

  if tolerance == 0.0 { return weld(triangles, seed) }
  var welder = Welder.within(tolerance, seed)
  welder.add(triangles)
  welder.finish()
}

// Drops each triangle that has one vertex at two or three of its corners, and returns their old
// numbers, ascending. The vertices that are still used are numbered in the order that they're met.
pub fn drop_collapsed(edit mesh: Mesh) -> ignorable List<Int> {
  require mesh.indices.size % 3 == 0
  claim result == rules.collapsed_triangles(old mesh.indices)
  claim rules.renumbers(rules.without_collapsed(old mesh.indices), old mesh.vertices, mesh)

  // So dropping again would drop nothing.
  claim every number in 0..mesh.indices.size / 3 { not rules.is_collapsed(mesh.indices, number) }

  dropped = collapsed.drop_triangles(edit mesh.indices)
  collapsed.renumber_vertices(edit mesh)
  dropped
}

// Welds triangles that arrive in batches, as from a file, so that they needn't all be kept.
pub type Welder {
  method: Method,
  max_vertices: Int = vertex_limit,  // Only a test lowers this.

  // For claims: its tolerance, every corner that `add` has been given, and whether it has taken
  // them all.
  pub readonly tolerance: ProofOnly<F32> = proof_only(0.0),
  pub readonly corners: ProofOnly<List<Point>> = proof_only([]),
  pub readonly has_all: ProofOnly<Bool> = proof_only(true),
}
  claim @max_vertices <= vertex_limit
  claim (@method is :tolerant(_)) == (@tolerance != 0.0)
  claim match @method {
    :in_bulk(bulk) =>
      identical(bulk.corners(), @corners) and bulk.block_count(0) * max_points <= @max_vertices
    :by_corner(welder) => welder.mesh.vertices.size <= @max_vertices
      and (not @has_all or is_welded(@corners, welder.mesh.indices, welder.mesh.vertices))
    :tolerant(welder) => identical(welder.corners(), @corners)
      and identical(F32(welder.tolerance()), @tolerance)
      and (not @has_all or welder.is_on_track())
      and welder.has_room_in(@max_vertices)
      and welder.most_vertices() <= @corners.size
  }

// Welding in bulk puts work off, so it can't tell which triangle would be one too many. A welder
// that gets near the limit goes on a corner at a time.
type Method = in_bulk(BulkWelder) | by_corner(CornerWelder) | tolerant(TolerantWelder)

pub fn Welder.new(seed: u64 = 0) -> Welder {
  claim result.corners.size == 0 and result.has_all and result.max_vertices == 1 << 32
  claim result.tolerance == 0.0

  Welder { method: :in_bulk(BulkWelder(seed)) }
}

// Makes a welder that gives the mesh that `weld_within` does.
pub fn Welder.within(tolerance: F32, seed: u64 = 0) -> Welder fails InvalidTolerance {
  claim fails == (tolerance < 0.0 or not tolerance.is_finite())
  claim if succeeds {
    result.corners.size == 0
      and result.has_all
      and result.max_vertices == 1 << 32
      and result.tolerance == tolerance
      and (tolerance == 0.0 or identical(result.tolerance, tolerance))
  }

  claim before TolerantWelder.new(_, given) { given == seed }

  if tolerance == 0.0 { return Welder(seed) }
  positive = Tolerance.of(tolerance) else fail InvalidTolerance {}
  Welder { method: :tolerant(TolerantWelder(positive, seed)), tolerance: proof_only(tolerance) }
}

// If this fails, the mesh keeps the triangles before the one that didn't fit, and perhaps one or
// two of that one's vertices.
pub fn Welder.add(edit self, triangles: [Triangle]) fails TooManyVertices {
  claim identical(@corners, old @corners + all_corners(triangles))
  claim @has_all == (old @has_all and succeeds)
  claim if old @has_all and @corners.size <= @max_vertices { succeeds }
  claim if fails {
    match @method {
      :in_bulk(_) => false
      :by_corner(welder) => welder.mesh.vertices.size == @max_vertices
      :tolerant(welder) => welder.vertices().size == @max_vertices
    }
  }

  earlier = @corners
  had_all = replace(edit @has_all, proof_only(false))
  @corners = proof_only(earlier + all_corners(triangles))
  if edit @method is :in_bulk(bulk) and not bulk.has_room(triangles.size, @max_vertices) {
    mesh = bulk.take_mesh()
    @method = :by_corner(CornerWelder(mesh, bulk.seed, bulk.wasted_comparisons))
  }

  has_fitted = match edit @method {
    :in_bulk(bulk) => {
      bulk.add(triangles)
      true
    }
    :by_corner(welder) => welder.add(triangles, @max_vertices, earlier)
    :tolerant(welder) => welder.add(triangles, @max_vertices)
  }

  if not has_fitted { fail TooManyVertices {} }
  @has_all = had_all
}

// Does the work that `add` has put off. `finish` does that too, so this is only for a caller that
// wants the full count of wasted comparisons. It never changes the mesh, and however often it's
// called, the whole weld takes time in proportion to the triangles. Without a tolerance, a welder
// that's flushed often keeps a map of its vertices, which takes 25 to 49 bytes for each.
pub fn Welder.flush(edit self) {
  match edit @method {
    :in_bulk(bulk) => bulk.flush()
    :by_corner(_) => {}
    :tolerant(welder) => welder.flush()
  }
}

// How often, in the work done so far, a map has matched a corner with a vertex that turned out to
// be somewhere else. With a tolerance, that includes each vertex that a corner was measured against
// and didn't take.
pub fn Welder.wasted_comparisons(self) -> Int {
  match @method {
    :in_bulk(bulk) => bulk.wasted_comparisons
    :by_corner(welder) => welder.wasted_comparisons()
    :tolerant(welder) => welder.wasted_comparisons()
  }
}

pub fn Welder.finish(take self) -> Mesh {
  claim if @has_all and @tolerance == 0.0 { follows_rules(@corners, result) } by {
    covering.gives_the_rules(@corners, result)
  }

  claim if @has_all and @tolerance != 0.0 {
    follows_rules_within(@corners, @tolerance, result)
  } by {
    choosing.gives_the_rules(@corners, @tolerance, result)
  }

  claim result.vertices.size <= @max_vertices

  match take @method {
    :in_bulk(bulk) => bulk.into_mesh()
    :by_corner(welder) => welder.into_mesh()
    :tolerant(welder) => welder.into_mesh()
  }
}
