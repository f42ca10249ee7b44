// The fast welder. It welds patches by themselves, on every core, and then joins them.
//
// This file takes the batches and flushes. bulk/routes.stet chooses which way the triangles go, and
// the other parts each do one stage of the work.

part bulk/routes, bulk/patching, bulk/joining, bulk/cataloging, proofs/stages

import parallel
import ./block { Block }
import ./catalog { Catalog }
import ./geometry { Mesh, Point, Triangle, origin }
import ./join { Join }
import ./neighbors
import ./patch { Patch, renumber, weld_patch }
import ./pile { Pile }
import ./proofs/cloud as clouds { Cloud, cloud_of }
import ./proofs/covering { all_differ, covers, extends, is_welded }
import ./rules { all_corners }

pub type PatchSize = Int where 1 <= it <= patch.max_triangles

// How the work is divided, which changes no answer. Only tests make these smaller.
pub data Sizes {
  patch: PatchSize = patch.max_triangles,
  round: Int = 32,         // Small batches are collected until they fill this many patches.
  backlog: Int = 1 << 23,  // Patches aren't joined early unless they have this many vertices.
  shard: Int = 24_000,     // A map of this many fingerprints fits in a core's cache.
}

// The triangles so far are in three stages: the first have been joined, the next are in patches,
// and the last are waiting.
pub type BulkWelder {
  pub readonly seed: u64,
  sizes: Sizes,
  vertices: List<Point> = [],  // Those of the triangles that have been joined.
  indices: Pile<u32> = Pile.new(0),
  unjoined: List<Unjoined> = [],
  waiting: Pile<Triangle> = Pile.new([origin; 3]),
  catalog: Catalog,        // It stays empty unless the welder is flushed often.
  spent_corners: Int = 0,  // How many have paid for a flush.
  pub readonly wasted_comparisons: Int = 0,
  indexed: ProofOnly<List<Point>> = proof_only([]),  // The corners that aren't waiting.
}
  claim are_staged(@indexed, @indices.items(), @vertices, @unjoined)
  claim @catalog.follows(@vertices)

// Every corner that it has been given.
pub spec fn BulkWelder.corners(self) -> [Point] { @indexed + all_corners(@waiting.items()) }

// How many blocks a join could need, after that many more triangles.
pub spec fn BulkWelder.block_count(self, more: Int) -> Int {
  @settled_blocks() + patch_count(@waiting.size, @sizes.patch) + patch_count(more, @sizes.patch)
}

spec fn BulkWelder.settled_blocks(self) -> Int { known_blocks(@vertices) + @unjoined.size }

pub fn BulkWelder.new(seed: u64, sizes: Sizes = Sizes {}) -> BulkWelder {
  claim result.corners().size == 0 and result.block_count(0) == 0

  BulkWelder { seed, sizes, catalog: Catalog(seed) }
}

// Whether that many more triangles are sure to fit. It counts each block as full, so that under the
// real limit of 2^32 vertices, every point also has an id.
pub fn BulkWelder.has_room(self, triangle_count: Size, max_vertices: Int) -> Bool {
  claim if result {
    @block_count(triangle_count) * block.max_points <= max_vertices
  }

  claim if (@block_count(triangle_count) + 2) * block.max_points <= max_vertices { result }

  block_count = @vertices.size.ceil_div(block.max_points)
    + @unjoined.size
    + (@waiting.size + triangle_count) / @sizes.patch
    + 2  // Those that are waiting, and the new ones, may each end in a short patch.
  block_count <= max_vertices / block.max_points
}

// A call would add a tenth to the time of a weld that gets one triangle at a time.
internal inline fn BulkWelder.add(edit self, triangles: [Triangle]) {
  proved require @block_count(triangles.size) <= block.max_blocks
  claim identical(@corners(), (old self).corners() + all_corners(triangles))
  claim @block_count(0) <= (old self).block_count(triangles.size)

  if @is_large_batch(triangles.size) {
    @add_at_once(triangles)
    return
  }

  round_size = @sizes.round * @sizes.patch
  var rest = triangles
  proof counts_two_runs(@waiting.size, triangles.size, @sizes.patch)
  while not rest.is_empty() {
    invariant identical(
      @corners() + all_corners(rest),
      (old self).corners() + all_corners(triangles),
    )
    invariant @settled_blocks() + patch_count(@waiting.size + rest.size, @sizes.patch)
      <= (old self).block_count(triangles.size)

    some_more = rest.first_items(round_size - @waiting.size)
    spec waited = @waiting.items()
    @waiting.extend(some_more)
    proof {
      splits_corners(@waiting.items(), waited, some_more)
      splits_corners(rest, some_more, rest[some_more.size..])
    }

    rest = rest[some_more.size..]
    if @waiting.size == round_size {
      proof counts_a_round(@sizes.round, rest.size, @sizes.patch)
      @weld_waiting()
      if @has_long_backlog() { @join([]) }
    }
  }
}

// Like `add`, but puts no work off, and doesn't copy the triangles.
internal fn BulkWelder.add_at_once(edit self, triangles: [Triangle]) {
  proved require @block_count(triangles.size) <= block.max_blocks
  claim identical(@indexed, (old self).corners() + all_corners(triangles))
  claim @waiting.size == 0 and @unjoined.is_empty()
  claim @block_count(0) <= (old self).block_count(triangles.size)

  @weld_waiting()
  match @route_for(triangles) {
    :one_patch => @weld_only_patch(triangles)
    :patches => {
      @weld_patches(triangles)
      @join([])
    }
    :loose => @join(triangles)
  }
}

internal fn BulkWelder.flush(edit self) {
  proved require @block_count(0) <= block.max_blocks
  claim identical(@indexed, (old self).corners()) and @waiting.size == 0 and @unjoined.is_empty()
  claim @block_count(0) <= (old self).block_count(0)

  match @next_flush() {
    :no_work => @free_waiting()
    :at_once => @add_at_once(@waiting.take_items())
    :by_join => {
      @spent_corners += @join_price()
      @weld_waiting()
      @free_waiting()  // The join is about to need more memory.
      @join([])
    }
    :by_catalog => {
      // Corners that couldn't pay for this join aren't saved toward a later one.
      @spent_corners += @unspent_corners()
      if @is_worth_a_patch() { @weld_waiting() }
      @weld_by_catalog()
    }
  }
}

// An empty pile still has the memory that its triangles took.
inline fn BulkWelder.free_waiting(edit self) {
  proved require @waiting.size == 0

  _ = @waiting.take_items()
}

// Leaves the welder empty.
internal fn BulkWelder.take_mesh(edit self) -> Mesh {
  proved require @block_count(0) <= block.max_blocks
  claim is_welded((old self).corners(), result.indices, result.vertices)
  claim result.vertices.size <= (old self).block_count(0) * block.max_points
  claim @corners().size == 0 and @block_count(0) == 0

  @flush()

  @indexed = proof_only([])
  @catalog = Catalog(@seed)
  @spent_corners = 0
  Mesh { vertices: @vertices.take(), indices: @indices.take_items() }
}

internal inline fn BulkWelder.into_mesh(take self) -> Mesh {
  proved require @block_count(0) <= block.max_blocks

  @take_mesh()
}
