// The fast welder. It welds patches by themselves, on every core, and then joins them.

part proofs/stages

import parallel
import ./block { Block }
import ./catalog { Catalog }
import ./geometry { Mesh, Point, Triangle, origin }
import ./join { Join }
import ./neighbors
import ./patch { Patch, renumber, weld_patch }
import ./pile { Pile }
import ./proofs/cloud as clouds { Cloud, cloud_of }
import ./proofs/covering { all_differ, covers, extends, is_welded }
import ./rules { all_corners }

pub type PatchSize = Int where 1 <= it <= patch.max_triangles

// How the work is divided, which changes no answer. Only tests make these smaller.
pub data Sizes {
  patch: PatchSize = patch.max_triangles,
  round: Int = 32,         // Small batches are collected until they fill this many patches.
  backlog: Int = 1 << 23,  // Patches aren't joined early unless they have this many vertices.
  shard: Int = 24_000,     // A map of this many fingerprints fits in a core's cache.
}

// With more, the joins of a small mesh in no order could waste over 0.2 comparisons per corner.
const rejoins_per_corner = 2

// Fewer than this are looked up without being made into a patch, which would allocate.
const few_triangles = 64

// The triangles so far are in three stages: the first have been joined, the next are in patches,
// and the last are waiting.
pub type BulkWelder {
  pub readonly seed: u64,
  sizes: Sizes,
  vertices: List<Point> = [],  // Those of the triangles that have been joined.
  indices: Pile<u32> = Pile.new(0),
  unjoined: List<Unjoined> = [],
  waiting: Pile<Triangle> = Pile.new([origin; 3]),
  catalog: Catalog,        // It stays empty unless the welder is flushed often.
  spent_corners: Int = 0,  // How many have paid for a flush.
  pub readonly wasted_comparisons: Int = 0,
  indexed: ProofOnly<List<Point>> = proof_only([]),  // The corners that aren't waiting.
}
  claim are_staged(@indexed, @indices.items(), @vertices, @unjoined)
  claim @catalog.follows(@vertices)

// Every corner that it has been given.
pub spec fn BulkWelder.corners(self) -> [Point] { @indexed + all_corners(@waiting.items()) }

// How many blocks a join could need, after that many more triangles.
pub spec fn BulkWelder.block_count(self, more: Int) -> Int {
  @settled_blocks() + patch_count(@waiting.size, @sizes.patch) + patch_count(more, @sizes.patch)
}

spec fn BulkWelder.settled_blocks(self) -> Int { known_blocks(@vertices) + @unjoined.size }

// A welded patch. Its indices begin at `start`, and are into its own vertices until it's joined.
data Unjoined { vertices: List<Point>, start: Int }

pub fn BulkWelder.new(seed: u64, sizes: Sizes = Sizes {}) -> BulkWelder {
  claim result.corners().size == 0 and result.block_count(0) == 0

  BulkWelder { seed, sizes, catalog: Catalog(seed) }
}

// Whether that many more triangles are sure to fit. It counts each block as full, so that under the
// real limit of 2^32 vertices, every point also has an id.
pub fn BulkWelder.has_room(self, triangle_count: Size, max_vertices: Int) -> Bool {
  claim if result {
    @block_count(triangle_count) * block.max_points <= max_vertices
  }

  claim if (@block_count(triangle_count) + 2) * block.max_points <= max_vertices { result }

  block_count = @vertices.size.ceil_div(block.max_points)
    + @unjoined.size
    + (@waiting.size + triangle_count) / @sizes.patch
    + 2  // Those that are waiting, and the new ones, may each end in a short patch.
  block_count <= max_vertices / block.max_points
}

// A call would add a tenth to the time of a weld that gets one triangle at a time.
internal inline fn BulkWelder.add(edit self, triangles: [Triangle]) {
  proved require @block_count(triangles.size) <= block.max_blocks
  claim identical(@corners(), (old self).corners() + all_corners(triangles))
  claim @block_count(0) <= (old self).block_count(triangles.size)

  // A join goes over every vertex again, so one batch only gets its own if it outweighs the rest.
  if triangles.size > max(@sizes.patch, 2 * (@indices.size / 3 + @waiting.size)) {
    @add_at_once(triangles)
    return
  }

  round_size = @sizes.round * @sizes.patch
  var rest = triangles
  proof counts_two_runs(@waiting.size, triangles.size, @sizes.patch)
  while not rest.is_empty() {
    invariant identical(
      @corners() + all_corners(rest),
      (old self).corners() + all_corners(triangles),
    )
    invariant @settled_blocks() + patch_count(@waiting.size + rest.size, @sizes.patch)
      <= (old self).block_count(triangles.size)

    some_more = rest.first_items(round_size - @waiting.size)
    spec waited = @waiting.items()
    @waiting.extend(some_more)
    proof {
      splits_corners(@waiting.items(), waited, some_more)
      splits_corners(rest, some_more, rest[some_more.size..])
    }

    rest = rest[some_more.size..]
    if @waiting.size == round_size {
      proof counts_a_round(@sizes.round, rest.size, @sizes.patch)
      @weld_waiting()
      backlog = @unjoined.sum(welded => welded.vertices.size)
      if backlog > max(@sizes.backlog, 2 * @vertices.size) { @join([]) }
    }
  }
}

internal fn BulkWelder.flush(edit self) {
  proved require @block_count(0) <= block.max_blocks
  claim identical(@indexed, (old self).corners()) and @waiting.size == 0 and @unjoined.is_empty()
  claim @block_count(0) <= (old self).block_count(0)

  if @indices.size == 0 and @waiting.size > 0 {
    @add_at_once(@waiting.take_items())
    return
  }

  if (@waiting.size > 0 or not @unjoined.is_empty()) and not @pay_for_join() {
    @look_up()
    return
  }

  @weld_waiting()
  _ = @waiting.take_items()  // This frees its memory before the join needs more.
  @join([])
}

// A join is the faster way to flush, but it goes over every vertex again. So each corner pays for
// going over a few, which keeps the time in proportion and is always enough for the first flush.
// Corners that can't pay are looked up instead, and aren't saved toward a later join.
fn BulkWelder.pay_for_join(edit self) -> Bool {
  // Even a join of few vertices takes about as long as a patch.
  price = (@vertices.size + 3 * @sizes.patch) / rejoins_per_corner
  unspent = @indices.size + 3 * @waiting.size - @spent_corners
  @spent_corners += min(price, unspent)
  price <= unspent
}

// Leaves the welder empty.
internal fn BulkWelder.take_mesh(edit self) -> Mesh {
  proved require @block_count(0) <= block.max_blocks
  claim is_welded((old self).corners(), result.indices, result.vertices)
  claim result.vertices.size <= (old self).block_count(0) * block.max_points
  claim @corners().size == 0 and @block_count(0) == 0

  @flush()

  @indexed = proof_only([])
  @catalog = Catalog(@seed)
  @spent_corners = 0
  Mesh { vertices: @vertices.take(), indices: @indices.take_items() }
}

internal inline fn BulkWelder.into_mesh(take self) -> Mesh {
  proved require @block_count(0) <= block.max_blocks

  @take_mesh()
}

// Like `add`, but puts no work off, and doesn't copy the triangles.
internal fn BulkWelder.add_at_once(edit self, triangles: [Triangle]) {
  proved require @block_count(triangles.size) <= block.max_blocks
  claim identical(@indexed, (old self).corners() + all_corners(triangles))
  claim @waiting.size == 0 and @unjoined.is_empty()
  claim @block_count(0) <= (old self).block_count(triangles.size)

  @weld_waiting()
  if @indices.size == 0 and triangles.size <= @sizes.patch {
    @indices.grow_by(3 * triangles.size)
    welded = weld_patch(triangles, edit @indices.items(), @seed)
    @wasted_comparisons += welded.wasted_comparisons
    @vertices = take welded.vertices
    @indexed = proof_only(all_corners(triangles))
    return
  }

  // In no order, a patch would have nearly as many vertices as corners, and only be a copy of them.
  if neighbors.is_in_order(triangles) {
    @weld_patches(triangles)
    @join([])
  } else {
    @join(triangles)
  }
}

fn BulkWelder.weld_waiting(edit self) {
  claim identical(@indexed, (old self).corners()) and @waiting.size == 0
  claim @block_count(0) == (old self).block_count(0)

  if @waiting.size == 0 { return }
  waiting = replace(edit @waiting, Pile.new([origin; 3]))
  @weld_patches(waiting.items())
  @waiting = waiting
  @waiting.clear()
}

// Where each patch's indices begin, and the last one's end.
fn patch_bounds(start: Size, triangle_count: Size, size: PatchSize) -> List<Int> {
  claim result.size == patch_count(triangle_count, size) + 1
  claim every number, bound in result { bound == start + 3 * cut(number, size, triangle_count) }

  List.filled_by(
    triangle_count.ceil_div(size) + 1,
    number => start + 3 * min(number * size, triangle_count),
  )
}

inline fn patch_at(triangles: [Triangle], number: Int, size: PatchSize) -> [Triangle] {
  spec start = cut(number, size, triangles.size)
  spec end = cut(number + 1, size, triangles.size)

  claim 0 <= start <= end <= min(triangles.size, start + size)
  claim identical(all_corners(result), all_corners(triangles)[3 * start..3 * end])

  triangles.chunk_up_to(number, size)
}

fn BulkWelder.weld_patches(edit self, triangles: [Triangle]) {
  claim identical(@indexed, old @indexed + all_corners(triangles))
  claim @unjoined.size == old @unjoined.size + patch_count(triangles.size, @sizes.patch)

  (seed, size) = (@seed, @sizes.patch)
  bounds = patch_bounds(@indices.size, triangles.size, size)
  @indices.grow_by(3 * triangles.size)
  @indexed = proof_only(@indexed + all_corners(triangles))
  proof cuts_all(size, triangles.size)
  patches = weld_each(triangles, size, bounds, edit @indices.items(), seed, @indexed)
  for number, welded in take patches {
    invariant are_staged(
      @indexed[..bounds[number]],
      @indices.items()[..bounds[number]],
      @vertices,
      @unjoined,
    )

    proof stages_one(
      @indexed[..bounds[number + 1]],
      @indices.items()[..bounds[number + 1]],
      @vertices,
      @unjoined,
      Unjoined { vertices: welded.vertices, start: bounds[number] },
    )
    @wasted_comparisons += welded.wasted_comparisons
    @unjoined.push(Unjoined { vertices: take welded.vertices, start: bounds[number] })
  }
}

fn weld_each(
  triangles: [Triangle],
  size: PatchSize,
  bounds: [Int],
  edit indices: [u32],
  seed: u64,
  corners: ProofOnly<List<Point>>,
) -> List<Patch> {
  spec start = corners.size - 3 * triangles.size

  proved require indices.size == corners.size,
    start >= 0,
    identical(corners[start..], all_corners(triangles))
  proved require bounds.size > 0,
    bounds[0] == start,
    every number, bound in bounds { bound == start + 3 * cut(number, size, triangles.size) }
  claim result.size == bounds.size - 1 and indices[..start] == (old indices)[..start]
  claim every number, welded in result {
    is_patch(corners, indices, bounds[number], bounds[number + 1], welded.vertices)
  }

  parallel.map_parts(edit indices, bounds, (number, edit own) => {
    weld_patch(patch_at(triangles, number, size), edit own, seed)
  })
}

// Welds the patches and the waiting triangles onto the vertices so far, on one core.
fn BulkWelder.look_up(edit self) {
  claim identical(@indexed, (old self).corners()) and @waiting.size == 0 and @unjoined.is_empty()
  claim @block_count(0) <= (old self).block_count(0)

  if @waiting.size >= few_triangles { @weld_waiting() }
  wasted_before = @catalog.wasted_comparisons()
  @catalog.catch_up(@vertices)
  look_up_patches(edit @catalog, @unjoined, edit @indices.items(), edit @vertices, @indexed)
  @unjoined.clear()

  // `has_room` has seen to it that these fit.
  spec before = @vertices
  (start, most_vertices) = (@indices.size, @vertices.size + 3 * @waiting.size)
  @indices.grow_by(3 * @waiting.size)
  _ = @catalog.weld_triangles(
    @waiting.items(),
    edit @indices.items()[start..],
    edit @vertices,
    most_vertices,
  )
  @indexed = proof_only(@indexed + all_corners(@waiting.items()))
  proof covering.welds_more(@indexed, @indices.items(), start, before, @vertices)
  @waiting.clear()
  @wasted_comparisons += @catalog.wasted_comparisons() - wasted_before
}

fn look_up_patches(
  edit catalog: Catalog,
  patches: [Unjoined],
  edit indices: [u32],
  edit vertices: List<Point>,
  corners: ProofOnly<List<Point>>,
) {
  proved require catalog.lists(vertices), are_staged(corners, indices, vertices, patches)
  claim catalog.lists(vertices) and is_welded(corners, indices, vertices)
  claim vertices.size <= old vertices.size + patches.size * block.max_points

  for number, welded in patches {
    // The patches before this one are part of the mesh, and the rest are as they were.
    invariant catalog.lists(vertices) and are_staged(corners, indices, vertices, patches[number..])
    invariant vertices.size <= old vertices.size + number * block.max_points

    spec (indices_before, vertices_before) = (indices, vertices)
    end = patches.get(number + 1)?.start else indices.size
    var renumbered = List.filled(welded.vertices.size, u32(0))
    catalog.weld_points(welded.vertices, edit renumbered, edit vertices)
    renumber(edit indices[welded.start..end], renumbered)
    proof unstages_one(
      corners,
      indices_before,
      vertices_before,
      patches[number..],
      renumbered,
      indices,
      vertices,
    )
  }
}

// Welds the vertices so far, the patches and then some loose triangles into one mesh.
fn BulkWelder.join(edit self, loose: [Triangle]) {
  spec block_count = (old self).settled_blocks() + patch_count(loose.size, old @sizes.patch)

  proved require block_count <= block.max_blocks
  claim identical(@indexed, old @indexed + all_corners(loose)) and @unjoined.is_empty()
  claim @settled_blocks() <= block_count

  if loose.is_empty() and @unjoined.is_empty() { return }

  (known, patches) = (@vertices.take(), @unjoined.take())
  blocks = blocks_of(known, patches, loose, @sizes.patch)
  joined = Join(blocks, @seed, @sizes.shard)
  @wasted_comparisons += joined.wasted_comparisons()
  @vertices = joined.vertices(blocks)

  bounds =
    patches.map(welded => welded.start) + patch_bounds(@indices.size, loose.size, @sizes.patch)
  @indices.grow_by(3 * loose.size)
  @indexed = proof_only(@indexed + all_corners(loose))
  proof lines_up(@indexed, @indices.items(), known, patches, loose, @sizes.patch, blocks, bounds)

  // The known vertices all differ, so they keep their indices.
  proof keeps_known(joined, known, @indexed[..bounds[0]], @indices.items()[..bounds[0]])
  write_new_indices(joined, blocks, bounds, edit @indices.items(), @indexed)
}

fn blocks_of(
  known: [Point],
  patches: [Unjoined],
  loose: [Triangle],
  size: PatchSize,
) -> List<Block> {
  claim are_blocks_of(result, known, patches, loose, size)
  claim result.size == known_blocks(known) + patches.size + patch_count(loose.size, size)

  var blocks = List<Block>()
  for points in known.chunks(block.max_points) { blocks.push(:vertices(points)) }
  for welded in patches { blocks.push(:vertices(welded.vertices)) }
  for number in 0..loose.size.ceil_div(size) {
    blocks.push(:corners(patch_at(loose, number, size)))
  }

  blocks
}

// Gives the last blocks' corners their joined indices. `bounds` says where each one's are.
fn write_new_indices(
  joined: Join,
  blocks: [Block],
  bounds: [Int],
  edit indices: [u32],
  corners: ProofOnly<List<Point>>,
) {
  spec vertices = joined.all_vertices()
  spec skipped = blocks.size + 1 - bounds.size

  proved require identical(joined.cloud(), cloud_of(blocks)),
    are_lined_up(corners, indices, blocks, bounds)
  proved require covers(
    corners[..bounds[0]],
    indices[..bounds[0]],
    vertices,
    0,
    joined.count_before(skipped),
  )
  claim covers(corners, indices, vertices, 0, vertices.size)

  first_new = blocks.size + 1 - bounds.size
  parallel.parts(edit indices, bounds, (part, edit own) => {
    invariant every at in 0..indices.size {
      bounds[0] <= at < bounds[part] or indices[at] == (old indices)[at]
    }

    invariant every earlier in 0..part {
      is_joined(joined, skipped + earlier, corners, indices, bounds[earlier], bounds[earlier + 1])
    }

    write_block(
      joined,
      first_new + part,
      blocks[first_new + part],
      edit own,
      corners_between(corners, bounds[part], bounds[part + 1]),
    )
  })

  proof joins_up(joined, skipped, corners, indices, bounds, bounds.size - 1)
}

inline fn write_block(
  joined: Join,
  number: Size,
  own: Block,
  edit indices: [u32],
  corners: ProofOnly<List<Point>>,
) {
  spec rows = joined.cloud().rows
  spec is_ready = number < rows.size
    and identical(rows[number], own.points())
    and stands_for(own, corners, old indices)

  claim if is_ready {
    covers(
      corners,
      indices,
      joined.all_vertices(),
      joined.count_before(number),
      joined.count_before(number + 1),
    )
  }

  match own {
    :corners(_) => joined.write_indices(number, edit indices)
    :vertices(points) => {
      var renumbered = List.filled(points.size, u32(0))
      joined.write_indices(number, edit renumbered)
      renumber(edit indices, renumbered)
      proof if is_ready {
        covering.composes(
          corners,
          old indices,
          points,
          renumbered,
          indices,
          joined.all_vertices(),
          joined.count_before(number),
          joined.count_before(number + 1),
        )
      }
    }
  }
}
