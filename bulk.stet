// The fast welder. It welds patches by themselves, on every core, and then joins them.

import parallel
import ./block { Block }
import ./geometry { Mesh, Point, Triangle, origin }
import ./join { Join }
import ./neighbors
import ./patch { renumber, weld_patch }
import ./pile { Pile }

// How the work is divided, which changes no answer. Only tests make these smaller.
pub data Sizes {
  patch: Int = patch.max_triangles,
  round: Int = 32,         // Small batches are collected until they fill this many patches.
  backlog: Int = 1 << 23,  // Patches aren't joined early unless they have this many vertices.
  shard: Int = 24_000,     // A map of this many fingerprints fits in a core's cache.
}

// The triangles so far are in three stages: the first have been joined, the next are in patches,
// and the last are waiting.
pub type BulkWelder {
  pub readonly seed: u64,
  sizes: Sizes,
  vertices: List<Point> = [],  // Those of the triangles that have been joined.
  indices: Pile<u32> = Pile.new(0),
  unjoined: List<Unjoined> = [],
  waiting: Pile<Triangle> = Pile.new([origin; 3]),
  pub readonly wasted_comparisons: Int = 0,
}

// A welded patch. Its indices begin at `start`, and are into its own vertices until it's joined.
data Unjoined { vertices: List<Point>, start: Int }

pub fn BulkWelder.new(seed: u64, sizes: Sizes = Sizes {}) -> BulkWelder {
  BulkWelder { seed, sizes }
}

// Whether that many more triangles are sure to fit. It counts each block as full, so that under the
// real limit of 2^32 vertices, every point also has an id.
pub fn BulkWelder.has_room(self, triangle_count: Size, max_vertices: Int) -> Bool {
  block_count = @vertices.size.ceil_div(block.max_points)
    + @unjoined.size
    + (@waiting.size + triangle_count) / @sizes.patch
    + 2  // Those that are waiting, and the new ones, may each end in a short patch.
  block_count <= max_vertices / block.max_points
}

pub fn BulkWelder.add(edit self, triangles: [Triangle]) {
  // A join goes over every vertex again, so one batch only gets its own if it outweighs the rest.
  if triangles.size > max(@sizes.patch, 2 * (@indices.size / 3 + @waiting.size)) {
    @add_at_once(triangles)
    return
  }

  round_size = @sizes.round * @sizes.patch
  var rest = triangles
  while not rest.is_empty() {
    some_more = rest.first_items(round_size - @waiting.size)
    @waiting.extend(some_more)
    rest = rest[some_more.size..]
    if @waiting.size == round_size {
      @weld_waiting()
      backlog = @unjoined.sum(welded => welded.vertices.size)
      if backlog > max(@sizes.backlog, 2 * @vertices.size) { @join([]) }
    }
  }
}

pub fn BulkWelder.flush(edit self) {
  if @indices.size == 0 and @waiting.size > 0 {
    @add_at_once(@waiting.take_items())
    return
  }

  @weld_waiting()
  _ = @waiting.take_items()  // This frees its memory before the join needs more.
  @join([])
}

pub fn BulkWelder.take_mesh(edit self) -> Mesh {
  @flush()
  Mesh { vertices: @vertices.take(), indices: @indices.take_items() }
}

// Like `add`, but puts no work off, and doesn't copy the triangles.
pub fn BulkWelder.add_at_once(edit self, triangles: [Triangle]) {
  @weld_waiting()
  if @indices.size == 0 and triangles.size <= @sizes.patch {
    @indices.grow_by(3 * triangles.size)
    welded = weld_patch(triangles, edit @indices.items(), @seed)
    @wasted_comparisons += welded.wasted_comparisons
    @vertices = take welded.vertices
    return
  }

  // In no order, a patch would have nearly as many vertices as corners, and only be a copy of them.
  if neighbors.is_in_order(triangles) {
    @weld_patches(triangles)
    @join([])
  } else {
    @join(triangles)
  }
}

fn BulkWelder.weld_waiting(edit self) {
  if @waiting.size == 0 { return }
  waiting = replace(edit @waiting, Pile.new([origin; 3]))
  @weld_patches(waiting.items())
  @waiting = waiting
  @waiting.clear()
}

// Makes room for the triangles' indices, and returns where each patch's begin and the last's end.
fn BulkWelder.add_indices(edit self, triangle_count: Size) -> List<Int> {
  start = @indices.size
  @indices.grow_by(3 * triangle_count)
  List.filled_by(triangle_count.ceil_div(@sizes.patch) + 1, number => {
    start + 3 * min(number * @sizes.patch, triangle_count)
  })
}

fn BulkWelder.weld_patches(edit self, triangles: [Triangle]) {
  (seed, size) = (@seed, @sizes.patch)
  bounds = @add_indices(triangles.size)
  patches = parallel.map_parts(edit @indices.items(), bounds, (number, edit indices) => {
    weld_patch(triangles.chunk_up_to(number, size), edit indices, seed)
  })

  for number, welded in take patches {
    @wasted_comparisons += welded.wasted_comparisons
    @unjoined.push(Unjoined { vertices: take welded.vertices, start: bounds[number] })
  }
}

// Welds the vertices so far, the patches and then some loose triangles into one mesh.
fn BulkWelder.join(edit self, loose: [Triangle]) {
  if loose.is_empty() and @unjoined.is_empty() { return }

  (known, patches) = (@vertices.take(), @unjoined.take())
  var blocks = List<Block>()
  for points in known.chunks(block.max_points) { blocks.push(:vertices(points)) }
  first_new = blocks.size  // The known vertices all differ, so they keep their indices.
  for welded in patches { blocks.push(:vertices(welded.vertices)) }
  for triangles in loose.chunks(@sizes.patch) { blocks.push(:corners(triangles)) }

  joined = Join(blocks, @seed, @sizes.shard)
  @wasted_comparisons += joined.wasted_comparisons()
  @vertices = joined.vertices(blocks)

  bounds = patches.map(welded => welded.start) + @add_indices(loose.size)
  parallel.parts(edit @indices.items(), bounds, (part, edit indices) => {
    number = first_new + part
    match blocks[number] {
      :corners(_) => joined.write_indices(number, edit indices)
      :vertices(points) => {
        var renumbered = List.filled(points.size, u32(0))
        joined.write_indices(number, edit renumbered)
        renumber(edit indices, renumbered)
      }
    }
  })
}
