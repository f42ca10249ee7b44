// Cuts triangles into patches, and welds each by itself, on every core.
part of bulk

// A welded patch. Its indices begin at `start`, and are into its own vertices until it's joined.
data Unjoined { vertices: List<Point>, start: Int }

// A first patch's vertices are the mesh's as they are.
inline fn BulkWelder.weld_only_patch(edit self, triangles: [Triangle]) {
  proved require @indices.size == 0, triangles.size <= @sizes.patch

  @indices.grow_by(3 * triangles.size)
  welded = weld_patch(triangles, edit @indices.items(), @seed)
  @wasted_comparisons += welded.wasted_comparisons
  @vertices = take welded.vertices
  @indexed = proof_only(all_corners(triangles))
}

fn BulkWelder.weld_waiting(edit self) {
  claim identical(@indexed, (old self).corners()) and @waiting.size == 0
  claim @block_count(0) == (old self).block_count(0)

  if @waiting.size == 0 { return }
  waiting = replace(edit @waiting, Pile.new([origin; 3]))
  @weld_patches(waiting.items())
  @waiting = waiting
  @waiting.clear()
}

// Where each patch's indices begin, and the last one's end.
fn patch_bounds(start: Size, triangle_count: Size, size: PatchSize) -> List<Int> {
  claim result.size == patch_count(triangle_count, size) + 1
  claim every number, bound in result { bound == start + 3 * cut(number, size, triangle_count) }

  List.filled_by(
    triangle_count.ceil_div(size) + 1,
    number => start + 3 * min(number * size, triangle_count),
  )
}

inline fn patch_at(triangles: [Triangle], number: Int, size: PatchSize) -> [Triangle] {
  spec start = cut(number, size, triangles.size)
  spec end = cut(number + 1, size, triangles.size)

  claim 0 <= start <= end <= min(triangles.size, start + size)
  claim identical(all_corners(result), all_corners(triangles)[3 * start..3 * end])

  triangles.chunk_up_to(number, size)
}

fn BulkWelder.weld_patches(edit self, triangles: [Triangle]) {
  claim identical(@indexed, old @indexed + all_corners(triangles))
  claim @unjoined.size == old @unjoined.size + patch_count(triangles.size, @sizes.patch)

  (seed, size) = (@seed, @sizes.patch)
  bounds = patch_bounds(@indices.size, triangles.size, size)
  @indices.grow_by(3 * triangles.size)
  @indexed = proof_only(@indexed + all_corners(triangles))
  proof cuts_all(size, triangles.size)
  patches = weld_each(triangles, size, bounds, edit @indices.items(), seed, @indexed)
  for number, welded in take patches {
    // The patches before this one have been staged.
    invariant are_staged(
      @indexed[..bounds[number]],
      @indices.items()[..bounds[number]],
      @vertices,
      @unjoined,
    )

    proof stages_one(
      @indexed[..bounds[number + 1]],
      @indices.items()[..bounds[number + 1]],
      @vertices,
      @unjoined,
      Unjoined { vertices: welded.vertices, start: bounds[number] },
    )
    @wasted_comparisons += welded.wasted_comparisons
    @unjoined.push(Unjoined { vertices: take welded.vertices, start: bounds[number] })
  }
}

fn weld_each(
  triangles: [Triangle],
  size: PatchSize,
  bounds: [Int],
  edit indices: [u32],
  seed: u64,
  corners: ProofOnly<List<Point>>,
) -> List<Patch> {
  spec start = corners.size - 3 * triangles.size

  proved require indices.size == corners.size,
    start >= 0,
    identical(corners[start..], all_corners(triangles))
  proved require bounds.size > 0,
    bounds[0] == start,
    every number, bound in bounds { bound == start + 3 * cut(number, size, triangles.size) }
  claim result.size == bounds.size - 1 and indices[..start] == (old indices)[..start]
  claim every number, welded in result {
    is_patch(corners, indices, bounds[number], bounds[number + 1], welded.vertices)
  }

  parallel.map_parts(edit indices, bounds, (number, edit own) => {
    weld_patch(patch_at(triangles, number, size), edit own, seed)
  })
}
