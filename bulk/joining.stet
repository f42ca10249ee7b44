// Joins patches and loose triangles to the mesh, on every core.
part of bulk

// Welds the vertices so far, the patches and then some loose triangles into one mesh.
fn BulkWelder.join(edit self, loose: [Triangle]) {
  spec block_count = (old self).settled_blocks() + patch_count(loose.size, old @sizes.patch)

  proved require block_count <= block.max_blocks
  claim identical(@indexed, old @indexed + all_corners(loose)) and @unjoined.is_empty()
  claim @settled_blocks() <= block_count

  if loose.is_empty() and @unjoined.is_empty() { return }

  (known, patches) = (@vertices.take(), @unjoined.take())
  blocks = blocks_of(known, patches, loose, @sizes.patch)
  joined = Join(blocks, @seed, @sizes.shard)
  @wasted_comparisons += joined.wasted_comparisons()
  @vertices = joined.vertices(blocks)

  bounds =
    patches.map(welded => welded.start) + patch_bounds(@indices.size, loose.size, @sizes.patch)
  @indices.grow_by(3 * loose.size)
  @indexed = proof_only(@indexed + all_corners(loose))
  proof lines_up(@indexed, @indices.items(), known, patches, loose, @sizes.patch, blocks, bounds)

  // The known vertices all differ, so they keep their indices.
  proof keeps_known(joined, known, @indexed[..bounds[0]], @indices.items()[..bounds[0]])
  write_new_indices(joined, blocks, bounds, edit @indices.items(), @indexed)
}

fn blocks_of(
  known: [Point],
  patches: [Unjoined],
  loose: [Triangle],
  size: PatchSize,
) -> List<Block> {
  claim are_blocks_of(result, known, patches, loose, size)
  claim result.size == known_blocks(known) + patches.size + patch_count(loose.size, size)

  var blocks = List<Block>()
  for points in known.chunks(block.max_points) { blocks.push(:vertices(points)) }
  for welded in patches { blocks.push(:vertices(welded.vertices)) }
  for number in 0..loose.size.ceil_div(size) {
    blocks.push(:corners(patch_at(loose, number, size)))
  }

  blocks
}

// Gives the last blocks' corners their joined indices. `bounds` says where each one's are.
fn write_new_indices(
  joined: Join,
  blocks: [Block],
  bounds: [Int],
  edit indices: [u32],
  corners: ProofOnly<List<Point>>,
) {
  spec vertices = joined.all_vertices()
  spec skipped = blocks.size + 1 - bounds.size

  proved require identical(joined.cloud(), cloud_of(blocks)),
    are_lined_up(corners, indices, blocks, bounds)
  proved require covers(
    corners[..bounds[0]],
    indices[..bounds[0]],
    vertices,
    0,
    joined.count_before(skipped),
  )
  claim covers(corners, indices, vertices, 0, vertices.size)

  first_new = blocks.size + 1 - bounds.size
  parallel.parts(edit indices, bounds, (part, edit own) => {
    invariant every at in 0..indices.size {
      bounds[0] <= at < bounds[part] or indices[at] == (old indices)[at]
    }

    invariant every earlier in 0..part {
      is_joined(joined, skipped + earlier, corners, indices, bounds[earlier], bounds[earlier + 1])
    }

    write_block(
      joined,
      first_new + part,
      blocks[first_new + part],
      edit own,
      corners_between(corners, bounds[part], bounds[part + 1]),
    )
  })

  proof joins_up(joined, skipped, corners, indices, bounds, bounds.size - 1)
}

inline fn write_block(
  joined: Join,
  number: Size,
  own: Block,
  edit indices: [u32],
  corners: ProofOnly<List<Point>>,
) {
  spec rows = joined.cloud().rows
  spec is_ready = number < rows.size
    and identical(rows[number], own.points())
    and stands_for(own, corners, old indices)

  claim if is_ready {
    covers(
      corners,
      indices,
      joined.all_vertices(),
      joined.count_before(number),
      joined.count_before(number + 1),
    )
  }

  match own {
    :corners(_) => joined.write_indices(number, edit indices)
    :vertices(points) => {
      var renumbered = List.filled(points.size, u32(0))
      joined.write_indices(number, edit renumbered)
      renumber(edit indices, renumbered)
      proof if is_ready {
        covering.composes(
          corners,
          old indices,
          points,
          renumbered,
          indices,
          joined.all_vertices(),
          joined.count_before(number),
          joined.count_before(number + 1),
        )
      }
    }
  }
}
