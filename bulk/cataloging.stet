// Welds new work onto the mesh through the catalog, when there's too little to be worth a join.
part of bulk

// Welds the patches and the waiting triangles onto the vertices so far, on one core.
fn BulkWelder.weld_by_catalog(edit self) {
  claim identical(@indexed, (old self).corners()) and @waiting.size == 0 and @unjoined.is_empty()
  claim @block_count(0) <= (old self).block_count(0)

  wasted_earlier = @catalog.wasted_comparisons()
  @catalog.catch_up(@vertices)
  catalog_patches(edit @catalog, @unjoined, edit @indices.items(), edit @vertices, @indexed)
  @unjoined.clear()

  // `has_room` has seen to it that these fit, so this limit can't be passed.
  spec before = @vertices
  (start, most_vertices) = (@indices.size, @vertices.size + 3 * @waiting.size)
  @indices.grow_by(3 * @waiting.size)
  _ = @catalog.weld_triangles(
    @waiting.items(),
    edit @indices.items()[start..],
    edit @vertices,
    most_vertices,
  )
  @indexed = proof_only(@indexed + all_corners(@waiting.items()))
  proof covering.welds_more(@indexed, @indices.items(), start, before, @vertices)
  @waiting.clear()
  @wasted_comparisons += @catalog.wasted_comparisons() - wasted_earlier
}

fn catalog_patches(
  edit catalog: Catalog,
  patches: [Unjoined],
  edit indices: [u32],
  edit vertices: List<Point>,
  corners: ProofOnly<List<Point>>,
) {
  proved require catalog.lists(vertices), are_staged(corners, indices, vertices, patches)
  claim catalog.lists(vertices) and is_welded(corners, indices, vertices)
  claim vertices.size <= old vertices.size + patches.size * block.max_points

  for number, welded in patches {
    // The patches before this one are part of the mesh, and the rest are as they were.
    invariant catalog.lists(vertices) and are_staged(corners, indices, vertices, patches[number..])

    spec (indices_before, vertices_before) = (indices, vertices)
    end = patches.get(number + 1)?.start else indices.size
    var renumbered = List.filled(welded.vertices.size, u32(0))
    catalog.weld_points(welded.vertices, edit renumbered, edit vertices)
    renumber(edit indices[welded.start..end], renumbered)
    proof unstages_one(
      corners,
      indices_before,
      vertices_before,
      patches[number..],
      renumbered,
      indices,
      vertices,
    )
  }
}
