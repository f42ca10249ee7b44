// How the bulk welder's stages fit together, and how many blocks they can need.
part of bulk

spec fn patch_count(triangle_count: Int, size: PatchSize) -> Int {
  opaque

  claim result >= 0 and (result == 0) == (triangle_count <= 0)

  if triangle_count <= 0 { 0 } else { (triangle_count - 1) / size + 1 }
}

spec fn known_blocks(known: [Point]) -> Int {
  (known.size + block.max_points - 1) / block.max_points
}

proof fn counts_two_runs(a: Int, b: Int, size: PatchSize) {
  require a >= 0, b >= 0
  claim (a + b) / size
    <= patch_count(a + b, size)
    <= patch_count(a, size) + patch_count(b, size)
    <= (a + b) / size + 2
}

proof fn counts_a_round(round: Int, rest: Int, size: PatchSize) {
  require round * size >= 0, rest >= 0
  claim patch_count(round * size + rest, size)
    == patch_count(round * size, size) + patch_count(rest, size)
}

// The triangle that a patch begins with.
spec fn cut(number: Int, size: PatchSize, triangle_count: Int) -> Int {
  opaque

  min(number * size, triangle_count)
}

proof fn cuts_all(size: PatchSize, count: Int) {
  require count >= 0
  claim cut(0, size, count) == 0 and cut(patch_count(count, size), size, count) == count
  claim every number in 0..patch_count(count, size) {
    0 <= cut(number, size, count) < cut(number + 1, size, count) <= count
  }
}

proof fn splits_corners(whole: [Triangle], a: [Triangle], b: [Triangle]) {
  require identical(whole, a + b)
  claim identical(all_corners(whole), all_corners(a) + all_corners(b))
}

// Whether the corners from `start` to `end` have indices into a block's worth of their own
// vertices.
spec fn is_patch(
  corners: [Point],
  indices: [u32],
  start: Int,
  end: Int,
  vertices: [Point],
) -> Bool {
  0 <= start <= end <= min(corners.size, indices.size)
    and vertices.size <= block.max_points
    and covers(corners[start..end], indices[start..end], vertices, 0, vertices.size)
}

spec fn start_of(patches: [Unjoined], number: Int, end: Int) -> Int {
  if 0 <= number < patches.size { patches[number].start } else { end }
}

// The first corners are welded, and the rest are in patches.
spec fn are_staged(
  corners: [Point],
  indices: [u32],
  vertices: [Point],
  patches: [Unjoined],
) -> Bool {
  opaque

  claim if result { indices.size == corners.size }

  joined = start_of(patches, 0, corners.size)
  indices.size == corners.size
    and 0 <= joined <= corners.size
    and is_welded(corners[..joined], indices[..joined], vertices)
    and every number, one in patches {
      one.start < corners.size
        and is_patch(
          corners,
          indices,
          one.start,
          start_of(patches, number + 1, corners.size),
          one.vertices,
        )
    }
}

proof fn stages_one(
  corners: [Point],
  indices: [u32],
  vertices: [Point],
  patches: [Unjoined],
  one: Unjoined,
) {
  require is_patch(corners, indices, one.start, corners.size, one.vertices),
    one.start < corners.size,
    indices.size == corners.size
  require are_staged(corners[..one.start], indices[..one.start], vertices, patches)
  claim are_staged(corners, indices, vertices, patches + [one])
}

// The first patch's vertices can be welded onto the mesh, and its indices then renumbered.
proof fn unstages_one(
  corners: [Point],
  indices: [u32],
  vertices: [Point],
  patches: [Unjoined],
  renumbered: [u32],
  new_indices: [u32],
  new_vertices: [Point],
) {
  spec (start, end) = (start_of(patches, 0, corners.size), start_of(patches, 1, corners.size))

  require patches.size > 0, are_staged(corners, indices, vertices, patches)
  require extends(new_vertices, vertices), all_differ(new_vertices)
  require covers(patches[0].vertices, renumbered, new_vertices, vertices.size, new_vertices.size)
  require new_indices.size == indices.size,
    every at, index in new_indices {
      if start <= at < end { renumbered.get(indices[at]) == index } else { index == indices[at] }
    }

  claim are_staged(corners, new_indices, new_vertices, patches[1..])

  covering.composes(
    corners[start..end],
    indices[start..end],
    patches[0].vertices,
    renumbered,
    new_indices[start..end],
    new_vertices,
    vertices.size,
    new_vertices.size,
  )
  covering.welds_more(corners[..end], new_indices[..end], start, vertices, new_vertices)
}

spec fn known_row(known: [Point], number: Int) -> [Point] {
  require 0 <= number < known_blocks(known)

  known[number * block.max_points..min((number + 1) * block.max_points, known.size)]
}

spec fn are_blocks_of(
  blocks: [Block],
  known: [Point],
  patches: [Unjoined],
  loose: [Triangle],
  size: PatchSize,
) -> Bool {
  every at, one in blocks {
    number = at - known_blocks(known)
    (start, end) = (
      cut(number - patches.size, size, loose.size),
      cut(number - patches.size + 1, size, loose.size),
    )
    if number < 0 {
      identical(one.points(), known_row(known, at))
    } else if number < patches.size {
      one is :vertices(points) and identical(points, patches[number].vertices)
    } else {
      one is :corners(_)
        and 0 <= start <= end <= min(loose.size, start + size)
        and identical(one.points(), all_corners(loose)[3 * start..3 * end])
    }
  }
}

// Whether a block has these corners, or the vertices that their indices are into.
spec fn stands_for(own: Block, corners: [Point], indices: [u32]) -> Bool {
  match own {
    :corners(_) => identical(own.points(), corners) and indices.size == corners.size
    :vertices(points) => covers(corners, indices, points, 0, points.size)
  }
}

// Whether the last blocks stand for the corners between the bounds, which go on to the end.
spec fn are_lined_up(corners: [Point], indices: [u32], blocks: [Block], bounds: [Int]) -> Bool {
  0 < bounds.size <= blocks.size + 1
    and indices.size == corners.size
    and 0 <= bounds[0] <= corners.size
    and bounds[bounds.size - 1] == corners.size
    and every part in 0..bounds.size - 1 {
      (start, end) = (bounds[part], bounds[part + 1])
      0 <= start <= end <= corners.size
        and stands_for(
          blocks[blocks.size + 1 - bounds.size + part],
          corners[start..end],
          indices[start..end],
        )
    }
}

proof fn lines_up(
  corners: [Point],
  indices: [u32],
  known: [Point],
  patches: [Unjoined],
  loose: [Triangle],
  size: PatchSize,
  blocks: [Block],
  bounds: [Int],
) {
  spec staged = corners.size - 3 * loose.size

  require staged >= 0,
    indices.size == corners.size,
    identical(corners[staged..], all_corners(loose))
  require are_staged(corners[..staged], indices[..staged], known, patches),
    are_blocks_of(blocks, known, patches, loose, size)
  require bounds.size == patches.size + patch_count(loose.size, size) + 1,
    blocks.size == known_blocks(known) + bounds.size - 1
  require every part, bound in bounds {
    bound == start_of(patches, part, staged + 3 * cut(part - patches.size, size, loose.size))
  }

  claim are_lined_up(corners, indices, blocks, bounds)
    and is_welded(corners[..bounds[0]], indices[..bounds[0]], known)
}

spec fn begins_with(cloud: Cloud, known: [Point]) -> Bool {
  known_blocks(known) <= cloud.rows.size and every number in 0..known_blocks(known) {
    identical(cloud.rows[number], known_row(known, number))
  }
}

proof fn keeps_known(joined: Join, known: [Point], corners: [Point], indices: [u32]) {
  spec end = known_blocks(known) * block.max_points

  require begins_with(joined.cloud(), known), is_welded(corners, indices, known)

  claim covers(corners, indices, joined.all_vertices(), 0, joined.count_before(known_blocks(known)))
  claim extends(joined.all_vertices(), known)

  are_all_vertices(joined.cloud(), known, known.size)
  joined.cloud().skips(known.size, end)
  joined.cloud().only_grows(end, joined.cloud().rows.size * block.max_points)
  covering.carries_over(corners, indices, known, joined.all_vertices(), 0, known.size)
}

proof fn are_all_vertices(cloud: Cloud, known: [Point], count: Int) {
  require begins_with(cloud, known), all_differ(known), 0 <= count <= known.size
  decreases count
  claim identical(cloud.vertices(count), known[..count])

  if count == 0 { return }
  are_all_vertices(cloud, known, count - 1)
}

spec fn is_joined(
  joined: Join,
  number: Int,
  corners: [Point],
  indices: [u32],
  start: Int,
  end: Int,
) -> Bool {
  0 <= start <= end <= min(corners.size, indices.size)
    and covers(
      corners[start..end],
      indices[start..end],
      joined.all_vertices(),
      joined.count_before(number),
      joined.count_before(number + 1),
    )
}

proof fn joins_up(
  joined: Join,
  skipped: Int,
  corners: [Point],
  indices: [u32],
  bounds: [Int],
  count: Int,
) {
  require 0 <= count < bounds.size, 0 <= bounds[0] <= corners.size, indices.size == corners.size
  require covers(
    corners[..bounds[0]],
    indices[..bounds[0]],
    joined.all_vertices(),
    0,
    joined.count_before(skipped),
  )
  require every part in 0..count {
    is_joined(joined, skipped + part, corners, indices, bounds[part], bounds[part + 1])
  }

  decreases count
  claim 0 <= bounds[count] <= corners.size
    and covers(
      corners[..bounds[count]],
      indices[..bounds[count]],
      joined.all_vertices(),
      0,
      joined.count_before(skipped + count),
    )

  if count == 0 { return }
  joins_up(joined, skipped, corners, indices, bounds, count - 1)
  (start, end) = (bounds[count - 1], bounds[count])
  covering.adds_up(
    corners[..end],
    indices[..end],
    start,
    joined.all_vertices(),
    0,
    joined.count_before(skipped + count - 1),
    joined.count_before(skipped + count),
  )
}

// A closure can't say `proof_only` itself.
inline fn corners_between(
  corners: ProofOnly<List<Point>>,
  start: Int,
  end: Int,
) -> ProofOnly<List<Point>> {
  proof_only(if 0 <= start <= end <= corners.size { corners[start..end] } else { [] })
}
