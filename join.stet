// Welds the points of many blocks with each other, on every core.

part proofs/tallying

import parallel
import ./block { Block, id_of }
import ./geometry { Point, origin }
import ./proofs/bits as words
import ./proofs/cloud as clouds { Cloud, cloud_of }
import ./proofs/covering { all_differ, covers }
import ./shards { Matches, mentions }

// Which of 32 neighboring ids are vertices, as the first point at each position is, and how many
// vertices come before them. A vertex's index is then a matter of counting bits.
data Tally { is_vertex: u32, before: u32 }

const tallies_per_block = block.max_points / 32

pub type Join {
  matches: Matches,
  tallies: List<Tally>,
  starts: List<Int>,  // The index of each block's first vertex, and then the number of vertices.
}
  claim @matches.cloud().has_ids_for_all() and @starts.size == @matches.cloud().rows.size + 1
  claim are_marked(@tallies, @matches.cloud(), 0)
    and are_counted(@tallies, @starts, @matches.cloud())

// What it was given, and the vertices that it makes of that.
pub spec fn Join.cloud(self) -> Cloud { @matches.cloud() }

pub spec fn Join.all_vertices(self) -> [Point] {
  @cloud().vertices(@cloud().rows.size * block.max_points)
}

pub spec fn Join.count_before(self, number: Int) -> Int { @cloud().rank(number * block.max_points) }

internal fn Join.new(blocks: [Block], seed: u64, shard_size: Int) -> Join {
  proved require blocks.size <= block.max_blocks  // Or some points would have no id.
  claim identical(result.cloud(), cloud_of(blocks))

  matches = shards.find_matches(blocks, seed, shard_size)
  var tallies = List.filled(blocks.size * tallies_per_block, Tally { is_vertex: 0, before: 0 })
  tallies.parallel_chunks(tallies_per_block, (start, edit own) => {
    invariant are_marked(tallies[..min(start, tallies.size)], matches.cloud(), 0)

    number = start / tallies_per_block
    mark_vertices(number, blocks[number].size(), matches, edit own)
  })

  starts = count_vertices(edit tallies, proof_only(matches.cloud()))
  Join { matches, tallies, starts }
}

pub fn Join.wasted_comparisons(self) -> Int { @matches.wasted_comparisons() }

simd fn mark_vertices(number: Size, point_count: Size, matches: Matches, edit tallies: [Tally]) {
  spec cloud = matches.cloud()
  spec start = number * block.max_points
  spec was_blank = every tally in old tallies { tally.is_vertex == 0 }

  proved require number < cloud.rows.size and point_count == cloud.rows[number].size
  proved require tallies.size <= tallies_per_block
  claim if was_blank { are_marked(tallies, cloud, start) }

  for at in 0..point_count.ceil_div(32) {
    invariant every place in 0..32 * tallies.size {
      not was_blank or is_marked(tallies, place) == (place < min(32 * at, point_count))
    }

    proof words.sets_all_but_top(max(0, 32 * (at + 1) - point_count))
    tallies[at].is_vertex = u32.max_value() >> max(0, 32 * (at + 1) - point_count)
  }

  parts = matches.in_block(number)
  for at, part in parts {
    invariant if was_blank { marks_vertices_and_more(tallies, cloud, start) }
    invariant every earlier in parts[..at] { has_unmarked(tallies, cloud, start, earlier) }

    shards.prefetch_after(parts, at)
    for done, one in part {
      invariant every earlier in parts[..at] { has_unmarked(tallies, cloud, start, earlier) }
      invariant has_unmarked(tallies, cloud, start, part[..done])

      if one.first != id_of(number, one.place) {
        edit tally = tallies[one.place / 32]
        proof words.clears_bit(tally.is_vertex, one.place % 32)  // The other marks stay.
        tally.is_vertex &= ~(u32(1) << Int(one.place % 32))
      }
    }
  }

  proof if was_blank { marks_each_word(tallies, cloud, start) }
}

// Sets each tally's count, and returns the counts at the blocks' bounds.
simd fn count_vertices(edit tallies: [Tally], cloud: ProofOnly<Cloud>) -> List<Int> {
  proved require are_marked(tallies, cloud, 0), tallies.size % tallies_per_block == 0
  claim are_marked(tallies, cloud, 0) and are_counted(tallies, result, cloud)
  claim result.size == tallies.size / tallies_per_block + 1

  var starts: List<Int> = [0], count = 0
  for number in 0..tallies.size / tallies_per_block {
    spec done = number * tallies_per_block

    invariant are_marked(tallies, cloud, 0) and are_counted(tallies[..done], starts, cloud)
    invariant starts.size == number + 1 and count == cloud.rank(32 * done)

    for at in number * tallies_per_block..(number + 1) * tallies_per_block {
      invariant count == cloud.rank(32 * at)

      edit tally = tallies[at]
      proof {
        ranks_by_bits(tally.is_vertex, cloud, 32 * at, 32)
        words.counts_all_bits(tally.is_vertex)
      }

      tally.before = u32(count)
      count += tally.is_vertex.count_ones()
    }

    starts.push(count)
  }

  starts
}

// Copies out the first point at each position, in order.
internal fn Join.vertices(self, blocks: [Block]) -> List<Point> {
  proved require identical(@cloud(), cloud_of(blocks))
  claim identical(result, @all_vertices())
  claim all_differ(result) by { @cloud().has_no_two_alike(blocks.size * block.max_points) }
  claim result.size <= blocks.size * block.max_points by {
    @cloud().only_grows(0, blocks.size * block.max_points)
  }

  var vertices = List.filled(@starts[blocks.size], origin)
  parallel.parts(edit vertices, @starts, (number, edit part) => {
    invariant @count_before(number) <= vertices.size
      and identical(vertices[..@count_before(number)], @cloud().vertices(number * block.max_points))

    @copy_vertices(number, blocks[number], edit part)
  })

  vertices
}

simd fn Join.copy_vertices(self, number: Size, own: Block, edit vertices: [Point]) {
  spec cloud = @cloud()
  spec start = number * block.max_points

  proved require number < cloud.rows.size and identical(own.points(), cloud.rows[number])
  proved require vertices.size == @count_before(number + 1) - @count_before(number)
  claim identical(cloud.vertices(start) + vertices, cloud.vertices(start + block.max_points))

  var count = 0
  for at, tally in @tallies.chunk(number, tallies_per_block) {
    invariant 0 <= count <= vertices.size
      and identical(cloud.vertices(start) + vertices[..count], cloud.vertices(start + 32 * at))

    var left = VerticesLeft(tally, proof_only(cloud), proof_only(start + 32 * at))
    while left.bits != 0 {
      invariant 0 <= count <= vertices.size
        and identical(cloud.vertices(start) + vertices[..count], cloud.vertices(left.next_id))

      place = 32 * at + left.take_first()
      vertices[count] = own.point(u16(place))
      count += 1
    }

    proof left.ends()
  }
}

// Writes the index of each of a block's points among the vertices.
pub simd fn Join.write_indices(self, number: Size, edit indices: [u32]) {
  spec cloud = @cloud()
  spec start = number * block.max_points
  spec is_whole = number < cloud.rows.size and old indices.size == cloud.rows[number].size

  claim if is_whole {
    covers(
      cloud.rows[number],
      indices,
      @all_vertices(),
      @count_before(number),
      @count_before(number + 1),
    )
  }

  parts = @matches.in_block(number)
  for at, part in parts {
    invariant every earlier in parts[..at] { has_numbered(indices, cloud, start, earlier) }

    shards.prefetch_after(parts, at)
    for done, one in part {
      invariant has_numbered(indices, cloud, start, part[..done])

      indices[one.place] = @index_of(one.first)
    }
  }

  var next = @starts[number]
  for at, tally in @tallies.chunk(number, tallies_per_block) {
    invariant next == cloud.rank(start + 32 * at)
      and lacks_only_vertices(indices, cloud, start, start + 32 * at)

    var left = VerticesLeft(tally, proof_only(cloud), proof_only(start + 32 * at))
    while left.bits != 0 {
      invariant next == cloud.rank(left.next_id)
        and lacks_only_vertices(indices, cloud, start, left.next_id)

      place = 32 * at + left.take_first()
      indices[place] = u32(next)
      next += 1
    }

    proof left.ends()
  }

  proof if is_whole {
    cloud.covers_row(number, indices, indices.size)
    cloud.skips(start + indices.size, start + block.max_points)
  }
}

inline fn Join.index_of(self, id: u32) -> u32 {
  claim result == @cloud().rank(id)

  tally = @tallies[id / 32]
  proof {
    ranks_by_bits(tally.is_vertex, @cloud(), id / 32 * 32, id % 32)
    words.counts_low_bits(tally.is_vertex, id % 32)
  }

  tally.before + u32((tally.is_vertex & ((u32(1) << Int(id % 32)) - 1)).count_ones())
}

// The vertices of one tally that a loop hasn't come to yet, which are those from `next_id` on.
type VerticesLeft {
  bits: u32,
  cloud: ProofOnly<Cloud>,
  first_id: ProofOnly<Size>,
  next_id: ProofOnly<Int>,
}
  claim @first_id <= @next_id <= @first_id + 32
  claim every id in @first_id..@first_id + 32 {
    has_bit32(@bits, id - @first_id) == (id >= @next_id and @cloud.is_vertex(id))
  }

inline fn VerticesLeft.new(
  tally: Tally,
  cloud: ProofOnly<Cloud>,
  first_id: ProofOnly<Size>,
) -> VerticesLeft {
  proved require marks(tally.is_vertex, cloud, first_id)

  VerticesLeft { bits: tally.is_vertex, cloud, first_id, next_id: proof_only(first_id) }
}

// Returns the next one's place in the tally.
inline fn VerticesLeft.take_first(edit self) -> Int {
  proved require @bits != 0
  claim 0 <= result < 32
    and @next_id == @first_id + result + 1
    and @cloud.is_vertex(@first_id + result)
  claim every id in old @next_id..@first_id + result { not @cloud.is_vertex(id) }
  claim identical(@cloud.vertices(@first_id + result), @cloud.vertices(old @next_id))
  claim identical(
    @cloud.vertices(@next_id),
    @cloud.vertices(old @next_id) + [@cloud.point(@first_id + result)],
  )

  place = @bits.trailing_zeros()
  proof @cloud.skips(@next_id, @first_id + place)

  @bits &= @bits - 1
  @next_id = proof_only(@first_id + place + 1)
  place
}
