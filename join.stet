// Welds the points of many blocks with each other, on every core.

import parallel
import ./block { Block, id_of }
import ./geometry { Point, origin }
import ./shards { Matches }

// Which of 32 neighboring ids are vertices, as the first point at each position is, and how many
// vertices come before them. A vertex's index is then a matter of counting bits.
data Tally { is_vertex: u32, before: u32 }

const tallies_per_block = block.max_points / 32

pub type Join {
  matches: Matches,
  tallies: List<Tally>,
  starts: List<Int>,  // The index of each block's first vertex, and then the number of vertices.
}

pub fn Join.new(blocks: [Block], seed: u64, shard_size: Int) -> Join {
  matches = shards.find_matches(blocks, seed, shard_size)
  var tallies = List.filled(blocks.size * tallies_per_block, Tally { is_vertex: 0, before: 0 })
  tallies.parallel_chunks(tallies_per_block, (start, edit own) => {
    number = start / tallies_per_block
    mark_vertices(number, blocks[number].size(), matches, edit own)
  })

  starts = count_vertices(edit tallies)
  Join { matches, tallies, starts }
}

pub fn Join.wasted_comparisons(self) -> Int { @matches.wasted_comparisons() }

simd fn mark_vertices(number: Size, point_count: Size, matches: Matches, edit tallies: [Tally]) {
  for at in 0..point_count.ceil_div(32) {
    tallies[at].is_vertex = u32.max_value() >> max(0, 32 * (at + 1) - point_count)
  }

  parts = matches.in_block(number)
  for at, part in parts {
    shards.prefetch_after(parts, at)
    for one in part {
      if one.first != id_of(number, one.place) {
        tallies[one.place / 32].is_vertex &= ~(u32(1) << Int(one.place % 32))
      }
    }
  }
}

// Sets each tally's count, and returns the counts at the blocks' bounds.
simd fn count_vertices(edit tallies: [Tally]) -> List<Int> {
  var starts: List<Int> = [0], count = 0
  for number in 0..tallies.size / tallies_per_block {
    for edit tally in tallies.chunk(number, tallies_per_block) {
      tally.before = u32(count)
      count += tally.is_vertex.count_ones()
    }

    starts.push(count)
  }

  starts
}

// Copies out the first point at each position, in order.
pub fn Join.vertices(self, blocks: [Block]) -> List<Point> {
  var vertices = List.filled(@starts[blocks.size], origin)
  parallel.parts(edit vertices, @starts, (number, edit part) => {
    copy_vertices(blocks[number], @tallies.chunk(number, tallies_per_block), edit part)
  })

  vertices
}

simd fn copy_vertices(block: Block, tallies: [Tally], edit vertices: [Point]) {
  var count = 0
  each_vertex(tallies, place => {
    vertices[count] = block.point(u16(place))
    count += 1
  })
}

inline fn each_vertex(tallies: [Tally], visit: fn(Int)) {
  for at, tally in tallies {
    var bits = tally.is_vertex
    while bits != 0 {
      visit(32 * at + bits.trailing_zeros())
      bits &= bits - 1
    }
  }
}

// Writes the index of each of a block's points among the vertices.
pub simd fn Join.write_indices(self, number: Size, edit indices: [u32]) {
  parts = @matches.in_block(number)
  for at, part in parts {
    shards.prefetch_after(parts, at)
    for one in part { indices[one.place] = @index_of(one.first) }
  }

  var next = @starts[number]
  each_vertex(@tallies.chunk(number, tallies_per_block), place => {
    indices[place] = u32(next)
    next += 1
  })
}

inline fn Join.index_of(self, id: u32) -> u32 {
  tally = @tallies[id / 32]
  tally.before + u32((tally.is_vertex & ((u32(1) << Int(id % 32)) - 1)).count_ones())
}
