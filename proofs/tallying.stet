// What a join's tallies hold, and why counting their bits gives a vertex's index.
part of join

// Whether a word's bits say which of the 32 ids from `start` are vertices.
spec fn marks(word: u32, cloud: Cloud, start: Int) -> Bool {
  opaque

  every id in start..start + 32 { has_bit32(word, id - start) == cloud.is_vertex(id) }
}

spec fn are_marked(tallies: [Tally], cloud: Cloud, start: Int) -> Bool {
  every at, tally in tallies { marks(tally.is_vertex, cloud, start + 32 * at) }
}

spec fn are_counted(tallies: [Tally], starts: [Int], cloud: Cloud) -> Bool {
  (every at, tally in tallies { tally.before == cloud.rank(32 * at) })
    and every number, start in starts { start == cloud.rank(number * block.max_points) }
}

spec fn is_marked(tallies: [Tally], place: Int) -> Bool {
  0 <= place < 32 * tallies.size and has_bit32(tallies[place / 32].is_vertex, place % 32)
}

spec fn marks_vertices_and_more(tallies: [Tally], cloud: Cloud, start: Int) -> Bool {
  every place in 0..32 * tallies.size {
    if is_marked(tallies, place) {
      cloud.has(start + place)
    } else {
      not cloud.is_vertex(start + place)
    }
  }
}

spec fn has_unmarked(tallies: [Tally], cloud: Cloud, start: Int, matches: [shards.Match]) -> Bool {
  every one in matches {
    cloud.is_vertex(start + one.place) or not is_marked(tallies, one.place)
  }
}

spec fn has_numbered(indices: [u32], cloud: Cloud, start: Int, matches: [shards.Match]) -> Bool {
  every one in matches {
    one.place < indices.size and indices[one.place] == cloud.rank(cloud.leader(start + one.place))
  }
}

// Whether every point has its index, apart from the vertices from `end` on.
spec fn lacks_only_vertices(indices: [u32], cloud: Cloud, start: Int, end: Int) -> Bool {
  every place, index in indices {
    id = start + place
    if place < block.max_points and cloud.has(id) {
      (id >= end and cloud.is_vertex(id)) or index == cloud.rank(cloud.leader(id))
    }
  }
}

proof fn marks_each_word(tallies: [Tally], cloud: Cloud, start: Int) {
  require every place in 0..32 * tallies.size {
    is_marked(tallies, place) == cloud.is_vertex(start + place)
  }

  claim are_marked(tallies, cloud, start)
}

proof fn ranks_by_bits(word: u32, cloud: Cloud, start: Int, count: Int) {
  require marks(word, cloud, start), start >= 0, 0 <= count <= 32
  decreases count
  claim cloud.rank(start + count) == cloud.rank(start) + words.ones_below(word, count)

  if count == 0 { return }
  ranks_by_bits(word, cloud, start, count - 1)
}

proof fn VerticesLeft.ends(self) {
  require @bits == 0
  claim every id in @next_id..@first_id + 32 { not @cloud.is_vertex(id) }
  claim identical(@cloud.vertices(@first_id + 32), @cloud.vertices(@next_id))

  @cloud.skips(@next_id, @first_id + 32)
}
