// The points that a join is given, by their ids, and which of them should become vertices.

import ../block { Block, max_blocks, max_points }
import ../geometry { Point, origin }
import ./covering { all_differ, covers }

// Each block's points.
pub spec data Cloud { rows: List<List<Point>> }

pub spec fn cloud_of(blocks: [Block]) -> Cloud {
  opaque

  claim result.rows.size == blocks.size
  claim every number, block in blocks { identical(result.rows[number], block.points()) }

  Cloud { rows: blocks.map(block => block.points()) }
}

pub spec fn Cloud.has_ids_for_all(self) -> Bool {
  @rows.size <= max_blocks and every row in @rows { row.size <= max_points }
}

pub spec fn Cloud.has(self, id: Int) -> Bool {
  0 <= id and id / max_points < @rows.size and id % max_points < @rows[id / max_points].size
}

pub spec fn Cloud.point(self, id: Int) -> Point {
  opaque

  if @has(id) { @rows[id / max_points][id % max_points] } else { origin }
}

// The first point that equals this one, or else this one.
pub spec fn Cloud.leader(self, id: Int) -> Int {
  opaque

  claim result == id or (result < id and @has(result) and @point(result) == @point(id))

  range_list(0, id).find_where(other => @has(other) and @point(other) == @point(id)) else id
}

pub proof fn Cloud.leads_all(self, id: Int, other: Int) {
  require @has(other), @point(other) == @point(id)
  claim @leader(id) <= other

  if other < id { prove range_list(0, id)[other] == other }
}

pub proof fn Cloud.equals_share_a_leader(self, a: Int, b: Int) {
  require @has(a), @has(b), @point(a) == @point(b)
  claim @leader(a) == @leader(b)

  @leads_all(a, @leader(b))
}

pub spec fn Cloud.is_vertex(self, id: Int) -> Bool { @has(id) and @leader(id) == id }

// The vertices whose ids are below `end`.
pub spec fn Cloud.vertices(self, end: Int) -> [Point] {
  opaque

  decreases max(end, 0)
  claim if end <= 0 { result.size == 0 }

  if end <= 0 { return [] }
  if @is_vertex(end - 1) { @vertices(end - 1) + [@point(end - 1)] } else { @vertices(end - 1) }
}

// A vertex's index.
pub spec fn Cloud.rank(self, id: Int) -> Int { @vertices(id).size }

pub proof fn Cloud.only_grows(self, start: Int, end: Int) {
  require 0 <= start <= end
  decreases end
  claim @rank(start) <= @rank(end) <= @rank(start) + end - start
  claim identical(@vertices(end)[..@rank(start)], @vertices(start))

  if start < end { @only_grows(start, end - 1) }
}

pub proof fn Cloud.skips(self, start: Int, end: Int) {
  require 0 <= start <= end, every id in start..end { not @is_vertex(id) }
  decreases end
  claim identical(@vertices(end), @vertices(start))

  if start < end { @skips(start, end - 1) }
}

pub proof fn Cloud.has_no_two_alike(self, end: Int) {
  require end >= 0
  decreases end
  claim all_differ(@vertices(end))

  if end == 0 { return }
  @has_no_two_alike(end - 1)
  if @is_vertex(end - 1) { @is_new(end - 1, end - 1) }
}

proof fn Cloud.is_new(self, id: Int, end: Int) {
  require 0 <= end <= id, @is_vertex(id)
  decreases end
  claim every vertex in @vertices(end) { vertex != @point(id) }

  if end == 0 { return }
  @is_new(id, end - 1)
  if @has(end - 1) and @point(end - 1) == @point(id) { @leads_all(id, end - 1) }
}

// Giving each of a block's first points its leader's index covers them.
pub proof fn Cloud.covers_row(self, number: Int, indices: [u32], count: Int) {
  spec start = number * max_points
  spec end = @rows.size * max_points

  require 0 <= number < @rows.size,
    0 <= count <= indices.size,
    indices.size == @rows[number].size,
    @has_ids_for_all()
  require every place, index in indices { index == @rank(@leader(start + place)) }
  decreases count

  claim covers(
    @rows[number][..count],
    indices[..count],
    @vertices(end),
    @rank(start),
    @rank(start + count),
  )

  @only_grows(start + count, end)
  if count == 0 { return }

  id = start + count - 1
  @covers_row(number, indices, count - 1)
  if @leader(id) != id {
    @equals_share_a_leader(@leader(id), id)
    @only_grows(@leader(id) + 1, id)
  }
}
