// The points that a join is given, by their ids, and which of them should become vertices.

import ../block { Block, max_blocks, max_points }
import ../geometry { Point, origin }

// Each block's points.
pub spec data Cloud { rows: List<List<Point>> }

pub spec fn cloud_of(blocks: [Block]) -> Cloud {
  opaque

  claim result.rows.size == blocks.size
  claim every number, block in blocks { identical(result.rows[number], block.points()) }

  Cloud { rows: blocks.map(block => block.points()) }
}

pub spec fn Cloud.has_ids_for_all(self) -> Bool {
  @rows.size <= max_blocks and every row in @rows { row.size <= max_points }
}

pub spec fn Cloud.has(self, id: Int) -> Bool {
  0 <= id and id / max_points < @rows.size and id % max_points < @rows[id / max_points].size
}

pub spec fn Cloud.point(self, id: Int) -> Point {
  opaque

  if @has(id) { @rows[id / max_points][id % max_points] } else { origin }
}

// The first point that equals this one, or else this one.
pub spec fn Cloud.leader(self, id: Int) -> Int {
  opaque

  claim result == id or (result < id and @has(result) and @point(result) == @point(id))

  range_list(0, id).find_where(other => @has(other) and @point(other) == @point(id)) else id
}

pub proof fn Cloud.leads_all(self, id: Int, other: Int) {
  require @has(other), @point(other) == @point(id)
  claim @leader(id) <= other

  unfold @leader(id)
  if other < id { prove range_list(0, id)[other] == other }
}

pub proof fn Cloud.equals_share_a_leader(self, a: Int, b: Int) {
  require @has(a), @has(b), @point(a) == @point(b)
  claim @leader(a) == @leader(b)

  @leads_all(a, @leader(b))
  @leads_all(b, @leader(a))
}
