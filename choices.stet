// Keeps equal points on one vertex, even if a nearer one has appeared between them.

import ./flat_map { FlatMap }
import ./geometry { Point, Position, position_of }
import ./nearness { Tolerance, distance, is_snug }

// The vertices that points have taken. A snug point would choose the same again, and is left out.
pub type Choices { index_at: FlatMap<Position, u32> }

pub fn Choices.new(seed: u64) -> Choices { Choices { index_at: FlatMap.new(seed) } }

pub fn Choices.wasted_comparisons(self) -> Int { @index_at.wasted_comparisons }

// `indices` has each point's nearest vertex. This changes it for those that have chosen before, and
// keeps the new choices if any of these points `may_repeat`, here or later.
internal fn Choices.uphold(
  edit self,
  points: [Point],
  edit indices: [u32],
  vertices: [Point],
  tolerance: Tolerance,
  may_repeat: Bool,
) {
  if @index_at.size == 0 and not may_repeat { return }
  for at, point in points {
    @prefetch(points[at..], may_repeat)
    if indices.get(at + lookahead) is some(upcoming) { vertices.prefetch(upcoming) }

    key = position_of(point) else continue
    nearest = indices[at]
    indices[at] = if may_repeat and not is_snug(distance(point, vertices[nearest]), tolerance) {
      @index_at.copy_or_insert(key, nearest)
    } else {
      @index_at.get(key) else nearest
    }
  }
}

// How many points apart the steps of loading a choice are.
const lookahead = 16

inline fn Choices.prefetch(self, upcoming: [Point], will_insert: Bool) {
  if @index_at.size == 0 { return }
  if upcoming.get(2 * lookahead) is some(point) and position_of(point) is some(key) {
    @index_at.prefetch_tags(key)
  }

  if upcoming.get(lookahead) is some(point) and position_of(point) is some(key) {
    @index_at.prefetch_slot(key, will_insert)
  }
}
