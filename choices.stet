// Keeps equal points on one vertex, even if a nearer one has appeared between them.

import ./flat_map { FlatMap }
import ./geometry { Point, Position, origin, position_of }
import ./nearness { Tolerance, distance, is_snug }

// The vertices that points have taken. A snug point would choose the same again, and is left out.
pub type Choices { index_at: FlatMap<Position, u32> }

pub fn Choices.new(seed: u64) -> Choices { Choices { index_at: FlatMap.new(seed) } }

pub fn Choices.wasted_comparisons(self) -> Int { @index_at.wasted_comparisons }

// This many points are looked up together, so that their waits for memory overlap.
const group_size = 128

// Gives each point that has a choice here the index that it chose.
pub fn Choices.recall(self, points: [Point], edit indices: [u32]) {
  require points.size == indices.size

  if @index_at.size == 0 { return }
  indices.parallel_chunks(group_size, (at, edit part) => {
    @recall_group(points[at..at + part.size], edit part)
  })
}

fn Choices.recall_group(self, points: [Point], edit indices: [u32]) {
  require points.size == indices.size

  @prefetch(points, will_insert: false)
  for at, point in points {
    if position_of(point) is some(key) and @index_at.get(key) is some(index) { indices[at] = index }
  }
}

// Keeps the index of each point that isn't snug, unless it has a choice here already.
internal fn Choices.remember(
  edit self,
  points: [Point],
  indices: [u32],
  vertices: [Point],
  tolerance: Tolerance,
) {
  for at, point in points {
    if at % group_size == 0 {
      @prefetch_loose(points[at..], indices[at..].first_items(group_size), vertices, tolerance)
    }

    if is_snug(distance(point, vertices[indices[at]]), tolerance) { continue }
    if position_of(point) is some(key) { _ = @index_at.copy_or_insert(key, indices[at]) }
  }
}

fn Choices.prefetch_loose(
  self,
  points: [Point],
  indices: [u32],
  vertices: [Point],
  tolerance: F32,
) {
  for index in indices { vertices.prefetch(index) }

  var loose = [origin; group_size], count = 0
  for at, index in indices {
    loose[count] = points[at]
    count += Int(not is_snug(distance(points[at], vertices[index]), tolerance))
  }

  @prefetch(loose[..count], will_insert: true)
}

// The second pass reads what the first asked for.
inline fn Choices.prefetch(self, points: [Point], will_insert: Bool) {
  for point in points { @index_at.prefetch_tags(position_of(point) else continue) }
  for point in points {
    @index_at.prefetch_slot(position_of(point) else continue, will_insert)
  }
}
