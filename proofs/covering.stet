// What every stage of the welder does to its points, and why the stages add up to a welded mesh.

import ../geometry { Mesh, Point }
import ../rules

// Whether each corner in turn either is copied as the next of `points`, or is given an earlier one
// that equals it. `from` of them were there before these corners, and `to` are afterward.
pub spec fn covers(corners: [Point], indices: [u32], points: [Point], from: Int, to: Int) -> Bool {
  opaque

  decreases corners.size
  claim if result {
    indices.size == corners.size and 0 <= from <= to <= points.size and to - from <= corners.size
  }

  if indices.size != corners.size or not (0 <= from <= to <= points.size) { return false }
  if corners.size == 0 { return from == to }
  last = corners.size - 1
  (corner, index) = (corners[last], indices[last])
  (index == to - 1
      and identical(points[index], corner)
      and covers(corners[..last], indices[..last], points, from, to - 1))
    or (index < to
      and points[index] == corner
      and covers(corners[..last], indices[..last], points, from, to))
}

pub spec fn all_differ(points: [Point]) -> Bool {
  every at in 0..points.size {
    every earlier in 0..at { points[earlier] != points[at] }
  }
}

pub spec fn is_welded(corners: [Point], indices: [u32], vertices: [Point]) -> Bool {
  covers(corners, indices, vertices, 0, vertices.size) and all_differ(vertices)
}

pub spec fn extends(points: [Point], earlier: [Point]) -> Bool {
  earlier.size <= points.size and identical(points[..earlier.size], earlier)
}

pub proof fn begins(points: [Point], from: Int) {
  require 0 <= from <= points.size
  claim covers([], [], points, from, from)
}

// The points beyond `to` don't matter.
pub proof fn carries_over(
  corners: [Point],
  indices: [u32],
  points: [Point],
  others: [Point],
  from: Int,
  to: Int,
) {
  require covers(corners, indices, points, from, to), to <= others.size
  require every at in 0..to { identical(others[at], points[at]) }
  decreases corners.size
  claim covers(corners, indices, others, from, to)

  if corners.size == 0 { return }
  last = corners.size - 1
  carries_over(
    corners[..last],
    indices[..last],
    points,
    others,
    from,
    count_before(corners, indices, points, from, to),
  )
}

// Whether a corner got the vertex that equals it, or else a new one at the end.
pub spec fn is_next_index(index: u32, corner: Point, before: [Point], after: [Point]) -> Bool {
  if index < before.size {
    before[index] == corner and identical(after, before)
  } else {
    index == before.size
      and identical(after, before + [corner])
      and every vertex in before { vertex != corner }
  }
}

pub proof fn welds_one(corners: [Point], indices: [u32], at: Int, before: [Point], after: [Point]) {
  require 0 <= at < corners.size, at < indices.size, is_welded(corners[..at], indices[..at], before)
  require is_next_index(indices[at], corners[at], before, after)
  claim is_welded(corners[..at + 1], indices[..at + 1], after)

  carries_over(corners[..at], indices[..at], before, after, 0, before.size)
}

// How many points there were before the last corner.
pub spec fn count_before(
  corners: [Point],
  indices: [u32],
  points: [Point],
  from: Int,
  to: Int,
) -> Int {
  opaque

  require covers(corners, indices, points, from, to), corners.size > 0
  claim covers(corners[..corners.size - 1], indices[..corners.size - 1], points, from, result)
  claim (result == to - 1
      and indices[corners.size - 1] == result
      and identical(points[result], corners[corners.size - 1]))
    or (result == to
      and indices[corners.size - 1] < to
      and points[indices[corners.size - 1]] == corners[corners.size - 1])

  last = corners.size - 1
  unfold covers(corners, indices, points, from, to)
  is_repeat = indices[last] < to
    and points[indices[last]] == corners[last]
    and covers(corners[..last], indices[..last], points, from, to)
  if is_repeat { to } else { to - 1 }
}

// The corners before `middle` and those after it can be covered separately.
pub proof fn adds_up(
  corners: [Point],
  indices: [u32],
  middle: Int,
  points: [Point],
  from: Int,
  between: Int,
  to: Int,
) {
  require 0 <= middle <= corners.size, indices.size == corners.size
  require covers(corners[..middle], indices[..middle], points, from, between)
  require covers(corners[middle..], indices[middle..], points, between, to)
  decreases corners.size
  claim covers(corners, indices, points, from, to)

  if middle == corners.size { return }

  last = corners.size - 1
  count = count_before(corners[middle..], indices[middle..], points, between, to)
  adds_up(corners[..last], indices[..last], middle, points, from, between, count)
}

// The corners from `middle` on can be welded onto the mesh of those before them.
pub proof fn welds_more(
  corners: [Point],
  indices: [u32],
  middle: Int,
  before: [Point],
  after: [Point],
) {
  require 0 <= middle <= corners.size, indices.size == corners.size
  require is_welded(corners[..middle], indices[..middle], before), extends(after, before)
  require covers(corners[middle..], indices[middle..], after, before.size, after.size),
    all_differ(after)
  claim is_welded(corners, indices, after)

  carries_over(corners[..middle], indices[..middle], before, after, 0, before.size)
  adds_up(corners, indices, middle, after, 0, before.size, after.size)
}

pub proof fn keeps_positions(
  corners: [Point],
  indices: [u32],
  points: [Point],
  from: Int,
  to: Int,
) {
  require covers(corners, indices, points, from, to)
  decreases corners.size
  claim every at in 0..corners.size {
    indices[at] < to
      and (points[indices[at]] == corners[at] or identical(points[indices[at]], corners[at]))
  }

  if corners.size == 0 { return }
  last = corners.size - 1
  keeps_positions(
    corners[..last],
    indices[..last],
    points,
    from,
    count_before(corners, indices, points, from, to),
  )
}

// If there are as many points as corners, each corner is the point with its own number.
pub proof fn keeps_all(corners: [Point], indices: [u32], points: [Point]) {
  require covers(corners, indices, points, 0, corners.size)
  decreases corners.size
  claim every at, index in indices { index == at and identical(points[at], corners[at]) }

  if corners.size == 0 { return }
  last = corners.size - 1
  keeps_all(corners[..last], indices[..last], points)
}

// A second stage can take the points that the first one kept, and renumber the first one's indices.
pub proof fn composes(
  corners: [Point],
  first: [u32],
  kept: [Point],
  second: [u32],
  both: [u32],
  points: [Point],
  from: Int,
  to: Int,
) {
  require covers(corners, first, kept, 0, second.size),
    covers(kept[..second.size], second, points, from, to)
  require both.size == first.size, every at in 0..first.size { second.get(first[at]) == both[at] }
  decreases corners.size
  claim covers(corners, both, points, from, to)

  if corners.size == 0 { return }

  last = corners.size - 1
  kept_count = count_before(corners, first, kept, 0, second.size)
  count = if kept_count == second.size {
    to
  } else {
    count_before(kept[..second.size], second, points, from, to)
  }

  keeps_positions(corners[..last], first[..last], kept, 0, kept_count)
  composes(
    corners[..last],
    first[..last],
    kept,
    second[..kept_count],
    both[..last],
    points,
    from,
    count,
  )
  keeps_positions(kept[..second.size], second, points, from, to)
}

pub proof fn gives_the_rules(corners: [Point], mesh: Mesh) {
  require is_welded(corners, mesh.indices, mesh.vertices)
  claim rules.follows_rules(corners, mesh)

  keeps_positions(corners, mesh.indices, mesh.vertices, 0, mesh.vertices.size)
  shares_exactly(corners, mesh.indices, mesh.vertices, mesh.vertices.size)
  numbers_in_order(corners, mesh.indices, mesh.vertices, mesh.vertices.size)
}

proof fn shares_exactly(corners: [Point], indices: [u32], points: [Point], to: Int) {
  require covers(corners, indices, points, 0, to), all_differ(points)
  decreases corners.size
  claim rules.shares_exactly_equal_corners(corners, indices)

  if corners.size == 0 { return }
  last = corners.size - 1
  count = count_before(corners, indices, points, 0, to)
  shares_exactly(corners[..last], indices[..last], points, count)
  keeps_positions(corners[..last], indices[..last], points, 0, count)
}

proof fn numbers_in_order(corners: [Point], indices: [u32], points: [Point], to: Int) {
  require covers(corners, indices, points, 0, to)
  decreases corners.size
  claim rules.numbers_as_first_met(corners, indices, points[..to])

  if corners.size == 0 { return }
  last = corners.size - 1
  count = count_before(corners, indices, points, 0, to)
  numbers_in_order(corners[..last], indices[..last], points, count)
  keeps_positions(corners[..last], indices[..last], points, 0, count)
}
