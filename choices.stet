// Keeps equal points on one vertex, even if a nearer one has appeared between them.

import ./geometry { Point, origin }
import ./grid { Grid }
import ./nearness { Tolerance, distance, is_snug }
import ./point_map { PointMap }
import ./proofs/choosing { follow_on }
import ./proofs/covering { all_differ }
import ./proofs/remembering { nearest_after, suits }
import ./rules { merges, vertices_after }

// The vertices that points have taken. A snug point would choose the same again, and is left out.
pub type Choices { chosen: PointMap }

pub spec fn Choices.choice_for(self, point: Point) -> u32? { @chosen.index_of(point) }

// Whether it has just what it should, after those points.
pub spec fn Choices.are_of(self, seen: [Point], tolerance: F32) -> Bool {
  opaque

  every point: Point { suits(@choice_for(point), point, seen, tolerance) }
}

pub fn Choices.new(seed: u64) -> Choices {
  claim every point: Point { result.choice_for(point) is none }

  Choices { chosen: PointMap(seed) }
}

pub fn Choices.wasted_comparisons(self) -> Int { @chosen.wasted_comparisons() }

// What's known of some points that have just been merged.
pub type Arrival =
  | all_different  // No two of them are equal.
  | last           // The same, and no point will come later, so nothing need be kept.
  | with_repeats   // Some of them may be equal.

// Takes the indices that merging gave some points. It moves each point that has come before back to
// the vertex that it took then, and keeps the others' choices. `seen` is the points before these.
pub fn Choices.settle(
  edit self,
  points: [Point],
  edit indices: [u32],
  arrival: Arrival,
  grid: Grid,
  seen: ProofOnly<List<Point>>,
) {
  spec tolerance = grid.cells.tolerance
  spec was_right = (old self).are_of(seen, tolerance)
    and merges(points, old indices, vertices_after(seen, [], tolerance), grid.vertices, tolerance)
    and (arrival is :with_repeats or all_differ(points))

  claim if was_right {
    identical(grid.vertices, vertices_after(seen + points, [], tolerance))
      and follow_on(seen, points, indices, tolerance)
      and (arrival is :last or @are_of(seen + points, tolerance))
  }

  spec nearests = indices
  proof if was_right {
    remembering.merges_after(seen, points, nearests, grid.vertices, tolerance)
  }

  // Only remembering first lets a point find the choice of an equal one among these.
  if arrival is :with_repeats {
    @remember(points, indices, grid.vertices, grid.cells.tolerance, seen)
    @recall(points, edit indices)
    proof if was_right {
      remembering.recalls_all_late(self, seen, points, nearests, indices, tolerance)
    }

    return
  }

  // Recalling first is faster, since it has nothing to do until an earlier flush has kept a choice.
  @recall(points, edit indices)
  proof if was_right {
    remembering.recalls_all_early(self, seen, points, nearests, indices, tolerance)
  }

  if arrival is not :last {
    @remember(points, indices, grid.vertices, grid.cells.tolerance, seen)
  }
}

// This many points are looked up together, so that their waits for memory overlap.
const group_size = 128

// Gives each point that has a choice here the index that it chose.
fn Choices.recall(self, points: [Point], edit indices: [u32]) {
  require points.size == indices.size
  claim every at, index in indices { index == (@choice_for(points[at]) else (old indices)[at]) }

  if @chosen.is_empty() { return }
  indices.parallel_chunks(group_size, (at, edit part) => {
    @recall_group(points[at..at + part.size], edit part)
  })
}

fn Choices.recall_group(self, points: [Point], edit indices: [u32]) {
  require points.size == indices.size
  claim every at, index in indices { index == (@choice_for(points[at]) else (old indices)[at]) }

  @chosen.prefetch_group(points, will_insert: false)
  for at, point in points {
    invariant every n, index in indices {
      index == if n < at { @choice_for(points[n]) else (old indices)[n] } else { (old indices)[n] }
    }

    if @chosen.get(point) is some(index) { indices[at] = index }
  }
}

// Keeps the index of each point that isn't snug, unless it has a choice here already.
fn Choices.remember(
  edit self,
  points: [Point],
  indices: [u32],
  vertices: [Point],
  tolerance: Tolerance,
  seen: ProofOnly<List<Point>>,
) {
  spec all = seen + points
  spec was_right = (old self).are_of(seen, tolerance)
    and identical(vertices, vertices_after(all, [], tolerance))
    and indices.size == points.size
    and every at, index in indices {
      (old self).choice_for(points[at]) is not none
        or index == nearest_after(points[at], seen + points[..at], tolerance)
    }

  claim if was_right { @are_of(all, tolerance) }

  for at, point in points {
    invariant every other: Point {
      (old self).choice_for(other) is none or @choice_for(other) is not none
    }

    // Between any two points, it has just the choices that those so far call for.
    invariant if was_right { @are_of(seen + points[..at], tolerance) }

    if at % group_size == 0 {
      @prefetch_loose(points[at..], indices[at..].first_items(group_size), vertices, tolerance)
    }

    spec before = self
    @remember_one(point, indices[at], vertices[indices[at]], tolerance)
    proof if was_right {
      prove every other: Point {
        suits(@choice_for(other), other, seen + points[..at + 1], tolerance)
      } by {
        before.chosen.treats_equals_alike(point, other)
        remembering.remembers_one(
          before.choice_for(other),
          @choice_for(other),
          other,
          all,
          seen.size + at,
          indices[at],
          tolerance,
        )
      }
    }
  }
}

inline fn Choices.remember_one(edit self, point: Point, index: u32, vertex: Point, tolerance: F32) {
  spec is_loose = not is_snug(nearness.distance_between(point, vertex), tolerance)

  claim every other: Point {
    @choice_for(other)
      == if is_loose and point == other {
        (old self).choice_for(other) else some(index)
      } else {
        (old self).choice_for(other)
      }
  }

  if is_snug(distance(point, vertex), tolerance) { return }
  _ = @chosen.get_or_insert(point, index)
}

fn Choices.prefetch_loose(
  self,
  points: [Point],
  indices: [u32],
  vertices: [Point],
  tolerance: F32,
) {
  for index in indices { vertices.prefetch(index) }

  var loose = [origin; group_size], count = 0
  for at, index in indices {
    loose[count] = points[at]
    count += Int(not is_snug(distance(points[at], vertices[index]), tolerance))
  }

  @chosen.prefetch_group(loose[..count], will_insert: true)
}
