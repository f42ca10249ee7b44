// Why points can be merged in rounds, and how the list of vertices grows.

import ../geometry { Point }
import ../nearness { Tolerance, are_near, distance_between, is_snug_at }
import ../rules { keeps_vertices_apart, merges, nearest, vertices_after }

pub proof fn begins(vertices: [Point], tolerance: F32) {
  claim merges([], [], vertices, vertices, tolerance)
}

pub proof fn merges_one(
  points: [Point],
  indices: [u32],
  earlier: [Point],
  before: [Point],
  after: [Point],
  tolerance: F32,
) {
  spec last = points.size - 1

  require points.size > 0, indices.size == points.size
  require merges(points[..last], indices[..last], earlier, before, tolerance)
  require indices[last] == nearest(points[last], before, tolerance)
  require identical(
    after,
    if indices[last] < before.size { before } else { before + [points[last]] },
  )

  claim merges(points, indices, earlier, after, tolerance)
}

// The points before `middle` and those after it can be merged separately.
pub proof fn adds_up(
  points: [Point],
  indices: [u32],
  middle: Int,
  earlier: [Point],
  between: [Point],
  vertices: [Point],
  tolerance: F32,
) {
  require 0 <= middle <= points.size, indices.size == points.size
  require merges(points[..middle], indices[..middle], earlier, between, tolerance)
  require merges(points[middle..], indices[middle..], between, vertices, tolerance)
  claim merges(points, indices, earlier, vertices, tolerance)

  // Each later point meets the same vertices, whether they grew from `earlier` or from `between`.
  prove every at in middle..points.size {
    indices[at] == nearest(points[at], vertices_after(points[..at], earlier, tolerance), tolerance)
  } by {
    goes_on(points[..at], middle, earlier, tolerance)
  }
}

proof fn goes_on(points: [Point], middle: Int, earlier: [Point], tolerance: F32) {
  spec between = vertices_after(points[..middle], earlier, tolerance)

  require 0 <= middle <= points.size
  decreases points.size

  claim identical(
    vertices_after(points, earlier, tolerance),
    vertices_after(points[middle..], between, tolerance),
  )

  if middle < points.size {
    goes_on(points[..points.size - 1], middle, earlier, tolerance)
  }
}

pub proof fn searches_in_turn(point: Point, settled: [Point], fresh: [Point], tolerance: F32) {
  spec known = nearest(point, settled, tolerance)
  spec recent = nearest(point, fresh, tolerance)
  spec is_closer = known == settled.size
    or (recent < fresh.size
      and distance_between(point, fresh[recent]) < distance_between(point, settled[known]))

  claim nearest(point, settled + fresh, tolerance)
    == if is_closer { settled.size + recent } else { known }
}

pub spec fn are_clear_of(fresh: [Point], settled: [Point], tolerance: F32) -> Bool {
  every vertex in fresh { nearest(vertex, settled, tolerance) == settled.size }
}

// A snug match among the settled vertices is final.
pub proof fn keeps_snug_match(
  point: Point,
  settled: [Point],
  fresh: [Point],
  tolerance: Tolerance,
) {
  spec known = nearest(point, settled, tolerance)

  require are_clear_of(fresh, settled, tolerance), is_snug_at(point, settled, known, tolerance)

  claim nearest(point, settled + fresh, tolerance) == known

  searches_in_turn(point, settled, fresh, tolerance)
  recent = nearest(point, fresh, tolerance)
  if recent < fresh.size
      and distance_between(point, fresh[recent]) < distance_between(point, settled[known]) {
    nearness.leaves_no_rival(point, settled[known], fresh[recent], tolerance)
  }
}

pub proof fn snug_is_nearest(point: Point, vertices: [Point], index: Int, tolerance: Tolerance) {
  require keeps_vertices_apart(vertices, tolerance), is_snug_at(point, vertices, index, tolerance)
  claim nearest(point, vertices, tolerance) == index

  nearness.leaves_no_rival(
    point,
    vertices[index],
    vertices[nearest(point, vertices, tolerance)],
    tolerance,
  )
}

pub proof fn treats_equals_alike(a: Point, b: Point, vertices: [Point], tolerance: F32) {
  require a == b
  claim nearest(a, vertices, tolerance) == nearest(b, vertices, tolerance)

  (for_a, for_b) = (nearest(a, vertices, tolerance), nearest(b, vertices, tolerance))
  if for_a < vertices.size {
    nearness.treats_equals_alike(a, b, vertices[for_a], tolerance)
  }

  if for_b < vertices.size {
    nearness.treats_equals_alike(a, b, vertices[for_b], tolerance)
  }
}

// The last point becomes a vertex just when it finds none.
pub proof fn ends_with(points: [Point], tolerance: F32) {
  spec last = points.size - 1
  spec before = vertices_after(points[..last], [], tolerance)

  require points.size > 0

  claim identical(
    vertices_after(points, [], tolerance),
    if nearest(points[last], before, tolerance) < before.size {
      before
    } else {
      before + [points[last]]
    },
  )
}

// Later points only add vertices at the end.
pub proof fn only_adds(points: [Point], count: Int, tolerance: F32) {
  spec before = vertices_after(points[..count], [], tolerance)
  spec after = vertices_after(points, [], tolerance)

  require 0 <= count <= points.size
  decreases points.size

  claim before.size <= after.size and identical(after[..before.size], before)

  if count == points.size { return }
  only_adds(points[..points.size - 1], count, tolerance)
}

pub proof fn stay_apart(points: [Point], tolerance: F32) {
  decreases points.size
  claim keeps_vertices_apart(vertices_after(points, [], tolerance), tolerance)

  if points.size == 0 { return }
  last = points.size - 1
  stay_apart(points[..last], tolerance)
  prove every vertex in vertices_after(points[..last], [], tolerance) {
    are_near(vertex, points[last], tolerance) == are_near(points[last], vertex, tolerance)
  } by {
    // A new vertex was only measured against the earlier ones, and not they against it.
    nearness.is_mutual(vertex, points[last], tolerance)
  }
}
