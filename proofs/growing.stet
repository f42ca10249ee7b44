// Why points can be merged in rounds, and after equal ones are welded, and why that keeps the
// rules.

import ../geometry { Mesh, Point }
import ../nearness { Tolerance, are_near }
import ../rules { first_near, merges, vertices_after }
import ./covering { covers }

pub proof fn begins(vertices: [Point], tolerance: F32) {
  claim merges([], [], vertices, vertices, tolerance)
}

pub proof fn merges_one(
  points: [Point],
  indices: [u32],
  earlier: [Point],
  before: [Point],
  after: [Point],
  tolerance: F32,
) {
  spec last = points.size - 1

  require points.size > 0, indices.size == points.size
  require merges(points[..last], indices[..last], earlier, before, tolerance)
  require indices[last] == first_near(points[last], before, tolerance)
  require identical(
    after,
    if indices[last] < before.size { before } else { before + [points[last]] },
  )

  claim merges(points, indices, earlier, after, tolerance)
}

// The points before `middle` and those after it can be merged separately.
pub proof fn adds_up(
  points: [Point],
  indices: [u32],
  middle: Int,
  earlier: [Point],
  between: [Point],
  vertices: [Point],
  tolerance: F32,
) {
  require 0 <= middle <= points.size, indices.size == points.size
  require merges(points[..middle], indices[..middle], earlier, between, tolerance)
  require merges(points[middle..], indices[middle..], between, vertices, tolerance)
  claim merges(points, indices, earlier, vertices, tolerance)

  prove every at in middle..points.size {
    indices[at]
      == first_near(points[at], vertices_after(points[..at], earlier, tolerance), tolerance)
  } by {
    goes_on(points[..at], middle, earlier, tolerance)
  }
}

proof fn goes_on(points: [Point], middle: Int, earlier: [Point], tolerance: F32) {
  spec between = vertices_after(points[..middle], earlier, tolerance)

  require 0 <= middle <= points.size
  decreases points.size

  claim identical(
    vertices_after(points, earlier, tolerance),
    vertices_after(points[middle..], between, tolerance),
  )

  if middle < points.size {
    goes_on(points[..points.size - 1], middle, earlier, tolerance)
  }
}

// A match among the settled vertices is final.
pub proof fn searches_in_turn(point: Point, settled: [Point], fresh: [Point], tolerance: F32) {
  spec first = first_near(point, settled, tolerance)

  claim first_near(point, settled + fresh, tolerance)
    == if first < settled.size { first } else { first + first_near(point, fresh, tolerance) }
}

// The vertices that there were before the last point.
spec fn before_last(
  points: [Point],
  indices: [u32],
  earlier: [Point],
  vertices: [Point],
  tolerance: F32,
) -> [Point] {
  opaque

  spec last = points.size - 1

  require merges(points, indices, earlier, vertices, tolerance), points.size > 0

  claim merges(points[..last], indices[..last], earlier, result, tolerance)
  claim indices[last] == first_near(points[last], result, tolerance)
  claim identical(
    vertices,
    if indices[last] < result.size { result } else { result + [points[last]] },
  )

  vertices_after(points[..points.size - 1], earlier, tolerance)
}

// A point without a NaN would get the same vertex if it came again, however much later.
proof fn answers_stand(
  points: [Point],
  indices: [u32],
  earlier: [Point],
  vertices: [Point],
  tolerance: Tolerance,
) {
  require merges(points, indices, earlier, vertices, tolerance)
  decreases points.size
  claim every at, index in indices {
    index < vertices.size
      and (points[at] != points[at] or index == first_near(points[at], vertices, tolerance))
  }

  if points.size == 0 { return }
  last = points.size - 1
  before = before_last(points, indices, earlier, vertices, tolerance)
  answers_stand(points[..last], indices[..last], earlier, before, tolerance)
  nearness.takes_in_equals(points[last], points[last], tolerance)
}

proof fn treats_equals_alike(a: Point, b: Point, vertices: [Point], tolerance: F32) {
  require a == b
  claim first_near(a, vertices, tolerance) == first_near(b, vertices, tolerance)

  prove every vertex in vertices {
    are_near(a, vertex, tolerance) == are_near(b, vertex, tolerance)
  } by {
    nearness.treats_equals_alike(a, b, vertex, tolerance)
  }
}

// So only the first of some equal corners needs to be merged.
pub proof fn composes(
  corners: [Point],
  first: [u32],
  kept: [Point],
  second: [u32],
  both: [u32],
  earlier: [Point],
  vertices: [Point],
  tolerance: Tolerance,
) {
  require covers(corners, first, kept, 0, second.size),
    merges(kept[..second.size], second, earlier, vertices, tolerance)
  require both.size == first.size, every at in 0..first.size { second.get(first[at]) == both[at] }
  decreases corners.size
  claim merges(corners, both, earlier, vertices, tolerance)

  if corners.size == 0 { return }

  last = corners.size - 1
  count = covering.count_before(corners, first, kept, 0, second.size)
  covering.keeps_positions(corners[..last], first[..last], kept, 0, count)
  if count == second.size {
    composes(
      corners[..last],
      first[..last],
      kept,
      second,
      both[..last],
      earlier,
      vertices,
      tolerance,
    )
    answers_stand(kept[..count], second, earlier, vertices, tolerance)
    treats_equals_alike(kept[first[last]], corners[last], vertices, tolerance)
  } else {
    before = before_last(kept[..second.size], second, earlier, vertices, tolerance)
    composes(
      corners[..last],
      first[..last],
      kept,
      second[..count],
      both[..last],
      earlier,
      before,
      tolerance,
    )
  }
}

pub proof fn gives_the_rules(corners: [Point], tolerance: Tolerance, mesh: Mesh) {
  require merges(corners, mesh.indices, [], mesh.vertices, tolerance)
  claim rules.follows_rules_within(corners, tolerance, mesh)

  answers_stand(corners, mesh.indices, [], mesh.vertices, tolerance)
  stay_apart(corners, mesh.indices, mesh.vertices, tolerance)
  numbers_in_order(corners, mesh.indices, mesh.vertices, tolerance)
  prove every a in 0..corners.size {
    every b in 0..a {
      if corners[a] == corners[b] { mesh.indices[a] == mesh.indices[b] }
    }
  } by {
    treats_equals_alike(corners[a], corners[b], mesh.vertices, tolerance)
  }
}

proof fn stay_apart(corners: [Point], indices: [u32], vertices: [Point], tolerance: F32) {
  require merges(corners, indices, [], vertices, tolerance)
  decreases corners.size
  claim rules.keeps_vertices_apart(vertices, tolerance)

  if corners.size == 0 { return }
  last = corners.size - 1
  before = before_last(corners, indices, [], vertices, tolerance)
  stay_apart(corners[..last], indices[..last], before, tolerance)
  prove every vertex in before {
    are_near(vertex, corners[last], tolerance) == are_near(corners[last], vertex, tolerance)
  } by {
    // A new vertex was only measured against the earlier ones, and not they against it.
    nearness.is_mutual(vertex, corners[last], tolerance)
  }
}

proof fn numbers_in_order(
  corners: [Point],
  indices: [u32],
  vertices: [Point],
  tolerance: Tolerance,
) {
  require merges(corners, indices, [], vertices, tolerance)
  decreases corners.size
  claim rules.numbers_as_first_met(corners, indices, vertices)

  if corners.size == 0 { return }
  last = corners.size - 1
  before = before_last(corners, indices, [], vertices, tolerance)
  numbers_in_order(corners[..last], indices[..last], before, tolerance)
  answers_stand(corners[..last], indices[..last], [], before, tolerance)
}
