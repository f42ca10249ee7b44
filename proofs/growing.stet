// Why points can be merged in rounds.

import ../geometry { Point }
import ../rules { first_near, merges, vertices_after }

pub proof fn begins(vertices: [Point], tolerance: F32) {
  claim merges([], [], vertices, vertices, tolerance)
}

pub proof fn merges_one(
  points: [Point],
  indices: [u32],
  earlier: [Point],
  before: [Point],
  after: [Point],
  tolerance: F32,
) {
  spec last = points.size - 1

  require points.size > 0, indices.size == points.size
  require merges(points[..last], indices[..last], earlier, before, tolerance)
  require indices[last] == first_near(points[last], before, tolerance)
  require identical(
    after,
    if indices[last] < before.size { before } else { before + [points[last]] },
  )

  claim merges(points, indices, earlier, after, tolerance)
}

// The points before `middle` and those after it can be merged separately.
pub proof fn adds_up(
  points: [Point],
  indices: [u32],
  middle: Int,
  earlier: [Point],
  between: [Point],
  vertices: [Point],
  tolerance: F32,
) {
  require 0 <= middle <= points.size, indices.size == points.size
  require merges(points[..middle], indices[..middle], earlier, between, tolerance)
  require merges(points[middle..], indices[middle..], between, vertices, tolerance)
  claim merges(points, indices, earlier, vertices, tolerance)

  goes_on(points, middle, earlier, tolerance)
  prove every at in middle..points.size {
    indices[at]
      == first_near(points[at], vertices_after(points[..at], earlier, tolerance), tolerance)
  } by {
    goes_on(points[..at], middle, earlier, tolerance)
    prove indices[middle..][at - middle] == first_near(
      points[middle..][at - middle],
      vertices_after(points[middle..][..at - middle], between, tolerance),
      tolerance,
    )
  }
}

proof fn goes_on(points: [Point], middle: Int, earlier: [Point], tolerance: F32) {
  spec between = vertices_after(points[..middle], earlier, tolerance)

  require 0 <= middle <= points.size
  decreases points.size

  claim identical(
    vertices_after(points, earlier, tolerance),
    vertices_after(points[middle..], between, tolerance),
  )

  if middle < points.size {
    goes_on(points[..points.size - 1], middle, earlier, tolerance)
  }
}

// A match among the settled vertices is final.
pub proof fn searches_in_turn(point: Point, settled: [Point], fresh: [Point], tolerance: F32) {
  spec first = first_near(point, settled, tolerance)

  claim first_near(point, settled + fresh, tolerance)
    == if first < settled.size { first } else { first + first_near(point, fresh, tolerance) }
}
