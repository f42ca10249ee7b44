// Why the choices that were kept, and the nearest vertex for other points, give each its vertex.

import ../choices { Choices }
import ../geometry { Point }
import ../nearness { Tolerance, distance_between, is_snug, is_snug_at }
import ../rules { merges, nearest, vertex_for, vertices_after }
import ./choosing { follow_on, has_come }
import ./covering { is_welded }
import ./growing

// Whether a point has the right choice kept for it, or needs none, after those `seen`.
pub spec fn suits(choice: u32?, point: Point, seen: [Point], tolerance: F32) -> Bool {
  opaque

  index = vertex_for(point, seen, tolerance)
  match choice {
    some(kept) => has_come(point, seen) and kept == index
    none => not has_come(point, seen)
      or is_snug_at(point, vertices_after(seen, [], tolerance), index, tolerance)
  }
}

pub spec fn nearest_after(point: Point, seen: [Point], tolerance: F32) -> Int {
  nearest(point, vertices_after(seen, [], tolerance), tolerance)
}

// What merging gives, in terms of all the points so far.
pub proof fn merges_after(
  seen: [Point],
  points: [Point],
  indices: [u32],
  vertices: [Point],
  tolerance: F32,
) {
  require merges(points, indices, vertices_after(seen, [], tolerance), vertices, tolerance)
  claim identical(vertices, vertices_after(seen + points, [], tolerance))
  claim every at, index in indices {
    index == nearest_after(points[at], seen + points[..at], tolerance)
  }

  splits(seen, points, tolerance)
}

proof fn splits(seen: [Point], points: [Point], tolerance: F32) {
  claim identical(
    vertices_after(seen + points, [], tolerance),
    vertices_after(points, vertices_after(seen, [], tolerance), tolerance),
  )
}

// Only its own first coming can give a point a choice.
proof fn goes_on(choice: u32?, point: Point, seen: [Point], more: [Point], tolerance: F32) {
  spec all = seen + more

  require suits(choice, point, seen, tolerance),
    has_come(point, seen) or every other in more { other != point }

  claim suits(choice, point, all, tolerance)

  growing.only_adds(all, seen.size, tolerance)
}

// A point's choice may be looked up before some other points are remembered.
proof fn recalls_early(
  choice: u32?,
  point: Point,
  seen: [Point],
  more: [Point],
  tolerance: Tolerance,
) {
  spec all = seen + more

  require suits(choice, point, seen, tolerance), every other in more { other != point }

  claim vertex_for(point, all, tolerance)
    == (if choice is some(kept) { Int(kept) } else { nearest_after(point, all, tolerance) })

  goes_on(choice, point, seen, more, tolerance)
  if choice is none and has_come(point, all) {
    growing.stay_apart(all, tolerance)
    growing.snug_is_nearest(
      point,
      vertices_after(all, [], tolerance),
      vertex_for(point, all, tolerance),
      tolerance,
    )
  }
}

// Or it may be looked up after it has been remembered itself, along with later points.
proof fn recalls_late(choice: u32?, all: [Point], at: Int, tolerance: Tolerance) {
  spec (point, seen) = (all[at], all[..at])

  require 0 <= at < all.size, suits(choice, point, all, tolerance)

  claim vertex_for(point, seen, tolerance)
    == (if choice is some(kept) { Int(kept) } else { nearest_after(point, seen, tolerance) })

  if choice is none and has_come(point, seen) {
    (vertices, index) = (vertices_after(seen, [], tolerance), vertex_for(point, seen, tolerance))
    choosing.is_well_placed(point, seen, tolerance)
    growing.only_adds(all, at, tolerance)
    growing.stay_apart(seen, tolerance)
    growing.snug_is_nearest(point, vertices, index, tolerance)
  }
}

// How one point's choice changes when `all[at]` is remembered with that index.
pub proof fn remembers_one(
  before: u32?,
  after: u32?,
  point: Point,
  all: [Point],
  at: Int,
  index: u32,
  tolerance: Tolerance,
) {
  spec (next, seen) = (all[at], all[..at])
  spec vertices = vertices_after(all, [], tolerance)
  spec is_new = before is none and next == point

  require 0 <= at < all.size, index < vertices.size, suits(before, point, seen, tolerance)
  require not is_new or index == nearest_after(next, seen, tolerance)
  require after
    == if is_new and not is_snug(distance_between(next, vertices[index]), tolerance) {
      some(index)
    } else {
      before
    }

  claim suits(after, point, all[..at + 1], tolerance)

  if not is_new {
    goes_on(before, point, seen, [next], tolerance)
    return
  }

  so_far = all[..at + 1]
  recalls_early(before, point, seen, [], tolerance)
  growing.treats_equals_alike(next, point, vertices_after(seen, [], tolerance), tolerance)
  choosing.stands(point, so_far, at, tolerance)
  prove has_come(point, so_far) and vertex_for(point, so_far, tolerance) == index
  choosing.is_well_placed(point, so_far, tolerance)
  growing.only_adds(all, at + 1, tolerance)
  nearness.treats_equals_alike(next, point, vertices[index], tolerance)
}

spec fn are_recalled(
  choices: Choices,
  seen: [Point],
  points: [Point],
  nearests: [u32],
  indices: [u32],
  tolerance: F32,
) -> Bool {
  nearests.size == points.size and indices.size == points.size and every at, point in points {
    nearests[at] == nearest_after(point, seen + points[..at], tolerance)
      and indices[at] == (choices.choice_for(point) else nearests[at])
  }
}

// Points that all differ can be recalled before they're remembered.
pub proof fn recalls_all_early(
  choices: Choices,
  seen: [Point],
  points: [Point],
  nearests: [u32],
  indices: [u32],
  tolerance: Tolerance,
) {
  require choices.are_of(seen, tolerance), covering.all_differ(points)
  require are_recalled(choices, seen, points, nearests, indices, tolerance)
  claim follow_on(seen, points, indices, tolerance)

  prove every at, index in indices {
    index == vertex_for(points[at], seen + points[..at], tolerance)
  } by {
    recalls_early(choices.choice_for(points[at]), points[at], seen, points[..at], tolerance)
  }
}

// Any points can be recalled afterward.
pub proof fn recalls_all_late(
  choices: Choices,
  seen: [Point],
  points: [Point],
  nearests: [u32],
  indices: [u32],
  tolerance: Tolerance,
) {
  spec all = seen + points

  require choices.are_of(all, tolerance),
    are_recalled(choices, seen, points, nearests, indices, tolerance)

  claim follow_on(seen, points, indices, tolerance)

  prove every at, index in indices {
    index == vertex_for(points[at], seen + points[..at], tolerance)
  } by {
    recalls_late(choices.choice_for(points[at]), all, seen.size + at, tolerance)
  }
}

// Welding equal corners first leaves the same choices.
pub proof fn skips_repeats(
  choices: Choices,
  seen: [Point],
  corners: [Point],
  first: [u32],
  kept: [Point],
  tolerance: Tolerance,
) {
  require choices.are_of(seen + kept, tolerance), is_welded(corners, first, kept)
  claim choices.are_of(seen + corners, tolerance)

  prove every point: Point {
    suits(choices.choice_for(point), point, seen + corners, tolerance)
  } by {
    choosing.skips_repeats(point, seen, corners, first, kept, kept.size, tolerance)
  }
}
