// Why the vertex that a corner takes keeps the rules, and is the same after equal corners are
// welded.

import ../geometry { Mesh, Point }
import ../nearness { Tolerance, distance_between, is_near_at }
import ../rules { first_equal, first_near, nearest, takes_nearest, vertex_for, vertices_after }
import ./covering { covers }
import ./growing

pub spec fn has_come(point: Point, seen: [Point]) -> Bool { first_equal(point, seen) < seen.size }

// A point's vertex is settled from the first time that it comes.
pub proof fn stands(point: Point, seen: [Point], count: Int, tolerance: F32) {
  spec first = first_equal(point, seen)

  require 0 <= count <= seen.size

  claim first_equal(point, seen[..count]) == min(first, count)
  claim if first <= count {
    vertex_for(point, seen, tolerance) == vertex_for(point, seen[..count], tolerance)
  }

  claim if first >= count {
    vertex_for(point, seen[..count], tolerance)
      == nearest(point, vertices_after(seen[..count], [], tolerance), tolerance)
  }
}

pub proof fn treats_equals_alike(a: Point, b: Point, seen: [Point], tolerance: F32) {
  require a == b
  claim first_equal(a, seen) == first_equal(b, seen)
  claim vertex_for(a, seen, tolerance) == vertex_for(b, seen, tolerance)

  growing.treats_equals_alike(
    a,
    b,
    vertices_after(seen[..first_equal(a, seen)], [], tolerance),
    tolerance,
  )
}

// A point that has come has a vertex that's near it, and no farther than the first such.
pub proof fn is_well_placed(point: Point, seen: [Point], tolerance: Tolerance) {
  spec vertices = vertices_after(seen, [], tolerance)
  spec index = vertex_for(point, seen, tolerance)
  spec lowest = first_near(point, vertices, tolerance)

  require has_come(point, seen)

  claim is_near_at(point, vertices, index, tolerance)
  claim index == lowest
    or (lowest < index
      and distance_between(point, vertices[index]) < distance_between(point, vertices[lowest]))

  first = first_equal(point, seen)
  before = vertices_after(seen[..first], [], tolerance)
  prove index == nearest(point, before, tolerance)
  growing.only_adds(seen, first, tolerance)
  if index == before.size {
    growing.treats_equals_alike(point, seen[first], before, tolerance)
    growing.ends_with(seen[..first + 1], tolerance)
    prove identical(vertices[index], seen[first])
    nearness.takes_in_equals(point, seen[first], tolerance)
  }
}

// The last corner takes a vertex that was there, or else becomes the next, which a repeat never
// does.
proof fn ends_with(corners: [Point], tolerance: Tolerance) {
  spec last = corners.size - 1
  spec before = vertices_after(corners[..last], [], tolerance)
  spec index = vertex_for(corners[last], corners[..last], tolerance)

  require corners.size > 0

  claim 0 <= index <= before.size
    and (index < before.size or not has_come(corners[last], corners[..last]))
  claim identical(
    vertices_after(corners, [], tolerance),
    if index < before.size { before } else { before + [corners[last]] },
  )

  growing.ends_with(corners, tolerance)
  if has_come(corners[last], corners[..last]) {
    is_well_placed(corners[last], corners[..last], tolerance)
  }
}

// Whether a point, and the vertices, fare the same after one series of points as after another.
pub spec fn fares_alike(point: Point, a: [Point], b: [Point], tolerance: F32) -> Bool {
  identical(vertices_after(a, [], tolerance), vertices_after(b, [], tolerance))
    and has_come(point, a) == has_come(point, b)
    and vertex_for(point, a, tolerance) == vertex_for(point, b, tolerance)
}

proof fn adds_one(point: Point, seen: [Point], next: Point, tolerance: F32) {
  spec all = seen + [next]

  claim has_come(point, all) == (has_come(point, seen) or next == point)
  claim vertex_for(point, all, tolerance)
    == if has_come(point, all) {
      vertex_for(point, seen, tolerance)
    } else {
      nearest(point, vertices_after(all, [], tolerance), tolerance)
    }
}

proof fn adds_to_both(point: Point, a: [Point], b: [Point], next: Point, tolerance: F32) {
  require fares_alike(point, a, b, tolerance)
  claim fares_alike(point, a + [next], b + [next], tolerance)

  adds_one(point, a, next, tolerance)
  adds_one(point, b, next, tolerance)
}

proof fn adds_a_repeat(point: Point, seen: [Point], next: Point, tolerance: Tolerance) {
  require has_come(next, seen)
  claim fares_alike(point, seen + [next], seen, tolerance)

  ends_with(seen + [next], tolerance)
}

// Leaving out the repeats among some corners changes nothing for what comes after them.
pub proof fn skips_repeats(
  point: Point,
  seen: [Point],
  corners: [Point],
  first: [u32],
  kept: [Point],
  count: Int,
  tolerance: Tolerance,
) {
  require covers(corners, first, kept, 0, count)
  decreases corners.size
  claim fares_alike(point, seen + corners, seen + kept[..count], tolerance)

  if corners.size == 0 { return }

  last = corners.size - 1
  fewer = covering.count_before(corners, first, kept, 0, count)
  (a, b, next) = (seen + corners[..last], seen + kept[..fewer], corners[last])
  skips_repeats(point, seen, corners[..last], first[..last], kept, fewer, tolerance)
  if fewer == count {
    skips_repeats(next, seen, corners[..last], first[..last], kept, fewer, tolerance)
    adds_a_repeat(point, a, next, tolerance)
  } else {
    adds_to_both(point, a, b, next, tolerance)
  }
}

// Whether some points that come after those `seen` have the indices that they should.
pub spec fn follow_on(seen: [Point], points: [Point], indices: [u32], tolerance: F32) -> Bool {
  opaque

  claim if result { indices.size == points.size }

  indices.size == points.size and every at, index in indices {
    index == vertex_for(points[at], seen + points[..at], tolerance)
  }
}

proof fn follows_its_first(
  seen: [Point],
  corners: [Point],
  first: [u32],
  kept: [Point],
  count: Int,
  at: Int,
  tolerance: Tolerance,
) {
  require covers(corners, first, kept, 0, count), 0 <= at < corners.size
  decreases corners.size
  claim first[at] < count
    and vertex_for(corners[at], seen + corners[..at], tolerance)
      == vertex_for(kept[first[at]], seen + kept[..first[at]], tolerance)

  last = corners.size - 1
  fewer = covering.count_before(corners, first, kept, 0, count)
  if at < last {
    follows_its_first(seen, corners[..last], first[..last], kept, fewer, at, tolerance)
    prove identical(corners[..last][..at], corners[..at])
    return
  }

  skips_repeats(corners[at], seen, corners[..at], first[..at], kept, fewer, tolerance)
  if fewer == count {
    (all, place) = (seen + kept[..count], seen.size + first[at])
    prove identical(all[..place], seen + kept[..first[at]]) and all[place] == kept[first[at]]
    treats_equals_alike(kept[first[at]], corners[at], all, tolerance)
  }
}

// So only the first of some equal corners needs to be merged.
pub proof fn composes(
  seen: [Point],
  corners: [Point],
  first: [u32],
  kept: [Point],
  second: [u32],
  both: [u32],
  tolerance: Tolerance,
) {
  require covers(corners, first, kept, 0, kept.size), follow_on(seen, kept, second, tolerance)
  require both.size == first.size, every at in 0..first.size { second.get(first[at]) == both[at] }
  claim follow_on(seen, corners, both, tolerance)
  claim identical(
    vertices_after(seen + corners, [], tolerance),
    vertices_after(seen + kept, [], tolerance),
  )

  skips_repeats(geometry.origin, seen, corners, first, kept, kept.size, tolerance)
  prove every at, index in both {
    index == vertex_for(corners[at], seen + corners[..at], tolerance)
  } by {
    follows_its_first(seen, corners, first, kept, kept.size, at, tolerance)
  }
}

pub proof fn adds_up(
  seen: [Point],
  earlier: [u32],
  corners: [Point],
  indices: [u32],
  tolerance: F32,
) {
  spec all = seen + corners

  require takes_nearest(seen, earlier, vertices_after(seen, [], tolerance), tolerance)
  require follow_on(seen, corners, indices, tolerance)

  claim takes_nearest(all, earlier + indices, vertices_after(all, [], tolerance), tolerance)
}

pub proof fn gives_the_rules(corners: [Point], tolerance: Tolerance, mesh: Mesh) {
  require takes_nearest(corners, mesh.indices, mesh.vertices, tolerance)
  claim rules.follows_rules_within(corners, tolerance, mesh)

  growing.stay_apart(corners, tolerance)
  numbers_in_order(corners, mesh.indices, tolerance)
  prove every at, corner in corners {
    corner != corner
      or (has_come(corner, corners) and mesh.indices[at] == vertex_for(corner, corners, tolerance))
  }

  prove rules.keeps_corners_near(corners, mesh.indices, mesh.vertices, tolerance)
      and rules.improves_on_first_near(corners, mesh.indices, mesh.vertices, tolerance) by {
    prove every at, corner in corners {
      lowest = first_near(corner, mesh.vertices, tolerance)
      corner != corner
        or (is_near_at(corner, mesh.vertices, mesh.indices[at], tolerance)
          and (mesh.indices[at] == lowest
            or (lowest < mesh.indices[at]
              and distance_between(corner, mesh.vertices[mesh.indices[at]])
                < distance_between(corner, mesh.vertices[lowest]))))
    } by {
      if corner == corner { is_well_placed(corner, corners, tolerance) }
    }
  }

  prove every a in 0..corners.size {
    every b in 0..a {
      if corners[a] == corners[b] { mesh.indices[a] == mesh.indices[b] }
    }
  } by {
    // No crack opens, because equal corners go by the same first one.
    treats_equals_alike(corners[a], corners[b], corners, tolerance)
  }
}

proof fn numbers_in_order(corners: [Point], indices: [u32], tolerance: Tolerance) {
  spec vertices = vertices_after(corners, [], tolerance)

  require takes_nearest(corners, indices, vertices, tolerance)
  decreases corners.size

  claim rules.numbers_as_first_met(corners, indices, vertices)
  claim every index in indices { index < vertices.size }

  if corners.size == 0 { return }
  last = corners.size - 1
  numbers_in_order(corners[..last], indices[..last], tolerance)
  ends_with(corners, tolerance)
}
