// When two points are near each other, and how far apart they are.

must not panic

import ./geometry { Point }

// Welding with no tolerance goes another way, so this is never zero.
pub type Tolerance = F32 where 0.0 < it <= F32.max_value()

// Whether, on each axis, the coordinates are equal or truly differ by at most the tolerance. It has
// no branches, so that it can run on vectors.
pub inline fn is_near(a: Point, b: Point, tolerance: F32) -> Bool {
  is_within(a.x, b.x, tolerance) & is_within(a.y, b.y, tolerance) & is_within(a.z, b.z, tolerance)
}

inline fn is_within(a: F32, b: F32, tolerance: F32) -> Bool {
  is_not_far_above(a, b, tolerance) & is_not_far_above(b, a, tolerance)
}

// This tests `a - b <= tolerance` with each of the three alone on one side. Rounding can turn a
// narrow miss into a tie, but not in all three tests, because taking the larger of two floats from
// their rounded sum is exact. Equal infinities pass the last test, as their difference is a NaN.
inline fn is_not_far_above(a: F32, b: F32, tolerance: F32) -> Bool {
  (a - tolerance <= b) & (a <= b + tolerance) & (not (a - b > tolerance))
}

// The largest difference on any axis, rounded as subtraction rounds it.
pub inline fn distance(a: Point, b: Point) -> F32 {
  larger(gap(a.x, b.x), larger(gap(a.y, b.y), gap(a.z, b.z)))
}

// Equal infinities subtract to a NaN, which loses to the zero. Testing a sign would be a branch
// that goes wrong half of the time.
inline fn gap(a: F32, b: F32) -> F32 { larger(a - b, larger(b - a, 0.0)) }

inline fn larger(a: F32, b: F32) -> F32 {
  if a > b { a } else { b }
}

// Vertices are over a tolerance apart, so one that's under half of that from a point is its nearest
// for good. This only saves work, and so can say no wherever rounding or overflow leaves a doubt.
pub inline fn is_snug(length: F32, tolerance: F32) -> Bool {
  radius = snug_radius(tolerance)
  length == 0.0 or (length < radius and radius + radius < tolerance)
}

inline fn snug_radius(tolerance: F32) -> F32 { min(0.499 * tolerance, 1e37) }

// A vertex that's near some point, and how far from it.
pub data Candidate { index: Int, distance: F32 }

// Stands for none of that many vertices, and loses to any of them.
pub inline fn no_candidate(vertex_count: Int) -> Candidate {
  Candidate { index: vertex_count, distance: F32.infinity() }
}

pub inline fn Candidate.beats(self, other: Candidate) -> Bool {
  @distance < other.distance or (@distance == other.distance and @index < other.index)
}

pub inline fn Candidate.or_better(self, other: Candidate) -> Candidate {
  if other.beats(self) { other } else { self }
}

// The welder's claims are written with this. Their proofs need only the facts below, and leave it
// to tests that it goes by the true difference.
pub spec fn are_near(a: Point, b: Point, tolerance: F32) -> Bool {
  opaque

  is_near(a, b, tolerance)
}

pub spec fn is_near_at(point: Point, vertices: [Point], index: Int, tolerance: F32) -> Bool {
  0 <= index < vertices.size and are_near(point, vertices[index], tolerance)
}

pub proof fn is_mutual(a: Point, b: Point, tolerance: F32) {
  claim are_near(a, b, tolerance) == are_near(b, a, tolerance)
}

// A point isn't `==` to itself if it has a NaN.
pub proof fn leaves_out_nans(a: Point, b: Point, tolerance: F32) {
  about are_near(a, b, tolerance)
  claim if are_near(a, b, tolerance) { a == a and b == b }
}

pub proof fn takes_in_equals(a: Point, b: Point, tolerance: Tolerance) {
  claim if a == b { are_near(a, b, tolerance) }
}

pub proof fn treats_equals_alike(a: Point, b: Point, other: Point, tolerance: F32) {
  claim if a == b {
    are_near(a, other, tolerance) == are_near(b, other, tolerance)
      and distance_between(a, other) == distance_between(b, other)
  }

  treats_equal_numbers_alike(a.x, b.x, other.x, tolerance)
  treats_equal_numbers_alike(a.y, b.y, other.y, tolerance)
  treats_equal_numbers_alike(a.z, b.z, other.z, tolerance)
}

proof fn treats_equal_numbers_alike(a: F32, b: F32, other: F32, tolerance: F32) {
  claim if a == b {
    is_within(a, other, tolerance) == is_within(b, other, tolerance)
      and gap(a, other) == gap(b, other)
  }
}

pub spec fn distance_between(a: Point, b: Point) -> F32 {
  opaque

  claim result >= 0.0

  distance(a, b)
}

// Whether it has a near vertex and the right distance, or else stands for none.
pub spec fn Candidate.is_for(self, point: Point, vertices: [Point], tolerance: F32) -> Bool {
  if is_near_at(point, vertices, @index, tolerance) {
    @distance == distance_between(point, vertices[@index])
  } else {
    @index == vertices.size and @distance == F32.infinity()
  }
}

// Whether a vertex with that index would beat it.
pub spec fn Candidate.loses_to(
  self,
  index: Int,
  vertex: Point,
  point: Point,
  tolerance: F32,
) -> Bool {
  length = distance_between(point, vertex)
  are_near(point, vertex, tolerance)
    and (length < @distance or (length == @distance and index < @index))
}

pub spec fn is_snug_at(point: Point, vertices: [Point], index: Int, tolerance: F32) -> Bool {
  opaque

  claim if result { is_near_at(point, vertices, index, tolerance) }

  is_near_at(point, vertices, index, tolerance)
    and is_snug(distance_between(point, vertices[index]), tolerance)
}

// Any rival to a snug vertex is near that vertex, and so can't be one itself.
pub proof fn leaves_no_rival(point: Point, vertex: Point, rival: Point, tolerance: Tolerance) {
  require are_near(point, vertex, tolerance), are_near(point, rival, tolerance)
  require is_snug(distance_between(point, vertex), tolerance)
  require distance_between(point, rival) <= distance_between(point, vertex)
  claim are_near(vertex, rival, tolerance) and are_near(rival, vertex, tolerance)

  length = distance_between(point, vertex)
  meet_halfway(point.x, vertex.x, rival.x, length, tolerance)
  meet_halfway(point.y, vertex.y, rival.y, length, tolerance)
  meet_halfway(point.z, vertex.z, rival.z, length, tolerance)
}

proof fn meet_halfway(from: F32, a: F32, b: F32, length: F32, tolerance: Tolerance) {
  require from == from, a == a, b == b
  require gap(from, a) <= length, gap(from, b) <= length, is_snug(length, tolerance)
  claim is_within(a, b, tolerance) and is_within(b, a, tolerance)

  if a == b { return }
  radius = snug_radius(tolerance)
  if a > b { spans(b, from, a, radius, tolerance) } else { spans(a, from, b, radius, tolerance) }
}

proof fn spans(low: F32, from: F32, high: F32, radius: F32, tolerance: Tolerance) {
  spec most = F32.max_value()

  require -most <= low < high <= most, -most <= from <= most
  require high - from < radius,
    from - low < radius,
    radius + radius < tolerance,
    0.0 <= radius <= 1e37

  claim is_within(low, high, tolerance)

  prove if high > 1.7e38 { low > 0.0 }
  prove if low < -1.7e38 { high < 0.0 }
  prove if low > 0.0 { high - low <= high - 0.0 }
  prove if high < 0.0 { high - low <= 0.0 - low }
  prove high - low <= most
  prove high - low <= tolerance
}
