// When two points are near each other.

must not panic

import ./geometry { Point }

// Welding with no tolerance goes another way, so this is never zero.
pub type Tolerance = F32 where 0.0 < it <= F32.max_value()

// Whether, on each axis, the coordinates are equal or truly differ by at most the tolerance. It has
// no branches, so that it can run on vectors.
pub inline fn is_near(a: Point, b: Point, tolerance: F32) -> Bool {
  is_within(a.x, b.x, tolerance) & is_within(a.y, b.y, tolerance) & is_within(a.z, b.z, tolerance)
}

inline fn is_within(a: F32, b: F32, tolerance: F32) -> Bool {
  is_not_far_above(a, b, tolerance) & is_not_far_above(b, a, tolerance)
}

// This tests `a - b <= tolerance` with each of the three alone on one side. Rounding can turn a
// narrow miss into a tie, but not in all three tests, because taking the larger of two floats from
// their rounded sum is exact. Equal infinities pass the last test, as their difference is a NaN.
inline fn is_not_far_above(a: F32, b: F32, tolerance: F32) -> Bool {
  (a - tolerance <= b) & (a <= b + tolerance) & (not (a - b > tolerance))
}

// The welder's claims are written with this. Their proofs need only the facts below, and leave it
// to tests that it goes by the true difference.
pub spec fn are_near(a: Point, b: Point, tolerance: F32) -> Bool {
  opaque

  is_near(a, b, tolerance)
}

pub spec fn is_near_at(point: Point, vertices: [Point], index: Int, tolerance: F32) -> Bool {
  0 <= index < vertices.size and are_near(point, vertices[index], tolerance)
}

pub proof fn is_mutual(a: Point, b: Point, tolerance: F32) {
  claim are_near(a, b, tolerance) == are_near(b, a, tolerance)
}

// A point isn't `==` to itself if it has a NaN.
pub proof fn leaves_out_nans(a: Point, b: Point, tolerance: F32) {
  about are_near(a, b, tolerance)
  claim if are_near(a, b, tolerance) { a == a and b == b }
}

pub proof fn takes_in_equals(a: Point, b: Point, tolerance: Tolerance) {
  claim if a == b { are_near(a, b, tolerance) }
}

pub proof fn treats_equals_alike(a: Point, b: Point, other: Point, tolerance: F32) {
  claim if a == b {
    are_near(a, other, tolerance) == are_near(b, other, tolerance)
  }

  treats_equal_numbers_alike(a.x, b.x, other.x, tolerance)
  treats_equal_numbers_alike(a.y, b.y, other.y, tolerance)
  treats_equal_numbers_alike(a.z, b.z, other.z, tolerance)
}

proof fn treats_equal_numbers_alike(a: F32, b: F32, other: F32, tolerance: F32) {
  claim if a == b {
    is_within(a, other, tolerance) == is_within(b, other, tolerance)
  }
}
