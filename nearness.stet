// When two points are near each other.

must not panic

import ./geometry { Point }

// Welding with no tolerance goes another way, so this is never zero.
pub type Tolerance = F32 where 0.0 < it <= F32.max_value()

// Whether, on each axis, the coordinates are equal or truly differ by at most the tolerance. It has
// no branches, so that it can run on vectors.
pub inline fn is_near(a: Point, b: Point, tolerance: F32) -> Bool {
  is_within(a.x, b.x, tolerance) & is_within(a.y, b.y, tolerance) & is_within(a.z, b.z, tolerance)
}

// This tests `a - b <= tolerance` with each of the three alone on one side. Rounding can turn a
// narrow miss into a tie, but not in all three tests, because taking the larger of two floats from
// their rounded sum is exact. Equal infinities pass the last test, as their difference is a NaN.
inline fn is_within(a: F32, b: F32, tolerance: F32) -> Bool {
  reaches(a, b, tolerance) & reaches(b, a, tolerance) & (not ((a - b).abs() > tolerance))
}

pub inline fn reaches(from: F32, to: F32, tolerance: F32) -> Bool {
  (from - tolerance <= to) & (to <= from + tolerance)
}
