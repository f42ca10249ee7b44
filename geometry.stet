// Points, and the keys that the welder looks them up by.

must not panic

import ./hashing { Hashable, mix }

pub data Point { x: F32, y: F32, z: F32 }
pub type Triangle = [Point; 3]
pub data Mesh { vertices: List<Point>, indices: List<u32> }

pub const origin = Point { x: 0.0, y: 0.0, z: 0.0 }

// A point's coordinates as bits, which are equal exactly when the coordinates are.
pub type Position { x: u32, y: u32, z: u32 }

pub Position is Hashable {
  fn hash(self, state: u64) -> u64 { mix(mix(state, u64(@x) | (u64(@y) << 32)), @z) }
}

// Returns none if a coordinate isn't a number, since such a point is equal to no other.
pub fn position_of(point: Point) -> Position? {
  claim (result is none) == (point.x.is_nan() or point.y.is_nan() or point.z.is_nan())

  if point.x.is_nan() or point.y.is_nan() or point.z.is_nan() { return none }
  Position { x: bits_of(point.x), y: bits_of(point.y), z: bits_of(point.z) }
}

// The two zeros are the only equal numbers whose bits differ.
fn bits_of(coordinate: F32) -> u32 {
  if coordinate == 0.0 { 0 } else { coordinate.bits() }
}

pub proof fn positions_match_exactly_when_coordinates_do(a: Point, b: Point) {
  claim (position_of(a) is not none and position_of(a) == position_of(b))
    == (a.x == b.x and a.y == b.y and a.z == b.z)
}
