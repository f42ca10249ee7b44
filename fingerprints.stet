// Short hashes of points, which make smaller and faster keys than their coordinates do. Different
// points can have one fingerprint, so whoever finds a match has to compare the points too.

must not panic

import ./geometry { Point }
import ./hashing { Hashable, hash_of }

pub data Fingerprint { bits: u32 }

// The seed has gone into it already.
pub Fingerprint is Hashable {
  fn hash(self, _state: u64) -> u64 { @bits }
}

// Hashes points with the 32-bit multiplications that vectors have, as the NH hash does.
pub type PointHasher { x_offset: u32, y_offset: u32, z_factor: u32 }

pub fn PointHasher.new(seed: u64) -> PointHasher {
  PointHasher {
    x_offset: u32.wrap(hash_of(1, seed)),
    y_offset: u32.wrap(hash_of(2, seed)),
    z_factor: u32.wrap(hash_of(3, seed)) | 0x8000_0001,
  }
}

pub inline fn PointHasher.hash(self, point: Point) -> u64 {
  @hash_bits(bits_of(point.x), bits_of(point.y), bits_of(point.z))
}

// Adding zero turns -0 into 0.
inline fn bits_of(coordinate: F32) -> u32 { (coordinate + 0.0).bits() }

inline fn PointHasher.hash_bits(self, x: u32, y: u32, z: u32) -> u64 {
  sum = (u64(x +% @x_offset) * u64(y +% @y_offset)) +% (u64(z) * u64(@z_factor))
  (sum ^ (sum >> 32)) *% 0x9e37_79b1
}

pub inline fn fingerprint_of(hash: u64) -> Fingerprint { Fingerprint { bits: u32.wrap(hash) } }

pub proof fn equal_points_have_one_hash(hasher: PointHasher, a: Point, b: Point) {
  claim if a.x == b.x and a.y == b.y and a.z == b.z { hasher.hash(a) == hasher.hash(b) }

  // The hash reads nothing of a point but these bits.
  equal_numbers_have_the_same_bits(a.x, b.x)
  equal_numbers_have_the_same_bits(a.y, b.y)
  equal_numbers_have_the_same_bits(a.z, b.z)
}

proof fn equal_numbers_have_the_same_bits(a: F32, b: F32) {
  claim if a == b { bits_of(a) == bits_of(b) }
}
