// Short hashes of points, which make smaller and faster keys than their coordinates do. Different
// points can have one fingerprint, so whoever finds a match has to compare the points too.

must not panic

import ./geometry { Point }
import ./hashing { Hashable, hash_of }

pub data Fingerprint { bits: u32 }

// The seed has gone into it already.
pub Fingerprint is Hashable {
  fn hash(self, _state: u64) -> u64 { @bits }
}

// Hashes points with the 32-bit multiplications that vectors have. Each coordinate has a factor of
// its own. If two were multiplied together, some value of one would be a zero that hid the other.
pub type PointHasher { x_factor: Factor, y_factor: Factor, z_factor: Factor }

type Factor = u32 where it > 0

pub fn PointHasher.new(seed: u64) -> PointHasher {
  PointHasher { x_factor: factor(1, seed), y_factor: factor(2, seed), z_factor: factor(3, seed) }
}

fn factor(axis: Int, seed: u64) -> Factor { u32.wrap(hash_of(axis, seed)) | 0x8000_0001 }

pub inline fn PointHasher.hash(self, point: Point) -> u64 {
  @hash_bits(bits_of(point.x), bits_of(point.y), bits_of(point.z))
}

// Adding zero turns -0 into 0.
inline fn bits_of(coordinate: F32) -> u32 { (coordinate + 0.0).bits() }

inline fn PointHasher.hash_bits(self, x: u32, y: u32, z: u32) -> u64 {
  scramble(times(x, @x_factor) +% times(y, @y_factor) +% times(z, @z_factor))
}

inline fn times(bits: u32, by_factor: Factor) -> u64 { u64(bits) * u64(by_factor) }

inline fn scramble(sum: u64) -> u64 { (sum ^ (sum >> 32)) *% 0x9e37_79b1 }

pub inline fn fingerprint_of(hash: u64) -> Fingerprint { Fingerprint { bits: u32.wrap(hash) } }

// Proofs of the welder need to know nothing about the hash, except that equal points have one.
pub spec fn PointHasher.hashed(self, point: Point) -> u64 {
  opaque

  @hash(point)
}

pub spec fn PointHasher.fingerprint(self, point: Point) -> Fingerprint {
  fingerprint_of(@hashed(point))
}

pub proof fn equal_points_have_one_hash(hasher: PointHasher, a: Point, b: Point) {
  claim if a.x == b.x and a.y == b.y and a.z == b.z { hasher.hash(a) == hasher.hash(b) }
  claim if a == b { hasher.hashed(a) == hasher.hashed(b) }

  // The hash reads nothing of a point but these bits.
  equal_numbers_have_the_same_bits(a.x, b.x)
  equal_numbers_have_the_same_bits(a.y, b.y)
  equal_numbers_have_the_same_bits(a.z, b.z)  // The prover can find this one by itself.
}

proof fn equal_numbers_have_the_same_bits(a: F32, b: F32) {
  claim if a == b { bits_of(a) == bits_of(b) }
}

// Whatever the seed, no values of two coordinates hide a change in the third one's bits.
pub proof fn every_coordinate_counts(hasher: PointHasher, a: u32, b: u32, u: u32, v: u32) {
  require a != b
  claim hasher.hash_bits(a, u, v) != hasher.hash_bits(b, u, v)
  claim hasher.hash_bits(u, a, v) != hasher.hash_bits(u, b, v)
  claim hasher.hash_bits(u, v, a) != hasher.hash_bits(u, v, b)

  (x, y, z) = (hasher.x_factor, hasher.y_factor, hasher.z_factor)
  every_term_counts(times(a, x), times(b, x), times(u, y), times(v, z))
  every_term_counts(times(a, y), times(b, y), times(u, x), times(v, z))
  every_term_counts(times(a, z), times(b, z), times(u, x), times(v, y))
}

proof fn every_term_counts(a: u64, b: u64, u: u64, v: u64) {
  require a != b
  claim scramble(a +% u +% v) != scramble(b +% u +% v)
  claim scramble(u +% a +% v) != scramble(u +% b +% v)
  claim scramble(u +% v +% a) != scramble(u +% v +% b)

  scrambling_loses_nothing(a +% u +% v, b +% u +% v)
}

proof fn scrambling_loses_nothing(a: u64, b: u64) {
  require a != b
  claim scramble(a) != scramble(b)

  folding_can_be_undone(a)
  folding_can_be_undone(b)
  multiplying_can_be_undone(a ^ (a >> 32))
  multiplying_can_be_undone(b ^ (b >> 32))
}

proof fn folding_can_be_undone(word: u64) {
  spec folded = word ^ (word >> 32)

  claim (folded ^ (folded >> 32)) == word
}

proof fn multiplying_can_be_undone(word: u64) {
  claim (word *% 0x9e37_79b1) *% 0xcfa4_a56b_0e8b_2f51 == word
}
