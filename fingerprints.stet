// Short hashes of points, which make smaller and faster keys than their coordinates do. Different
// points can have one fingerprint, so whoever finds a match has to compare the points too.

must not panic

import ./geometry { Point }
import ./hashing { Hashable, hash_of }

pub data Fingerprint { bits: u32 }

// The seed has gone into it already.
pub Fingerprint is Hashable {
  fn hash(self, _state: u64) -> u64 { @bits }
}

// Hashes points with the 32-bit multiplications that vectors have, as the NH hash does.
pub type PointHasher { x_offset: u32, y_offset: u32, z_factor: u32 }

pub fn PointHasher.new(seed: u64) -> PointHasher {
  PointHasher {
    x_offset: u32.wrap(hash_of(1, seed)),
    y_offset: u32.wrap(hash_of(2, seed)),
    z_factor: u32.wrap(hash_of(3, seed)) | 0x8000_0001,
  }
}

// Equal points have equal hashes, since adding zero turns -0 into 0.
pub inline fn PointHasher.hash(self, point: Point) -> u64 {
  x = (point.x + 0.0).bits() +% @x_offset
  y = (point.y + 0.0).bits() +% @y_offset
  z = (point.z + 0.0).bits()
  sum = (u64(x) * u64(y)) +% (u64(z) * u64(@z_factor))
  (sum ^ (sum >> 32)) *% 0x9e37_79b1
}

pub inline fn fingerprint_of(hash: u64) -> Fingerprint { Fingerprint { bits: u32.wrap(hash) } }
