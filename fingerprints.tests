test "every bit of the seed changes each coordinate's factor" (seed: u64) {
  (one, other) = (PointHasher(seed), PointHasher(seed ^ (u64(1) << each(0..64))))
  expect one.x_factor != other.x_factor
  expect one.y_factor != other.y_factor
  expect one.z_factor != other.z_factor
}

test "swapping two coordinates changes the hash" (seed: u64) {
  hasher = PointHasher(seed)
  (x, y, z) = each((2, 1, 3), (1, 3, 2), (3, 2, 1))
  expect hasher.hash_bits(u32(x), u32(y), u32(z)) != hasher.hash_bits(1, 2, 3)
}
