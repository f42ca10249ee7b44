import ./testing/samples { along }

// Both zeros, the numbers next to them and to 1, the largest, the infinities and two NaNs.
const awkward_bits: [u32; 12] = [
  0, 0x8000_0000, 1, 0x8000_0001, 0x3f80_0000, 0x3f80_0001, 0xbf80_0000, 0x7f7f_ffff, 0x7f80_0000,
  0xff80_0000, 0x7fc0_0000, 0xffc0_0001,
]

test "two points have one position exactly when they're equal" {
  points = [0, 1, 2].flat_map(axis => awkward_bits.map(bits => along(axis, F32.from_bits(bits))))
  for a in points {
    for b in points {
      is_shared = position_of(a) is not none and position_of(a) == position_of(b)
      expect is_shared == (a.x == b.x and a.y == b.y and a.z == b.z)
    }
  }
}
