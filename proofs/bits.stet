// Words that stand for sets of places.

// How many of the lowest `count` bits are set.
pub spec fn ones_below(word: u32, count: Int) -> Int {
  opaque

  decreases max(count, 0)
  claim 0 <= result <= max(count, 0)

  if count <= 0 {
    0
  } else {
    ones_below(word, count - 1) + Int(has_bit32(word, count - 1))
  }
}

pub proof fn counts_low_bits(word: u32, count: Int) {
  require 0 <= count < 32
  decreases count
  claim (word & ((u32(1) << count) - 1)).count_ones() == ones_below(word, count)

  if count == 0 { return }
  counts_low_bits(word, count - 1)
}

pub proof fn counts_all_bits(word: u32) { claim word.count_ones() == ones_below(word, 32) }

pub proof fn takes_lowest_bit(word: u64) {
  spec lowest = word.trailing_zeros()

  require word != 0

  claim has_bit(word, lowest)
  claim every bit in 0..64 { bit >= lowest or not has_bit(word, bit) }
  claim every bit in 0..64 {
    has_bit(word & (word - 1), bit) == (has_bit(word, bit) and bit != lowest)
  }
}

pub proof fn clears_bit(word: u32, cleared: Int) {
  require 0 <= cleared < 32
  claim every bit in 0..32 {
    has_bit32(word & ~(u32(1) << cleared), bit) == (has_bit32(word, bit) and bit != cleared)
  }
}

pub proof fn sets_all_but_top(count: Int) {
  require 0 <= count < 32
  claim every bit in 0..32 {
    has_bit32(u32.max_value() >> count, bit) == (bit < 32 - count)
  }
}
