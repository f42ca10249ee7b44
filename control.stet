// The control bytes of a group of eight slots, held in one word and tested all at once.
//
// A slot's place in its group is its lane, and lane 0 is the word's lowest byte.

must not panic

pub const lane_count = 8

pub type Lane = Int where 0 <= it < lane_count

// The control byte of a slot in use: its top bit is set, and the other seven are from the key's
// hash.
pub type Tag = u8 where it >= 0x80

// Empty is zero, so that a word of zeros is a new group.
pub const empty: u8 = 0x00
pub const deleted: u8 = 0x40

const low_bits: u64 = 0x0101_0101_0101_0101
const top_bits: u64 = 0x8080_8080_8080_8080

pub fn tag_of(hash: u64) -> Tag { u8.wrap(hash) | 0x80 }

// A set of lanes. The top bit of each byte says whether that lane is in it.
pub type Lanes { bits: u64 } where (bits & ~top_bits) == 0

pub fn Lanes.is_empty(self) -> Bool {
  claim result == every lane in 0..8 { not @has(lane) }

  @bits == 0
}

pub fn Lanes.first(self) -> Lane? {
  claim (result is none) == @is_empty()
  claim if result is some(first) {
    @has(first) and every lane in 0..8 { lane >= first or not @has(lane) }
  }

  if @bits == 0 { none } else { @bits.trailing_zeros() >> 3 }
}

pub fn Lanes.without_first(self) -> Lanes {
  claim every lane in 0..8 { result.has(lane) == (@has(lane) and @first() != lane) }

  Lanes { bits: @bits & (@bits -% 1) }
}

// The lanes whose control byte is `tag`.
pub fn lanes_with(word: u64, tag: Tag) -> Lanes {
  claim every lane in 0..8 { result.has(lane) == (byte_at(word, lane) == tag) }

  // Taking seven bits from 0x80 leaves its top bit only if they're all zero, and never borrows from
  // the next byte. The usual test for a zero byte does borrow, which gives false matches.
  difference = (word ^ (u64(tag) *% low_bits)) & ~top_bits
  Lanes { bits: (top_bits -% difference) & word & top_bits }
}

// The lanes that have neither a tag's bit nor the one that marks them deleted.
pub fn empty_lanes(word: u64) -> Lanes {
  claim every lane in 0..8 { result.has(lane) == (byte_at(word, lane) < deleted) }

  Lanes { bits: ~(word | (word <<% 1)) & top_bits }
}

// The lanes that hold no tag, and so are empty or deleted.
pub fn free_lanes(word: u64) -> Lanes {
  claim every lane in 0..8 { result.has(lane) == (byte_at(word, lane) < 0x80) }

  Lanes { bits: ~word & top_bits }
}

pub fn with_byte(word: u64, lane: Lane, byte: u8) -> u64 {
  claim every other in 0..8 {
    byte_at(result, other) == if other == lane { byte } else { byte_at(word, other) }
  }

  (word & ~(u64(0xff) << (lane * 8))) | (u64(byte) << (lane * 8))
}

// Like `with_byte`, in fewer steps, for a caller that knows what the lane holds now.
pub fn with_byte_changed(word: u64, lane: Lane, before: u8, after: u8) -> u64 {
  claim if byte_at(word, lane) == before { result == with_byte(word, lane, after) }

  word ^ (u64(before ^ after) << (lane * 8))
}

// Makes every deleted lane empty.
pub fn without_deleted(word: u64) -> u64 {
  claim every lane in 0..8 {
    byte = byte_at(word, lane)
    byte_at(result, lane) == if deleted <= byte < 0x80 { byte - deleted } else { byte }
  }

  word & ~(free_lanes(word).bits >> 1)
}

// The claims above read a word one byte at a time, through these.

pub spec fn byte_at(word: u64, lane: Lane) -> u64 { (word >> (lane * 8)) & 0xff }

pub spec fn Lanes.has(self, lane: Lane) -> Bool { byte_at(@bits, lane) != 0 }
