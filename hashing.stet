// How a key is turned into a word. To use your own type as a key, hash each of its parts in turn:
//
//     Edge is Hashable {
//       fn hash(self, state: u64) -> u64 { @to.hash(@from.hash(state)) }
//     }
//
// This is built for speed, and isn't cryptographic.

pub module

must not panic

// `Key` leaves out floats, so every key is equal to itself.
pub trait Hashable: Key {
  // Mixes this value into `state`, and returns the new state. Equal values must give equal results.
  hash(self, state: u64) -> u64 uses nothing
}

// 2^64 divided by the golden ratio.
const multiplier: u64 = 0x9e37_79b9_7f4a_7c15

// Mixes one word into a state. A product's low half only carries changes upward, so it's folded
// together with the high half, which carries them down.
pub fn mix(state: u64, word: u64) -> u64 {
  input = state ^ word
  (input *% multiplier) ^ input.mul_high(multiplier)
}

// Mixes in any number of bytes. Their count goes first, so that ("a", "bc") and ("ab", "c") differ.
pub fn mix_bytes(state: u64, bytes: [u8]) -> u64 {
  var mixed = mix(state, u64(bytes.size)), at = 0
  while at + 8 <= bytes.size {
    mixed = mix(mixed, bytes.load_le64(at))
    at += 8
  }

  var tail: u64 = 0
  for byte in bytes[at..] { tail = (tail <<% 8) | byte }
  mix(mixed, tail)
}

// The hash that a map uses. One round of mixing leaves patterns among keys that differ in few bits,
// so this adds another. A `hash` that just returns the key gets only that round, so the seed goes
// in there too, mixed first so that it can't cancel the one in the state.
pub fn hash_of<K: Hashable>(key: K, seed: u64) -> u64 {
  mix(key.hash(seed ^ multiplier), mix(seed, 0))
}

pub Int is Hashable {
  fn hash(self, state: u64) -> u64 { mix(state, u64.wrap(self)) }
}

pub i32 is Hashable {
  fn hash(self, state: u64) -> u64 { mix(state, u64.wrap(self)) }
}

pub u64 is Hashable {
  fn hash(self, state: u64) -> u64 { mix(state, self) }
}

pub u32 is Hashable {
  fn hash(self, state: u64) -> u64 { mix(state, self) }
}

pub u16 is Hashable {
  fn hash(self, state: u64) -> u64 { mix(state, self) }
}

pub u8 is Hashable {
  fn hash(self, state: u64) -> u64 { mix(state, self) }
}

pub Text is Hashable {
  fn hash(self, state: u64) -> u64 { mix_bytes(state, self) }
}
