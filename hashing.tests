import random

// A map takes its tag from a hash's low seven bits, and its first group from the bits above them.
// This counts the keys in the fullest of 4,096 buckets, which cover both.
fn fullest_bucket(hashes: [u64]) -> Int {
  var counts = List.filled(4096, 0)
  for hash in hashes { counts[Int(hash % 4096)] += 1 }
  counts.max() else panic("there are buckets")
}

// Random hashes would put 4 keys in a bucket on average, and 20 in one about once in 25,000 tries.
test "evenly spaced numbers are spread out, whichever bits they differ in" {
  shift = each(0..50)
  expect fullest_bucket(List.filled_by(16_384, n => hash_of(n << shift, 0))) < 20
}

test "numbered names are spread out" {
  prefix = each("", "vertex", "a name of several words ")
  expect fullest_bucket(List.filled_by(16_384, n => hash_of<Text>("{prefix}{n}", 0))) < 20
}

test "every byte counts, and so does the length" {
  var seen = Set<u64>()
  for size in 0..=24 {
    var bytes = List.filled(size, u8(0))
    expect seen.add(mix_bytes(1, bytes))
    for at in 0..size {
      bytes[at] = 1
      expect seen.add(mix_bytes(1, bytes))
      bytes[at] = 0
    }
  }
}

test "another seed gives another hash" {
  expect hash_of(7, 0) != hash_of(7, 1)
  expect hash_of<Text>("", 0) != hash_of<Text>("", 1)
}

test "a number has one hash, whatever its type" (n: u8, seed: u64) {
  hashes = [
    hash_of(u16(n), seed),
    hash_of(u32(n), seed),
    hash_of(u64(n), seed),
    hash_of(i32(n), seed),
    hash_of(Int(n), seed),
  ]
  expect hashes.all(hash => hash == hash_of(n, seed))
}

// What a caller's own hash might do with the state that it's given.
type Style = mixes | ignores | xors | adds | as_text

data Own { id: u64, style: Style }

Own is Hashable {
  fn hash(self, state: u64) -> u64 {
    match @style {
      :mixes => @id.hash(state)
      :ignores => @id
      :xors => state ^ @id
      :adds => state +% @id
      :as_text => mix_bytes(state, "key {@id}")
    }
  }
}

test "keys that collide under one seed are spread out by another, however they hash" (draw: u64) {
  var rng = random.new(draw)
  (style, known, secret) = (each(Style.all), rng.next(), rng.next())
  keys = List.filled_by(4096, _ => Own { id: rng.next(), style })
  chosen = keys.filter(key => hash_of(key, known) % 64 == 0)
  expect fullest_bucket(chosen.map(key => hash_of(key, secret) % 64)) < chosen.size / 2
}
