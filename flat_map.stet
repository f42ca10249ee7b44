// A hash map that keeps its entries in one flat list of slots, with no allocation per entry.
//
// The slots are in groups of eight, and each group has one word of control bytes. A search tests
// that word for the key's tag, and compares keys only in the slots that match. It moves on to
// another group only if this one has no empty slot.
//
// Nearly every search is settled by its first group and its first match. Each operation does that
// much in its caller's code, and leaves the rest to a function of its own.

pub module

import ./control { Lane, lane_count, tag_of }
import ./hashing { Hashable, hash_of }
import ./proofs/contents { holds, keys_differ, lacks, value_in }
import ./proofs/layout { Layout, layout_of, turn }
import ./proofs/probing { is_group_count }

// The load limit is 7/8, and deleted slots count toward it. So some slots are always empty, which
// is what ends a search for a missing key.
const usable_per_group = 7

pub data Entry<K: Owned, V: Owned> { key: K, value: V }

pub type FlatMap<K: Hashable + Owned, V: Owned> {
  words: List<u64>,  // One for each group. Their number is a power of two.
  slots: List<Entry<K, V>?>,

  // For each group, how many of the map's keys found it full and went on. While any have, its free
  // slots are marked deleted, and otherwise they're empty.
  overflows: List<u32>,
  seed: u64,
  size_limit: Size,  // The map is rebuilt before it gets any larger than this.
  pub readonly size: Size = 0,

  // How often an insert or a removal has compared its key with another one. With a good hash,
  // that's seldom. Lookups aren't counted, since they don't change the map.
  pub readonly wasted_comparisons: Int = 0,
  hashes: ProofOnly<List<u64?>> = proof_only(layout.no_hashes(1)),  // Each slot's key's hash.
} where words.size > 0 and slots.size == words.size * lane_count
  claim keys_differ(@slots)
  claim has_hashes(@slots, @hashes, @seed)
  claim layout_of(@words, @overflows, @hashes).is_sound()
  claim @size == @slots.count(held => held is not none)
  claim @size <= @size_limit <= @words.size * usable_per_group
  // Even at its limit, one slot in eight will be empty.
  claim layout_of(@words, @overflows, @hashes).empty_count() - (@size_limit - @size) >= @words.size

// Makes an empty map. If other people choose its keys, give it a random seed.
pub fn FlatMap.new(seed: u64 = 0) -> FlatMap<K, V> {
  claim result.size == 0 and every key: K { result.value_of(key) is none }

  FlatMap { words: [0], slots: empty_slots(1), overflows: [0], seed, size_limit: usable_per_group }
}

// How many entries the map has room for. Removals can use some of that up until the next rebuild.
pub fn FlatMap.capacity(self) -> Int { @words.size * usable_per_group }

// Makes room, so that the map won't allocate for the next `more` inserts.
pub fn FlatMap.reserve(edit self, more: Size) {
  claim @size == old @size and @size + more <= @size_limit
  claim @capacity() <= max((old self).capacity(), 4 * (@size + more))
  claim every other: K { identical(@value_of(other), (old self).value_of(other)) }

  // A rebuild takes time for every slot, so it has to put the next one far off.
  claim if more <= old @size_limit - @size {
    identical(self, old self)
  } else {
    @capacity() >= 2 * (old self).capacity() or @size_limit - (@size + more) >= @capacity() / 2
  }

  if more <= @size_limit - @size { return }

  // Rebuilding at the same size only pays if that leaves half of the room free.
  proof probing.doubles(@words.size)
  var group_count = if @size + more > @capacity() / 2 { @words.size * 2 } else { @words.size }
  while group_count * usable_per_group < @size + more { group_count *= 2 }

  @rebuild(group_count)
}

// Removes every entry, and keeps the memory. It takes time for the whole capacity, however few
// entries there are, and a map never shrinks. So to reuse a map that was once large for a few keys,
// assign it a new `FlatMap` instead.
pub fn FlatMap.clear(edit self) {
  claim @size == 0 and every key: K { @value_of(key) is none }

  @words.fill(0)
  for edit held in @slots { held = none }
  @overflows.fill(0)
  @size = 0
  @size_limit = @words.size * usable_per_group
  @hashes = proof_only(layout.no_hashes(@words.size))
  proof layout.starts_sound(layout_of(@words, @overflows, @hashes))
}

// Returns the value itself and not a copy, so `if edit map.get(key) is some(value)` can change it.
pub fn FlatMap.get(self, key: K) -> edit V? {
  hash = hash_of(key, @seed)
  group = @first_group(hash)
  word = @words[group]
  tried = control.lanes_with(word, tag_of(hash)).first()
  if tried is some(lane) {
    if edit @slots[slot_of(group, lane)] is some(entry) and is_same_key(entry.key, key) {
      return entry.value
    }
  } else if has_empty_slot(word) {
    return none
  }

  slot = try @search(key, hash, has_missed: tried is not none).slot
  @entry_at(slot).value
}

pub inline fn FlatMap.has(self, key: K) -> Bool {
  claim never allocates
  claim result == (@value_of(key) is not none)

  @get(key) is not none
}

// Starts loading the memory that a search for `key` will read. In a map that's too large for the
// cache, call it a dozen or so keys ahead, so that the waits overlap. It changes no answer.
pub fn FlatMap.prefetch(self, key: K) {
  group = @first_group(hash_of(key, @seed))
  @words.prefetch(group)
  for lane in 0..lane_count by 2 { @slots.prefetch(slot_of(group, lane)) }
}

// `prefetch` in two steps, which load far less when most keys are missing. This is the first.
internal inline fn FlatMap.prefetch_tags(self, key: K) {
  @words.prefetch(@first_group(hash_of(key, @seed)))
}

// The second reads the tags, to see which slot the key is likely to be in, or to be put in.
internal inline fn FlatMap.prefetch_slot(self, key: K, will_insert: Bool) {
  hash = hash_of(key, @seed)
  group = @first_group(hash)
  var likely = control.lanes_with(@words[group], tag_of(hash)).first()
  if will_insert and likely is none { likely = control.empty_lanes(@words[group]).first() }
  if likely is some(lane) { @slots.prefetch(slot_of(group, lane)) }
}

// Sets a key's value, and returns the value that it replaced, if any.
pub inline fn FlatMap.insert(edit self, take key: K, take value: V) -> ignorable V? {
  claim identical(result, (old self).value_of(key)) and identical(@value_of(key), some(value))
  claim every other: K {
    other == key or identical(@value_of(other), (old self).value_of(other))
  }

  claim @size == old @size + Int(result is none)

  hash = hash_of(key, @seed)
  group = @first_group(hash)
  word = @words[group]
  if control.lanes_with(word, tag_of(hash)).is_empty() and @size < @size_limit {
    if control.empty_lanes(word).first() is some(lane) {
      @fill_empty(group, word, lane, hash, Entry { key, value })
      return none
    }
  }

  if @find(key, hash, has_missed: false) is some(slot) {
    return replace(edit @entry_at(slot).value, value)
  }

  _ = @add(hash, Entry { key, value })
  none
}

// Returns a key's value, after inserting `value` if the key was missing. The result can be changed
// in place, as in `counts.get_or_insert(word, 0) += 1`.
pub fn FlatMap.get_or_insert(edit self, take key: K, take value: V) -> edit V {
  hash = hash_of(key, @seed)
  group = @first_group(hash)
  word = @words[group]
  tried = control.lanes_with(word, tag_of(hash)).first()
  if tried is some(lane) {
    if edit @slots[slot_of(group, lane)] is some(entry) and is_same_key(entry.key, key) {
      return entry.value
    }
  } else if @size < @size_limit and control.empty_lanes(word).first() is some(lane) {
    @fill_empty(group, word, lane, hash, Entry { key, value })
    return @entry_at(slot_of(group, lane)).value
  }

  slot = @find(key, hash, has_missed: tried is not none) else { @add(hash, Entry { key, value }) }
  @entry_at(slot).value
}

// `get_or_insert` for the welders, which only read the value. This form can have claims.
internal inline fn FlatMap.copy_or_insert<K: Hashable + Owned, V: Plain>(
  edit self,
  take key: K,
  value: V,
) -> V {
  claim identical(result, (old self).value_of(key) else value)
    and identical(@value_of(key), some(result))
  claim every other: K {
    other == key or identical(@value_of(other), (old self).value_of(other))
  }

  @get_or_insert(key, value)
}

// Takes a key out of the map, and returns its value, if it had one.
pub inline fn FlatMap.remove(edit self, key: K) -> ignorable V? {
  claim never allocates
  claim identical(result, (old self).value_of(key)) and @value_of(key) is none
  claim every other: K {
    other == key or identical(@value_of(other), (old self).value_of(other))
  }

  claim @size == old @size - Int(result is not none)

  hash = hash_of(key, @seed)
  group = @first_group(hash)
  word = @words[group]
  tried = if has_empty_slot(word) { control.lanes_with(word, tag_of(hash)).first() } else { none }
  if tried is some(lane) {
    if @slots[slot_of(group, lane)] is some(entry) and is_same_key(entry.key, key) {
      spec before = @layout()
      proof layout.reads_group(before, group)
      value = take_value(edit @slots[slot_of(group, lane)])
      @size -= 1
      @words[group] = control.with_byte_changed(word, lane, tag_of(hash), control.empty)
      @hashes = proof_only(@hashes.with_item_at(slot_of(group, lane), none))
      proof layout.removing(
        before,
        before,
        layout_of(@words, @overflows, @hashes),
        slot_of(group, lane),
        hash,
      )
      return value
    }
  }

  @remove_at(try @find(key, hash, has_missed: tried is not none), hash)
}

// For `for entry in map.entries()`, which visits each entry once, in no particular order.
//
// A listing takes time for the whole capacity, however few entries there are, and a map never
// shrinks. Even its first entry can take that long, so don't list again for each key that you
// remove. Copy the keys to a list once, and skip those that have gone when you come to them.
pub fn FlatMap.entries(self) -> Entries<K, V> { Entries { slots: @slots } }

pub type Entries<K: Owned, V: Owned> { slots: [Entry<K, V>?], visited: Size = 0 }

// A loop takes the groups this far apart. If it took them in order, copying its keys to a smaller
// map would crowd them into neighboring groups there. Any odd number reaches every group.
const visiting_stride: u64 = 0x9e37_79b9_7f4a_7c15

pub Entries<K: Owned, V: Owned> is Iterator {
  fn next(edit self) -> read Entry<K, V>? {
    mask = u64(@slots.size / lane_count - 1)
    while @visited < @slots.size {
      group = Int((u64(@visited / lane_count) *% visiting_stride) & mask)
      slot = group * lane_count + @visited % lane_count
      @visited += 1
      if @slots[slot] is some(entry) { return entry }
    }

    none
  }
}

// Where a search has got to. It takes steps of 1, 2, 3 and so on, which reach every group when
// their number is a power of two.
type Probe { group: Int, step: Int, mask: Int }

fn FlatMap.probe(self, hash: u64) -> Probe {
  Probe { group: @first_group(hash), step: 0, mask: @words.size - 1 }
}

inline fn Probe.advance(edit self) {
  @step += 1
  @group = (@group + @step) & @mask
}

// The hash's low seven bits are the tag's.
inline fn FlatMap.first_group(self, hash: u64) -> Int {
  claim 0 <= result < @words.size and turn(hash, @words.size, result) == 0
  claim every key: K {
    if hashed(key, @seed) == hash and rules_out(@words[result], hash) { lacks(@slots, key) }
  } by {
    first_group_tells(self, key, result)
  }

  proof layout.sets_out(hash, @words.size)
  Int(hash >> 7) & (@words.size - 1)
}

inline fn slot_of(group: Int, lane: Lane) -> Int { group * lane_count + lane }

// Keys are compared only here, so that a claim can count the comparisons.
inline fn is_same_key<K: Hashable>(a: K, b: K) -> Bool { a == b }

data Search { slot: Int?, wasted_comparisons: Int }

// `has_missed` says that the caller has tried the first group's first match, which is then skipped.
fn FlatMap.search(self, key: K, hash: u64, has_missed: Bool) -> Search {
  proved require hash == hashed(key, @seed), not has_missed or @misses_at_first(key, hash)
  claim terminates
  claim if result.slot is some(slot) { holds(@slots, slot, key) } else { lacks(@slots, key) }
  claim is_same_key.calls.size + Int(has_missed)
    == result.wasted_comparisons + Int(result.slot is not none)

  spec (count, wanted) = (@words.size, contents.slot_with(@slots, key))
  spec end = @layout().an_empty_slot() / lane_count
  var probe = @probe(hash), wasted_comparisons = Int(has_missed)
  loop {
    invariant probe.is_on_way(hash, count, end)
    invariant if wanted is some(slot) { probe.is_on_way(hash, count, slot / lane_count) }
    invariant is_same_key.calls.size + Int(has_missed) == wasted_comparisons
    decreases turn(hash, count, end) - probe.step

    word = @words[probe.group]
    var candidates = control.lanes_with(word, tag_of(hash))
    if has_missed and probe.step == 0 { candidates = candidates.without_first() }
    while candidates.first() is some(lane) {
      invariant if wanted is some(slot) and slot / lane_count == probe.group {
        candidates.has(slot % lane_count)
      }

      invariant is_same_key.calls.size + Int(has_missed) == wasted_comparisons
      decreases lane_count - (candidates.first() else lane_count)

      slot = slot_of(probe.group, lane)
      if is_same_key(@entry_at(slot).key, key) { return Search { slot, wasted_comparisons } }
      wasted_comparisons += 1
      candidates = candidates.without_first()
    }

    proof if wanted is some(slot) {
      layout.moves_on(hash, count, probe.group, slot / lane_count)
      prove layout.passes(@hashes, slot, probe.group)
      layout.ends_searches(@layout(), probe.group)
    }

    if has_empty_slot(word) { return Search { slot: none, wasted_comparisons } }
    proof layout.moves_on(hash, count, probe.group, end)
    probe.advance()
  }
}

// Searches for a key's slot, and keeps count of the waste.
inline fn FlatMap.find(edit self, key: K, hash: u64, has_missed: Bool) -> Int? {
  proved require hash == hashed(key, @seed), not has_missed or @misses_at_first(key, hash)

  search = @search(key, hash, has_missed)
  @wasted_comparisons += search.wasted_comparisons
  search.slot
}

// Stores an entry whose key is missing, in an empty lane of its first group, whose word is given.
inline fn FlatMap.fill_empty(
  edit self,
  group: Int,
  word: u64,
  lane: Lane,
  hash: u64,
  take entry: Entry<K, V>,
) {
  proved require hash == hashed(entry.key, @seed), lacks(@slots, entry.key), @size < @size_limit
  proved require 0 <= group < @words.size and turn(hash, @words.size, group) == 0
  proved require word == @words[group] and control.byte_at(word, lane) < control.deleted
  claim never allocates
  claim identical(@slots, (old @slots).with_item_at(slot_of(group, lane), entry))
  claim (old @slots)[slot_of(group, lane)] is none and @size == old @size + 1

  spec before = @layout()
  @size += 1
  @words[group] = control.with_byte_changed(word, lane, control.empty, tag_of(hash))
  @slots[slot_of(group, lane)] = entry
  @hashes = proof_only(@hashes.with_item_at(slot_of(group, lane), hash))
  proof layout.placing(before, layout_of(@words, @overflows, @hashes), slot_of(group, lane), hash)
}

// Stores an entry whose key is missing, and returns its slot.
fn FlatMap.add(edit self, hash: u64, take entry: Entry<K, V>) -> Int {
  proved require hash == hashed(entry.key, @seed), lacks(@slots, entry.key)
  claim 0 <= result < @slots.size
    and identical(@slots[result], some(entry))
    and @size == old @size + 1
  claim every other: K {
    other == entry.key or identical(@value_of(other), (old self).value_of(other))
  }

  claim @capacity() <= max((old self).capacity(), 4 * @size)

  @reserve(1)
  @place(hash, entry)
}

// Puts an entry in the first free slot that a search for it comes to, and returns that slot.
inline fn FlatMap.place(edit self, hash: u64, take entry: Entry<K, V>) -> Int {
  proved require hash == hashed(entry.key, @seed), lacks(@slots, entry.key), @size < @size_limit
  claim never allocates
  claim terminates
  claim 0 <= result < old @slots.size and (old @slots)[result] is none
  claim identical(@slots, (old @slots).with_item_at(result, entry)) and @size == old @size + 1
  claim every other: K {
    other == entry.key or identical(@value_of(other), (old self).value_of(other))
  }

  spec (before, count) = (@layout(), @words.size)
  spec end = before.an_empty_slot() / lane_count
  var probe = @probe(hash)
  loop {
    invariant probe.is_on_way(hash, count, end)
    invariant every slot in 0..@slots.size {
      if turn(hash, count, slot / lane_count) < probe.step { @hashes[slot] is not none }
    }

    invariant @overflows.size == count and every group in 0..count {
      @overflows[group] == before.overflows[group] + Int(turn(hash, count, group) < probe.step)
    }

    decreases turn(hash, count, end) - probe.step

    if control.free_lanes(@words[probe.group]).first() is some(lane) {
      slot = slot_of(probe.group, lane)
      set_control(edit @words, slot, tag_of(hash))
      @slots[slot] = entry
      @size += 1
      @hashes = proof_only(@hashes.with_item_at(slot, hash))
      proof layout.placing(before, layout_of(@words, @overflows, @hashes), slot, hash)
      return slot
    }

    proof layout.moves_on(hash, count, probe.group, end)
    @overflows[probe.group] += 1
    probe.advance()
  }
}

// Removes the entry in a slot, given its key's hash.
fn FlatMap.remove_at(edit self, slot: Size, hash: u64) -> V {
  proved require slot < @slots.size and @hashes[slot] == hash
  claim terminates
  claim (old @slots)[slot] is some(entry) and identical(result, entry.value)
  claim identical(@slots, (old @slots).with_item_at(slot, none)) and @size == old @size - 1

  spec (before, count) = (@layout(), @words.size)
  group = slot / lane_count
  var probe = @probe(hash)
  while probe.group != group {
    invariant probe.is_on_way(hash, count, group)

    // A group's free slots are marked deleted for just as long as its count is above zero.
    invariant layout_of(@words, @overflows, @hashes).has_right_bytes()
    invariant every other in 0..count {
      @overflows[other] == before.overflows[other] - Int(turn(hash, count, other) < probe.step)
    }

    decreases turn(hash, count, group) - probe.step

    proof layout.moves_on(hash, count, probe.group, group)
    @overflows[probe.group] -= 1
    if @overflows[probe.group] == 0 {
      @words[probe.group] = control.without_deleted(@words[probe.group])
    }

    probe.advance()
  }

  spec between = layout_of(@words, @overflows, @hashes)
  proof layout.reads_group(between, group)

  // A removal from a crowded group gives no room back, even if its slot can become empty. So a map
  // whose keys keep turning over in crowded groups is rebuilt, and grows if it's over half full.
  if not has_empty_slot(@words[group]) { @size_limit -= 1 }
  set_control(
    edit @words,
    slot,
    if @overflows[group] == 0 { control.empty } else { control.deleted },
  )
  @size -= 1
  @hashes = proof_only(@hashes.with_item_at(slot, none))
  proof layout.removing(before, between, layout_of(@words, @overflows, @hashes), slot, hash)
  take_value(edit @slots[slot])
}

inline fn take_value<K: Owned, V: Owned>(edit held: Entry<K, V>?) -> V {
  entry = held.take() else panic("a slot with a tag holds an entry")
  entry.value
}

// Moves every entry to a new table, which has no deleted slots.
fn FlatMap.rebuild(edit self, group_count: Int) {
  proved require is_group_count(group_count), @size <= group_count * usable_per_group
  claim @size == old @size and @size_limit == group_count * usable_per_group
  claim @words.size == group_count
  claim every other: K { identical(@value_of(other), (old self).value_of(other)) }

  @words = List.filled(group_count, u64(0))
  @overflows = List.filled(group_count, u32(0))
  before = replace(edit @slots, empty_slots(group_count))
  @size = 0
  @size_limit = group_count * usable_per_group
  @hashes = proof_only(layout.no_hashes(group_count))
  proof layout.starts_sound(layout_of(@words, @overflows, @hashes))
  for at, held in take before {
    invariant @size == (old @slots)[..at].count(one => one is not none)
    invariant every key: K {
      if contents.slot_with(old @slots, key) is some(slot) and slot < at {
        identical(value_in(@slots, key), value_in(old @slots, key))
      } else {
        lacks(@slots, key)
      }
    }

    entry = take held else continue
    _ = @place(hash_of(entry.key, @seed), entry)
  }
}

fn set_control(edit words: [u64], slot: Size, byte: u8) {
  edit word = words[slot / lane_count]
  word = control.with_byte(word, slot % lane_count, byte)
}

fn FlatMap.entry_at(self, slot: Int) -> edit Entry<K, V> {
  @slots[slot] else panic("a slot with a tag holds an entry")
}

fn has_empty_slot(word: u64) -> Bool { not control.empty_lanes(word).is_empty() }

fn empty_slots<K: Owned, V: Owned>(group_count: Int) -> List<Entry<K, V>?> {
  List.filled_by(group_count * lane_count, _ => none)
}

// The claims above are written in these terms.

// The value of the one entry that has `key`, found by looking through all of them.
pub spec fn FlatMap.value_of(self, key: K) -> V? { value_in(@slots, key) }

spec fn FlatMap.layout(self) -> Layout { layout_of(@words, @overflows, @hashes) }

// Whether the first match in a key's first group is some other key.
spec fn FlatMap.misses_at_first(self, key: K, hash: u64) -> Bool {
  group = @first_group(hash)
  control.lanes_with(@words[group], tag_of(hash)).first() is some(lane)
    and not holds(@slots, slot_of(group, lane), key)
}

// Whether this is a search for `hash` that hasn't gone beyond the group `end`.
spec fn Probe.is_on_way(self, hash: u64, group_count: Int, end: Int) -> Bool {
  @mask == group_count - 1
    and 0 <= @group < group_count
    and @step == turn(hash, group_count, @group)
    and @step <= turn(hash, group_count, end)
}

spec fn hashed<K: Hashable>(key: K, seed: u64) -> u64 {
  opaque

  hash_of(key, seed)
}

spec fn has_hashes<K: Hashable + Owned, V: Owned>(
  slots: [Entry<K, V>?],
  hashes: [u64?],
  seed: u64,
) -> Bool {
  hashes.size == slots.size and every slot, held in slots {
    if held is some(entry) { hashes[slot] == hashed(entry.key, seed) } else { hashes[slot] is none }
  }
}

// A key is missing if its first group has an empty slot, and none with its tag.
spec fn rules_out(word: u64, hash: u64) -> Bool {
  has_empty_slot(word) and control.lanes_with(word, tag_of(hash)).is_empty()
}

proof fn first_group_tells<K: Hashable + Owned, V: Owned>(map: FlatMap<K, V>, key: K, group: Int) {
  spec hash = hashed(key, map.seed)

  require 0 <= group < map.words.size, turn(hash, map.words.size, group) == 0

  claim if rules_out(map.words[group], hash) { lacks(map.slots, key) }

  layout.sets_out(hash, map.words.size)
  layout.ends_searches(map.layout(), group)
  if contents.slot_with(map.slots, key) is some(slot) { prove map.hashes[slot] == hash }
}
