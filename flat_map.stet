// A hash map that keeps its entries in one flat list of slots, with no allocation per entry.
//
// The slots are in groups of eight, and each group has one word of control bytes. A search tests
// that word for the key's tag, and compares keys only in the slots that match. It moves on to
// another group only if this one has no empty slot.
//
// Nearly every search is settled by its first group and its first match. Each operation does that
// much in its caller's code, and leaves the rest to a function of its own.

pub module

import ./control { Lane, lane_count, tag_of }
import ./hashing { Hashable, hash_of }

// The load limit is 7/8, and deleted slots count toward it. So some slots are always empty, which
// is what ends a search for a missing key.
const usable_per_group = 7

pub data Entry<K: Owned, V: Owned> { key: K, value: V }

pub type FlatMap<K: Hashable + Owned, V: Owned> {
  words: List<u64>,  // One for each group. Their number is a power of two.
  slots: List<Entry<K, V>?>,

  // For each group, how many of the map's keys found it full and went on. While any have, its free
  // slots are marked deleted, and otherwise they're empty.
  overflows: List<u32>,
  seed: u64,
  size_limit: Size,  // The map is rebuilt before it gets any larger than this.
  pub readonly size: Size = 0,

  // How often an insert or a removal has compared its key with another one. With a good hash,
  // that's seldom. Lookups aren't counted, since they don't change the map.
  pub readonly wasted_comparisons: Int = 0,
} where words.size > 0 and slots.size == words.size * lane_count

// Makes an empty map. If other people choose its keys, give it a random seed.
pub fn FlatMap.new(seed: u64 = 0) -> FlatMap<K, V> {
  FlatMap { words: [0], slots: empty_slots(1), overflows: [0], seed, size_limit: usable_per_group }
}

// How many entries the map has room for. Removals can use some of that up until the next rebuild.
pub fn FlatMap.capacity(self) -> Int { @words.size * usable_per_group }

// Makes room, so that the map won't allocate for the next `more` inserts.
pub fn FlatMap.reserve(edit self, more: Size) {
  if more <= @size_limit - @size { return }

  // Rebuilding at the same size only pays if that leaves half of the room free.
  var group_count = if @size > @capacity() / 2 { @words.size * 2 } else { @words.size }
  while group_count * usable_per_group < @size + more { group_count *= 2 }
  @rebuild(group_count)
}

// Removes every entry, and keeps the memory.
pub fn FlatMap.clear(edit self) {
  @words.fill(0)
  for edit held in @slots { held = none }
  @overflows.fill(0)
  @size = 0
  @size_limit = @capacity()
}

// Returns the value itself and not a copy, so `if edit map.get(key) is some(value)` can change it.
pub fn FlatMap.get(self, key: K) -> edit V? {
  hash = hash_of(key, @seed)
  group = @first_group(hash)
  word = @words[group]
  if control.lanes_with(word, tag_of(hash)).first() is some(lane) {
    if edit @slots[slot_of(group, lane)] is some(entry) and entry.key == key { return entry.value }
  } else if has_empty_slot(word) {
    return none
  }

  slot = try @search(key, hash).slot
  @entry_at(slot).value
}

pub inline fn FlatMap.has(self, key: K) -> Bool {
  claim never allocates

  @get(key) is not none
}

// Starts loading the memory that a search for `key` will read. In a map that's too large for the
// cache, call it a dozen or so keys ahead, so that the waits overlap. It changes no answer.
pub fn FlatMap.prefetch(self, key: K) {
  group = @first_group(hash_of(key, @seed))
  @words.prefetch(group)
  for lane in 0..lane_count by 2 { @slots.prefetch(slot_of(group, lane)) }
}

// Sets a key's value, and returns the value that it replaced, if any.
pub inline fn FlatMap.insert(edit self, take key: K, take value: V) -> ignorable V? {
  hash = hash_of(key, @seed)
  group = @first_group(hash)
  word = @words[group]
  if control.lanes_with(word, tag_of(hash)).is_empty() and @size < @size_limit {
    if control.empty_lanes(word).first() is some(lane) {
      @fill_empty(group, word, lane, hash, Entry { key, value })
      return none
    }
  }

  if @find(key, hash) is some(slot) { return replace(edit @entry_at(slot).value, value) }
  _ = @add(hash, Entry { key, value })
  none
}

// Returns a key's value, after inserting `value` if the key was missing. The result can be changed
// in place, as in `counts.get_or_insert(word, 0) += 1`.
pub fn FlatMap.get_or_insert(edit self, take key: K, take value: V) -> edit V {
  hash = hash_of(key, @seed)
  group = @first_group(hash)
  word = @words[group]
  if control.lanes_with(word, tag_of(hash)).first() is some(lane) {
    if edit @slots[slot_of(group, lane)] is some(entry) and entry.key == key { return entry.value }
  } else if @size < @size_limit and control.empty_lanes(word).first() is some(lane) {
    @fill_empty(group, word, lane, hash, Entry { key, value })
    return @entry_at(slot_of(group, lane)).value
  }

  slot = @find(key, hash) else { @add(hash, Entry { key, value }) }
  @entry_at(slot).value
}

// Takes a key out of the map, and returns its value, if it had one.
pub inline fn FlatMap.remove(edit self, key: K) -> ignorable V? {
  claim never allocates

  hash = hash_of(key, @seed)
  group = @first_group(hash)
  word = @words[group]
  if has_empty_slot(word) and control.lanes_with(word, tag_of(hash)).first() is some(lane) {
    if @slots[slot_of(group, lane)] is some(entry) and entry.key == key {
      value = @take_value(slot_of(group, lane))
      @words[group] = control.with_byte_changed(word, lane, tag_of(hash), control.empty)
      return value
    }
  }

  @remove_at(try @find(key, hash), hash)
}

// For `for entry in map.entries()`, which visits each entry once, in no particular order.
pub fn FlatMap.entries(self) -> Entries<K, V> { Entries { slots: @slots } }

pub type Entries<K: Owned, V: Owned> { slots: [Entry<K, V>?], visited: Size = 0 }

// A loop takes the groups this far apart. If it took them in order, copying its keys to a smaller
// map would crowd them into neighboring groups there. Any odd number reaches every group.
const visiting_stride: u64 = 0x9e37_79b9_7f4a_7c15

pub Entries<K: Owned, V: Owned> is Iterator {
  fn next(edit self) -> read Entry<K, V>? {
    mask = u64(@slots.size / lane_count - 1)
    while @visited < @slots.size {
      group = Int((u64(@visited / lane_count) *% visiting_stride) & mask)
      slot = group * lane_count + @visited % lane_count
      @visited += 1
      if @slots[slot] is some(entry) { return entry }
    }

    none
  }
}

// Where a search has got to. It takes steps of 1, 2, 3 and so on, which reach every group when
// their number is a power of two.
type Probe { group: Int, step: Int, mask: Int }

fn FlatMap.probe(self, hash: u64) -> Probe {
  Probe { group: @first_group(hash), step: 0, mask: @words.size - 1 }
}

inline fn Probe.advance(edit self) {
  @step += 1
  @group = (@group + @step) & @mask
}

// The hash's low seven bits are the tag's.
inline fn FlatMap.first_group(self, hash: u64) -> Int { Int(hash >> 7) & (@words.size - 1) }

inline fn slot_of(group: Int, lane: Lane) -> Int { group * lane_count + lane }

data Search { slot: Int?, wasted_comparisons: Int }

fn FlatMap.search(self, key: K, hash: u64) -> Search {
  var probe = @probe(hash), wasted_comparisons = 0
  loop {
    word = @words[probe.group]
    var candidates = control.lanes_with(word, tag_of(hash))
    while candidates.first() is some(lane) {
      slot = slot_of(probe.group, lane)
      if @entry_at(slot).key == key { return Search { slot, wasted_comparisons } }
      wasted_comparisons += 1
      candidates = candidates.without_first()
    }

    if has_empty_slot(word) { return Search { slot: none, wasted_comparisons } }
    probe.advance()
  }
}

// Searches for a key's slot, and keeps count of the waste.
inline fn FlatMap.find(edit self, key: K, hash: u64) -> Int? {
  search = @search(key, hash)
  @wasted_comparisons += search.wasted_comparisons
  search.slot
}

// Stores an entry whose key is missing, in an empty lane of its first group, whose word is given.
inline fn FlatMap.fill_empty(
  edit self,
  group: Int,
  word: u64,
  lane: Lane,
  hash: u64,
  take entry: Entry<K, V>,
) {
  claim never allocates

  @size += 1
  @words[group] = control.with_byte_changed(word, lane, control.empty, tag_of(hash))
  @slots[slot_of(group, lane)] = entry
}

// Stores an entry whose key is missing, and returns its slot.
fn FlatMap.add(edit self, hash: u64, take entry: Entry<K, V>) -> Int {
  @reserve(1)
  @size += 1
  @place(hash, entry)
}

// Puts an entry in the first free slot that a search for it comes to, and returns that slot.
inline fn FlatMap.place(edit self, hash: u64, take entry: Entry<K, V>) -> Int {
  claim never allocates

  var probe = @probe(hash)
  loop {
    if control.free_lanes(@words[probe.group]).first() is some(lane) {
      slot = slot_of(probe.group, lane)
      @set_control(slot, tag_of(hash))
      @slots[slot] = entry
      return slot
    }

    @overflows[probe.group] += 1
    probe.advance()
  }
}

// Removes the entry in a slot, given its key's hash.
fn FlatMap.remove_at(edit self, slot: Size, hash: u64) -> V {
  group = slot / lane_count
  var probe = @probe(hash)
  while probe.group != group {
    @overflows[probe.group] -= 1
    if @overflows[probe.group] == 0 {
      @words[probe.group] = control.without_deleted(@words[probe.group])
    }

    probe.advance()
  }

  // A removal from a crowded group gives no room back, even if its slot can become empty. So a map
  // whose keys keep turning over in crowded groups is rebuilt, and grows if it's over half full.
  if not has_empty_slot(@words[group]) { @size_limit -= 1 }
  @set_control(slot, if @overflows[group] == 0 { control.empty } else { control.deleted })
  @take_value(slot)
}

inline fn FlatMap.take_value(edit self, slot: Int) -> V {
  entry = @slots[slot].take() else panic("a slot with a tag holds an entry")
  @size -= 1
  entry.value
}

// Moves every entry to a new table, which has no deleted slots.
fn FlatMap.rebuild(edit self, group_count: Int) {
  @words = List.filled(group_count, u64(0))
  @overflows = List.filled(group_count, u32(0))
  before = replace(edit @slots, empty_slots(group_count))
  @size_limit = @capacity()
  for held in take before {
    entry = take held else continue
    _ = @place(hash_of(entry.key, @seed), entry)
  }
}

fn FlatMap.set_control(edit self, slot: Size, byte: u8) {
  edit word = @words[slot / lane_count]
  word = control.with_byte(word, slot % lane_count, byte)
}

fn FlatMap.entry_at(self, slot: Int) -> edit Entry<K, V> {
  @slots[slot] else panic("a slot with a tag holds an entry")
}

fn has_empty_slot(word: u64) -> Bool { not control.empty_lanes(word).is_empty() }

fn empty_slots<K: Owned, V: Owned>(group_count: Int) -> List<Entry<K, V>?> {
  List.filled_by(group_count * lane_count, _ => none)
}
