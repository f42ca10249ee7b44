// A hash map that keeps its entries in one flat list of slots, with no allocation per entry.
//
// The slots are in groups of eight, and each group has one word of control bytes. A search tests
// that word for the key's tag, and compares keys only in the slots that match. It moves on to
// another group only if this one has no empty slot.

pub module

import ./control { Lane, lane_count }
import ./hashing { Hashable, hash_of }

// The load limit is 7/8, and deleted slots count toward it. So some slots are always empty, which
// is what ends a search for a missing key.
const usable_per_group = 7

pub data Entry<K: Owned, V: Owned> { key: K, value: V }

pub type FlatMap<K: Hashable + Owned, V: Owned> {
  words: List<u64>,  // One for each group. Their number is a power of two.
  slots: List<Entry<K, V>?>,
  seed: u64,
  deleted_count: Size = 0,
  pub readonly size: Size = 0,

  // How often an insert or a removal has compared its key with another one. With a good hash,
  // that's seldom. Lookups aren't counted, since they don't change the map.
  pub readonly wasted_comparisons: Int = 0,
}

// Makes an empty map. If other people choose its keys, give it a random seed.
pub fn FlatMap.new(seed: u64 = 0) -> FlatMap<K, V> {
  FlatMap { words: [0], slots: empty_slots(1), seed }
}

// How many entries the map has room for. Removals can use some of that up until the next rebuild.
pub fn FlatMap.capacity(self) -> Int { @words.size * usable_per_group }

// Makes room, so that the map won't allocate for the next `more` inserts.
pub fn FlatMap.reserve(edit self, more: Size) {
  if more <= @capacity() - @size - @deleted_count { return }

  // Rebuilding at the same size only pays if that leaves half of the room free.
  var group_count = if @size > @capacity() / 2 { @words.size * 2 } else { @words.size }
  while group_count * usable_per_group < @size + more { group_count *= 2 }
  @rebuild(group_count)
}

// Removes every entry, and keeps the memory.
pub fn FlatMap.clear(edit self) {
  @words.fill(0)
  for edit held in @slots { held = none }
  @size = 0
  @deleted_count = 0
}

// Returns the value itself and not a copy, so `if edit map.get(key) is some(value)` can change it.
pub fn FlatMap.get(self, key: K) -> edit V? {
  slot = try @search(key, hash_of(key, @seed)).slot
  @entry_at(slot).value
}

pub fn FlatMap.has(self, key: K) -> Bool {
  claim never allocates

  @get(key) is not none
}

// Starts loading the memory that a search for `key` will read. In a map that's too large for the
// cache, call it a dozen or so keys ahead, so that the waits overlap. It changes no answer.
pub fn FlatMap.prefetch(self, key: K) {
  probe = Probe(hash_of(key, @seed), @words.size)
  @words.prefetch(probe.group)
  for lane in 0..lane_count by 2 { @slots.prefetch(probe.slot(lane)) }
}

// Sets a key's value, and returns the value that it replaced, if any.
pub fn FlatMap.insert(edit self, take key: K, take value: V) -> ignorable V? {
  hash = hash_of(key, @seed)
  if @find(key, hash) is some(slot) { return replace(edit @entry_at(slot).value, value) }
  _ = @add(hash, Entry { key, value })
  none
}

// Returns a key's value, after inserting `value` if the key was missing. The result can be changed
// in place, as in `counts.get_or_insert(word, 0) += 1`.
pub fn FlatMap.get_or_insert(edit self, take key: K, take value: V) -> edit V {
  hash = hash_of(key, @seed)
  slot = @find(key, hash) else { @add(hash, Entry { key, value }) }
  @entry_at(slot).value
}

// Takes a key out of the map, and returns its value, if it had one.
pub fn FlatMap.remove(edit self, key: K) -> ignorable V? {
  claim never allocates

  slot = try @find(key, hash_of(key, @seed))

  // If the group has no empty slot, another key may have been placed beyond it. A search for that
  // key must still go on, so the slot can't become empty.
  if has_empty_slot(@words[slot / lane_count]) {
    @set_control(slot, control.empty)
  } else {
    @set_control(slot, control.deleted)
    @deleted_count += 1
  }

  @size -= 1
  entry = @slots[slot].take() else panic("a slot with a tag holds an entry")
  entry.value
}

// For `for entry in map.entries()`, which visits each entry once, in no particular order.
pub fn FlatMap.entries(self) -> Entries<K, V> { Entries { slots: @slots } }

pub type Entries<K: Owned, V: Owned> { slots: [Entry<K, V>?], visited: Size = 0 }

// A loop takes the groups this far apart. If it took them in order, copying its keys to a smaller
// map would crowd them into neighboring groups there. Any odd number reaches every group.
const visiting_stride: u64 = 0x9e37_79b9_7f4a_7c15

pub Entries<K: Owned, V: Owned> is Iterator {
  fn next(edit self) -> read Entry<K, V>? {
    mask = u64(@slots.size / lane_count - 1)
    while @visited < @slots.size {
      group = Int((u64(@visited / lane_count) *% visiting_stride) & mask)
      slot = group * lane_count + @visited % lane_count
      @visited += 1
      if @slots[slot] is some(entry) { return entry }
    }

    none
  }
}

// Where a search has got to. It takes steps of 1, 2, 3 and so on, which reach every group when
// their number is a power of two.
type Probe { group: Int, step: Int, mask: Int }

fn Probe.new(hash: u64, group_count: Int) -> Probe {
  mask = group_count - 1
  Probe { group: Int(hash >> 7) & mask, step: 0, mask }  // The low seven bits are the tag's.
}

fn Probe.advance(edit self) {
  @step += 1
  @group = (@group + @step) & @mask
}

fn Probe.slot(self, lane: Lane) -> Int { @group * lane_count + lane }

data Search { slot: Int?, wasted_comparisons: Int }

inline fn FlatMap.search(self, key: K, hash: u64) -> Search {
  var probe = Probe(hash, @words.size), wasted_comparisons = 0
  loop {
    word = @words[probe.group]
    var candidates = control.lanes_with(word, control.tag_of(hash))
    while candidates.first() is some(lane) {
      slot = probe.slot(lane)
      if @entry_at(slot).key == key { return Search { slot, wasted_comparisons } }
      wasted_comparisons += 1
      candidates = candidates.without_first()
    }

    if has_empty_slot(word) { return Search { slot: none, wasted_comparisons } }
    probe.advance()
  }
}

// Searches for a key's slot, and keeps count of the waste.
inline fn FlatMap.find(edit self, key: K, hash: u64) -> Int? {
  search = @search(key, hash)
  @wasted_comparisons += search.wasted_comparisons
  search.slot
}

fn FlatMap.first_free_slot(self, hash: u64) -> Int {
  var probe = Probe(hash, @words.size)
  loop {
    if control.free_lanes(@words[probe.group]).first() is some(lane) { return probe.slot(lane) }
    probe.advance()
  }
}

// Stores an entry whose key is missing, and returns its slot.
fn FlatMap.add(edit self, hash: u64, take entry: Entry<K, V>) -> Int {
  var slot = @first_free_slot(hash)
  if @is_deleted(slot) {
    @deleted_count -= 1
  } else if @size + @deleted_count == @capacity() {
    @reserve(1)
    slot = @first_free_slot(hash)
  }

  @fill(slot, hash, entry)
  @size += 1
  slot
}

// Moves every entry to a new table, which has no deleted slots.
fn FlatMap.rebuild(edit self, group_count: Int) {
  @deleted_count = 0
  @words = List.filled(group_count, u64(0))
  before = replace(edit @slots, empty_slots(group_count))
  for held in take before {
    entry = take held else continue
    hash = hash_of(entry.key, @seed)
    @fill(@first_free_slot(hash), hash, entry)
  }
}

fn FlatMap.fill(edit self, slot: Int, hash: u64, take entry: Entry<K, V>) {
  claim never allocates

  @set_control(slot, control.tag_of(hash))
  @slots[slot] = entry
}

fn FlatMap.set_control(edit self, slot: Size, byte: u8) {
  edit word = @words[slot / lane_count]
  word = control.with_byte(word, slot % lane_count, byte)
}

fn FlatMap.is_deleted(self, slot: Size) -> Bool {
  control.byte_in(@words[slot / lane_count], slot % lane_count) == control.deleted
}

fn FlatMap.entry_at(self, slot: Int) -> edit Entry<K, V> {
  @slots[slot] else panic("a slot with a tag holds an entry")
}

fn has_empty_slot(word: u64) -> Bool { not control.lanes_with(word, control.empty).is_empty() }

fn empty_slots<K: Owned, V: Owned>(group_count: Int) -> List<Entry<K, V>?> {
  List.filled_by(group_count * lane_count, _ => none)
}
