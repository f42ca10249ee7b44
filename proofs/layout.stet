// What a map's searches rely on, and why each change keeps it true. None of this needs the keys, so
// it's proved once for all types of them.

import ../control { byte_at, tag_of }
import ./probing { is_group_count, steps_to }

// A map's control words and overflow counts, and the hash of the key in each slot.
pub spec data Layout { words: List<u64>, overflows: List<u32>, hashes: List<u64?> }

pub spec fn layout_of(words: [u64], overflows: [u32], hashes: [u64?]) -> Layout {
  Layout { words, overflows, hashes }
}

pub spec fn no_hashes(group_count: Int) -> [u64?] {
  claim result.size == max(8 * group_count, 0) and every hash in result { hash is none }

  range_list(0, 8 * group_count).map(_ => none)
}

spec fn home(hash: u64, group_count: Int) -> Int {
  opaque

  claim if group_count > 0 { 0 <= result < group_count }

  if group_count > 0 { Int(hash >> 7) % group_count } else { 0 }
}

// How many groups a search for `hash` visits before `group`.
pub spec fn turn(hash: u64, group_count: Int, group: Int) -> Int {
  steps_to(home(hash, group_count), group_count, group)
}

pub proof fn sets_out(hash: u64, count: Int) {
  spec group = Int(hash >> 7) & (count - 1)

  require is_group_count(count)

  claim 0 <= group < count and turn(hash, count, group) == 0
  claim every other in 0..count { other == group or turn(hash, count, other) > 0 }

  probing.starts(group, count)
}

// A search that hasn't got to `goal` yet comes one turn closer with its next step.
pub proof fn moves_on(hash: u64, count: Int, group: Int, goal: Int) {
  spec now = turn(hash, count, group)
  spec next = (group + now + 1) & (count - 1)

  require is_group_count(count), 0 <= group < count, 0 <= goal < count
  require group != goal, now <= turn(hash, count, goal)

  claim now < turn(hash, count, goal) < count
  claim 0 <= next < count and turn(hash, count, next) == now + 1
  claim every other in 0..count { other == group or turn(hash, count, other) != now }

  probing.reaches(home(hash, count), count, goal)
  probing.advances(home(hash, count), count, group)
}

// Whether a search for the key in `slot` has to go beyond `group`.
pub spec fn passes(hashes: [u64?], slot: Int, group: Int) -> Bool {
  0 <= slot < hashes.size
    and hashes[slot] is some(hash)
    and turn(hash, hashes.size / 8, group) < turn(hash, hashes.size / 8, slot / 8)
}

pub spec fn passing_count(hashes: [u64?], group: Int) -> Int {
  opaque

  range_list(0, hashes.size).count(slot => passes(hashes, slot, group))
}

pub spec fn Layout.is_sized(self) -> Bool {
  is_group_count(@words.size) and @overflows.size == @words.size and @hashes.size == 8 * @words.size
}

// A slot in use has its key's tag. A free one is deleted if its group has overflowed, or else
// empty.
pub spec fn Layout.has_right_bytes(self) -> Bool {
  @is_sized() and every slot in 0..@hashes.size {
    byte = byte_at(@words[slot / 8], slot % 8)
    if @hashes[slot] is some(hash) {
      byte == tag_of(hash)
    } else {
      byte == if @overflows[slot / 8] == 0 { control.empty } else { control.deleted }
    }
  }
}

pub spec fn Layout.is_sound(self) -> Bool {
  @has_right_bytes()
    and every group in 0..@words.size { @overflows[group] == passing_count(@hashes, group) }
}

spec fn Layout.is_empty_at(self, slot: Int) -> Bool {
  0 <= slot < @hashes.size
    and slot / 8 < @overflows.size
    and @hashes[slot] is none
    and @overflows[slot / 8] == 0
}

pub spec fn Layout.empty_count(self) -> Int {
  opaque

  range_list(0, @hashes.size).count(slot => @is_empty_at(slot))
}

// A slot that no search goes beyond.
pub spec fn Layout.an_empty_slot(self) -> Int {
  opaque

  claim if @empty_count() > 0 { @is_empty_at(result) }

  range_list(0, @hashes.size).find_where(slot => @is_empty_at(slot)) else 0
}

pub proof fn starts_sound(layout: Layout) {
  require layout.is_sized()
  require every word in layout.words { word == 0 }
  require every count in layout.overflows { count == 0 }
  require every hash in layout.hashes { hash is none }
  claim layout.is_sound() and layout.empty_count() == layout.hashes.size
}

pub proof fn reads_group(layout: Layout, group: Int) {
  require layout.has_right_bytes(), 0 <= group < layout.words.size
  claim control.empty_lanes(layout.words[group]).is_empty() or layout.overflows[group] == 0

  if control.empty_lanes(layout.words[group]).first() is some(lane) {
    slot = 8 * group + lane
    prove layout.hashes[slot] is none
  }
}

// No key lies beyond a group that has an empty slot.
pub proof fn ends_searches(layout: Layout, group: Int) {
  require layout.is_sound(), 0 <= group < layout.words.size
  claim every slot in 0..layout.hashes.size {
    if passes(layout.hashes, slot, group) { control.empty_lanes(layout.words[group]).is_empty() }
  } by {
    reads_group(layout, group)
    is_counted(layout.hashes, slot, group)
  }
}

pub proof fn is_counted(hashes: [u64?], slot: Int, group: Int) {
  require passes(hashes, slot, group)
  claim passing_count(hashes, group) > 0

  prove range_list(0, hashes.size)[slot] == slot
}

// `more` is `without` and one more key, which is counted in each group before its own.
pub spec fn differ_by(without: Layout, more: Layout, slot: Int, hash: u64) -> Bool {
  count = without.words.size
  without.is_sized()
    and more.is_sized()
    and 0 <= slot < without.hashes.size
    and more.words.size == count
    and without.hashes[slot] is none
    and more.hashes[slot] == hash
    and (every other in 0..8 * count {
      other == slot or more.hashes[other] == without.hashes[other]
    })
    and every group in 0..count {
      more.overflows[group]
        == without.overflows[group] + Int(turn(hash, count, group) < turn(hash, count, slot / 8))
    }
}

pub proof fn placing(before: Layout, after: Layout, slot: Int, hash: u64) {
  spec count = before.words.size

  require before.is_sound(), differ_by(before, after, slot, hash)
  require after.words == before.words.with_item_at(
    slot / 8,
    control.with_byte(before.words[slot / 8], slot % 8, tag_of(hash)),
  )
  require every other in 0..8 * count {
    if turn(hash, count, other / 8) < turn(hash, count, slot / 8) {
      before.hashes[other] is not none
    }
  }

  claim after.is_sound() and after.empty_count() >= before.empty_count() - 1

  counts_one_more(before, after, slot, hash)
  count_differs_at(
    range_list(0, 8 * count),
    slot,
    at => before.is_empty_at(at),
    at => after.is_empty_at(at),
  )
}

// `between` has the key's overflows taken off, but still has the key.
pub proof fn removing(before: Layout, between: Layout, after: Layout, slot: Int, hash: u64) {
  spec count = before.words.size

  require before.is_sound(), differ_by(after, before, slot, hash)
  require between.has_right_bytes(),
    between.hashes == before.hashes,
    between.overflows == after.overflows
  require after.words == between.words.with_item_at(
    slot / 8,
    control.with_byte(
      between.words[slot / 8],
      slot % 8,
      if after.overflows[slot / 8] == 0 { control.empty } else { control.deleted },
    ),
  )

  claim after.is_sound()
  claim after.empty_count() >= before.empty_count() + Int(after.overflows[slot / 8] == 0)

  counts_one_more(after, before, slot, hash)

  stays_empty(before, after, slot, 8 * count)
}

proof fn counts_one_more(without: Layout, more: Layout, slot: Int, hash: u64) {
  spec count = without.words.size

  require differ_by(without, more, slot, hash)

  claim every group in 0..count {
    passing_count(more.hashes, group)
      == passing_count(without.hashes, group)
        + Int(turn(hash, count, group) < turn(hash, count, slot / 8))
  } by {
    count_differs_at(
      range_list(0, 8 * count),
      slot,
      at => passes(without.hashes, at, group),
      at => passes(more.hashes, at, group),
    )
  }
}

proof fn stays_empty(before: Layout, after: Layout, slot: Int, end: Int) {
  require end >= 0, slot >= 0, not before.is_empty_at(slot)
  require every at in 0..end {
    if before.is_empty_at(at) { after.is_empty_at(at) }
  }

  decreases end
  claim range_list(0, end).count(at => after.is_empty_at(at))
    >= range_list(0, end).count(at => before.is_empty_at(at))
      + Int(slot < end and after.is_empty_at(slot))

  if end > 0 { stays_empty(before, after, slot, end - 1) }
}
