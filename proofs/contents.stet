// What a map's slots hold, when they're read as a plain list with no thought of hashes.

import ../flat_map { Entry }
import ../hashing { Hashable }

pub spec fn holds<K: Hashable + Owned, V: Owned>(slots: [Entry<K, V>?], slot: Int, key: K) -> Bool {
  0 <= slot < slots.size and slots[slot] is some(entry) and entry.key == key
}

pub spec fn slot_with<K: Hashable + Owned, V: Owned>(slots: [Entry<K, V>?], key: K) -> Int? {
  opaque

  claim if result is some(slot) {
    holds(slots, slot, key)
  } else {
    every slot in 0..slots.size { not holds(slots, slot, key) }
  }

  slots.find_where(held => held is some(entry) and entry.key == key)
}

pub spec fn lacks<K: Hashable + Owned, V: Owned>(slots: [Entry<K, V>?], key: K) -> Bool {
  slot_with(slots, key) is none
}

pub spec fn value_in<K: Hashable + Owned, V: Owned>(slots: [Entry<K, V>?], key: K) -> V? {
  if slot_with(slots, key) is some(slot) and slots[slot] is some(entry) {
    entry.value
  } else {
    none
  }
}

pub spec fn keys_differ<K: Hashable + Owned, V: Owned>(slots: [Entry<K, V>?]) -> Bool {
  every slot in 0..slots.size {
    every other in 0..slots.size {
      if slots[slot] is some(entry) and holds(slots, other, entry.key) { other == slot }
    }
  }
}
