// This file is only here for its proofs, which are about the calls that a user of the map makes.
import ./flat_map { FlatMap }
import ./hashing { Hashable }

// `get` and `get_or_insert` lend a place, and so can't have claims of their own.

pub fn get<K: Hashable + Owned, V: Owned + Copy>(map: FlatMap<K, V>, key: K) -> V? {
  claim identical(result, map.value_of(key))

  map.get(key)
}

pub fn set_through_get<K: Hashable + Owned, V: Owned>(
  edit map: FlatMap<K, V>,
  key: K,
  take value: V,
) {
  claim identical(
    map.value_of(key),
    if (old map).value_of(key) is none { none } else { some(value) },
  )
  claim every other: K {
    other == key or identical(map.value_of(other), (old map).value_of(other))
  }

  claim map.size == old map.size

  if edit map.get(key) is some(place) { place = value }
}

// Returns the value that `get_or_insert` lent, after putting `next` in its place.
pub fn replace_through_get_or_insert<K: Hashable + Owned, V: Owned>(
  edit map: FlatMap<K, V>,
  take key: K,
  take value: V,
  take next: V,
) -> V {
  claim identical(result, (old map).value_of(key) else value)
    and identical(map.value_of(key), some(next))
  claim every other: K {
    other == key or identical(map.value_of(other), (old map).value_of(other))
  }

  claim map.size == old map.size + Int((old map).value_of(key) is none)

  replace(edit map.get_or_insert(key, value), next)
}
