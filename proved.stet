// This file is only here for its proofs, which are about the calls that a user makes.
import ./flat_map { FlatMap }
import ./hashing { Hashable }
import ./rules { all_corners, follows_rules, follows_rules_within }
import ./weld { Mesh, Point, Triangle, Welder }

// A batch of up to that many triangles, or a flush.
pub type Call = add(Size) | flush

// However the triangles are cut into batches, and wherever the welder is flushed, the rules hold.
pub fn weld_in_batches(triangles: [Triangle], calls: [Call], seed: u64) -> Mesh {
  claim if succeeds { follows_rules(all_corners(triangles), result) }
  claim if 3 * triangles.size <= 1 << 32 { succeeds }

  feed(Welder(seed), triangles, calls)
}

// The same goes for a welder with a tolerance.
pub fn weld_within_in_batches(
  triangles: [Triangle],
  tolerance: F32,
  calls: [Call],
  seed: u64,
) -> Mesh {
  claim if succeeds and tolerance == 0.0 { follows_rules(all_corners(triangles), result) }
  claim if succeeds and tolerance != 0.0 {
    follows_rules_within(all_corners(triangles), tolerance, result)
  }

  claim if 0.0 <= tolerance and tolerance.is_finite() and 3 * triangles.size <= 1 << 32 { succeeds }

  feed(Welder.within(tolerance, seed), triangles, calls)
}

inline fn feed(take welder: Welder, triangles: [Triangle], calls: [Call]) -> Mesh {
  proved require welder.has_all and welder.corners.size == 0

  var done = 0
  for call in calls {
    invariant welder.has_all and identical(welder.corners, all_corners(triangles)[..3 * done])

    match call {
      :add(count) => {
        batch = triangles[done..].first_items(count)
        welder.add(batch)
        done += batch.size
      }
      :flush => welder.flush()
    }
  }

  welder.add(triangles[done..])
  welder.finish()
}

// Only one mesh follows those rules, so it can't depend on the seed or the batches.
pub proof fn tolerance_leaves_no_choice(corners: [Point], tolerance: F32, a: Mesh, b: Mesh) {
  require follows_rules_within(corners, tolerance, a), follows_rules_within(corners, tolerance, b)
  claim identical(a, b)
}

// `get` and `get_or_insert` lend a place, and so can't have claims of their own.

pub fn get<K: Hashable + Owned, V: Owned + Copy>(map: FlatMap<K, V>, key: K) -> V? {
  claim identical(result, map.value_of(key))

  map.get(key)
}

pub fn set_through_get<K: Hashable + Owned, V: Owned>(
  edit map: FlatMap<K, V>,
  key: K,
  take value: V,
) {
  claim identical(
    map.value_of(key),
    if (old map).value_of(key) is none { none } else { some(value) },
  )
  claim every other: K {
    other == key or identical(map.value_of(other), (old map).value_of(other))
  }

  claim map.size == old map.size

  if edit map.get(key) is some(place) { place = value }
}

// Returns the value that `get_or_insert` lent, after putting `next` in its place.
pub fn replace_through_get_or_insert<K: Hashable + Owned, V: Owned>(
  edit map: FlatMap<K, V>,
  take key: K,
  take value: V,
  take next: V,
) -> V {
  claim identical(result, (old map).value_of(key) else value)
    and identical(map.value_of(key), some(next))
  claim every other: K {
    other == key or identical(map.value_of(other), (old map).value_of(other))
  }

  claim map.size == old map.size + Int((old map).value_of(key) is none)

  replace(edit map.get_or_insert(key, value), next)
}

pub type Change = insert | get_or_insert | remove

// Every comparison is counted as waste, apart from the one that finds the key.
pub fn counts_its_waste(edit map: FlatMap<Int, Int>, change: Change, key: Int) {
  claim flat_map.is_same_key.calls.size
    == map.wasted_comparisons
      - old map.wasted_comparisons
      + Int((old map).value_of(key) is not none)

  apply(edit map, change, key)
}

// So however long its keys turn over, a map stays within four times the most that it has held.
pub fn grows_only_with_its_size<K: Hashable + Owned>(
  edit map: FlatMap<K, Int>,
  change: Change,
  take key: K,
) {
  claim map.capacity() <= max((old map).capacity(), 4 * map.size)

  apply(edit map, change, key)
}

fn apply<K: Hashable + Owned>(edit map: FlatMap<K, Int>, change: Change, take key: K) {
  match change {
    :insert => _ = map.insert(key, 0)
    :get_or_insert => map.get_or_insert(key, 0) = 1
    :remove => _ = map.remove(key)
  }
}

pub type Step<K: Owned> =
  | get(K)
  | insert(K, Int)
  | get_or_insert(K, Int, Int)
  | remove(K)
  | reserve(Size)
  | clear

// Whatever the steps, a map gives the answers that a plain list of pairs does, and has its size.
pub fn answers_as_pairs<K: Hashable + Owned + Copy>(steps: [Step<K>], seed: u64) -> Bool {
  claim result

  var map = FlatMap<K, Int>.new(seed), pairs = Pairs<K> { list: [] }
  for step in steps {
    invariant map.size == pairs.list.size and every key: K { map.value_of(key) == pairs.get(key) }

    match step {
      :get(key) => if get(map, key) != pairs.get(key) { return false }
      :insert(key, value) => if map.insert(key, value) != pairs.insert(key, value) { return false }
      :get_or_insert(key, value, next) => {
        lent = replace_through_get_or_insert(edit map, key, value, next)
        if lent != (pairs.insert(key, next) else value) { return false }
      }
      :remove(key) => if map.remove(key) != pairs.remove(key) { return false }
      :reserve(more) => map.reserve(more)
      :clear => {
        map.clear()
        pairs.list.clear()
      }
    }

    if map.size != pairs.list.size { return false }
  }

  true
}

type Pairs<K: Hashable + Owned> { list: List<(K, Int)> }
  claim @list.all_distinct(pair => pair.0)

fn Pairs.position(self, key: K) -> Int? { @list.find_where(pair => pair.0 == key) }

fn Pairs.get(self, key: K) -> Int? { @list[try @position(key)].1 }

fn Pairs.insert(edit self, take key: K, value: Int) -> Int? {
  claim result == (old self).get(key) and @get(key) == value
  claim every other: K { other == key or @get(other) == (old self).get(other) }
  claim @list.size == old @list.size + Int(result is none)

  if @position(key) is some(at) { return replace(edit @list[at].1, value) }
  @list.push((key, value))
  none
}

fn Pairs.remove(edit self, key: K) -> Int? {
  claim result == (old self).get(key) and @get(key) is none
  claim every other: K { other == key or @get(other) == (old self).get(other) }
  claim @list.size == old @list.size - Int(result is not none)

  @list.remove(try @position(key)).1
}
