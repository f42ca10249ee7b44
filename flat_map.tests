import random
import sim

test "inserting a key again replaces its value" {
  var ages = FlatMap<Text, Int>.new()
  expect ages.insert("Ann", 30) is none
  expect ages.insert("Ann", 31) == 30
  expect ages.get("Ann") == 31 and ages.get("Bo") is none and ages.size == 1
}

test "a value can be changed in place" {
  var counts = FlatMap<Text, Int>.new()
  for word in "to be or not to be".words() { counts.get_or_insert(word, 0) += 1 }
  if edit counts.get("or") is some(count) { count = 9 }
  expect counts.get("to") == 2 and counts.get("not") == 1 and counts.get("or") == 9
}

test "a copy of a map goes its own way, and a cleared map keeps its capacity" {
  var original = FlatMap<Int, Int>.new()
  for key in 1..=100 { original.insert(key, key) }

  var twin = copy original
  twin.remove(1)
  twin.insert(2, -2)
  original.clear()
  expect original.size == 0 and original.entries().count() == 0 and original.capacity() == 112
  expect twin.size == 99 and not twin.has(1) and twin.get(2) == -2 and twin.get(100) == 100
}

fn expect_different_keys<K: Hashable + Owned + Copy>(keys: [K]) {
  var map = FlatMap<K, Int>.new()
  for n, key in keys { map.insert(key, n) }
  expect map.size == keys.size
  for n, key in keys { expect map.get(key) == n }
}

test "the least and greatest numbers are keys like any other" {
  expect_different_keys<Int>([Int.min_value(), -1, 0, Int.max_value()])
  expect_different_keys<i32>([i32.min_value(), -1, 0, i32.max_value()])
}

test "a zero byte at its end makes a text another key" {
  expect_different_keys<Text>(["", "\0", "abcdefgh", "abcdefgh\0"])
}

test "the map grows when it's seven eighths full, and not before" {
  var map = FlatMap<Int, Int>.new()
  for n in 0..56 { map.insert(n, n) }
  map.insert(0, 1)
  expect map.slots.size == 64
  map.insert(56, 56)
  expect map.slots.size == 128
}

// A key whose hash has only `spread` values, so that a test can force long searches and equal tags.
data Clumped { id: Int, spread: Int }

Clumped is Hashable {
  fn hash(self, _state: u64) -> u64 { u64(@id % @spread) }
}

// The plain list of pairs that the map has to agree with.
type Pairs { list: List<(Int, Int)> = [] }

fn Pairs.position(self, id: Int) -> Int? { @list.find_where(pair => pair.0 == id) }

fn Pairs.get(self, id: Int) -> Int? { @list[try @position(id)].1 }

fn Pairs.insert(edit self, id: Int, value: Int) -> Int? {
  if @position(id) is some(at) { return replace(edit @list[at].1, value) }
  @list.push((id, value))
  none
}

fn Pairs.remove(edit self, id: Int) -> Int? { @list.remove(try @position(id)).1 }

fn FlatMap.deleted_count(self) -> Int {
  @words.sum(word => word.le_bytes().count(byte => byte == control.deleted))
}

// Checks what searches rely on, reading the control bytes one at a time.
fn expect_sound<K: Hashable + Owned, V: Owned>(map: FlatMap<K, V>) {
  bytes = map.words.flat_map(word => word.le_bytes().list())
  expect map.words.size.is_power_of_two() and bytes.size == map.slots.size
  expect map.size == map.slots.count(held => held is not none)
  expect map.size <= map.size_limit <= map.capacity() - map.deleted_count()
  expect bytes.count(byte => byte == control.empty) * 8 >= bytes.size
  var overflows = List.filled(map.words.size, u32(0))
  for slot, held in map.slots {
    if held is some(entry) {
      hash = hash_of(entry.key, map.seed)
      expect bytes[slot] == tag_of(hash)
      var probe = map.probe(hash)
      while probe.group != slot / 8 {
        overflows[probe.group] += 1
        probe.advance()
      }
    } else {
      expect bytes[slot]
        == if map.overflows[slot / 8] == 0 { control.empty } else { control.deleted }
    }
  }

  expect map.overflows == overflows
}

type Step = insert(Int, Int) | get_or_insert(Int, Int) | remove(Int) | reserve(u8) | clear

// A map and a list of pairs that take the same steps.
type Twins { map: FlatMap<Clumped, Int>, pairs: Pairs = Pairs {}, spread: Int }

fn Twins.new(spread: Int) -> Twins { Twins { map: FlatMap.new(), spread } }

fn Twins.key(self, id: Int) -> Clumped { Clumped { id, spread: @spread } }

fn Twins.apply(edit self, step: Step) {
  match step {
    :insert(id, value) => expect @map.insert(@key(id), value) == @pairs.insert(id, value)
    :get_or_insert(id, value) => {
      if @pairs.get(id) is none { _ = @pairs.insert(id, value) }
      found = @map.get_or_insert(@key(id), value)
      expect found == @pairs.get(id)
    }
    :remove(id) => expect @map.remove(@key(id)) == @pairs.remove(id)
    :reserve(more) => {
      @map.reserve(more)
      expect @map.size + @map.deleted_count() + more <= @map.capacity()
    }
    :clear => {
      @map.clear()
      @pairs.list.clear()
    }
  }

  expect @map.size == @pairs.list.size
}

fn Twins.expect_same_answers(self, id_count: Int) {
  expect_sound(@map)
  expect @map.entries().map(entry => (entry.key.id, entry.value)).sorted() == @pairs.list.sorted()
  for id in 0..id_count {
    expect @map.get(@key(id)) == @pairs.get(id)
    expect @map.has(@key(id)) == (@pairs.get(id) is not none)
  }
}

type Spread = Int where 1 <= it <= 300

test "the map answers as a list of pairs does" (spread: Spread, seed: u64) {
  var twins = Twins(spread), rng = random.new(seed)
  for round in 0..8 {
    if rng.below(8) == 0 { twins.apply(:clear) }
    if rng.below(4) == 0 { twins.apply(:reserve(u8(rng.below(100)))) }

    // The map fills in some rounds and drains in others.
    removal_percent = if round == 0 { 0 } else { rng.below(100) }
    for value in 0..150 {
      id = rng.below(250)
      if rng.below(100) < removal_percent {
        twins.apply(:remove(id))
      } else {
        twins.apply(if rng.below(2) == 0 { :insert(id, value) } else { :get_or_insert(id, value) })
      }
    }

    twins.expect_same_answers(250)
  }
}

test "a key that was placed beyond a full group outlives a removal from that group" {
  var twins = Twins(1)
  for id in 0..12 { twins.apply(:insert(id, id)) }
  twins.apply(:remove(3))
  expect twins.map.deleted_count() == 1
  twins.expect_same_answers(13)

  // Key 10 mustn't get a second entry in the deleted slot, which a new key can then have.
  twins.apply(:insert(10, -1))
  expect twins.map.deleted_count() == 1
  twins.apply(:insert(12, 12))
  expect twins.map.deleted_count() == 0
  twins.expect_same_answers(13)
}

test "deleted slots become empty when the last key that passed them is removed" {
  var twins = Twins(1)
  for id in 0..10 { twins.apply(:insert(id, id)) }
  for id in [2, 5, 8] { twins.apply(:remove(id)) }
  expect twins.map.deleted_count() == 2
  twins.apply(:remove(9))
  expect twins.map.deleted_count() == 0
  twins.expect_same_answers(10)
}

test "a removal from a group with an empty slot leaves no mark" {
  var map = FlatMap<Text, Text>.new()
  map.insert("gull", "sea")
  expect map.remove("gull") == "sea"
  expect map.remove("gull") is none and map.words == [0]
}

test "deleted slots are cleared without growing, when they take up the room" {
  var twins = Twins(1)
  for id in 0..56 { twins.apply(:insert(id, id)) }
  for id in 0..50 { twins.apply(:remove(id)) }
  expect twins.map.deleted_count() == 48  // No key went beyond the seventh group.

  edit map = twins.map
  var id = 100
  while map.deleted_count() > 1 and id < 200 {
    key = Clumped { id, spread: 1000 }
    map.insert(key, id)
    map.remove(key)
    id += 1
  }

  expect map.deleted_count() == 0 and map.slots.size == 64
  expect_sound(map)
  expect every n in 0..56 { twins.map.get(twins.key(n)) == twins.pairs.get(n) }
}

test "a steady turnover of keys needs no more memory" {
  kept = each(1, 7, 28, 29, 55, 56, 100)
  var map = FlatMap<Int, Int>.new()
  for n in 0..20_000 {
    if n >= kept { expect map.remove(n - kept) == n - kept }
    map.insert(n, n)
  }

  expect map.size == kept and map.capacity() <= max(7, 4 * kept)
  expect_sound(map)
}

test "reserving takes the smallest table that will do, and inserts then keep to it" {
  (count, slot_count) = each((0, 8), (7, 8), (8, 16), (896, 1024), (897, 2048))
  var map = FlatMap<Int, Int>.new()
  map.reserve(count)
  expect map.slots.size == slot_count
  for n in 0..count { map.insert(n, n) }
  expect map.slots.size == slot_count
}

test "keys with one hash are all compared with each other, and each miss is counted" {
  var twins = Twins(1)
  for id in 0..20 { twins.apply(:insert(id, id)) }
  expect twins.map.wasted_comparisons == 20 * 19 / 2
}

test "a good hash wastes less than one comparison in ten inserts, up to the load limit" {
  var map = FlatMap<Int, Int>.new()
  for n in 0..57_344 { map.insert(n, n) }
  expect map.size == map.capacity() and map.wasted_comparisons < map.size / 10
}

test "each entry is visited once, in a table of any size" {
  count = 7 << each(0..13)
  var map = FlatMap<Int, Int>.new(), visits = List.filled(count, 0)
  for n in 0..count { map.insert(n, n) }
  for n in 0..count by 3 { map.remove(n) }
  for entry in map.entries() { visits[entry.key] += 1 }
  expect visits == List.filled_by(count, n => Int(n % 3 != 0))
}

fn remove_island(edit unvisited: FlatMap<Int, Int>, start: Int) {
  for key in start / 10 * 10..start / 10 * 10 + 10 { expect unvisited.remove(key) == key }
}

// This is README.md's loop.
test "a map can be emptied from one listing of its keys" {
  var unvisited = FlatMap<Int, Int>.new()
  for key in 0..200_000 { unvisited.insert(key, key) }
  for start in unvisited.entries().map(entry => entry.key) {
    if unvisited.has(start) { remove_island(edit unvisited, start) }
  }

  expect unvisited.size == 0
}

test "copying a map in its own order is about as cheap as filling it was" {
  count = each(5_000, 9_000, 36_000)
  var map = FlatMap<Int, Int>.new(), twin = FlatMap<Int, Int>.new()
  for n in 0..count { map.insert(n, n) }
  for entry in map.entries() { twin.insert(entry.key, entry.value) }
  expect twin.size == count and twin.wasted_comparisons < count / 4
}

// A list of pairs is too slow at this size, so std's Map stands in for it.
test "a large map agrees with std's through growth and turnover" {
  set_time_limit(120s)
  var map = FlatMap<Int, Int>.new(seed: 5), model = Map<Int, Int>(), rng = random.new(5)
  for step in 0..300_000 {
    key = rng.below(1 + step / 4) - step / 2
    map.prefetch(key)
    match rng.below(3) {
      0 => expect map.insert(key, step) == model.put(key, step)
      1 => expect map.remove(key) == model.swap_remove(key)
      else => expect map.get(key) == model.get(key)
    }
  }

  expect_sound(map)
  expect map.size == model.size and map.size > 30_000 and map.deleted_count() > 0
  expect model.all((key, value) => map.get(key) == value)
}

unique type Ticket { holder: Text }

test "values that can't be copied are moved through growth and out again" {
  var tickets = FlatMap<u8, Ticket>.new()
  for seat in 0..100 {
    expect tickets.insert(u8(seat), Ticket { holder: "guest {seat}" }) is none
  }

  ticket = try tickets.remove(3)
  expect ticket.holder == "guest 3" and tickets.entries().count() == 99
}

test "reserving before each insert doesn't keep rebuilding a nearly full map" {
  var map = FlatMap<Int, Int>.new(), rebuilds = 0
  for n in 0..896 { map.insert(n, n) }
  for n in 896..1896 {
    map.remove(n - 896)
    deleted_before = map.deleted_count()
    map.reserve(1)
    if map.deleted_count() < deleted_before { rebuilds += 1 }
    map.insert(n, n)
  }

  expect rebuilds == 1
}

test "keeping room for as many keys again doesn't keep rebuilding a half full map" {
  kept = each(440, 448)
  var map = FlatMap<Int, Int>.new(), rebuilds = 0
  map.reserve(896)
  for n in 0..5000 {
    if n >= kept { map.remove(n - kept) }
    map.insert(n, n)
    if sim.bytes_allocated(() => map.reserve(kept)) > 0 { rebuilds += 1 }
  }

  expect rebuilds == 1
}

test "keys that were chosen to collide are parted by another seed, through growth and clearing" {
  keys = List.filled_by(40_000, n => n).filter(n => hash_of(n, 0) % 512 == 0)
  seed = each(u64(0), 1, 1 << 63)
  var map = FlatMap<Int, Int>.new(seed)
  for _ in 0..2 {
    map.clear()
    for key in keys[..24] { map.insert(key, key) }
  }

  if seed == 0 {
    expect map.wasted_comparisons == 24 * 23
  } else {
    expect map.wasted_comparisons <= 6
  }
}

test "a seed also parts keys whose own hash just returns them" {
  keys = List.filled_by(40_000, id => Clumped { id, spread: 40_000 })
  var map = FlatMap<Clumped, Int>.new(seed: 1)
  for key in keys.filter(one => hash_of(one, 0) % 512 == 0)[..24] { map.insert(key, 0) }
  expect map.wasted_comparisons <= 3
}

test "an insert allocates only if the map grows, by the short path or the long one" {
  (spread, is_plain) = (each(3, 1000), each(true, false))
  var map = FlatMap<Clumped, Int>.new()
  for n in 0..400 {
    (key, capacity) = (Clumped { id: n / 2, spread }, map.capacity())
    bytes = sim.bytes_allocated(() => {
      if is_plain { map.insert(key, n) } else { map.get_or_insert(key, 0) += 1 }
    })

    expect (bytes > 0) == (map.capacity() > capacity)
  }
}

test "a map that has been reserved can be filled, cleared and filled without allocating" {
  var map = FlatMap<Int, Int>.new()
  map.reserve(896)
  bytes = sim.bytes_allocated(() => {
    for n in 0..896 { map.insert(n, n) }
    map.clear()
    for n in 0..896 { map.get_or_insert(-n, 0) += 1 }
  })

  expect bytes == 0 and map.size == 896
}
