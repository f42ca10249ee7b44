import random

test "inserting a key again replaces its value" {
  var ages = FlatMap<Text, Int>.new()
  expect ages.insert("Ann", 30) is none
  expect ages.insert("Ann", 31) == 30
  expect ages.get("Ann") == 31 and ages.get("Bo") is none and ages.size == 1
}

test "a value can be changed in place" {
  var counts = FlatMap<Text, Int>.new()
  for word in "to be or not to be".words() { counts.get_or_insert(word, 0) += 1 }
  if edit counts.get("or") is some(count) { count = 9 }
  expect counts.get("to") == 2 and counts.get("not") == 1 and counts.get("or") == 9
}

test "the map grows when it's seven eighths full, and not before" {
  var map = FlatMap<Int, Int>.new()
  for n in 0..56 { map.insert(n, n) }
  map.insert(0, 1)
  expect map.slots.size == 64
  map.insert(56, 56)
  expect map.slots.size == 128
}

// A key whose hash has only `spread` values, so that a test can force long searches and equal tags.
data Clumped { id: Int, spread: Int }

Clumped is Hashable {
  fn hash(self, _state: u64) -> u64 { u64(@id % @spread) }
}

// The plain list of pairs that the map has to agree with.
type Pairs { list: List<(Int, Int)> = [] }

fn Pairs.position(self, id: Int) -> Int? { @list.find_where(pair => pair.0 == id) }

fn Pairs.get(self, id: Int) -> Int? { @list[try @position(id)].1 }

fn Pairs.insert(edit self, id: Int, value: Int) -> Int? {
  if @position(id) is some(at) { return replace(edit @list[at].1, value) }
  @list.push((id, value))
  none
}

// Checks what searches rely on, reading the control bytes one at a time.
fn expect_sound<K: Hashable + Owned, V: Owned>(map: FlatMap<K, V>) {
  bytes = map.words.flat_map(word => word.le_bytes().list())
  expect map.words.size.is_power_of_two() and bytes.size == map.slots.size
  expect map.size == map.slots.count(held => held is not none)
  expect bytes.count(byte => byte == control.empty) * 8 >= bytes.size
  for slot, held in map.slots {
    if held is some(entry) {
      expect bytes[slot] == control.tag_of(hash_of(entry.key, map.seed))
    } else {
      expect bytes[slot] == control.empty
    }
  }
}

type Step = insert(Int, Int) | get_or_insert(Int, Int)

// A map and a list of pairs that take the same steps.
type Twins { map: FlatMap<Clumped, Int>, pairs: Pairs = Pairs {}, spread: Int }

fn Twins.new(spread: Int) -> Twins { Twins { map: FlatMap.new(), spread } }

fn Twins.key(self, id: Int) -> Clumped { Clumped { id, spread: @spread } }

fn Twins.apply(edit self, step: Step) {
  match step {
    :insert(id, value) => expect @map.insert(@key(id), value) == @pairs.insert(id, value)
    :get_or_insert(id, value) => {
      if @pairs.get(id) is none { _ = @pairs.insert(id, value) }
      found = @map.get_or_insert(@key(id), value)
      expect found == @pairs.get(id)
    }
  }

  expect @map.size == @pairs.list.size
}

fn Twins.expect_same_answers(self, id_count: Int) {
  expect_sound(@map)
  for id in 0..id_count {
    expect @map.get(@key(id)) == @pairs.get(id)
    expect @map.has(@key(id)) == (@pairs.get(id) is not none)
  }
}

type Spread = Int where 1 <= it <= 300

test "the map answers as a list of pairs does" (spread: Spread, seed: u64) {
  var twins = Twins(spread), rng = random.new(seed)
  for round in 0..8 {
    for value in 0..60 {
      id = rng.below(250)
      twins.apply(if round % 2 == 0 { :insert(id, value) } else { :get_or_insert(id, value) })
    }

    twins.expect_same_answers(250)
  }
}
