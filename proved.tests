// A test can't count comparisons itself, but it checks the claim of `counts_its_waste`, which does.
test "a key is compared once with each one before it that has its tag and group" {
  keys = List.filled_by(20_000, n => n).filter(n => hashing.hash_of(n, 0) % 512 == 0)
  (count, change) = (each(1, 3, 12), each(Change.all))
  var map = FlatMap<Int, Int>.new()
  for key in keys[..count] { map.insert(key, 0) }

  (at, before) = (each(0..=count), map.wasted_comparisons)
  counts_its_waste(edit map, change, keys[at])
  expect map.wasted_comparisons == before + at
}
