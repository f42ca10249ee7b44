fn Lanes.list(self) -> List<Int> {
  var rest = self, found = List<Int>()
  while rest.first() is some(lane) {
    found.push(lane)
    rest = rest.without_first()
  }

  found
}

test "a byte that differs by one bit from its matching neighbor isn't a match" {
  expect lanes_with(0x8180_0000_4081_8180, 0x80).list() == [0, 6]
}

test "empty and deleted slots are both free, and neither looks like the other" {
  word: u64 = 0x00c0_40ff_8000_4080
  expect free_lanes(word).list() == [1, 2, 5, 7]
  expect empty_lanes(word).list() == [2, 7]
  expect lanes_with(word, 0x80 | deleted).list() == [6]
  expect without_deleted(word) == 0x00c0_00ff_8000_0080
}

test "a tag is found where it was put, and nowhere else" (hash: u64, lane: Lane) {
  word = with_byte(0, lane, tag_of(hash))
  expect lanes_with(word, tag_of(hash)).list() == [lane]
  expect free_lanes(word).list().size == 7
  expect lanes_with(with_byte(word, lane, deleted), tag_of(hash)).is_empty()
}
