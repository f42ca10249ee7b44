test "a pile keeps its items as it grows, and starts again when it's cleared or taken" {
  var pile = Pile<Int>.new(0), expected = List<Int>()
  pile.extend([7, 8, 9])
  pile.clear()
  for count in [1, 0, 500, 501, 2, 3000] {
    more = List.filled_by(count, n => expected.size + n + 1)
    pile.extend(more)
    expected.extend(more)
  }

  expect pile.take_items() == expected
  expect pile.items().is_empty()
}
