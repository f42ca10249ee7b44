import ./testing/samples

fn waste_with(seed: u64) -> Int {
  var lookalikes = Lookalikes(seed)
  for n, point in samples.colliding_points(24) { expect lookalikes.number_for(point, u32(n)) == n }

  lookalikes.wasted_comparisons()
}

test "full keys that were chosen to collide are parted by another seed" {
  expect waste_with(0) == 24 + 24 * 23 / 2
  expect waste_with(1) <= 24 + 3
}
