import sim
import ./testing/samples { at }

pub fn size_of(map: PointMap) -> Int { map.index_at?.size else 0 }

test "equal points are one key, which keeps its first index" {
  var map = PointMap(0)
  expect map.get(at(1.0, 0.0)) is none
  expect map.get_or_insert(at(1.0, 0.0), 5) == 5 and map.get_or_insert(at(1.0, -0.0), 6) == 5
  expect map.get(at(1.0, -0.0)) == 5 and map.get(at(0.0, 1.0)) is none and size_of(map) == 1
}

test "a NaN is never stored or found, and a map with no point allocates nothing" {
  lost = at(1.0, F32.nan())
  var map = PointMap(0), given = [u32(5), 6]
  bytes = sim.bytes_allocated(() => {
    for edit index in given { index = map.get_or_insert(lost, index) }
  })

  expect given == [5, 6] and map.get(lost) is none and map.is_empty() and bytes == 0
}
