import ./plain { at }

const vertices = [at(0.0, 0.0), at(1.25, 0.0), at(F32.nan(), 0.0)]

fn Choices.upheld(
  edit self,
  points: [Point],
  take indices: List<u32>,
  may_repeat: Bool,
) -> List<u32> {
  @uphold(points, edit indices, vertices, 1.0, may_repeat)
  indices
}

test "a point keeps its first vertex, in the same call or a later one, with either zero" {
  var choices = Choices(0)
  (first, again, other) = (at(1.0, 0.0), at(1.0, -0.0), at(1.0, 0.125))
  expect choices.upheld([first, again, other], [0, 1, 1], may_repeat: true) == [0, 0, 1]
  expect choices.upheld([other, again], [1, 1], may_repeat: each(false, true)) == [1, 0]
}

test "nothing is kept for a snug point, a NaN, or a point that can't come again" {
  var choices = Choices(0)
  points = [at(0.0, 0.0), at(0.25, -0.25), vertices[2]]
  expect choices.upheld(points, [0, 0, 2], may_repeat: true) == [0, 0, 2]
  expect choices.index_at.size == 0

  _ = choices.upheld([at(0.5, 0.0)], [0], may_repeat: true)
  expect choices.upheld([at(0.625, 0.0)], [0], may_repeat: false) == [0]
  expect choices.index_at.size == 1
}

test "points that were chosen to collide have each miss counted, and another seed parts them" {
  (points, seed) = (plain.colliding_points(24), each(u64(0), 1))
  var choices = Choices(seed)
  _ = choices.upheld(points, List.filled(24, u32(0)), may_repeat: true)
  wasted = choices.wasted_comparisons()
  expect if seed == 0 { wasted == 24 * 23 / 2 } else { wasted <= 3 }
}
