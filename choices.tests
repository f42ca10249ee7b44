import sim
import ./point_map { size_of }
import ./testing/samples { at }

const vertices = [at(0.0, 0.0), at(1.25, 0.0), at(F32.nan(), 0.0)]

test "a point keeps its first vertex, in the same call or a later one, with either zero" {
  var choices = Choices(0)
  (first, again, other) = (at(1.0, 0.0), at(1.0, -0.0), at(1.0, 0.125))
  choices.remember([first, again], [0, 1], vertices, 1.0, proof_only([]))
  choices.remember([again, other], [1, 1], vertices, 1.0, proof_only([]))

  var indices = [u32(1); 3]
  choices.recall([first, again, other], edit indices)
  expect indices == [0, 0, 1]
}

test "nothing is kept for a snug point or a NaN" {
  var choices = Choices(0)
  choices.remember(
    [at(0.0, 0.0), at(0.25, -0.25), vertices[2]],
    [0, 0, 2],
    vertices,
    1.0,
    proof_only([]),
  )
  expect size_of(choices.chosen) == 0
  choices.remember([at(0.5, 0.0)], [0], vertices, 1.0, proof_only([]))
  expect size_of(choices.chosen) == 1
}

test "choices are kept and recalled across several groups" {
  points = List.filled_by(3 * group_size + 1, n => at(0.625, F32(n) / 1024.0))
  chosen = List.filled_by(points.size, n => u32(n % 3 % 2))
  var choices = Choices(0), indices = List.filled(points.size, u32(2))
  choices.remember(points, chosen, vertices, 1.0, proof_only([]))
  choices.recall(points, edit indices)
  expect indices == chosen
}

// README.md gives these figures. A catalog's map has the same type, and so the same sizes.
test "a kept point takes 25 to 49 bytes, however full the map is" {
  var choices = Choices(0), held = 0
  for count in 1..=4000 {
    point = at(0.625, F32(count) / 8192.0)
    bytes = sim.bytes_allocated(() => choices.remember_one(point, 0, vertices[0], 1.0))
    if bytes > 0 { held = bytes }
    if count > 400 { expect 24.5 <= F64(held) / F64(count) < 49.5 }
  }
}

test "points that were chosen to collide have each miss counted, and another seed parts them" {
  (points, seed) = (samples.colliding_points(24), each(u64(0), 1))
  var choices = Choices(seed)
  choices.remember(points, List.filled(24, u32(0)), vertices, 1.0, proof_only([]))
  wasted = choices.wasted_comparisons()
  expect if seed == 0 { wasted == 24 * 23 / 2 } else { wasted <= 3 }
}
