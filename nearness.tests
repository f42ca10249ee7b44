import random
import ./testing/plain
import ./testing/samples { along, at }

test "a difference that rounds to the tolerance is still too much" {
  (axis, tiny) = (each(0..3), F32(1).ldexp(each(-25, -100, -149)))
  expect is_near(along(axis, 1.0), along(axis, tiny), 1.0)
  expect is_near(along(axis, 1.0), along(axis, -0.0), 1.0)
  expect not is_near(along(axis, 1.0), along(axis, -tiny), 1.0)
  expect not is_near(along(axis, -tiny), along(axis, 1.0), 1.0)
}

test "an infinity is near only itself, and a NaN is near nothing" {
  (axis, most, endless) = (each(0..3), F32.max_value(), F32.infinity())
  (a, b) = (each(endless, -endless, F32.nan()), each(endless, -endless, F32.nan(), most, -most))
  expect is_near(along(axis, a), along(axis, b), most) == (a == b)
  expect is_near(along(axis, b), along(axis, a), most) == (a == b)
}

test "at the edge of any tolerance, nearness goes by the true difference" (seed: u64) {
  var rng = random.new(seed)
  for n in 0..300 {
    tolerance = samples.any_size(edit rng)
    from = samples.coordinate_for(edit rng, tolerance)
    to = samples.nudged(edit rng, if n % 2 == 0 { from + tolerance } else { from - tolerance })
    (a, b) = (along(n % 3, from), along(n % 3, to))
    expect is_near(a, b, tolerance) == plain.is_truly_near(a, b, tolerance)
    expect is_near(b, a, tolerance) == is_near(a, b, tolerance)
  }
}

test "a distance is the largest difference on any axis, whatever its sign" {
  (axis, sign) = (each(0..3), each(F32(1), -1.0))
  expect distance(along(axis, 2.0 + 3.0 * sign), along((axis + 1) % 3, 4.0)) == 3.0
}

test "a distance is rounded, and equal infinities differ by nothing" {
  (axis, endless) = (each(0..3), each(F32.infinity(), -F32.infinity()))
  expect distance(along(axis, -F32(1).ldexp(-100)), along(axis, 1.0)) == 1.0
  expect distance(along(axis, endless), along(axis, endless)) == 0.0
  expect distance(at(endless, 0.0, endless), at(endless, 0.5, endless)) == 0.5
}

test "a vertex is snug at no distance, or at clearly under half of the tolerance" {
  tolerance = each(F32(1e-30), 1.0, 1e30)
  expect is_snug(0.49 * tolerance, tolerance) and not is_snug(0.5 * tolerance, tolerance)
  expect is_snug(0.0, each(F32.from_bits(1), F32.max_value()))
}

test "a point that's as close as a snug vertex is truly near that vertex" (seed: u64) {
  var rng = random.new(seed)
  for n in 0..300 {
    tolerance = samples.any_size(edit rng)
    (from, step) =
      (samples.coordinate_for(edit rng, tolerance), tolerance * [F32(0.498), 0.5][n % 2])
    point = along(n % 3, from)
    vertex = along(n % 3, samples.nudged(edit rng, from + step))
    rival = along(n % 3, samples.nudged(edit rng, from - step))
    if point != point { continue }

    length = distance(point, vertex)
    expect length == plain.rounded_distance(point, vertex)
    if is_snug(length, tolerance) and distance(point, rival) <= length {
      expect plain.is_truly_near(vertex, rival, tolerance)
    }
  }
}
