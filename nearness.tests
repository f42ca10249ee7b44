import random
import ./plain { at }

fn along(axis: Int, coordinate: F32) -> Point {
  var place = [F32(2); 3]
  place[axis] = coordinate
  at(place[0], place[1], place[2])
}

test "a difference that rounds to the tolerance is still too much" {
  (axis, tiny) = (each(0..3), F32(1).ldexp(each(-25, -100, -149)))
  expect is_near(along(axis, 1.0), along(axis, tiny), 1.0)
  expect is_near(along(axis, 1.0), along(axis, -0.0), 1.0)
  expect not is_near(along(axis, 1.0), along(axis, -tiny), 1.0)
  expect not is_near(along(axis, -tiny), along(axis, 1.0), 1.0)
}

test "an infinity is near only itself, and a NaN is near nothing" {
  (axis, most, endless) = (each(0..3), F32.max_value(), F32.infinity())
  (a, b) = (each(endless, -endless, F32.nan()), each(endless, -endless, F32.nan(), most, -most))
  expect is_near(along(axis, a), along(axis, b), most) == (a == b)
  expect is_near(along(axis, b), along(axis, a), most) == (a == b)
}

test "at the edge of any tolerance, nearness goes by the true difference" (seed: u64) {
  var rng = random.new(seed)
  for n in 0..300 {
    tolerance = plain.any_size(edit rng)
    from = plain.coordinate_for(edit rng, tolerance)
    to = plain.nudged(edit rng, if n % 2 == 0 { from + tolerance } else { from - tolerance })
    (a, b) = (along(n % 3, from), along(n % 3, to))
    expect is_near(a, b, tolerance) == plain.is_truly_near(a, b, tolerance)
    expect is_near(b, a, tolerance) == is_near(a, b, tolerance)
  }
}
