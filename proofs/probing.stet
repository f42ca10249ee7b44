// Why steps of 1, 2, 3 and so on visit each of a map's groups once, before they repeat any.

// Where a search that began at `first` is after some steps.
spec fn group_after(first: Int, group_count: Int, steps: Int) -> Int {
  if group_count > 0 { (first + distance(steps)) % group_count } else { 0 }
}

spec fn distance(steps: Int) -> Int {
  decreases max(steps, 0)
  claim result >= 0

  if steps <= 0 { 0 } else { distance(steps - 1) + steps }
}

// How many steps a search takes to get from `first` to `group`.
pub spec fn steps_to(first: Int, group_count: Int, group: Int) -> Int {
  opaque

  claim result >= 0

  range_list(0, group_count).find_where(steps => group_after(first, group_count, steps) == group)
    else max(group_count, 0)
}

pub spec fn is_group_count(count: Int) -> Bool {
  opaque

  claim if result { 0 < count <= 1 << 62 }

  0 < count <= 1 << 62 and count.is_power_of_two()
}

pub proof fn doubles(count: Int) {
  require is_group_count(count)
  claim count == 1 << 62 or is_group_count(2 * count)
}

pub proof fn reaches(first: Int, group_count: Int, group: Int) {
  require is_group_count(group_count), 0 <= first < group_count, 0 <= group < group_count
  claim steps_to(first, group_count, group) < group_count
  claim group_after(first, group_count, steps_to(first, group_count, group)) == group

  prove every later in 0..group_count {
    every earlier in 0..later {
      group_after(first, group_count, earlier) != group_after(first, group_count, later)
    }
  } by {
    is_new(first, group_count, later)
  }

  pigeonhole_in_range(
    range_list(0, group_count),
    steps => group_after(first, group_count, steps),
    0,
    group_count,
  )
}

pub proof fn starts(first: Int, group_count: Int) {
  require is_group_count(group_count), 0 <= first < group_count
  claim steps_to(first, group_count, first) == 0

  counts_steps(first, group_count, 0)
}

// One more step leads to the next group in that order.
pub proof fn advances(first: Int, group_count: Int, group: Int) {
  spec next = steps_to(first, group_count, group) + 1

  require is_group_count(group_count), 0 <= first < group_count, 0 <= group < group_count
  require next < group_count

  claim steps_to(first, group_count, (group + next) % group_count) == next

  counts_steps(first, group_count, next)
  remainders_add(first + distance(next - 1), next, group_count)  // So it can wrap at each step.
}

proof fn counts_steps(first: Int, group_count: Int, steps: Int) {
  spec group = group_after(first, group_count, steps)

  require is_group_count(group_count), 0 <= first < group_count, 0 <= steps < group_count

  claim steps_to(first, group_count, group) == steps

  reaches(first, group_count, group)
  is_new(first, group_count, steps)
  is_new(first, group_count, steps_to(first, group_count, group))
}

proof fn is_new(first: Int, group_count: Int, steps: Int) {
  require is_group_count(group_count), 0 <= first, 0 <= steps < group_count
  claim every earlier in 0..steps {
    group_after(first, group_count, earlier) != group_after(first, group_count, steps)
  } by {
    differ(first, group_count, earlier, steps)
  }
}

// Twice the distance between them is an odd number times one that's under twice the group count.
proof fn differ(first: Int, group_count: Int, a: Int, b: Int) {
  require is_group_count(group_count), 0 <= first, 0 <= a < b < group_count
  claim group_after(first, group_count, a) != group_after(first, group_count, b)

  if group_after(first, group_count, a) != group_after(first, group_count, b) { return }
  bits = group_count.trailing_zeros()
  pow2_is_shift(bits)
  laps = (first + distance(b)) / group_count - (first + distance(a)) / group_count
  distance_is(a)
  distance_is(b)  // With the line above, this factors the distance between them.
  prove (b - a) * (a + b + 1) == pow2(bits + 1) * laps  // Just one of the factors is odd.
  if (b - a) % 2 == 1 {
    has_the_twos(b - a, a + b + 1, bits + 1, laps)
  } else {
    has_the_twos(a + b + 1, b - a, bits + 1, laps)
  }
}

proof fn distance_is(steps: Int) {
  require steps >= 0
  claim 2 * distance(steps) == steps * (steps + 1)
}

// If a power of two divides a product with an odd factor, it's no larger than the other factor.
proof fn has_the_twos(odd: Int, other: Int, bits: Int, quotient: Int) {
  require odd > 0, odd % 2 == 1, other > 0, bits >= 0, odd * other == pow2(bits) * quotient
  decreases bits
  claim other >= pow2(bits)

  if bits == 0 { return }
  has_the_twos(odd, other / 2, bits - 1, quotient)
}

proof fn remainders_add(a: Int, b: Int, divisor: Int) {
  require a >= 0, b >= 0, divisor > 0
  claim (a % divisor + b) % divisor == (a + b) % divisor
}
