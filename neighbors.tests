import random
import ./testing/plain { bits, is_same_place }
import ./testing/samples { at, corners_of, triangles_of }

test "each corner's index leads to itself or its equal, in the order they're met" (seed: u64) {
  var rng = random.new(seed)
  triangles = samples.mixed_triangles(edit rng, rng.below(3 * step))
  var indices = List.filled(3 * triangles.size, u32(0)), met = 0
  kept = weld_neighbors(triangles, edit indices)
  for n, corner in corners_of(triangles) {
    if indices[n] == met {
      expect bits(kept[met]) == bits(corner)
      met += 1
    } else {
      expect indices[n] < met and is_same_place(kept[indices[n]], corner)
    }
  }

  expect met == kept.size
}

test "a corner is found up to eight places back, across rows and steps" {
  period = each(1..=9)
  triangles = triangles_of(List.filled_by(600, n => at(F32(n % period), 1.0, 2.0)))
  var indices = List.filled(600, u32(0))
  expect weld_neighbors(triangles, edit indices).size == if period <= 8 { period } else { 600 }
}
