import random
import ./testing/plain
import ./testing/samples { at }

test "a coordinate reaches at most two layers, which have all that's near it" (seed: u64) {
  var rng = random.new(seed)
  for _ in 0..300 {
    tolerance = samples.any_size(edit rng)
    (cells, from) = (Cells(tolerance, seed), samples.coordinate_for(edit rng, tolerance))
    layers = cells.layers_around(from)
    expect 1 <= layers.end - layers.start <= 2

    site = cells.site_of(at(from, from, from))
    to = List.filled_by(3, _ => samples.nudged(edit rng, from + tolerance * F32(rng.below(3) - 1)))
    other = cells.site_of(at(to[0], to[1], to[2]))
    if plain.is_truly_near(site.point, other.point, tolerance) {
      expect site.around().has(other.home)
    }
  }
}

// Otherwise a cell could hold any number of vertices, and welding would take quadratic time.
test "a layer is about four tolerances thick, however far out it is" (seed: u64) {
  var rng = random.new(seed)
  for _ in 0..300 {
    tolerance = samples.any_size(edit rng)
    (cells, from) = (Cells(tolerance, seed), samples.coordinate_for(edit rng, tolerance))
    to = F32(F64(from) + 4.01 * F64(tolerance)).nextafter(F32.infinity())
    if from.is_finite() and to.is_finite() { expect cells.layer(from) < cells.layer(to) }
  }
}

test "a point has only as many cells around it as it needs" {
  cells = Cells(1.0, 0)
  points = [at(0.0, 0.0), at(2.0, 0.0), at(2.0, 2.0), at(2.0, 2.0, 2.0), at(0.0, F32.nan())]
  expect points.map(point => cells.site_of(point).around().size) == [1, 2, 4, 8, 0]
}

test "another seed gives a cell another fingerprint" {
  expect Cells(1.0, 0).cell_of(origin) != Cells(1.0, each(u64(1), 1 << 32, 1 << 63)).cell_of(origin)
}
