// Compares the built welder with a plain one, bit for bit. Unlike a test, this runs on every core,
// with the processor's own vector instructions.
import random
import ../weld { Mesh, Point, Welder }
import ./feeding { Batch, add_batches, feed }
import ./plain { bits }
import ./samples { corners_of, triangles_of }

data Different { name: Text, batch_size: Int? }

fn is_same(a: Mesh, b: Mesh) -> Bool {
  a.indices == b.indices and a.vertices.map(bits) == b.vertices.map(bits)
}

fn compare(name: Str, corners: [Point]) {
  (triangles, expected) = (triangles_of(corners), plain.weld_by_std(corners))
  if not is_same(weld.weld(triangles, seed: 7), expected) {
    fail Different { name, batch_size: triangles.size }
  }

  for batch_size in [triangles.size, 100_000, 4000, 1] {
    var welder = Welder()
    add_batches(edit welder, triangles, batch_size)
    welder.flush()
    wasted = welder.wasted_comparisons()
    if not is_same(welder.finish(), expected) { fail Different { name, batch_size } }
    Console.print("{name} by {batch_size}: {corners.size} corners, {wasted} wasted comparisons")
  }

  // Some of these batches are large enough to be joined, and the others go through the catalog.
  var rng = random.new(2), welder = Welder()
  feed(edit welder, triangles, _ => {
    Batch { size: 1 + rng.below(1 << rng.below(20)), is_flushed: true }
  })

  wasted = welder.wasted_comparisons()
  if not is_same(welder.finish(), expected) { fail Different { name, batch_size: none } }
  Console.print("{name} flushed often: {corners.size} corners, {wasted} wasted comparisons")
}

// Returns how many comparisons were wasted. Each size of batch gets another seed.
fn compare_within(name: Str, corners: [Point], tolerance: F32, expected: Mesh) -> Int {
  var wasted = 0
  triangles = triangles_of(corners)
  if not is_same(weld.weld_within(triangles, tolerance), expected) {
    fail Different { name, batch_size: triangles.size }
  }

  for batch_size in [25_000, 4000, 1] {
    var welder = Welder.within(tolerance, seed: u64(batch_size))
    feed(edit welder, triangles, n => Batch { size: batch_size, is_flushed: n % 20_000 == 2 })
    welder.flush()
    wasted += welder.wasted_comparisons()
    if not is_same(welder.finish(), expected) { fail Different { name, batch_size } }
  }

  wasted
}

fn compare_with_tolerances(edit rng: random.Rng) {
  for side in [30, 100, 1000] {
    corners = samples.dust(edit rng, 300_000, side)
    wasted = compare_within("dust", corners, 1.0, plain.weld_within_one_by_std(corners))
    Console.print("dust within 1: a side of {side}, {wasted} wasted comparisons")
  }

  // These try the vector instructions on tolerances and coordinates of every size.
  for _ in 0..1000 {
    tolerance = samples.any_size(edit rng)
    corners = samples.clusters(edit rng, 300, tolerance)
    _ = compare_within("clusters", corners, tolerance, plain.plain_weld_within(corners, tolerance))
  }
}

fn main() {
  // Besides its NaNs and zeros, every block gets points that have one fingerprint.
  var rng = random.new(1)
  var corners = corners_of(samples.mixed_triangles(edit rng, 1_000_000))
  for at in 0..corners.size by 1000 { corners[at] = samples.lookalike(rng.below(1000)) }
  compare("mixed", corners)
  rng.shuffle(edit corners)
  compare("shuffled", corners)
  compare("sheet", corners_of(samples.sheet(1000, 1, samples.blind_height)))
  compare_with_tolerances(edit rng)
}
