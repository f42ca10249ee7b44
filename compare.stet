// Compares the built welder with a plain one, bit for bit. Unlike a test, this runs on every core,
// with the processor's own vector instructions.
import random
import ./weld { Mesh, Point, Welder }
import ./plain { bits, corners_of }

data Different { name: Text, batch_size: Int }

fn is_same(a: Mesh, b: Mesh) -> Bool {
  a.indices == b.indices and a.vertices.map(bits) == b.vertices.map(bits)
}

fn compare(name: Str, corners: [Point]) {
  (triangles, expected) = (plain.triangles_of(corners), plain.weld_by_std(corners))
  if not is_same(weld.weld(triangles, seed: 7), expected) {
    fail Different { name, batch_size: triangles.size }
  }

  for batch_size in [triangles.size, 100_000, 4000, 1] {
    var welder = Welder()
    for batch in triangles.chunks(batch_size) { welder.add(batch) }
    welder.flush()
    wasted = welder.wasted_comparisons()
    if not is_same(welder.finish(), expected) { fail Different { name, batch_size } }
    Console.print("{name} by {batch_size}: {corners.size} corners, {wasted} wasted comparisons")
  }
}

fn main() {
  // Besides its NaNs and zeros, every block gets points that have one fingerprint.
  var rng = random.new(1), corners = corners_of(plain.mixed_triangles(edit rng, 1_000_000))
  for at in 0..corners.size by 1000 { corners[at] = plain.lookalike(rng.below(1000)) }
  compare("mixed", corners)
  rng.shuffle(edit corners)
  compare("shuffled", corners)
  compare("sheet", corners_of(plain.sheet(1000, 1, plain.blind_height)))
}
