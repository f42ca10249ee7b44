import random
import ./testing/plain { bits, expect_same_mesh }
import ./weld { drop_collapsed }
import ./testing/samples { at }

test "a triangle goes if any two of its corners have one vertex" {
  (a, b, c) = (at(0.0, 0.0), at(1.0, 0.0), at(0.0, 1.0))
  var mesh = weld.weld([each([c, c, b], [b, c, c], [c, b, c], [c, c, c]), [a, b, c]])
  expect drop_collapsed(edit mesh) == [0]
  expect mesh == Mesh { vertices: [a, b, c], indices: [0, 1, 2] }
}

test "a triangle with three vertices stays, even if it's flat, repeated or all NaN" {
  flat = [at(0.0, 0.0), at(1.0, 0.0), at(2.0, 0.0)]
  welded = weld.weld([flat, flat, [at(F32.nan(), 0.0); 3]])
  var mesh = copy welded
  expect drop_collapsed(edit mesh) == []
  expect_same_mesh(mesh, welded)
}

test "a vertex keeps its zero's sign, though the corner that gave it goes" {
  var mesh = weld.weld([[at(-0.0, 0.0); 3], [at(0.0, 0.0), at(1.0, 0.0), at(0.0, 1.0)]])
  drop_collapsed(edit mesh)
  expect bits(mesh.vertices[0]) == [0x8000_0000, 0, 0]
}

test "dropping leaves the other triangles on their vertices, numbered as first met" (seed: u64) {
  var rng = random.new(seed)
  welded = weld.weld(samples.mixed_triangles(edit rng, rng.below(60)))
  var gone = List<Int>(), used = List<u32>(), indices = List<u32>()
  for number, triangle in welded.indices.chunks(3) {
    if Set.of(triangle).size < 3 {
      gone.push(number)
      continue
    }

    for index in triangle {
      used.push_unique(index)
      indices.push(u32(used.find(index) else panic("it has been added")))
    }
  }

  expected = Mesh { vertices: used.map(index => welded.vertices[index]), indices }
  var mesh = copy welded
  expect drop_collapsed(edit mesh) == gone
  expect_same_mesh(mesh, expected)
  expect drop_collapsed(edit mesh) == []
  expect_same_mesh(mesh, expected)
}
