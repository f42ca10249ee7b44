import weld { Point, Welder }
import weld/flat_map { FlatMap }

fn at(x: F32, y: F32) -> Point { Point { x, y, z: 0.0 } }

fn main() {
  // The two halves of a square have two corners in common.
  lower = [at(0.0, 0.0), at(1.0, 0.0), at(0.0, 1.0)]
  upper = [at(1.0, 0.0), at(1.0, 1.0), at(0.0, 1.0)]
  whole = weld.weld([lower, upper])
  Console.print("whole: {whole.vertices.size} vertices, {whole.indices}")

  // A welder takes triangles as they arrive, and gives the same mesh.
  var welder = Welder.new()
  welder.add([lower])
  welder.add([upper])
  batched = welder.finish()
  Console.print("in batches: {batched.vertices.size} vertices, {batched.indices}")

  // A tolerance closes the crack between these halves, and collapses the sliver that filled it.
  sliver = [at(1.0, 0.0), at(1.001, 0.0), at(0.0, 1.0)]
  shifted = [at(1.001, 0.0), at(1.0, 1.0), at(0.0, 1.0)]
  var mended = weld.weld_within([lower, sliver, shifted], 0.01)
  Console.print("within 0.01: {mended.vertices.size} vertices, {mended.indices}")
  dropped = weld.drop_collapsed(edit mended)
  Console.print("dropped {dropped}, leaving {mended.indices}")

  // The map can be used by itself.
  var uses_of = FlatMap<u32, Int>.new()
  for index in whole.indices { uses_of.get_or_insert(index, 0) += 1 }
  Console.print("vertex 1 is used {uses_of.get(1) else 0} times")
}
