// Times a sculpting program's work on ten million triangles, and checks each answer.
//
// With no arguments, it does each of this file's jobs once. `bench within` does the large meshes
// that have a tolerance, and `bench flushing` those that flush often. `bench JOB REPEATS` does one,
// and reports its median.
import random
import weld { Mesh, Triangle, Welder }
import weld/flat_map { FlatMap }
import weld/hashing { Hashable }
import ./flushing
import ./shapes { ball_vertex_count, triangle_count }
import ./within

type Job =
  | ordered
  | shuffled
  | batches
  | patches
  | scattered
  | edges
  | singly
  | pairs
  | singles
  | patches_within
  | pairs_within
  | singles_within

// It's under the ball's smallest spacing, so it changes no mesh.
const small_tolerance: F32 = 1e-6

// How long a job took, and how many key comparisons it wasted.
data Run { time: Duration, wasted: Int }

data WrongAnswer { reason: Text }

fn check_corners(triangles: [Triangle], mesh: Mesh) {
  if mesh.indices.size != 3 * triangles.size {
    fail WrongAnswer { reason: "{mesh.indices.size} indices" }
  }

  var met_count = 0
  for at, index in mesh.indices {
    if index > met_count {
      fail WrongAnswer { reason: "vertex {index} is out of order" }
    }

    met_count += Int(index == met_count)
    if mesh.vertices[index] != triangles[at / 3][at % 3] {
      fail WrongAnswer { reason: "corner {at} has moved" }
    }
  }
}

fn weld_together(triangles: [Triangle], batch_size: Int, vertex_count: Int) -> Run {
  start = Clock.monotonic()
  var welder = Welder()
  for batch in triangles.chunks(batch_size) { welder.add(batch) }
  welder.flush()
  wasted = welder.wasted_comparisons()
  mesh = welder.finish()
  time = Clock.monotonic() - start

  // If each corner's vertex is in the right place, and there are only as many vertices as places,
  // then corners share a vertex exactly when they should.
  check_corners(triangles, mesh)
  if mesh.vertices.size != vertex_count {
    fail WrongAnswer { reason: "{mesh.vertices.size} vertices" }
  }

  Run { time, wasted }
}

fn weld_apart(triangles: [Triangle], patch_size: Int, tolerance: F32 = 0.0) -> Run {
  start = Clock.monotonic()
  var vertex_count = 0, wasted = 0
  for patch in triangles.chunks(patch_size) {
    mesh = if tolerance == 0.0 { weld.weld(patch) } else { weld.weld_within(patch, tolerance) }
    vertex_count += mesh.vertices.size
  }

  time = Clock.monotonic() - start

  // Keeping the meshes would add to the time, so they're made again to be checked.
  for patch in triangles.chunks(patch_size) {
    var welder = Welder.within(tolerance)
    welder.add(patch)
    welder.flush()
    wasted += welder.wasted_comparisons()
    mesh = welder.finish()
    check_corners(patch, mesh)
    vertex_count -= mesh.vertices.size
  }

  if vertex_count != 0 {
    fail WrongAnswer { reason: "{vertex_count} vertices too many" }
  }

  Run { time, wasted }
}

data Edge { low: u32, high: u32 }

Edge is Hashable {
  fn hash(self, state: u64) -> u64 { @high.hash(@low.hash(state)) }
}

// Finds the two faces of each edge. The map holds the edges that have met only one so far.
fn pair_edges(mesh: Mesh) -> Run {
  start = Clock.monotonic()
  var waiting = FlatMap<Edge, u32>.new(), pair_count = 0
  for face in 0..mesh.indices.size / 3 {
    for corner in 0..3 {
      a = mesh.indices[3 * face + corner]
      b = mesh.indices[3 * face + (corner + 1) % 3]
      edge = Edge { low: min(a, b), high: max(a, b) }
      if waiting.get(edge) is some(neighbor) {
        pair_count += Int(neighbor < face)
        waiting.remove(edge)
      } else {
        waiting.insert(edge, u32(face))
      }
    }
  }

  time = Clock.monotonic() - start
  if waiting.size != 0 or 2 * pair_count != mesh.indices.size {
    fail WrongAnswer { reason: "{pair_count} pairs, and {waiting.size} edges left over" }
  }

  Run { time, wasted: waiting.wasted_comparisons }
}

fn run(job: Job, triangles: [Triangle]) -> Run {
  match job {
    :ordered | :shuffled => weld_together(triangles, triangle_count, ball_vertex_count)
    :batches => weld_together(triangles, 4000, ball_vertex_count)
    :patches => weld_apart(triangles, 500)
    :scattered => weld_together(triangles, triangle_count, 3 * triangle_count)
    :edges => pair_edges(weld.weld(triangles))
    :singly => weld_together(triangles, 1, ball_vertex_count)
    :pairs => weld_apart(triangles, 2)
    :singles => weld_apart(triangles, 1)
    :patches_within => weld_apart(triangles, 500, small_tolerance)
    :pairs_within => weld_apart(triangles, 2, small_tolerance)
    :singles_within => weld_apart(triangles, 1, small_tolerance)
  }
}

fn measure(job: Job, repeats: Int) {
  var triangles = if job is :scattered { shapes.confetti() } else { shapes.ball() }
  var rng = random.new(1)
  if job is :shuffled { rng.shuffle(edit triangles) }

  runs = List.filled_by(repeats, _ => run(job, triangles)).sorted_by(one => one.time)
  median = runs[repeats / 2]
  wasted = F64(median.wasted) / F64(3 * triangles.size)
  Console.print(
    "{job.name}: {triangles.size} triangles, {median.time.ms()} ms, {wasted.to_fixed(3)} wasted comparisons per corner"
  )
}

fn main() -> u8 {
  match Env.args() {
    [] => {
      for job in Job.all { measure(job, 1) }
    }
    [name, count]
      if Job.from_name(name.utf8_lossy()) is some(job) and count.to_int() is some(n) and n > 0 =>
        measure(job, n)
    [word] if word.utf8_lossy() == "within" => {
      for job in within.Job.all { within.measure(job, 1) }
    }
    [name, count]
      if within.Job.from_name(name.utf8_lossy()) is some(job)
        and count.to_int() is some(n)
        and n > 0 => within.measure(job, n)
    [word] if word.utf8_lossy() == "flushing" => {
      for job in flushing.Job.all { flushing.measure(job, 1) }
    }
    [name, count]
      if flushing.Job.from_name(name.utf8_lossy()) is some(job)
        and count.to_int() is some(n)
        and n > 0 => flushing.measure(job, n)
    else => {
      Log.line("usage: bench [within | flushing | JOB REPEATS]")
      return 2
    }
  }

  0
}
