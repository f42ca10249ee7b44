// The jobs that flush after each batch. Each makes the same calls with and without a tolerance.
import random
import weld { Mesh, Triangle, Welder }
import ./shapes { sheet_vertex_count, triangle_count }

pub type Shape = sheet | shuffled_sheet | small_sheet | lattice | small_lattice

// With `midway`, half of the triangles come at once, then a thousand singly, and then the rest.
pub type Batching = evenly(Int) | midway

pub table Job             | shape: Shape    | batching: Batching {
  flushed                 | :sheet          | :evenly(4000)
  flushed_shuffled        | :shuffled_sheet | :evenly(4000)
  flushed_scattered       | :lattice        | :evenly(4000)
  flushed_scattered_small | :small_lattice  | :evenly(4000)
  flushed_singly          | :sheet          | :evenly(1)
  flushed_singly_small    | :small_sheet    | :evenly(1)
  flushed_midway          | :sheet          | :midway
  flushed_seldom          | :sheet          | :evenly(1_000_000)
}

data WrongAnswer { reason: Text }

fn Shape.triangles(self) -> List<Triangle> {
  var triangles = match self {
    :sheet | :shuffled_sheet => shapes.sheet()
    :small_sheet => shapes.sheet(1000, 500)
    :lattice | :small_lattice => shapes.confetti()
  }

  var rng = random.new(1)
  if self is :shuffled_sheet { rng.shuffle(edit triangles) }
  if self is :small_lattice { triangles.truncate(3_000_000) }
  triangles
}

table vertex_count_of(shape: Shape) -> Int {
  :sheet or :shuffled_sheet => sheet_vertex_count
  :small_sheet              => 501_501
  :lattice                  => 3 * triangle_count
  :small_lattice            => 9_000_000
}

fn add_and_flush(edit welder: Welder, triangles: [Triangle], batch_size: Int) {
  for batch in triangles.chunks(batch_size) {
    welder.add(batch)
    welder.flush()
  }
}

data Run { time: Duration, wasted: Int }

fn Job.run(self, take welder: Welder, triangles: [Triangle], expected: Mesh) -> Run {
  start = Clock.monotonic()
  match @batching {
    :evenly(size) => add_and_flush(edit welder, triangles, size)
    :midway => {
      half = triangles.size / 2
      add_and_flush(edit welder, triangles[..half], half)
      add_and_flush(edit welder, triangles[half..half + 1000], 1)
      add_and_flush(edit welder, triangles[half + 1000..], half)
    }
  }

  wasted = welder.wasted_comparisons()
  for _ in 0..1_000_000 { welder.flush() }
  if welder.wasted_comparisons() != wasted {
    fail WrongAnswer { reason: "flushing again changed the waste" }
  }

  mesh = welder.finish()
  time = Clock.monotonic() - start
  if mesh.vertices.size != vertex_count_of(@shape) or mesh != expected {
    fail WrongAnswer { reason: "{mesh.vertices.size} vertices, or not the whole weld's mesh" }
  }

  Run { time, wasted }
}

pub fn measure(job: Job, repeats: Int) {
  triangles = job.shape.triangles()
  expected = weld.weld(triangles)
  exact = median(List.filled_by(repeats, _ => job.run(Welder(), triangles, expected)))
  tolerant = median(List.filled_by(repeats, _ => job.run(Welder.within(1e-5), triangles, expected)))
  wasted = F64(exact.wasted) / F64(3 * triangles.size)
  Console.print(
    "{job.name}: {triangles.size} triangles, {exact.time.ms()} ms, {tolerant.time.ms()} ms within 1e-5, {wasted.to_fixed(3)} wasted comparisons per corner"
  )
}

fn median(runs: [Run]) -> Run { runs.sorted_by(one => one.time)[runs.size / 2] }
