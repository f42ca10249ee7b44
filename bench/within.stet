// The jobs that weld within a tolerance, and then drop what has collapsed.
import random
import weld { Triangle, Welder }
import ./shapes { half_sheet_vertex_count, ring_vertex_count, sheet_vertex_count, triangle_count }

pub type Shape = ring | sheet | doubled | shaken | lattice

const whole = triangle_count

pub table Job     | shape: Shape | tolerance: F32     | is_shuffled: Bool | batch_size: Int {
  seams           | :ring        | 1e-5               | false             | whole
  tiny            | :sheet       | F32(1).ldexp(-100) | false             | whole
  huge            | :sheet       | 4096.0             | false             | whole
  doubled         | :doubled     | 0.75               | false             | whole
  shaken          | :shaken      | 0.0625             | false             | whole
  shaken_shuffled | :shaken      | 0.0625             | true              | whole
  shaken_batches  | :shaken      | 0.0625             | false             | 4000
  shaken_singly   | :shaken      | 0.0625             | true              | 1
  shaken_wide     | :shaken      | 0.9                | true              | whole
  shaken_tight    | :shaken      | 0.03125            | true              | whole
  sparse          | :lattice     | 0.0013             | true              | whole
  packed          | :lattice     | 0.99               | true              | whole
}

data WrongMesh { reason: Text }

fn Job.arranged(self, take triangles: List<Triangle>) -> List<Triangle> {
  var rng = random.new(1)
  if @is_shuffled { rng.shuffle(edit triangles) }
  triangles
}

fn Shape.triangles(self) -> List<Triangle> {
  match self {
    :ring => shapes.cracked_ring()
    :sheet => shapes.sheet()
    :doubled => shapes.doubled_sheet(-0.25)
    :shaken => shapes.shaken_sheet()
    :lattice => shapes.confetti()
  }
}

fn Job.vertex_count(self) -> Int {
  if self is :huge { return 1 }
  match @shape {
    :ring => ring_vertex_count
    :sheet | :shaken => sheet_vertex_count
    :doubled => half_sheet_vertex_count
    :lattice => 3 * triangle_count
  }
}

// Those that the same shape gets with no tolerance, when its corners meet exactly.
fn Job.indices(self) -> List<u32> {
  if self is :huge { return List.filled(3 * triangle_count, u32(0)) }
  flawless = match @shape {
    :ring => shapes.wrapped_sheet()
    :sheet | :shaken => shapes.sheet()
    :doubled => shapes.doubled_sheet(0.0)
    :lattice => shapes.confetti()
  }

  weld.weld(@arranged(flawless)).indices
}

data Run { welding: Duration, dropping: Duration, wasted: Int }

fn Job.run(self, triangles: [Triangle], indices: [u32]) -> Run {
  start = Clock.monotonic()
  var welder = Welder.within(@tolerance)
  for batch in triangles.chunks(@batch_size) { welder.add(batch) }
  welder.flush()
  wasted = welder.wasted_comparisons()
  var mesh = welder.finish()
  welding = Clock.monotonic() - start
  if mesh.vertices.size != @vertex_count() or mesh.indices != indices {
    fail WrongMesh { reason: "{mesh.vertices.size} vertices, or the wrong indices" }
  }

  middle = Clock.monotonic()
  dropped = weld.drop_collapsed(edit mesh)
  dropping = Clock.monotonic() - middle
  is_right = if self is :huge {
    dropped == List.filled_by(triangle_count, n => n) and mesh == weld.weld([])
  } else {
    dropped.is_empty() and mesh.vertices.size == @vertex_count() and mesh.indices == indices
  }

  if not is_right {
    fail WrongMesh { reason: "{dropped.size} dropped, or the wrong ones left" }
  }

  Run { welding, dropping, wasted }
}

pub fn measure(job: Job, repeats: Int) {
  (indices, triangles) = (job.indices(), job.arranged(job.shape.triangles()))
  runs = List.filled_by(repeats, _ => job.run(triangles, indices)).sorted_by(one => one.welding)
  median = runs[repeats / 2]
  wasted = F64(median.wasted) / F64(3 * triangles.size)
  Console.print(
    "{job.name}: {triangles.size} triangles, {median.welding.ms()} ms, {median.dropping.ms()} ms to drop, {wasted.to_fixed(3)} wasted comparisons per corner"
  )
}
