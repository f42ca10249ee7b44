// Does a job's work once, times it and checks its answer.
import weld { Mesh, Triangle, Welder }
import weld/flat_map { FlatMap }
import weld/hashing { Hashable }
import ./jobs { Batching, Job }
import ./shapes

// How long the work took, how many comparisons it wasted, and how long any drop then took.
pub data Run { time: Duration, wasted: Int, time_to_drop: Duration? = none }

pub data Failure { reason: Text }

// What all of a job's runs share.
pub type Trial { job: Job, pub readonly triangles: List<Triangle>, right_indices: List<u32> }

pub fn Trial.new(job: Job) -> Trial {
  right_indices = if job.work is :one_mesh(_) { right_indices_for(job) } else { [] }
  triangles = job.triangles_of(job.shape)
  if triangles.size != shapes.triangle_count_of(job.shape) {
    fail Failure { reason: "{triangles.size} triangles" }
  }

  Trial { job, triangles, right_indices }
}

fn right_indices_for(job: Job) -> List<u32> {
  triangles = job.triangles_of(job.welded_shape())
  mesh = weld.weld(triangles)
  check_corners(triangles, mesh)
  check_vertex_count(job, mesh)
  mesh.indices
}

pub fn Trial.run(self, tolerance: F32) -> Run {
  match @job.work {
    :one_mesh(batching) => @weld_together(batching, tolerance)
    :meshes_of(size) => weld_apart(@triangles, size, tolerance)
    :edges => pair_edges(weld.weld(@triangles))
  }
}

fn Trial.weld_together(self, batching: Batching, tolerance: F32) -> Run {
  start = Clock.monotonic()
  var welder = Welder.within(tolerance)
  add_all(edit welder, @triangles, batching)
  wasted = welder.wasted_comparisons()
  if batching is not :unflushed(_) { flush_idly(edit welder) }
  var mesh = welder.finish()
  time = Clock.monotonic() - start
  @check_mesh(mesh)

  middle = Clock.monotonic()
  dropped = weld.drop_collapsed(edit mesh)
  time_to_drop = Clock.monotonic() - middle
  @check_drop(dropped, mesh)
  Run { time, wasted, time_to_drop }
}

fn add_all(edit welder: Welder, triangles: [Triangle], batching: Batching) {
  match batching {
    :unflushed(size) => {
      for batch in triangles.chunks(size) { welder.add(batch) }
      welder.flush()
    }
    :flushed(size) => add_and_flush(edit welder, triangles, size)
    :midway => {
      half = triangles.size / 2
      add_and_flush(edit welder, triangles[..half], half)
      add_and_flush(edit welder, triangles[half..half + 1000], 1)
      add_and_flush(edit welder, triangles[half + 1000..], half)
    }
  }
}

fn add_and_flush(edit welder: Welder, triangles: [Triangle], batch_size: Int) {
  for batch in triangles.chunks(batch_size) {
    welder.add(batch)
    welder.flush()
  }
}

// A flush with nothing to do should take next to no time, and waste nothing.
fn flush_idly(edit welder: Welder) {
  wasted = welder.wasted_comparisons()
  for _ in 0..1_000_000 { welder.flush() }
  if welder.wasted_comparisons() != wasted {
    fail Failure { reason: "flushing again changed the waste" }
  }
}

fn Trial.check_mesh(self, mesh: Mesh) {
  check_vertex_count(@job, mesh)
  if mesh.indices != @right_indices { fail Failure { reason: "the wrong indices" } }
  if @job.shape == @job.welded_shape() { check_corners(@triangles, mesh) }
}

fn Trial.check_drop(self, dropped: [Int], left: Mesh) {
  is_right = if @job.welded_shape() is :one_point {
    dropped == List.filled_by(@triangles.size, n => n) and left == weld.weld([])
  } else {
    @check_mesh(left)
    dropped.is_empty()
  }

  if not is_right {
    fail Failure { reason: "{dropped.size} dropped, or the wrong ones left" }
  }
}

// If each corner's vertex is in the right place, and there are only as many vertices as places,
// then corners share a vertex exactly when they should.
fn check_vertex_count(job: Job, mesh: Mesh) {
  if mesh.vertices.size != shapes.vertex_count_of(job.welded_shape()) {
    fail Failure { reason: "{mesh.vertices.size} vertices" }
  }
}

fn check_corners(triangles: [Triangle], mesh: Mesh) {
  if mesh.indices.size != 3 * triangles.size {
    fail Failure { reason: "{mesh.indices.size} indices" }
  }

  var met_count = 0
  for at, index in mesh.indices {
    if index > met_count { fail Failure { reason: "vertex {index} is out of order" } }

    met_count += Int(index == met_count)
    if mesh.vertices[index] != triangles[at / 3][at % 3] {
      fail Failure { reason: "corner {at} has moved" }
    }
  }
}

fn weld_apart(triangles: [Triangle], patch_size: Int, tolerance: F32) -> Run {
  start = Clock.monotonic()
  var vertex_count = 0, wasted = 0
  for patch in triangles.chunks(patch_size) {
    mesh = if tolerance == 0.0 { weld.weld(patch) } else { weld.weld_within(patch, tolerance) }
    vertex_count += mesh.vertices.size
  }

  time = Clock.monotonic() - start

  // Keeping the meshes would add to the time, so they're made again to be checked.
  for patch in triangles.chunks(patch_size) {
    var welder = Welder.within(tolerance)
    welder.add(patch)
    welder.flush()
    wasted += welder.wasted_comparisons()
    mesh = welder.finish()
    check_corners(patch, mesh)
    vertex_count -= mesh.vertices.size
  }

  if vertex_count != 0 { fail Failure { reason: "{vertex_count} vertices too many" } }

  Run { time, wasted }
}

data Edge { low: u32, high: u32 }

Edge is Hashable {
  fn hash(self, state: u64) -> u64 { @high.hash(@low.hash(state)) }
}

// Finds the two faces of each edge. The map holds the edges that have met only one so far.
fn pair_edges(mesh: Mesh) -> Run {
  start = Clock.monotonic()
  var waiting = FlatMap<Edge, u32>.new(), pair_count = 0
  for face in 0..mesh.indices.size / 3 {
    for corner in 0..3 {
      a = mesh.indices[3 * face + corner]
      b = mesh.indices[3 * face + (corner + 1) % 3]
      edge = Edge { low: min(a, b), high: max(a, b) }
      if waiting.get(edge) is some(neighbor) {
        pair_count += Int(neighbor < face)
        waiting.remove(edge)
      } else {
        waiting.insert(edge, u32(face))
      }
    }
  }

  time = Clock.monotonic() - start
  if waiting.size != 0 or 2 * pair_count != mesh.indices.size {
    fail Failure { reason: "{pair_count} pairs, and {waiting.size} edges left over" }
  }

  Run { time, wasted: waiting.wasted_comparisons }
}
