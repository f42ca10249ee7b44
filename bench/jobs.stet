// The benchmark's jobs. The scripts test/ten_million_*.sh take the rows in turn, so a new row is
// tested too.
import random
import weld { Triangle }
import ./shapes { Shape, ten_million }

pub type Work =
  | one_mesh(Batching)  // Makes one mesh, and then drops what has collapsed.
  | meshes_of(Int)      // Makes a separate mesh of each so many triangles.
  | edges               // Pairs up the mesh's edges, with the map alone.

pub type Batching =
  | unflushed(Int)  // So many triangles at a time, with one flush at the end.
  | flushed(Int)    // The same, with a flush after each batch.
  | midway          // Half, then a thousand singly, and then the rest, with a flush after each.

const whole: Work = :one_mesh(:unflushed(ten_million))

fn batches_of(size: Int) -> Work { :one_mesh(:unflushed(size)) }

fn flushes_of(size: Int) -> Work { :one_mesh(:flushed(size)) }

// `most_wasted` limits the wasted comparisons per corner. The tolerances of the ball, and of the
// jobs that flush often, are under their shapes' spacing, and so change no mesh.
pub table Job           | shape: Shape   | is_shuffled: Bool | work: Work            | tolerance: F32 | most_wasted: F64 {
  ordered               | :ball          | false             | whole                 | 0.0            | 0.1
  shuffled              | :ball          | true              | whole                 | 0.0            | 0.1
  batches               | :ball          | false             | batches_of(4000)      | 0.0            | 0.1
  singly                | :ball          | false             | batches_of(1)         | 0.0            | 0.1
  lattice               | :lattice       | false             | whole                 | 0.0            | 0.1
  edges                 | :ball          | false             | :edges                | 0.0            | 0.1
  patches               | :ball          | false             | :meshes_of(500)       | 0.0            | 0.1
  pairs                 | :ball          | false             | :meshes_of(2)         | 0.0            | 0.1
  singles               | :ball          | false             | :meshes_of(1)         | 0.0            | 0.1
  patches_within        | :ball          | false             | :meshes_of(500)       | 1e-6           | 0.1
  pairs_within          | :ball          | false             | :meshes_of(2)         | 1e-6           | 0.1
  singles_within        | :ball          | false             | :meshes_of(1)         | 1e-6           | 0.1
  seams                 | :cracked_ring  | false             | whole                 | 1e-5           | 0.15
  tiny                  | :sheet         | false             | whole                 | tiny_tolerance | 0.15
  huge                  | :sheet         | false             | whole                 | 4096.0         | 0.15
  doubled               | :doubled_sheet | false             | whole                 | 0.75           | 3.5
  shaken                | :shaken_sheet  | false             | whole                 | 0.0625         | 0.15
  shaken_shuffled       | :shaken_sheet  | true              | whole                 | 0.0625         | 0.15
  shaken_batches        | :shaken_sheet  | false             | batches_of(4000)      | 0.0625         | 0.15
  shaken_singly         | :shaken_sheet  | true              | batches_of(1)         | 0.0625         | 0.15
  shaken_wide           | :shaken_sheet  | true              | whole                 | 0.9            | 30.0
  shaken_tight          | :shaken_sheet  | true              | whole                 | 0.03125        | 0.15
  sparse                | :lattice       | true              | whole                 | 0.0013         | 0.15
  packed                | :lattice       | true              | whole                 | 0.99           | 125.0
  flushed_seldom        | :sheet         | false             | flushes_of(1_000_000) | 1e-5           | 0.2
  flushed               | :sheet         | false             | flushes_of(4000)      | 1e-5           | 0.2
  flushed_midway        | :sheet         | false             | :one_mesh(:midway)    | 1e-5           | 0.2
  flushed_shuffled      | :sheet         | true              | flushes_of(4000)      | 1e-5           | 0.2
  flushed_lattice       | :lattice       | false             | flushes_of(4000)      | 1e-5           | 0.2
  flushed_singly        | :sheet         | false             | flushes_of(1)         | 1e-5           | 0.2
  flushed_lattice_small | :small_lattice | false             | flushes_of(4000)      | 1e-5           | 0.2
  flushed_singly_small  | :small_sheet   | false             | flushes_of(1)         | 1e-5           | 0.2
}

const tiny_tolerance = F32(1).ldexp(-100)

pub type Group = basic | within | flushing

pub fn Job.group(self) -> Group {
  match @work {
    :one_mesh(:flushed(_) | :midway) => :flushing
    :one_mesh(:unflushed(_)) if @tolerance > 0.0 => :within
    else => :basic
  }
}

// A job that flushes often makes the same calls without its tolerance first.
pub fn Job.tolerances(self) -> List<F32> {
  if @group() is :flushing { [0.0, @tolerance] } else { [@tolerance] }
}

// A weld should take a few seconds at most, or with a tolerance about ten, and a drop under one.
// The limits leave room for a slow, busy machine.
pub fn Job.time_limit(self, tolerance: F32) -> Duration {
  if tolerance > 0.0 { 90s } else if @group() is :flushing { 30s } else { 20s }
}

pub const time_limit_to_drop = 10s

// The shape that has this job's mesh with no tolerance.
pub fn Job.welded_shape(self) -> Shape {
  if self is :huge { :one_point } else { shapes.without_cracks(@shape) }
}

// A shape's triangles, in this job's order.
pub fn Job.triangles_of(self, shape: Shape) -> List<Triangle> {
  var triangles = shape.triangles(), rng = random.new(1)
  if @is_shuffled { rng.shuffle(edit triangles) }
  triangles
}
