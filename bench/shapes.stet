// The triangles that the benchmark welds.
import math { pi, tau }
import random
import weld { Point, Triangle }

const columns = 2500
const rings = 2000
pub const ten_million = 2 * columns * rings

pub type Shape =
  | ball
  | sheet
  | small_sheet
  | shaken_sheet
  | doubled_sheet
  | stacked_sheet
  | cracked_ring
  | wrapped_sheet
  | lattice
  | small_lattice
  | one_point

pub fn Shape.triangles(self) -> List<Triangle> {
  match self {
    :ball => ball()
    :sheet => sheet()
    :small_sheet => sheet(1000, 500)
    :shaken_sheet => shaken_sheet()
    :doubled_sheet => doubled_sheet(-0.25)
    :stacked_sheet => doubled_sheet(0.0)
    :cracked_ring => cracked_ring()
    :wrapped_sheet => wrapped_sheet()
    :lattice | :small_lattice => lattice(triangle_count_of(self))
    :one_point => List.filled(ten_million, [lattice_point(0); 3])
  }
}

pub table triangle_count_of(shape: Shape) -> Int {
  :small_sheet   => 1_000_000
  :small_lattice => 3_000_000
  else           => 10_000_000
}

// How many it has once any cracks are closed.
pub table vertex_count_of(shape: Shape) -> Int {
  :ball                            => columns * rings + 2
  :sheet or :shaken_sheet          => (columns + 1) * (rings + 1)
  :small_sheet                     => 501_501
  :doubled_sheet or :stacked_sheet => (columns + 1) * (rings / 2 + 1)
  :cracked_ring or :wrapped_sheet  => columns * rings
  :lattice                         => 3 * ten_million
  :small_lattice                   => 9_000_000
  :one_point                       => 1
}

// A shape whose corners meet exactly wherever this one's nearly do.
pub table without_cracks(shape: Shape) -> Shape {
  :shaken_sheet  => :sheet
  :doubled_sheet => :stacked_sheet
  :cracked_ring  => :wrapped_sheet
  else           => shape
}

// One ring of a bumpy ball, with its first point again at the end. Ring 0 and the last are the
// poles, whose points differ only in the signs of their zeros.
fn ring_of(ring: Int) -> List<Point> {
  tilt = pi * F64(ring) / F64(rings + 1)
  width = if ring == 0 or ring == rings + 1 { 0.0 } else { tilt.sin() }
  List.filled_by(columns + 1, column => {
    turn = tau * F64(column % columns) / F64(columns)
    radius = 1.0 + 0.05 * width * (17.0 * turn).sin() * (23.0 * tilt).cos()
    Point {
      x: F32(radius * width * turn.cos()),
      y: F32(radius * width * turn.sin()),
      z: F32(radius * tilt.cos()),
    }
  })
}

// A closed surface, in the order that a program would write it. Most vertices belong to six
// triangles.
fn ball() -> List<Triangle> {
  var triangles = List<Triangle>(), above = ring_of(0)
  triangles.reserve_exact(ten_million)
  for ring in 0..=rings {
    below = ring_of(ring + 1)
    for at in 0..columns {
      if ring > 0 { triangles.push([above[at], below[at], above[at + 1]]) }
      if ring < rings { triangles.push([above[at + 1], below[at], below[at + 1]]) }
    }

    above = below
  }

  triangles
}

// The map's hardest case: every corner is new. Whole numbers differ in few bits, which tests the
// hash.
fn lattice(triangle_count: Size) -> List<Triangle> {
  List.filled_by(triangle_count, n => {
    [lattice_point(3 * n), lattice_point(3 * n + 1), lattice_point(3 * n + 2)]
  })
}

fn lattice_point(n: Int) -> Point {
  Point { x: F32(n % 320), y: F32(n / 320 % 320), z: F32(n / 320 / 320) }
}

// Two triangles for each square of a grid, given where each of its points is.
fn surface(width: Size, height: Size, point_at: fn(Int, Int) -> Point) -> List<Triangle> {
  var triangles = List<Triangle>(), above = List.filled_by(width + 1, at => point_at(at, 0))
  triangles.reserve_exact(2 * width * height)
  for row in 1..=height {
    below = List.filled_by(width + 1, at => point_at(at, row))
    for at in 0..width {
      triangles.push([above[at], below[at], above[at + 1]])
      triangles.push([above[at + 1], below[at], below[at + 1]])
    }

    above = below
  }

  triangles
}

// Its seams are worked out once from angle 0 and once from a full turn, and so don't quite meet.
fn cracked_ring() -> List<Triangle> {
  surface(columns, rings, (column, row) => {
    (turn, twist) = (tau * F64(column) / F64(columns), tau * F64(row) / F64(rings))
    radius = 3.0 + twist.cos()
    Point { x: F32(radius * turn.cos()), y: F32(radius * turn.sin()), z: F32(twist.sin()) }
  })
}

fn sheet(width: Size = columns, height: Size = rings) -> List<Triangle> {
  surface(width, height, (x, y) => Point { x: F32(x), y: F32(y), z: 0.0 })
}

// Its last row and column are its first again, so it's joined up as the ring should be.
fn wrapped_sheet() -> List<Triangle> {
  surface(columns, rings, (x, y) => Point { x: F32(x % columns), y: F32(y % rings), z: 0.0 })
}

// Half of the sheet, and then that half again, moved by `shift` on both of its axes.
fn doubled_sheet(shift: F32) -> List<Triangle> {
  var triangles = sheet()
  half = ten_million / 2
  for at in 0..half {
    triangles[half + at] = triangles[at]
    for edit corner in triangles[half + at] {
      corner.x += shift
      corner.y += shift
    }
  }

  triangles
}

// The sheet, with each corner moved separately by up to 1/64 on each axis.
fn shaken_sheet() -> List<Triangle> {
  var triangles = sheet(), rng = random.new(2)
  for edit triangle in triangles {
    for edit corner in triangle {
      corner.x += F32(rng.float() - 0.5) / 32.0
      corner.y += F32(rng.float() - 0.5) / 32.0
      corner.z += F32(rng.float() - 0.5) / 32.0
    }
  }

  triangles
}
