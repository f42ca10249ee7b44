// The ten million triangles that the benchmark welds.
import math { pi, tau }
import random
import weld { Point, Triangle }

const columns = 2500
const rings = 2000
pub const triangle_count = 2 * columns * rings
pub const ball_vertex_count = columns * rings + 2

// One ring of a bumpy ball, with its first point again at the end. Ring 0 and the last are the
// poles, whose points differ only in the signs of their zeros.
fn ring_of(ring: Int) -> List<Point> {
  tilt = pi * F64(ring) / F64(rings + 1)
  width = if ring == 0 or ring == rings + 1 { 0.0 } else { tilt.sin() }
  List.filled_by(columns + 1, column => {
    turn = tau * F64(column % columns) / F64(columns)
    radius = 1.0 + 0.05 * width * (17.0 * turn).sin() * (23.0 * tilt).cos()
    Point {
      x: F32(radius * width * turn.cos()),
      y: F32(radius * width * turn.sin()),
      z: F32(radius * tilt.cos()),
    }
  })
}

// A closed surface, in the order that a program would write it. Most vertices belong to six
// triangles.
pub fn ball() -> List<Triangle> {
  var triangles = List<Triangle>(), above = ring_of(0)
  triangles.reserve_exact(triangle_count)
  for ring in 0..=rings {
    below = ring_of(ring + 1)
    for at in 0..columns {
      if ring > 0 { triangles.push([above[at], below[at], above[at + 1]]) }
      if ring < rings { triangles.push([above[at + 1], below[at], below[at + 1]]) }
    }

    above = below
  }

  triangles
}

// The map's hardest case: every corner is new. Whole numbers differ in few bits, which tests the
// hash.
pub fn confetti() -> List<Triangle> {
  List.filled_by(triangle_count, n => [lattice(3 * n), lattice(3 * n + 1), lattice(3 * n + 2)])
}

fn lattice(n: Int) -> Point {
  Point { x: F32(n % 320), y: F32(n / 320 % 320), z: F32(n / 320 / 320) }
}

pub const ring_vertex_count = columns * rings
pub const sheet_vertex_count = (columns + 1) * (rings + 1)

// Two triangles for each square of a grid, given where each of its points is.
fn surface(width: Size, height: Size, point_at: fn(Int, Int) -> Point) -> List<Triangle> {
  var triangles = List<Triangle>(), above = List.filled_by(width + 1, at => point_at(at, 0))
  triangles.reserve_exact(2 * width * height)
  for row in 1..=height {
    below = List.filled_by(width + 1, at => point_at(at, row))
    for at in 0..width {
      triangles.push([above[at], below[at], above[at + 1]])
      triangles.push([above[at + 1], below[at], below[at + 1]])
    }

    above = below
  }

  triangles
}

// Its seams are worked out once from angle 0 and once from a full turn, and so don't quite meet.
pub fn cracked_ring() -> List<Triangle> {
  surface(columns, rings, (column, row) => {
    (turn, twist) = (tau * F64(column) / F64(columns), tau * F64(row) / F64(rings))
    radius = 3.0 + twist.cos()
    Point { x: F32(radius * turn.cos()), y: F32(radius * turn.sin()), z: F32(twist.sin()) }
  })
}

pub fn sheet(width: Size = columns, height: Size = rings) -> List<Triangle> {
  surface(width, height, (x, y) => Point { x: F32(x), y: F32(y), z: 0.0 })
}

// Its last row and column are its first again, so it's joined up as the ring should be.
pub fn wrapped_sheet() -> List<Triangle> {
  surface(columns, rings, (x, y) => Point { x: F32(x % columns), y: F32(y % rings), z: 0.0 })
}

pub const half_sheet_vertex_count = (columns + 1) * (rings / 2 + 1)

// Half of the sheet, and then that half again, moved by `shift` on both of its axes.
pub fn doubled_sheet(shift: F32) -> List<Triangle> {
  var triangles = sheet()
  half = triangle_count / 2
  for at in 0..half {
    triangles[half + at] = triangles[at]
    for edit corner in triangles[half + at] {
      corner.x += shift
      corner.y += shift
    }
  }

  triangles
}

// The sheet, with each corner moved separately by up to 1/64 on each axis.
pub fn shaken_sheet() -> List<Triangle> {
  var triangles = sheet(), rng = random.new(2)
  for edit triangle in triangles {
    for edit corner in triangle {
      corner.x += F32(rng.float() - 0.5) / 32.0
      corner.y += F32(rng.float() - 0.5) / 32.0
      corner.z += F32(rng.float() - 0.5) / 32.0
    }
  }

  triangles
}
