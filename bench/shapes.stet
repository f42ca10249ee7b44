// The ten million triangles that the benchmark welds.
import math { pi, tau }
import weld { Point, Triangle }

const columns = 2500
const rings = 2000
pub const triangle_count = 2 * columns * rings
pub const ball_vertex_count = columns * rings + 2

// One ring of a bumpy ball, with its first point again at the end. Ring 0 and the last are the
// poles, whose points differ only in the signs of their zeros.
fn ring_of(ring: Int) -> List<Point> {
  tilt = pi * F64(ring) / F64(rings + 1)
  width = if ring == 0 or ring == rings + 1 { 0.0 } else { tilt.sin() }
  List.filled_by(columns + 1, column => {
    turn = tau * F64(column % columns) / F64(columns)
    radius = 1.0 + 0.05 * width * (17.0 * turn).sin() * (23.0 * tilt).cos()
    Point {
      x: F32(radius * width * turn.cos()),
      y: F32(radius * width * turn.sin()),
      z: F32(radius * tilt.cos()),
    }
  })
}

// A closed surface, in the order that a program would write it. Most vertices belong to six
// triangles.
pub fn ball() -> List<Triangle> {
  var triangles = List<Triangle>(), above = ring_of(0)
  triangles.reserve_exact(triangle_count)
  for ring in 0..=rings {
    below = ring_of(ring + 1)
    for at in 0..columns {
      if ring > 0 { triangles.push([above[at], below[at], above[at + 1]]) }
      if ring < rings { triangles.push([above[at + 1], below[at], below[at + 1]]) }
    }

    above = below
  }

  triangles
}

// The map's hardest case: every corner is new. Whole numbers differ in few bits, which tests the
// hash.
pub fn confetti() -> List<Triangle> {
  List.filled_by(triangle_count, n => [lattice(3 * n), lattice(3 * n + 1), lattice(3 * n + 2)])
}

fn lattice(n: Int) -> Point {
  Point { x: F32(n % 320), y: F32(n / 320 % 320), z: F32(n / 320 / 320) }
}
