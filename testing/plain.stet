// Slow, plain welders for the tests and scripts to compare with. They share no code with the real
// one, so that one slip can't change both.
import big
import ../geometry { Mesh, Point }
import ./samples { at }

pub fn is_same_place(a: Point, b: Point) -> Bool { a.x == b.x and a.y == b.y and a.z == b.z }

// Unlike `==`, this tells the zeros apart, and matches a NaN with a NaN.
pub fn bits(point: Point) -> [u32; 3] { [point.x.bits(), point.y.bits(), point.z.bits()] }

// Equal points need one key, but the bits of 0 and -0 differ. Subtracting either from 0 gives 0,
// and every other number only changes its sign.
fn key_of(point: Point) -> [u32; 3] { bits(at(0.0 - point.x, 0.0 - point.y, 0.0 - point.z)) }

// The plain welder, which compares each corner with every vertex so far.
pub fn plain_weld(corners: [Point]) -> Mesh {
  var vertices = List<Point>(), indices = List<u32>()
  for corner in corners {
    index = vertices.find_where(vertex => is_same_place(vertex, corner)) else vertices.size
    if index == vertices.size { vertices.push(corner) }
    indices.push(u32(index))
  }

  Mesh { vertices, indices }
}

// That's too slow for many corners, so this one has std's Map.
pub fn weld_by_std(corners: [Point]) -> Mesh {
  var vertices = List<Point>(), indices = List<u32>(), index_at = Map<[u32; 3], Int>()
  for corner in corners {
    key = key_of(corner)
    if not index_at.has(key) or not is_same_place(corner, corner) {
      index_at[key] = vertices.size
      vertices.push(corner)
    }

    indices.push(u32(index_at.get(key) else panic("it has been added")))
  }

  Mesh { vertices, indices }
}

// The plain welder with a tolerance.
pub fn plain_weld_within(corners: [Point], tolerance: F32) -> Mesh {
  var vertices = List<Point>(), indices = List<u32>(), first_corners = List<(Point, Int)>()
  for corner in corners {
    index = match first_corners.first_where(pair => is_same_place(pair.0, corner)) {
      some((_, taken)) => taken
      none => {
        chosen = nearest_to(corner, vertices, tolerance)
        first_corners.push((corner, chosen))
        chosen
      }
    }

    indices.push(u32(index))
    if index == vertices.size { vertices.push(corner) }
  }

  Mesh { vertices, indices }
}

// Returns the number of vertices if none is near.
pub fn nearest_to(point: Point, vertices: [Point], tolerance: F32) -> Int {
  nearest_among(List.filled_by(vertices.size, n => n), point, vertices, tolerance)
}

fn nearest_among(indices: [Int], point: Point, vertices: [Point], tolerance: F32) -> Int {
  near = indices.filter(index => is_truly_near(vertices[index], point, tolerance))
  near.min_by(index => (rounded_distance(vertices[index], point), index)) else vertices.size
}

// A welder whose corners take the lowest-numbered near vertex. The real one has to give the same
// vertices, and leave no corner farther from its own.
pub fn weld_to_first_near(corners: [Point], tolerance: F32) -> Mesh {
  var vertices = List<Point>(), indices = List<u32>()
  for corner in corners {
    first = vertices.find_where(vertex => is_truly_near(vertex, corner, tolerance))
    indices.push(u32(first else vertices.size))
    if first is none { vertices.push(corner) }
  }

  Mesh { vertices, indices }
}

// Those are too slow for many corners too. This one's tolerance is 1, so a near vertex is in one of
// the 27 unit cubes around a corner.
pub fn weld_within_one_by_std(corners: [Point]) -> Mesh {
  var vertices = List<Point>(), indices = List<u32>(), indices_in = Map<[u32; 3], List<Int>>()
  var index_at = Map<[u32; 3], Int>()
  for corner in corners {
    var around = List<Int>()
    for n in 0..27 {
      around.extend(
        indices_in.get(cube_of(corner, n % 3 - 1, n / 3 % 3 - 1, n / 9 - 1)) else continue
      )
    }

    var index = nearest_among(around, corner, vertices, 1.0)
    if corner == corner {
      index = index_at.get_or_insert(key_of(corner), index)
      if index == vertices.size {
        indices_in.get_or_insert(cube_of(corner, 0, 0, 0), []).push(index)
      }
    }

    if index == vertices.size { vertices.push(corner) }
    indices.push(u32(index))
  }

  Mesh { vertices, indices }
}

fn cube_of(point: Point, x: Int, y: Int, z: Int) -> [u32; 3] {
  bits(at(point.x.floor() + F32(x), point.y.floor() + F32(y), point.z.floor() + F32(z)))
}

pub fn is_truly_near(a: Point, b: Point, tolerance: F32) -> Bool {
  [(a.x, b.x), (a.y, b.y), (a.z, b.z)].all(((u, v)) => is_truly_within(u, v, tolerance))
}

fn is_truly_within(a: F32, b: F32, tolerance: F32) -> Bool {
  if a == b { return true }

  // Even an F64 rounds the difference, so a tie is settled with whole numbers.
  rounded = (F64(a) - F64(b)).abs()
  if rounded != tolerance { return rounded < tolerance }
  in_units(a).sub(in_units(b)).abs().compare(in_units(tolerance)) <= 0
}

pub fn rounded_distance(a: Point, b: Point) -> F32 {
  var largest: F32 = 0.0
  for (u, v) in [(a.x, b.x), (a.y, b.y), (a.z, b.z)] {
    if u != v { largest = max(largest, (u - v).abs()) }
  }

  largest
}

// Every finite F32 is a whole number of 2^-149.
fn in_units(number: F32) -> big.Integer {
  (fraction, exponent) = F64(number).frexp()
  big.Integer.from_int(Int(fraction.ldexp(24))).shl(exponent + 149).shr(24)
}
