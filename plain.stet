// Plain welders for the tests and scripts to compare with, and triangles to compare them on.
import big
import random
import ./geometry { Mesh, Point, Triangle, position_of }
import ./hashing { hash_of }

pub fn at(x: F32, y: F32, z: F32 = 0.0) -> Point { Point { x, y, z } }

pub fn on_x_axis(xs: [F32]) -> List<Point> { xs.map(x => at(x, 0.0)) }

pub fn is_same_place(a: Point, b: Point) -> Bool { a.x == b.x and a.y == b.y and a.z == b.z }

// Unlike `==`, this tells the zeros apart, and matches a NaN with a NaN.
pub fn bits(point: Point) -> [u32; 3] { [point.x.bits(), point.y.bits(), point.z.bits()] }

pub fn corners_of(triangles: [Triangle]) -> List<Point> {
  triangles.flat_map(triangle => triangle.list())
}

pub fn triangles_of(corners: [Point]) -> List<Triangle> {
  corners.chunks(3).map(three => [three[0], three[1], three[2]])
}

// The plain welder, which compares each corner with every vertex so far.
pub fn plain_weld(corners: [Point]) -> Mesh {
  var vertices = List<Point>(), indices = List<u32>()
  for corner in corners {
    index = vertices.find_where(vertex => is_same_place(vertex, corner)) else vertices.size
    if index == vertices.size { vertices.push(corner) }
    indices.push(u32(index))
  }

  Mesh { vertices, indices }
}

// That's too slow for many corners, so this one has std's Map.
pub fn weld_by_std(corners: [Point]) -> Mesh {
  var vertices = List<Point>(), indices = List<u32>(), index_at = Map<[u32; 3], Int>()
  for corner in corners {
    key = bits(at(0.0 - corner.x, 0.0 - corner.y, 0.0 - corner.z))
    if not index_at.has(key) or not is_same_place(corner, corner) {
      index_at[key] = vertices.size
      vertices.push(corner)
    }

    indices.push(u32(index_at.get(key) else panic("it has been added")))
  }

  Mesh { vertices, indices }
}

// The plain welder with a tolerance.
pub fn plain_weld_within(corners: [Point], tolerance: F32) -> Mesh {
  var vertices = List<Point>(), indices = List<u32>(), first_corners = List<(Point, Int)>()
  for corner in corners {
    index = match first_corners.first_where(pair => is_same_place(pair.0, corner)) {
      some((_, taken)) => taken
      none => {
        chosen = nearest_to(corner, vertices, tolerance)
        first_corners.push((corner, chosen))
        chosen
      }
    }

    indices.push(u32(index))
    if index == vertices.size { vertices.push(corner) }
  }

  Mesh { vertices, indices }
}

// Returns the number of vertices if none is near.
pub fn nearest_to(point: Point, vertices: [Point], tolerance: F32) -> Int {
  nearest_among(List.filled_by(vertices.size, n => n), point, vertices, tolerance)
}

fn nearest_among(indices: [Int], point: Point, vertices: [Point], tolerance: F32) -> Int {
  near = indices.filter(index => is_truly_near(vertices[index], point, tolerance))
  near.min_by(index => (rounded_distance(vertices[index], point), index)) else vertices.size
}

// A welder whose corners take the lowest-numbered near vertex. The real one has to give the same
// vertices, and leave no corner farther from its own.
pub fn weld_to_first_near(corners: [Point], tolerance: F32) -> Mesh {
  var vertices = List<Point>(), indices = List<u32>()
  for corner in corners {
    first = vertices.find_where(vertex => is_truly_near(vertex, corner, tolerance))
    indices.push(u32(first else vertices.size))
    if first is none { vertices.push(corner) }
  }

  Mesh { vertices, indices }
}

// Those are too slow for many corners too. This one's tolerance is 1, so a near vertex is in one of
// the 27 unit cubes around a corner.
pub fn weld_within_one_by_std(corners: [Point]) -> Mesh {
  var vertices = List<Point>(), indices = List<u32>(), indices_in = Map<[u32; 3], List<Int>>()
  var index_at = Map<[u32; 3], Int>()
  for corner in corners {
    var around = List<Int>()
    for n in 0..27 {
      around.extend(
        indices_in.get(cube_of(corner, n % 3 - 1, n / 3 % 3 - 1, n / 9 - 1)) else continue
      )
    }

    var index = nearest_among(around, corner, vertices, 1.0)
    if corner == corner {
      index =
        index_at.get_or_insert(bits(at(0.0 - corner.x, 0.0 - corner.y, 0.0 - corner.z)), index)
      if index == vertices.size {
        indices_in.get_or_insert(cube_of(corner, 0, 0, 0), []).push(index)
      }
    }

    if index == vertices.size { vertices.push(corner) }
    indices.push(u32(index))
  }

  Mesh { vertices, indices }
}

fn cube_of(point: Point, x: Int, y: Int, z: Int) -> [u32; 3] {
  bits(at(point.x.floor() + F32(x), point.y.floor() + F32(y), point.z.floor() + F32(z)))
}

pub fn is_truly_near(a: Point, b: Point, tolerance: F32) -> Bool {
  [(a.x, b.x), (a.y, b.y), (a.z, b.z)].all(((u, v)) => is_truly_within(u, v, tolerance))
}

fn is_truly_within(a: F32, b: F32, tolerance: F32) -> Bool {
  if a == b { return true }

  // Even an F64 rounds the difference, so a tie is settled with whole numbers.
  rounded = (F64(a) - F64(b)).abs()
  if rounded != tolerance { return rounded < tolerance }
  in_units(a).sub(in_units(b)).abs().compare(in_units(tolerance)) <= 0
}

pub fn rounded_distance(a: Point, b: Point) -> F32 {
  var largest: F32 = 0.0
  for (u, v) in [(a.x, b.x), (a.y, b.y), (a.z, b.z)] {
    if u != v { largest = max(largest, (u - v).abs()) }
  }

  largest
}

// Every finite F32 is a whole number of 2^-149.
fn in_units(number: F32) -> big.Integer {
  (fraction, exponent) = F64(number).frexp()
  big.Integer.from_int(Int(fraction.ldexp(24))).shl(exponent + 149).shr(24)
}

// With so few coordinates, many corners coincide, and many more differ on only one axis.
const coordinates: [F32; 7] = [0.0, -0.0, 1.0, -1.0, F32.from_bits(1), F32.infinity(), F32.nan()]

fn awkward_point(edit rng: random.Rng) -> Point {
  at(coordinates[rng.below(7)], coordinates[rng.below(7)], coordinates[rng.below(7)])
}

pub fn crowded_triangles(edit rng: random.Rng, count: Size) -> List<Triangle> {
  triangles_of(List.filled_by(3 * count, _ => awkward_point(edit rng)))
}

// Each corner is awkward, new, a repeat of any earlier one, or a repeat of one just before it.
pub fn mixed_triangles(edit rng: random.Rng, count: Size) -> List<Triangle> {
  var corners = List<Point>()
  for n in 0..3 * count {
    corner = match rng.below(8) {
      0 => awkward_point(edit rng)
      1..=2 if n > 0 => corners[rng.below(n)]
      3..=5 if n > 0 => corners[n - 1 - rng.below(min(n, 10))]
      else => at(F32(n), F32(rng.float()), F32(rng.below(3)))
    }

    corners.push(corner)
  }

  triangles_of(corners)
}

// A positive, finite float of any size. Half of them are powers of two, or just under one.
pub fn any_size(edit rng: random.Rng) -> F32 {
  fraction = [0, 0x7f_ffff, rng.below(4), rng.below(1 << 23)][rng.below(4)]
  exponent = [0, 254, rng.below(255), rng.below(255), rng.below(255)][rng.below(5)]
  F32.from_bits(u32(max(1, (exponent << 23) + fraction)))
}

// A coordinate that's awkward, of any size, or of a size where adding the tolerance rounds.
pub fn coordinate_for(edit rng: random.Rng, tolerance: F32) -> F32 {
  size = match rng.below(8) {
    0 => coordinates[rng.below(7)]
    1..=2 => any_size(edit rng)
    3 => tolerance * F32(rng.below(9))
    4..=5 => tolerance.ldexp(rng.below(60) - 30)
    else => (tolerance * F32(rng.float())).ldexp(rng.below(30))
  }

  nudged(edit rng, if rng.below(2) == 0 { size } else { -size })
}

// Moves a number by up to two floats.
pub fn nudged(edit rng: random.Rng, number: F32) -> F32 {
  toward = if rng.below(2) == 0 { F32.infinity() } else { -F32.infinity() }
  var moved = number
  for _ in 0..rng.below(3) { moved = moved.nextafter(toward) }
  moved
}

// Points in a few crowds, where many are equal, or just within or just beyond each other's reach.
pub fn crowds(edit rng: random.Rng, count: Size, tolerance: F32) -> List<Point> {
  centers = List.filled_by(2, _ => coordinate_for(edit rng, tolerance))
  spread = 1 + rng.below(8)
  var points = List<Point>()
  for n in 0..count {
    place = List.filled_by(3, _ => {
      offset = tolerance * (F32(rng.below(2 * spread + 1) - spread) / 2.0)
      nudged(edit rng, centers[Int(rng.below(8) == 0)] + offset)
    })

    point = match rng.below(16) {
      0 => awkward_point(edit rng)
      1..=4 if n > 0 => points[rng.below(n)]
      else => at(place[0], place[1], place[2])
    }

    points.push(point)
  }

  points
}

// Points that fill a cube, an eighth apart, so that many are exactly 1 from others. A few are
// awkward.
pub fn dust(edit rng: random.Rng, count: Size, side: Size) -> List<Point> {
  List.filled_by(count, _ => {
    place = List.filled_by(3, _ => F32(rng.below(8 * side) - 4 * side) / 8.0)
    if rng.below(100) == 0 { awkward_point(edit rng) } else { at(place[0], place[1], place[2]) }
  })
}

// A flat sheet of `side` by `side` squares, 0.01 apart, at `height` along one axis.
pub fn sheet(side: Size, axis: Size, height: F32) -> List<Triangle> {
  var corners = List<Point>()
  for square in 0..side * side {
    for (right, up) in [(0, 0), (1, 0), (0, 1), (1, 0), (1, 1), (0, 1)] {
      var place = [height; 3]
      place[(axis + 1) % 3] = F32(square % side + right) * 0.01
      place[(axis + 2) % 3] = F32(square / side + up) * 0.01
      corners.push(at(place[0], place[1], place[2]))
    }
  }

  triangles_of(corners)
}

// An earlier hash multiplied x by zero at this height, and so gave each row one fingerprint.
pub const blind_height = F32.from_bits(0xbaba_ed98)

// With seed 0, all of these points have one hash, since the steps times its factors add up to zero.
// The steps were found by lattice reduction.
pub fn lookalike(n: Int) -> Point {
  place = [-39_525, 19_374, 9289].map(step => F32.from_bits(u32(0x4000_0000 + n * step)))
  at(place[0], place[1], place[2])
}

// Lookalikes whose full keys also have one tag and one first group, in a small map with seed 0.
pub fn colliding_points(count: Size) -> List<Point> {
  var points = List<Point>(), n = 0
  while points.size < count {
    point = lookalike(n)
    if position_of(point) is some(key) and hash_of(key, 0) % 512 == 0 { points.push(point) }
    n += 1
  }

  points
}
