// Makes the points and triangles that the tests and scripts weld.
import random
import ../geometry { Point, Triangle, position_of }
import ../hashing { hash_of }

pub fn at(x: F32, y: F32, z: F32 = 0.0) -> Point { Point { x, y, z } }

pub fn on_x_axis(xs: [F32]) -> List<Point> { xs.map(x => at(x, 0.0)) }

// A point with one coordinate given, and 2 for the others.
pub fn along(axis: Int, coordinate: F32) -> Point {
  var place = [F32(2); 3]
  place[axis] = coordinate
  at(place[0], place[1], place[2])
}

pub fn corners_of(triangles: [Triangle]) -> List<Point> {
  triangles.flat_map(triangle => triangle.list())
}

pub fn triangles_of(corners: [Point]) -> List<Triangle> {
  corners.chunks(3).map(three => [three[0], three[1], three[2]])
}

pub const square: [Triangle; 2] = [
  [at(0.0, 0.0), at(1.0, 0.0), at(0.0, 1.0)],
  [at(1.0, 0.0), at(1.0, 1.0), at(0.0, 1.0)],
]

// With so few coordinates, many corners coincide, and many more differ on only one axis.
const coordinates: [F32; 7] = [0.0, -0.0, 1.0, -1.0, F32.from_bits(1), F32.infinity(), F32.nan()]

fn awkward_point(edit rng: random.Rng) -> Point {
  at(coordinates[rng.below(7)], coordinates[rng.below(7)], coordinates[rng.below(7)])
}

pub fn crowded_triangles(edit rng: random.Rng, count: Size) -> List<Triangle> {
  triangles_of(List.filled_by(3 * count, _ => awkward_point(edit rng)))
}

// Each corner is awkward, new, a repeat of any earlier one, or a repeat of one just before it.
pub fn mixed_triangles(edit rng: random.Rng, count: Size) -> List<Triangle> {
  var corners = List<Point>()
  for n in 0..3 * count {
    corner = match rng.below(8) {
      0 => awkward_point(edit rng)
      1..=2 if n > 0 => corners[rng.below(n)]
      3..=5 if n > 0 => corners[n - 1 - rng.below(min(n, 10))]
      else => at(F32(n), F32(rng.float()), F32(rng.below(3)))
    }

    corners.push(corner)
  }

  triangles_of(corners)
}

// A positive, finite float of any size. Half of them are powers of two, or just under one.
pub fn any_size(edit rng: random.Rng) -> F32 {
  fraction = [0, 0x7f_ffff, rng.below(4), rng.below(1 << 23)][rng.below(4)]
  exponent = [0, 254, rng.below(255), rng.below(255), rng.below(255)][rng.below(5)]
  F32.from_bits(u32(max(1, (exponent << 23) + fraction)))
}

// A coordinate that's awkward, of any size, or of a size where adding the tolerance rounds.
pub fn coordinate_for(edit rng: random.Rng, tolerance: F32) -> F32 {
  size = match rng.below(8) {
    0 => coordinates[rng.below(7)]
    1..=2 => any_size(edit rng)
    3 => tolerance * F32(rng.below(9))
    4..=5 => tolerance.ldexp(rng.below(60) - 30)
    else => (tolerance * F32(rng.float())).ldexp(rng.below(30))
  }

  nudged(edit rng, if rng.below(2) == 0 { size } else { -size })
}

// Moves a number by up to two floats.
pub fn nudged(edit rng: random.Rng, number: F32) -> F32 {
  toward = if rng.below(2) == 0 { F32.infinity() } else { -F32.infinity() }
  var moved = number
  for _ in 0..rng.below(3) { moved = moved.nextafter(toward) }
  moved
}

// Points in a few clusters, where many are equal, or just within or just beyond each other's reach.
pub fn clusters(edit rng: random.Rng, count: Size, tolerance: F32) -> List<Point> {
  centers = List.filled_by(2, _ => coordinate_for(edit rng, tolerance))
  spread = 1 + rng.below(8)
  var points = List<Point>()
  for n in 0..count {
    place = List.filled_by(3, _ => {
      offset = tolerance * (F32(rng.below(2 * spread + 1) - spread) / 2.0)
      nudged(edit rng, centers[Int(rng.below(8) == 0)] + offset)
    })

    point = match rng.below(16) {
      0 => awkward_point(edit rng)
      1..=4 if n > 0 => points[rng.below(n)]
      else => at(place[0], place[1], place[2])
    }

    points.push(point)
  }

  points
}

// Points that fill a cube, an eighth apart, so that many are exactly 1 from others. A few are
// awkward.
pub fn dust(edit rng: random.Rng, count: Size, side: Size) -> List<Point> {
  List.filled_by(count, _ => {
    place = List.filled_by(3, _ => F32(rng.below(8 * side) - 4 * side) / 8.0)
    if rng.below(100) == 0 { awkward_point(edit rng) } else { at(place[0], place[1], place[2]) }
  })
}

// A flat sheet of `side` by `side` squares, 0.01 apart, at `height` along one axis.
pub fn sheet(side: Size, axis: Size, height: F32) -> List<Triangle> {
  var corners = List<Point>()
  for number in 0..side * side {
    for (right, up) in [(0, 0), (1, 0), (0, 1), (1, 0), (1, 1), (0, 1)] {
      var place = [height; 3]
      place[(axis + 1) % 3] = F32(number % side + right) * 0.01
      place[(axis + 2) % 3] = F32(number / side + up) * 0.01
      corners.push(at(place[0], place[1], place[2]))
    }
  }

  triangles_of(corners)
}

// An earlier hash multiplied x by zero at this height, and so gave each row one fingerprint.
pub const blind_height = F32.from_bits(0xbaba_ed98)

// With seed 0, all of these points have one hash, since the steps times its factors add up to zero.
// The steps were found by lattice reduction.
pub fn lookalike(n: Int) -> Point {
  place = [-39_525, 19_374, 9289].map(step => F32.from_bits(u32(0x4000_0000 + n * step)))
  at(place[0], place[1], place[2])
}

// Lookalikes whose full keys also have one tag and one first group, in a small map with seed 0.
pub fn colliding_points(count: Size) -> List<Point> {
  var points = List<Point>(), n = 0
  while points.size < count {
    point = lookalike(n)
    if position_of(point) is some(key) and hash_of(key, 0) % 512 == 0 { points.push(point) }

    n += 1
  }

  points
}
