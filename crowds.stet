// Keeps the vertices of each crowded cell side by side, where they're compared four at a time.

import ./geometry { Point }
import ./nearness { Candidate, are_near, distance, distance_between, is_near }

const row_size = 4

// A row is as long as a cache line. A free seat has a NaN, and so is near nothing.
data Row { x: [F32; row_size], y: [F32; row_size], z: [F32; row_size], indices: [u32; row_size] }

const blank = [F32.nan(); row_size]
const free_row = Row { x: blank, y: blank, z: blank, indices: [0; row_size] }

type Seat = Int where 0 <= it < row_size

inline fn Row.point(self, seat: Seat) -> Point { Point { x: @x[seat], y: @y[seat], z: @z[seat] } }

// Where one cell's vertices are. Counting those it has left, a crowd of two or more takes fewer
// rows than it has vertices, so a row's number fits wherever an index does.
pub data Crowd { first_row: u32, size: u32 }

inline fn Crowd.end_row(self) -> Int { @first_row + Int(@size).ceil_div(row_size) }

// All crowds share one list, so that none needs an allocation.
pub type Crowds { rows: List<Row> = [] }

pub fn Crowds.new() -> Crowds {
  claim result.are_from([])

  Crowds {}
}

pub fn Crowds.clear(edit self) {
  claim @are_from([])

  @rows.clear()
}

// Starts a crowd with one vertex.
internal inline fn Crowds.start(
  edit self,
  vertex: Point,
  index: u32,
  vertices: ProofOnly<List<Point>>,
) -> Crowd {
  proved require @are_from(vertices), index < vertices.size, identical(vertices[index], vertex)
  claim @are_from(vertices)
    and @keeps_all_of(old self)
    and (vertex != vertex or @has(result, index))

  @rows.push(free_row)
  @seat(Crowd { first_row: u32(@rows.size - 1), size: 0 }, vertex, index)
}

// Returns the crowd with one more vertex. If it had no room, it has moved.
internal inline fn Crowds.join(
  edit self,
  crowd: Crowd,
  vertex: Point,
  index: u32,
  vertices: ProofOnly<List<Point>>,
) -> Crowd {
  proved require @are_from(vertices), index < vertices.size, identical(vertices[index], vertex)
  claim @are_from(vertices)
    and @keeps_all_of(old self)
    and (vertex != vertex or @has(result, index))
  claim every other: u32 {
    if (old self).has(crowd, other) { @has(result, other) }
  }

  next_row = Int(crowd.first_row) + crowd.size / row_size
  has_room = next_row < @rows.size and @rows[next_row].x[crowd.size % row_size].is_nan()
  roomy = if has_room { crowd } else { @move_to_end(crowd) }
  @seat(roomy, vertex, index)
}

// Gives a crowd twice as many rows.
fn Crowds.move_to_end(edit self, crowd: Crowd) -> Crowd {
  spec count = crowd.end_row() - crowd.first_row

  claim result.first_row == old @rows.size and result.size == crowd.size
  claim @rows.size == old @rows.size + 2 * count and identical(@rows[..old @rows.size], old @rows)
  claim every n in 0..count {
    crowd.first_row + n < result.first_row + n
      and identical(@rows[result.first_row + n], @rows[crowd.first_row + n])
      and identical(@rows[result.first_row + count + n], free_row)
  }

  first_row = u32(@rows.size)
  for row in Int(crowd.first_row)..crowd.end_row() { @rows.push(@rows[row]) }
  @rows.grow_by(crowd.end_row() - crowd.first_row, free_row)
  Crowd { first_row, size: crowd.size }
}

inline fn Crowds.seat(edit self, crowd: Crowd, vertex: Point, index: u32) -> Crowd {
  edit row = @rows[Int(crowd.first_row) + crowd.size / row_size]
  seat = crowd.size % row_size
  row.x[seat] = vertex.x
  row.y[seat] = vertex.y
  row.z[seat] = vertex.z
  row.indices[seat] = index
  Crowd { first_row: crowd.first_row, size: crowd.size + 1 }
}

// Returns the best of `so_far` and those of the crowd's vertices that are near a point.
internal inline fn Crowds.nearest(
  self,
  crowd: Crowd,
  point: Point,
  tolerance: F32,
  so_far: Candidate,
  vertices: ProofOnly<List<Point>>,
) -> Candidate {
  proved require @are_from(vertices), so_far.is_for(point, vertices, tolerance)
  claim result.is_for(point, vertices, tolerance) and not so_far.beats(result)
  claim every index: u32 {
    if @has(crowd, index) and index < vertices.size {
      not result.loses_to(index, vertices[index], point, tolerance)
    }
  }

  var best = so_far
  for number in Int(crowd.first_row)..crowd.end_row() {
    best = @rows[number].nearest(point, tolerance, best)
  }

  best
}

inline fn Row.nearest(self, point: Point, tolerance: F32, so_far: Candidate) -> Candidate {
  claim not so_far.beats(result) and @has_none_better(result, point, tolerance)
  claim identical(result, so_far) or any seat in 0..row_size {
    result.index == @indices[seat]
      and result.distance == distance_between(point, @point(seat))
      and are_near(point, @point(seat), tolerance)
  }

  var near_seats: u32 = 0
  for seat in 0..row_size {
    near_seats |= if is_near(point, @point(seat), tolerance) { u32(1) << seat } else { 0 }
  }

  if near_seats == 0 { return so_far }
  var best = so_far
  for seat in 0..row_size {
    if (near_seats >> seat) & 1 == 0 { continue }
    best =
      best.or_better(Candidate { index: @indices[seat], distance: distance(point, @point(seat)) })
  }

  best
}

// A row can lie across two cache lines, so this asks for one more.
pub inline fn Crowds.prefetch(self, crowd: Crowd) {
  for row in Int(crowd.first_row)..=crowd.end_row() { @rows.prefetch(row) }
}

// Starts loading the seat that `join` would fill.
pub inline fn Crowds.prefetch_end(self, crowd: Crowd) {
  for more in 0..2 {
    @rows.prefetch(Int(crowd.first_row) + crowd.size / row_size + more)
  }
}

// The claims above are written in these terms.

// Whether a crowd has the vertex with that index.
pub spec fn Crowds.has(self, crowd: Crowd, index: u32) -> Bool {
  opaque

  any rank in 0..crowd.size {
    @rows.get(crowd.first_row + rank / row_size) is some(row) and row.seats(rank % row_size, index)
  }
}

spec fn Row.seats(self, seat: Int, index: u32) -> Bool {
  0 <= seat < row_size and not @x[seat].is_nan() and @indices[seat] == index
}

// Whether every seat is free, or has one of these vertices under its own index.
pub spec fn Crowds.are_from(self, vertices: [Point]) -> Bool {
  opaque

  every row in @rows { row.is_from(vertices) }
}

spec fn Row.is_from(self, vertices: [Point]) -> Bool {
  every seat in 0..row_size {
    @x[seat].is_nan()
      or (@indices[seat] < vertices.size and identical(vertices[@indices[seat]], @point(seat)))
  }
}

spec fn Row.has_none_better(self, best: Candidate, point: Point, tolerance: F32) -> Bool {
  every seat in 0..row_size {
    not best.loses_to(@indices[seat], @point(seat), point, tolerance)
  }
}

// Whether each crowd still has all that it had.
pub spec fn Crowds.keeps_all_of(self, before: Crowds) -> Bool {
  every crowd: Crowd {
    every index: u32 {
      if before.has(crowd, index) { @has(crowd, index) }
    }
  }
}
