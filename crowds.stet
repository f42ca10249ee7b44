// Keeps the vertices of each crowded cell side by side, where they're compared four at a time.

import ./geometry { Point }
import ./nearness { is_near }

const row_size = 4

// A row is as long as a cache line. A free seat has a NaN, and so is near nothing.
data Row { x: [F32; row_size], y: [F32; row_size], z: [F32; row_size], indices: [u32; row_size] }

const blank = [F32.nan(); row_size]
const free_row = Row { x: blank, y: blank, z: blank, indices: [0; row_size] }

inline fn Row.point(self, seat: Int) -> Point { Point { x: @x[seat], y: @y[seat], z: @z[seat] } }

// Where one cell's vertices are. Counting those it has left, a crowd of two or more takes fewer
// rows than it has vertices, so a row's number fits wherever an index does.
pub data Crowd { first_row: u32, size: u32 }

inline fn Crowd.end_row(self) -> Int { @first_row + Int(@size).ceil_div(row_size) }

// All crowds share one list, so that none needs an allocation.
pub type Crowds { rows: List<Row> = [] }

pub fn Crowds.new() -> Crowds { Crowds {} }

pub fn Crowds.clear(edit self) { @rows.clear() }

// Starts a crowd with one vertex.
pub inline fn Crowds.start(edit self, vertex: Point, index: u32) -> Crowd {
  @rows.push(free_row)
  @seat(Crowd { first_row: u32(@rows.size - 1), size: 0 }, vertex, index)
}

// Returns the crowd with one more vertex. If it had no room, it has moved.
pub inline fn Crowds.join(edit self, crowd: Crowd, vertex: Point, index: u32) -> Crowd {
  next_row = Int(crowd.first_row) + crowd.size / row_size
  has_room = next_row < @rows.size and @rows[next_row].x[crowd.size % row_size].is_nan()
  roomy = if has_room { crowd } else { @move_to_end(crowd) }
  @seat(roomy, vertex, index)
}

// Gives a crowd twice as many rows.
fn Crowds.move_to_end(edit self, crowd: Crowd) -> Crowd {
  first_row = u32(@rows.size)
  for row in Int(crowd.first_row)..crowd.end_row() { @rows.push(@rows[row]) }
  @rows.grow_by(crowd.end_row() - crowd.first_row, free_row)
  Crowd { first_row, size: crowd.size }
}

inline fn Crowds.seat(edit self, crowd: Crowd, vertex: Point, index: u32) -> Crowd {
  edit row = @rows[Int(crowd.first_row) + crowd.size / row_size]
  seat = crowd.size % row_size
  row.x[seat] = vertex.x
  row.y[seat] = vertex.y
  row.z[seat] = vertex.z
  row.indices[seat] = index
  Crowd { first_row: crowd.first_row, size: crowd.size + 1 }
}

// Returns the lowest index of the crowd's vertices that are near a point, if that's below `limit`,
// and otherwise `limit`.
pub inline fn Crowds.lowest_near(
  self,
  crowd: Crowd,
  point: Point,
  tolerance: F32,
  limit: Int,
) -> Int {
  var lowest = limit
  for number in Int(crowd.first_row)..crowd.end_row() {
    lowest = @rows[number].lowest_near(point, tolerance, lowest)
  }

  lowest
}

inline fn Row.lowest_near(self, point: Point, tolerance: F32, limit: Int) -> Int {
  var near_seats: u32 = 0
  for seat in 0..row_size {
    near_seats |= if is_near(point, @point(seat), tolerance) { u32(1) << seat } else { 0 }
  }

  if near_seats == 0 { return limit }
  var lowest = limit
  for seat in 0..row_size {
    lowest = min(lowest, if (near_seats >> seat) & 1 == 1 { Int(@indices[seat]) } else { limit })
  }

  lowest
}

// A row can lie across two cache lines, so this asks for one more.
pub inline fn Crowds.prefetch(self, crowd: Crowd) {
  for row in Int(crowd.first_row)..=crowd.end_row() { @rows.prefetch(row) }
}

// Starts loading the seat that `join` would fill.
pub inline fn Crowds.prefetch_end(self, crowd: Crowd) {
  for more in 0..2 {
    @rows.prefetch(Int(crowd.first_row) + crowd.size / row_size + more)
  }
}
