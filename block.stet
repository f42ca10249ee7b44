// A large mesh's points are handled in blocks, each on one core.

import ./geometry { Point, Triangle, origin }
import ./rules { all_corners }

// The vertices of a patch that's been welded, or the corners of loose triangles where they lie.
pub type Block = vertices([Point]) | corners([Triangle])

pub const max_points = 1 << 16
pub const max_blocks = 1 << 16

// A point's id has its block's number above its place in the block, so ids are in the points'
// order.
pub inline fn id_of(number: Int, place: u16) -> u32 {
  claim result == number * max_points + place

  (u32(number) << 16) | place
}

pub inline fn block_of(id: u32) -> Int { id >> 16 }

pub inline fn place_of(id: u32) -> u16 { u16.wrap(id) }

pub spec fn Block.points(self) -> [Point] {
  match self {
    :vertices(points) => points
    :corners(triangles) => all_corners(triangles)
  }
}

pub fn Block.size(self) -> Size {
  claim result == @points().size

  match self {
    :vertices(points) => points.size
    :corners(triangles) => 3 * triangles.size
  }
}

pub inline fn Block.point(self, place: u16) -> Point {
  claim place < @points().size and identical(result, @points()[place])

  match self {
    :vertices(points) => points[place]
    :corners(triangles) => triangles[place / 3][place % 3]
  }
}

// A point can lie across two cache lines, so this asks for the start of the next one too.
pub inline fn Block.prefetch(self, place: u16) {
  match self {
    :vertices(points) => {
      for k in 0..2 { points.prefetch(Int(place) + k) }
    }
    :corners(triangles) => {
      for k in 0..2 { triangles[place / 3].prefetch(Int(place % 3) + k) }
    }
  }
}

// A run is short enough to stay in the fastest cache, and is made of whole triangles.
const run_size = 384

// Calls `visit` with the place and the points of each run, in order.
pub inline fn Block.each_run(self, visit: fn(Int, [Point])) {
  match self {
    :vertices(points) => {
      for number, run in points.chunks(run_size) { visit(number * run_size, run) }
    }
    :corners(triangles) => {
      var corners = [origin; run_size]
      for number, run in triangles.chunks(run_size / 3) {
        for at, triangle in run {
          triangles.prefetch((number + 1) * (run_size / 3) + at)
          corners[3 * at..3 * at + 3].copy_from(triangle)
        }

        visit(number * run_size, corners[..3 * run.size])
      }
    }
  }
}
