// Welds each corner with the eight before it, on vectors and without a map. On a surface that's in
// a natural order, that settles about two corners in three. What it misses is left to a map.

import ./geometry { Point, Triangle, origin }

// The lanes in a row, which is also how far back a corner looks.
const width = 8

// How many triangles are taken at a time, and how many corners that is.
const step = 64
const step_corners = 3 * step
const window_size = width + step_corners

// A step's corners, after the last row of the step before, with each coordinate in its own array.
// A mark has a rough hash of its corner, above a byte that holds its place in the window.
type Window {
  xs: [F32; window_size] = [F32.nan(); window_size],  // So nothing equals what's before the start.
  ys: [F32; window_size] = [0.0; window_size],
  zs: [F32; window_size] = [0.0; window_size],
  marks: [u32; window_size] = [0; window_size],
}

simd fn Window.slide(edit self, corners: [Point]) {
  require corners.size <= step_corners

  for k in 0..width {
    @xs[k] = @xs[step_corners + k]
    @ys[k] = @ys[step_corners + k]
    @zs[k] = @zs[step_corners + k]
    @marks[k] = @marks[step_corners + k] -% step_corners
  }

  for at, corner in corners {
    @xs[width + at] = corner.x
    @ys[width + at] = corner.y
    @zs[width + at] = corner.z

    // The shift drops the sign, so both zeros have one hash.
    hash = (corner.x * 0.819_172_5 + corner.y * 0.671_043_6 + corner.z * 0.549_700_5).bits() <<% 8
    @marks[width + at] = hash | u32(width + at)
  }
}

// For each lane of a row, how far back its equal is, or 0 if none was found. Only the farthest
// corner with the same hash is compared. So if that's in this row, its own equal isn't.
inline fn Window.distances(self, start: Size) -> [u32; width] {
  require start + width <= step_corners

  // Two marks with one hash differ by their distance, and other differences wrap to more than that.
  var least = [u32(width); width], bases = [u32(0); width]
  for k in 0..width { bases[k] = @marks[start + width + k] -% width }
  for offset in 0..width {
    for k in 0..width {
      least[k] = min(least[k], @marks[start + offset + k] -% bases[k])
    }
  }

  var places = [u32(0); width], distances = [u32(0); width]
  for k in 0..width { places[k] = least[k] +% u32(k) }
  xs = pick(@xs, start, places)
  ys = pick(@ys, start, places)
  zs = pick(@zs, start, places)
  for k in 0..width {
    at = start + width + k
    is_equal = (xs[k] == @xs[at]) & (ys[k] == @ys[at]) & (zs[k] == @zs[at])
    distances[k] = if is_equal { width -% least[k] } else { 0 }
  }

  distances
}

// Returns `values[start + place]` for places under two rows, in a form that becomes two shuffles.
inline fn pick(values: [F32; window_size], start: Size, places: [u32; width]) -> [F32; width] {
  require start + width <= step_corners

  var low = [F32(0); width], high = [F32(0); width], picked = [F32(0); width]
  for k in 0..width {
    (low[k], high[k]) = (values[start + k], values[start + width + k])
  }

  for k in 0..width {
    (from_low, from_high) = (low[places[k] % width], high[places[k] % width])
    picked[k] = if (places[k] & width) == 0 { from_low } else { from_high }
  }

  picked
}

// For each mask of lanes, how many of its bits are below each lane.
const bits_below: [[u8; width]; 256] = count_bits_below()

fn count_bits_below() -> [[u8; width]; 256] {
  var counts = [[u8(0); width]; 256]
  for mask in 0..256 {
    for lane in 0..width {
      counts[mask][lane] = u8((mask & ((1 << lane) - 1)).count_ones())
    }
  }

  counts
}

// The indices of the last row of corners, and how many corners have been kept so far.
type Numbering { row: [u32; width] = [0; width], count: u32 = 0 }

// Moves on to the next row, and returns a mask of the lanes that have no equal, and so are kept.
inline fn Numbering.advance(edit self, distances: [u32; width]) -> u8 {
  var kept: u32 = 0
  for k in 0..width {
    kept |= if distances[k] == 0 { u32(1) << k } else { 0 }
  }

  mask = u8.wrap(kept)

  // The lanes that are kept, or whose equal is in the last row, go first. The rest copy from those.
  var sources = [u32(0); width], settled = [u32(0); width]
  for k in 0..width { sources[k] = u32(k) -% distances[k] }
  for k in 0..width {
    (fresh, repeated) = (@count +% u32(bits_below[mask][k]), @row[sources[k] % width])
    settled[k] = if distances[k] == 0 { fresh } else { repeated }
  }

  for k in 0..width { @row[k] = settled[min(sources[k], u32(k)) % width] }
  @count += u32(mask.count_ones())
  mask
}

// Returns the corners for which no equal was found just before them, and sets each corner's index
// to where it or its equal is in that list.
pub simd fn weld_neighbors(triangles: [Triangle], edit indices: [u32]) -> List<Point> {
  require indices.size == 3 * triangles.size

  var kept = List<Point>(), window = Window {}, numbering = Numbering {}
  var corners = [origin; step_corners]
  var found = [u32(0); step_corners], masks = [u8(0); step_corners / width]
  kept.reserve(indices.size)
  for number, part in triangles.chunks(step) {
    start = number * step
    corner_count = 3 * part.size
    for at, triangle in part { corners[3 * at..3 * at + 3].copy_from(triangle) }
    row_count = corner_count.ceil_div(width)
    window.slide(corners[..row_count * width])

    for row in 0..row_count {
      triangles.prefetch(start + 2 * step + row * 21 / 8)  // A row is about 21/8 triangles.
      masks[row] = numbering.advance(window.distances(row * width))
      for k in 0..width { found[row * width + k] = numbering.row[k] }
    }

    indices[3 * start..3 * start + corner_count].copy_from(found[..corner_count])
    for first in 0..corner_count by 64 {
      var mask = masks.load_le64(first / width)
      if corner_count - first < 64 { mask &= (u64(1) << (corner_count - first)) - 1 }
      while mask != 0 {
        kept.push(corners[first + mask.trailing_zeros()])
        mask &= mask - 1
      }
    }
  }

  kept
}

// Judges by a few samples whether many corners have an equal just before them.
pub fn is_in_order(triangles: [Triangle]) -> Bool {
  var corner_count = 0, kept_count = 0, indices = [u32(0); step_corners]
  for part in triangles.chunks(1 + triangles.size / 16) {
    sample = part.first_items(step)
    corner_count += 3 * sample.size
    kept_count += weld_neighbors(sample, edit indices[..3 * sample.size]).size
  }

  kept_count < corner_count * 7 / 8
}
