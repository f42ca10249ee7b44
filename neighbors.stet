// Welds each corner with the eight before it, on vectors and without a map. On a surface that's in
// a natural order, that settles about two corners in three. What it misses is left to a map.

part proofs/screening

import ./geometry { Point, Triangle, origin }
import ./proofs/bits { ones_below }
import ./proofs/covering { covers }
import ./rules { all_corners }

// The lanes in a row, which is also how far back a corner looks.
const width = 8

// How many triangles are taken at a time, and how many corners that is.
const step = 64
const step_corners = 3 * step
const window_size = width + step_corners

// A step's corners, after the last row of the step before, with each coordinate in its own array.
// A mark has a rough hash of its corner, above a byte that holds its place in the window.
type Window {
  xs: [F32; window_size] = [F32.nan(); window_size],  // So nothing equals what's before the start.
  ys: [F32; window_size] = [0.0; window_size],
  zs: [F32; window_size] = [0.0; window_size],
  marks: [u32; window_size] = [0; window_size],
}

simd fn Window.slide(edit self, corners: [Point]) {
  require corners.size <= step_corners
  claim every k in 0..width {
    identical(@point(k), (old self).point(step_corners + k))
      and @marks[k] == (old @marks)[step_corners + k] -% step_corners
  }

  claim every place in width..width + corners.size {
    identical(@point(place), corners[place - width]) and @marks[place] % 256 == place
  }

  for k in 0..width {
    @xs[k] = @xs[step_corners + k]
    @ys[k] = @ys[step_corners + k]
    @zs[k] = @zs[step_corners + k]
    @marks[k] = @marks[step_corners + k] -% step_corners
  }

  for at, corner in corners {
    @xs[width + at] = corner.x
    @ys[width + at] = corner.y
    @zs[width + at] = corner.z

    // The shift drops the sign, so both zeros have one hash.
    hash = (corner.x * 0.819_172_5 + corner.y * 0.671_043_6 + corner.z * 0.549_700_5).bits() <<% 8
    @marks[width + at] = hash | u32(width + at)
  }
}

// For each lane of a row, the offset of the first of the eight marks before it that has its hash,
// or else 8.
inline fn Window.offsets(self, start: Size) -> [u32; width] {
  require start + width <= step_corners
  proved require @has_places(start + 2 * width)
  claim every k in 0..width { is_farthest(@marks, start + k, result[k], width) }

  // Two marks with one hash differ by their distance, and other differences wrap to more than that.
  var least = [u32(width); width], bases = [u32(0); width]
  for k in 0..width { bases[k] = @marks[start + width + k] -% width }
  for offset in 0..width {
    for k in 0..width {
      least[k] = min(least[k], @marks[start + offset + k] -% bases[k])
    }
  }

  least
}

// For each lane of a row, how far back its equal is, or 0 if none was found. Only the farthest
// corner with the same hash is compared. So if that's in this row, its own equal isn't.
inline fn Window.distances(self, start: Size) -> [u32; width] {
  require start + width <= step_corners
  proved require @has_places(start + 2 * width)
  claim @has_equals(start, result)
  claim is_shallow(result)

  least = @offsets(start)
  var places = [u32(0); width], distances = [u32(0); width]
  for k in 0..width { places[k] = least[k] +% u32(k) }
  xs = pick(@xs, start, places)
  ys = pick(@ys, start, places)
  zs = pick(@zs, start, places)
  for k in 0..width {
    at = start + width + k
    is_equal = (xs[k] == @xs[at]) & (ys[k] == @ys[at]) & (zs[k] == @zs[at])
    distances[k] = if is_equal { width -% least[k] } else { 0 }
  }

  distances
}

// Returns `values[start + place]` for places under two rows, in a form that becomes two shuffles.
inline fn pick(values: [F32; window_size], start: Size, places: [u32; width]) -> [F32; width] {
  require start + width <= step_corners
  claim every k, place in places {
    place >= 2 * width or identical(result[k], values[start + place])
  }

  var low = [F32(0); width], high = [F32(0); width], picked = [F32(0); width]
  for k in 0..width {
    (low[k], high[k]) = (values[start + k], values[start + width + k])
  }

  for k in 0..width {
    (from_low, from_high) = (low[places[k] % width], high[places[k] % width])
    picked[k] = if (places[k] & width) == 0 { from_low } else { from_high }
  }

  picked
}

// For each mask of lanes, how many of its bits are below each lane.
const bits_below: [[u8; width]; 256] = count_bits_below()

fn count_bits_below() -> [[u8; width]; 256] {
  var counts = [[u8(0); width]; 256]
  for mask in 0..256 {
    for lane in 0..width {
      counts[mask][lane] = u8((mask & ((1 << lane) - 1)).count_ones())
    }
  }

  counts
}

// The indices of the last row of corners, and how many corners have been kept so far.
type Numbering { row: [u32; width] = [0; width], count: u32 = 0 }

// Moves on to the next row, and returns a mask of the lanes that have no equal, and so are kept.
inline fn Numbering.advance(edit self, distances: [u32; width]) -> u8 {
  proved require is_shallow(distances)
  claim numbers_row(@row, result, distances, old self)
  claim @count == old @count + ones_below(result, width)

  var kept: u32 = 0
  for k in 0..width {
    kept |= if distances[k] == 0 { u32(1) << k } else { 0 }
  }

  mask = u8.wrap(kept)
  prove every k in 0..8 { has_bit32(mask, k) == (distances[k] == 0) }
  proof reads_table(mask)

  // The lanes that are kept, or whose equal is in the last row, go first. The rest copy from those.
  var sources = [u32(0); width], settled = [u32(0); width]
  for k in 0..width { sources[k] = u32(k) -% distances[k] }
  for k in 0..width {
    (fresh, repeated) = (@count +% u32(bits_below[mask][k]), @row[sources[k] % width])
    settled[k] = if distances[k] == 0 { fresh } else { repeated }
  }

  for k in 0..width { @row[k] = settled[min(sources[k], u32(k)) % width] }
  @count += u32(mask.count_ones())
  mask
}

// Returns the corners for which no equal was found just before them, and sets each corner's index
// to where it or its equal is in that list.
pub simd fn weld_neighbors(triangles: [Triangle], edit indices: [u32]) -> List<Point> {
  require indices.size == 3 * triangles.size
  claim covers(all_corners(triangles), indices, result, 0, result.size)

  spec all = all_corners(triangles)
  proof covering.begins([], 0)
  var kept = List<Point>(), window = Window {}, numbering = Numbering {}
  var corners = [origin; step_corners]
  var found = [u32(0); step_corners], masks = [u8(0); step_corners / width]
  kept.reserve(indices.size)

  // Even the row before the first corner has its places, so that `offsets` has no special case.
  for place in step_corners..window_size { window.marks[place] = u32(place) }
  for number, part in triangles.chunks(step) {
    spec done = min(number * step_corners, all.size)

    invariant covers(all[..done], indices[..done], kept, 0, kept.size)
    invariant done == all.size
      or (numbering.count == kept.size and window.can_slide(numbering.row, kept))

    spec (kept_before, indices_before, last_row) = (kept, indices, numbering.row)
    start = number * step
    corner_count = 3 * part.size
    for at, triangle in part {
      invariant every k in 0..3 * at { identical(corners[k], part[k / 3][k % 3]) }

      corners[3 * at..3 * at + 3].copy_from(triangle)
    }

    prove identical(corners[..corner_count], all[done..done + corner_count])
    row_count = corner_count.ceil_div(width)
    window.slide(corners[..row_count * width])

    spec var trail = Trail { distances: [], counts: [kept.size] }
    for row in 0..row_count {
      invariant trail.explains(window, masks, last_row + found, row * width)
      invariant trail.counts[0] == kept.size and trail.counts[row * width] == numbering.count
      invariant every k in 0..width { (last_row + found)[row * width + k] == numbering.row[k] }

      triangles.prefetch(start + 2 * step + row * 21 / 8)  // A row is about 21/8 triangles.
      spec before = numbering
      distances = window.distances(row * width)
      masks[row] = numbering.advance(distances)
      for k in 0..width { found[row * width + k] = numbering.row[k] }
      proof explains_row(
        trail,
        window,
        masks,
        last_row + found,
        row,
        distances,
        before,
        numbering.row,
      )
      spec trail = trail.with_row(distances, before.count, masks[row])
    }

    indices[3 * start..3 * start + corner_count].copy_from(found[..corner_count])
    keep_marked(corners, masks, corner_count, edit kept)
    proof {
      end = done + corner_count
      covers_step(trail, window, masks, last_row, found, corners, kept_before, corner_count)
      covering.carries_over(
        all[..done],
        indices_before[..done],
        kept_before,
        kept,
        0,
        kept_before.size,
      )
      covering.adds_up(all[..end], indices[..end], done, kept, 0, kept_before.size, kept.size)
    }
  }

  kept
}

inline fn keep_marked(
  corners: [Point; step_corners],
  masks: [u8; step_corners / width],
  count: Size,
  edit kept: List<Point>,
) {
  proved require count <= step_corners
  claim identical(kept, old kept + marked(corners, masks, count))

  for first in 0..count by 64 {
    invariant identical(kept, old kept + marked(corners, masks, min(first, count)))

    var mask = masks.load_le64(first / width)
    proof loads_masks(masks, first)
    if count - first < 64 { mask &= (u64(1) << (count - first)) - 1 }
    spec var next = first
    while mask != 0 {
      invariant identical(kept, old kept + marked(corners, masks, next))
      invariant every at in first..first + 64 {
        has_bit(mask, at - first) == (next <= at < count and is_kept(masks, at))
      }

      at = first + mask.trailing_zeros()
      proof bits.takes_lowest_bit(mask)
      proof skips(corners, masks, next, at)
      spec next = at + 1
      kept.push(corners[at])
      mask &= mask - 1
    }

    proof skips(corners, masks, next, min(first + 64, count))
  }
}

// Judges by a few samples whether many corners have an equal just before them.
pub fn is_in_order(triangles: [Triangle]) -> Bool {
  var corner_count = 0, kept_count = 0, indices = [u32(0); step_corners]
  for part in triangles.chunks(1 + triangles.size / 16) {
    sample = part.first_items(step)
    corner_count += 3 * sample.size
    kept_count += weld_neighbors(sample, edit indices[..3 * sample.size]).size
  }

  kept_count < corner_count * 7 / 8
}
