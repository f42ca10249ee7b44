// Why the screening of neighbors gives each corner itself or its equal.
part of neighbors

spec fn Window.point(self, place: Int) -> Point {
  if 0 <= place < window_size {
    Point { x: @xs[place], y: @ys[place], z: @zs[place] }
  } else {
    origin
  }
}

spec fn Window.has_places(self, end: Int) -> Bool {
  end <= window_size and every place in 0..end { @marks[place] % 256 == place }
}

// No lane's equal is another lane whose own equal is in the same row.
spec fn is_shallow(distances: [u32; width]) -> Bool {
  every k, distance in distances {
    distance <= width
      and if 0 < distance <= k {
        distances[k - distance] == 0 or distances[k - distance] > k - distance
      }
  }
}

// Whether `least` is the first of `count` offsets from `start` whose mark has the hash of the mark
// that's a row after `start`. If there's none, it's the row's width.
spec fn is_farthest(marks: [u32; window_size], start: Int, least: Int, count: Int) -> Bool {
  0 <= start < step_corners
    and 0 <= least <= width
    and (least < count or least == width)
    and marks[start + least] / 256 == marks[start + width] / 256
    and every place in start..start + min(least, count) {
      marks[place] / 256 != marks[start + width] / 256
    }
}

spec fn is_kept(masks: [u8], at: Int) -> Bool {
  0 <= at < width * masks.size and has_bit32(masks[at / width], at % width)
}

// The corners before `end` that are kept.
spec fn marked(corners: [Point], masks: [u8], end: Int) -> [Point] {
  decreases max(end, 0)

  if end <= 0 or end > corners.size { return [] }
  marked(corners, masks, end - 1) + if is_kept(masks, end - 1) { [corners[end - 1]] } else { [] }
}

// What a step's rows have worked out: each corner's distance, and how many were kept before it.
spec data Trail { distances: List<u32>, counts: List<Int> }

// `indices` are those of the window's corners, so they begin with the last step's last row.
spec fn Trail.explains(self, window: Window, masks: [u8], indices: [u32], end: Int) -> Bool {
  @distances.size == end
    and @counts.size == end + 1
    and width + end <= indices.size
    and every at in 0..end {
      (place, distance) = (width + at, @distances[at])
      @counts[at + 1] == @counts[at] + Int(is_kept(masks, at))
        and if is_kept(masks, at) {
          indices[place] == @counts[at]
        } else {
          0 < distance <= width
            and indices[place] == indices[place - distance]
            and window.point(place - distance) == window.point(place)
        }
    }
}

spec fn Trail.with_row(self, distances: [u32; width], count: Int, mask: u8) -> Trail {
  Trail {
    distances: @distances + distances,
    counts: @counts + range_list(1, width + 1).map(lane => count + ones_below(mask, lane)),
  }
}

// Whether a row's indices follow from its distances, the row before, and how many had been kept.
spec fn numbers_row(
  row: [u32; width],
  mask: u8,
  distances: [u32; width],
  before: Numbering,
) -> Bool {
  every k, distance in distances {
    distance <= width
      and has_bit32(mask, k) == (distance == 0)
      and row[k]
        == if distance == 0 {
          before.count + ones_below(mask, k)
        } else if distance > k {
          Int(before.row[width + k - distance])
        } else {
          Int(row[k - distance])
        }
  }
}

spec fn Window.has_equals(self, start: Int, distances: [u32; width]) -> Bool {
  every k, distance in distances {
    distance == 0 or @point(start + width + k - distance) == @point(start + width + k)
  }
}

proof fn explains_row(
  trail: Trail,
  window: Window,
  masks: [u8],
  indices: [u32],
  number: Int,
  distances: [u32; width],
  before: Numbering,
  row: [u32; width],
) {
  spec start = number * width
  spec next = trail.with_row(distances, before.count, masks[number])

  require 0 <= number < masks.size, start + 2 * width <= indices.size
  require trail.explains(window, masks, indices, start), trail.counts[start] == before.count
  require window.has_equals(start, distances), numbers_row(row, masks[number], distances, before)
  require every k in 0..width {
    indices[start + k] == before.row[k] and indices[start + width + k] == row[k]
  }

  claim next.explains(window, masks, indices, start + width)
  claim next.counts[start + width] == before.count + ones_below(masks[number], width)
}

// Whether a corner that's equal to this place of the window can be given `index`.
spec fn Window.leads_to(self, place: Int, index: u32, kept: [Point]) -> Bool {
  @point(place) != @point(place) or (index < kept.size and kept[index] == @point(place))
}

// Whether the window's last row, whose indices are given, can be the next step's first.
spec fn Window.can_slide(self, row: [u32; width], kept: [Point]) -> Bool {
  every k in 0..width {
    @leads_to(step_corners + k, row[k], kept) and @marks[step_corners + k] % 256 == step_corners + k
  }
}

proof fn covers_step(
  trail: Trail,
  window: Window,
  masks: [u8],
  last_row: [u32; width],
  found: [u32],
  corners: [Point],
  before: [Point],
  end: Int,
) {
  spec kept = before + marked(corners, masks, end)

  require 0 <= end <= trail.distances.size, end <= corners.size, end <= found.size
  require trail.explains(window, masks, last_row + found, trail.distances.size),
    trail.counts[0] == before.size
  require every at in 0..end { identical(window.point(width + at), corners[at]) }
  require every k in 0..width { window.leads_to(k, last_row[k], before) }
  decreases end

  claim kept.size == trail.counts[end]
  claim covers(corners[..end], found[..end], kept, before.size, kept.size)
  claim every place in 0..width + end { window.leads_to(place, (last_row + found)[place], kept) }

  if end == 0 { return }

  last = end - 1
  earlier = before + marked(corners, masks, last)
  covers_step(trail, window, masks, last_row, found, corners, before, last)
  covering.carries_over(corners[..last], found[..last], earlier, kept, before.size, earlier.size)
}

proof fn skips(corners: [Point], masks: [u8], start: Int, end: Int) {
  require 0 <= start <= end <= corners.size, every at in start..end { not is_kept(masks, at) }
  decreases end
  claim identical(marked(corners, masks, end), marked(corners, masks, start))

  if start < end { skips(corners, masks, start, end - 1) }
}

proof fn loads_masks(masks: [u8; step_corners / width], first: Int) {
  require 0 <= first < step_corners, first % 64 == 0
  claim every bit in 0..64 {
    has_bit(masks.load_le64(first / width), bit) == is_kept(masks, first + bit)
  } by {
    cases first / 64, bit
  }
}

proof fn reads_table(mask: u8) {
  claim every lane in 0..width { bits_below[mask][lane] == ones_below(mask, lane) }

  claim mask.count_ones() == ones_below(mask, width)
  claim every lane in 0..width { ones_below(mask, lane) <= ones_below(mask, width) }
}
