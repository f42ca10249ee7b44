// A map from points to indices, in which equal points are one key.
//
// A point with a NaN is equal to nothing, so it's never found, and it's never stored either. In the
// map, each would be compared in vain with all of those before it.

import ./flat_map { FlatMap }
import ./geometry { Point, Position, position_of }

// Most welds never store a point, so it allocates nothing until one does.
pub type PointMap { seed: u64, index_at: FlatMap<Position, u32>? = none }

pub spec fn PointMap.index_of(self, point: Point) -> u32? {
  opaque

  claim if point != point { result is none }

  if @index_at is some(map) and position_of(point) is some(key) { map.value_of(key) } else { none }
}

pub proof fn PointMap.treats_equals_alike(self, a: Point, b: Point) {
  claim if a == b { @index_of(a) == @index_of(b) }
}

pub fn PointMap.new(seed: u64) -> PointMap {
  claim every point: Point { result.index_of(point) is none }

  PointMap { seed }
}

pub fn PointMap.is_empty(self) -> Bool {
  claim if result {
    every point: Point { @index_of(point) is none }
  }

  @index_at is none
}

pub fn PointMap.wasted_comparisons(self) -> Int { @index_at?.wasted_comparisons else 0 }

pub inline fn PointMap.get(self, point: Point) -> u32? {
  claim result == @index_of(point)

  some(map) = @index_at else return none
  map.get(try position_of(point))
}

// Returns the index that an equal point was given, or else gives this one `index`.
pub inline fn PointMap.get_or_insert(edit self, point: Point, index: u32) -> u32 {
  claim result == ((old self).index_of(point) else index)
  claim every other: Point {
    @index_of(other) == if other == point { some(result) } else { (old self).index_of(other) }
  }

  key = position_of(point) else return index
  if @index_at is none { @index_at = FlatMap.new(@seed) }
  edit map = @index_at else panic("it has just been made")
  map.copy_or_insert(key, index)
}

// Starts loading all that a search for each point could read. Call it a few points ahead.
pub fn PointMap.prefetch_ahead(self, points: [Point]) {
  some(map) = @index_at else return
  for point in points { map.prefetch(position_of(point) else continue) }
}

// Loads less, for points that are about to be searched for together. The second pass reads what the
// first asked for.
pub inline fn PointMap.prefetch_group(self, points: [Point], will_insert: Bool) {
  some(map) = @index_at else return
  for point in points { map.prefetch_tags(position_of(point) else continue) }
  for point in points {
    map.prefetch_slot(position_of(point) else continue, will_insert)
  }
}
