// The few points that aren't equal to the first one with their fingerprint. Any point that equals
// one of them is another, so they only need to be welded with each other.

import ./flat_map { FlatMap }
import ./geometry { Point, Position, position_of }

pub type Lookalikes {
  seed: u64,
  number_at: FlatMap<Position, u32>? = none,  // Most patches never need it.
  count: Int = 0,
}

pub fn Lookalikes.new(seed: u64) -> Lookalikes {
  claim every point: Point { result.number_of(point) is none }

  Lookalikes { seed }
}

// Returns the number that an equal point was given, or else gives this one `next`.
pub fn Lookalikes.number_for(edit self, point: Point, next: u32) -> u32 {
  claim result == ((old self).number_of(point) else next)
  claim every other: Point {
    if other == point {
      @number_of(other) == result
    } else {
      @number_of(other) == (old self).number_of(other)
    }
  }

  // NaNs stay out of the map, where each would be compared in vain with all of those before it.
  position = position_of(point) else return next
  @count += 1
  if @number_at is none { @number_at = FlatMap.new(@seed) }
  edit map = @number_at else panic("it has just been made")
  map.copy_or_insert(position, next)
}

// Each one was compared in vain before it came here.
pub fn Lookalikes.wasted_comparisons(self) -> Int {
  @count + (@number_at?.wasted_comparisons else 0)
}

pub spec fn Lookalikes.number_of(self, point: Point) -> u32? {
  opaque

  if @number_at is some(map) and position_of(point) is some(key) { map.value_of(key) } else { none }
}

pub proof fn Lookalikes.treats_equals_alike(self, a: Point, b: Point) {
  claim if a == b { @number_of(a) == @number_of(b) }
}
