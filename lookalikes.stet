// The few points that aren't equal to the first one with their fingerprint. Any point that equals
// one of them is another, so they only need to be welded with each other.

import ./flat_map { FlatMap }
import ./geometry { Point, Position, position_of }

pub type Lookalikes {
  seed: u64,
  number_at: FlatMap<Position, u32>? = none,  // Most patches never need it.
  count: Int = 0,
}

pub fn Lookalikes.new(seed: u64) -> Lookalikes { Lookalikes { seed } }

// Returns the number that an equal point was given, or else gives this one `next`.
pub fn Lookalikes.number_for(edit self, point: Point, next: u32) -> u32 {
  // NaNs stay out of the map, where each would be compared in vain with all of those before it.
  position = position_of(point) else return next
  @count += 1
  if @number_at is none { @number_at = FlatMap.new(@seed) }
  edit map = @number_at else panic("it has just been made")
  map.get_or_insert(position, next)
}

// Each one was compared in vain before it came here.
pub fn Lookalikes.wasted_comparisons(self) -> Int {
  @count + (@number_at?.wasted_comparisons else 0)
}
