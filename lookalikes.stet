// The few points that aren't equal to the first one with their fingerprint. Any point that equals
// one of them is another, so they only need to be welded with each other.

import ./geometry { Point }
import ./point_map { PointMap }

pub type Lookalikes { pub readonly numbers: PointMap, count: Int = 0 }

pub fn Lookalikes.new(seed: u64) -> Lookalikes {
  claim every point: Point { result.number_of(point) is none }

  Lookalikes { numbers: PointMap(seed) }
}

// Returns the number that an equal point was given, or else gives this one `next`.
pub fn Lookalikes.number_for(edit self, point: Point, next: u32) -> u32 {
  claim result == ((old self).number_of(point) else next)
  claim every other: Point {
    if other == point {
      @number_of(other) == result
    } else {
      @number_of(other) == (old self).number_of(other)
    }
  }

  // It was compared in vain before it came here. No hash could spare a NaN that, so it isn't waste.
  @count += Int(point == point)
  @numbers.get_or_insert(point, next)
}

pub fn Lookalikes.wasted_comparisons(self) -> Int { @count + @numbers.wasted_comparisons() }

pub spec fn Lookalikes.number_of(self, point: Point) -> u32? { @numbers.index_of(point) }
