// Gives each point in turn the first vertex that's near it, or else makes it the next vertex.
//
// A point's answer depends on all of those before it, so the points go in rounds. Every core looks
// for a round's points among the earlier rounds' vertices. A match there is final, since any later
// vertex has a higher index. One core then welds the rest with each other, in a small grid.

import ./cells { Site }
import ./geometry { Point }
import ./grid { Grid, Lookup, max_lookups, no_lookup }

// It changes no answer, and only tests make it smaller.
pub type RoundSize = Int where 1 <= it <= max_round

// The grid of this many vertices fits in a core's cache.
pub const max_round = 8192

pub data Merged { indices: List<u32>, wasted_comparisons: Int }

// Stops at a point that would be one vertex too many, and so then returns fewer indices than
// points.
pub fn merge(edit settled: Grid, points: [Point], max_vertices: Int, size: RoundSize) -> Merged {
  claim result.indices.size <= points.size
  claim settled.vertices.size <= old settled.vertices.size + result.indices.size
  claim if old settled.vertices.size <= max_vertices { settled.vertices.size <= max_vertices }
  claim result.indices.size == points.size or settled.vertices.size == max_vertices

  var merged = Merged { indices: [], wasted_comparisons: 0 }
  var round = Round { fresh: Grid(settled.cells), sites: [] }
  var lookups = List.filled(min(points.size, size), no_lookup)
  merged.indices.reserve(points.size)
  while merged.indices.size < points.size {
    invariant merged.indices.size <= points.size and lookups.size <= size
    invariant settled.vertices.size <= old settled.vertices.size + merged.indices.size
    invariant if old settled.vertices.size <= max_vertices { settled.vertices.size <= max_vertices }

    some_points = points[merged.indices.size..].first_items(size)
    lookups.truncate(some_points.size)
    look_up_on_all_cores(settled, some_points, edit lookups)
    has_fitted = round.weld(lookups, settled, max_vertices, edit merged)
    settled.add_all(round.sites)
    if not has_fitted { break }
  }

  merged.wasted_comparisons += round.fresh.wasted_comparisons()
  merged
}

fn look_up_on_all_cores(settled: Grid, points: [Point], edit lookups: [Lookup]) {
  lookups.parallel_chunks(max_lookups, (at, edit part) => {
    settled.look_up(points[at..at + part.size], edit part)
  })
}

// The vertices that the latest round made, and their sites.
type Round { fresh: Grid, sites: List<Site> }

// Returns false if a point didn't fit.
simd fn Round.weld(
  edit self,
  lookups: [Lookup],
  settled: Grid,
  max_vertices: Int,
  edit merged: Merged,
) -> Bool {
  claim @sites.size <= merged.indices.size - old merged.indices.size <= lookups.size
  claim if settled.vertices.size <= max_vertices {
    settled.vertices.size + @sites.size <= max_vertices
  }

  claim result or settled.vertices.size + @sites.size == max_vertices

  @fresh.clear()
  @sites.clear()
  for at, lookup in lookups {
    invariant @sites.size == @fresh.vertices.size <= at
      and merged.indices.size == old merged.indices.size + at
    invariant if settled.vertices.size <= max_vertices {
      settled.vertices.size + @sites.size <= max_vertices
    }

    var index = lookup.found.index
    merged.wasted_comparisons += lookup.found.wasted_comparisons
    if index == settled.vertices.size {
      found = @fresh.search(lookup.site)
      index += found.index
      merged.wasted_comparisons += found.wasted_comparisons
      if found.index == @fresh.vertices.size {
        if index == max_vertices { return false }
        @fresh.add(lookup.site)
        @sites.push(lookup.site)
      }
    }

    merged.indices.push(u32(index))
  }

  true
}
