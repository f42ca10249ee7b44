// Gives each point in turn the nearest vertex that's near it, or else makes it the next vertex.
//
// A point's answer depends on all of those before it, so the points go in rounds. Every core looks
// for a round's points among the earlier rounds' vertices. A snug match there is final. One core
// then takes the rest in order, and looks among the round's own vertices, in a small grid.

import ./cells { Site }
import ./geometry { Point }
import ./grid { Grid, Lookup, max_lookups, no_lookup }
import ./nearness { is_snug }
import ./proofs/growing
import ./rules { merges }

// It changes no answer, and only tests make it smaller.
pub type RoundSize = Int where 1 <= it <= max_round

// The grid of this many vertices fits in a core's cache.
pub const max_round = 8192

pub data Merged { indices: List<u32>, wasted_comparisons: Int }

// Stops at a point that would be one vertex too many, and so then returns fewer indices than
// points.
pub fn merge(edit settled: Grid, points: [Point], max_vertices: Int, size: RoundSize) -> Merged {
  spec earlier = old settled.vertices
  spec tolerance = old settled.cells.tolerance

  claim result.indices.size <= points.size
    and merges(points[..result.indices.size], result.indices, earlier, settled.vertices, tolerance)
  claim identical(settled.cells, old settled.cells)
  claim if old settled.vertices.size <= max_vertices { settled.vertices.size <= max_vertices }
  claim result.indices.size == points.size or settled.vertices.size == max_vertices

  var merged = Merged { indices: [], wasted_comparisons: 0 }
  var round = Round { fresh: Grid(settled.cells), sites: [] }
  var lookups = List.filled(min(points.size, size), no_lookup)
  merged.indices.reserve(points.size)
  proof growing.begins(earlier, tolerance)
  while merged.indices.size < points.size {
    // The grid has just the vertices that the points so far would make one at a time.
    invariant merges(
      points[..merged.indices.size],
      merged.indices,
      earlier,
      settled.vertices,
      tolerance,
    )

    spec (done, between) = (merged.indices.size, settled.vertices)
    some_points = points[merged.indices.size..].first_items(size)
    lookups.truncate(some_points.size)
    look_up_on_all_cores(settled, some_points, edit lookups)
    has_fitted = round.weld(lookups, settled, max_vertices, edit merged, proof_only(some_points))
    settled.add_all(round.sites)
    proof growing.adds_up(
      points[..merged.indices.size],
      merged.indices,
      done,
      earlier,
      between,
      settled.vertices,
      tolerance,
    )
    if not has_fitted { break }
  }

  merged.wasted_comparisons += round.fresh.wasted_comparisons()
  merged
}

fn look_up_on_all_cores(settled: Grid, points: [Point], edit lookups: [Lookup]) {
  claim every at, lookup in lookups {
    at < points.size and settled.has_looked_up(points[at], lookup)
  }

  lookups.parallel_chunks(max_lookups, (at, edit part) => {
    settled.look_up(points[at..at + part.size], edit part)
  })
}

// The vertices that the latest round made, and their sites.
type Round { fresh: Grid, sites: List<Site> }
  claim identical(@sites.map(site => site.point), @fresh.vertices)
  claim every site in @sites { @fresh.cells.has_site(site) }

// Returns false if a point didn't fit.
simd fn Round.weld(
  edit self,
  lookups: [Lookup],
  settled: Grid,
  max_vertices: Int,
  edit merged: Merged,
  points: ProofOnly<List<Point>>,
) -> Bool {
  spec done = old merged.indices.size
  spec known = settled.vertices
  spec tolerance = settled.cells.tolerance

  proved require identical(@fresh.cells, settled.cells), points.size == lookups.size
  proved require every at, lookup in lookups { settled.has_looked_up(points[at], lookup) }
  claim identical(@fresh.cells, settled.cells)
  claim (old merged.indices).is_prefix_of(merged.indices)
    and merged.indices.size <= done + points.size
  claim merges(
    points[..merged.indices.size - done],
    merged.indices[done..],
    known,
    known + @fresh.vertices,
    tolerance,
  )
  claim result == (merged.indices.size == done + points.size)
  claim if settled.vertices.size <= max_vertices {
    settled.vertices.size + @sites.size <= max_vertices
  }

  claim result or settled.vertices.size + @sites.size == max_vertices

  @fresh.clear()
  @sites.clear()
  proof growing.begins(known, tolerance)
  for at, lookup in lookups {
    invariant growing.are_clear_of(@fresh.vertices, known, tolerance)

    spec before = known + @fresh.vertices

    // Searching the two grids in turn finds what searching all of their vertices would.
    proof growing.searches_in_turn(points[at], known, @fresh.vertices, tolerance)
    proof if nearness.is_snug_at(points[at], known, lookup.index, tolerance) {
      growing.keeps_snug_match(points[at], known, @fresh.vertices, tolerance)
    }

    var index = lookup.index
    merged.wasted_comparisons += lookup.wasted_comparisons
    if not is_snug(lookup.distance, settled.cells.tolerance) {
      found = @fresh.search(lookup.site)
      (has_known, has_fresh) =
        (index < settled.vertices.size, found.best.index < @fresh.vertices.size)
      merged.wasted_comparisons += found.wasted_comparisons + Int(has_known and has_fresh)
      if not has_known or found.best.distance < lookup.distance {
        index = settled.vertices.size + found.best.index
      }

      if not has_known and not has_fresh {
        if index == max_vertices { return false }
        @fresh.add(lookup.site)
        @sites.push(lookup.site)
      }
    }

    prove index == rules.nearest(points[at], before, tolerance)
    merged.indices.push(u32(index))
    proof growing.merges_one(
      points[..at + 1],
      merged.indices[done..],
      known,
      before,
      known + @fresh.vertices,
      tolerance,
    )
  }

  true
}
