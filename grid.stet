// A list of vertices that can find the one nearest a point, through a map of their cells.

import ./cells { Cell, Cells, Site, max_cells_around, no_cell, nowhere }
import ./crowds { Crowd, Crowds }
import ./flat_map { FlatMap }
import ./geometry { Point }
import ./nearness { Candidate, distance, is_near, no_candidate }
import ./rules { nearest }

pub type Grid {
  pub readonly cells: Cells,
  pub readonly vertices: List<Point> = [],
  occupants_of: FlatMap<Cell, Occupants>,
  crowds: Crowds = Crowds.new(),
}
  claim @crowds.are_from(@vertices)
  claim every index, vertex in @vertices {
    vertex != vertex or is_filed(@occupants_of.value_of(@cells.home_of(vertex)), @crowds, index)
  }

spec fn is_filed(occupants: Occupants?, crowds: Crowds, index: Int) -> Bool {
  held = occupants else return false
  match held {
    :one(only) => only == index
    :many(crowd) => u32.of(index) is some(narrow) and crowds.has(crowd, narrow)
  }
}

// With a small tolerance, nearly every vertex is alone in its cell.
type Occupants = one(u32) | many(Crowd)

// The map needs no seed, since one has gone into the cells' fingerprints.
pub fn Grid.new(cells: Cells) -> Grid {
  claim identical(result.cells, cells) and result.vertices.is_empty()

  Grid { cells, occupants_of: FlatMap.new() }
}

// Keeps the memory.
pub fn Grid.clear(edit self) {
  @vertices.clear()
  @occupants_of.clear()
  @crowds.clear()
}

pub fn Grid.into_vertices(take self) -> List<Point> { take @vertices }

// Those of its map. A search reports its own.
pub fn Grid.wasted_comparisons(self) -> Int { @occupants_of.wasted_comparisons }

pub data Found { best: Candidate, wasted_comparisons: Int }

internal inline fn Grid.search(self, site: Site) -> Found {
  claim if @cells.has_site(site) { @is_nearest(result.best, site.point) }

  (point, tolerance) = (site.point, @cells.tolerance)
  var best = no_candidate(@vertices.size), comparisons = 0
  for at, cell in site.around() {
    invariant best.is_for(point, @vertices, tolerance)
    invariant every index, vertex in @vertices {
      if best.loses_to(index, vertex, point, tolerance) {
        not site.around()[..at].has(@cells.home_of(vertex))
      }
    }

    match @occupants_of.get(cell) else continue {
      :one(index) => {
        comparisons += 1
        if is_near(point, @vertices[index], tolerance) {
          best = best.or_better(Candidate { index, distance: distance(point, @vertices[index]) })
        }
      }
      :many(crowd) => {
        comparisons += crowd.size
        best = @crowds.nearest(crowd, point, tolerance, best, proof_only(@vertices))
      }
    }
  }

  Found { best, wasted_comparisons: comparisons - Int(best.index < @vertices.size) }
}

pub spec fn Grid.is_nearest(self, best: Candidate, point: Point) -> Bool {
  best.index == nearest(point, @vertices, @cells.tolerance)
    and best.is_for(point, @vertices, @cells.tolerance)
}

// A site and what a search found for it. With a `Found` inside, padding would make it a ninth
// larger.
pub data Lookup { site: Site, distance: F32, index: Int, wasted_comparisons: Int }

pub inline fn Lookup.best(self) -> Candidate { Candidate { index: @index, distance: @distance } }

pub const no_lookup = Lookup { site: nowhere, distance: 0.0, index: 0, wasted_comparisons: 0 }

// What this many searches read stays in a core's cache.
pub const max_lookups = 128

// Searches for several points together, so that their waits for memory overlap.
pub simd fn Grid.look_up(self, points: [Point], edit lookups: [Lookup]) {
  require points.size == lookups.size, points.size <= max_lookups
  claim every at, lookup in lookups { @has_looked_up(points[at], lookup) }

  for at, point in points { lookups[at].site = @cells.site_of(point) }
  @prefetch(lookups)
  for at in 0..lookups.size {
    found = @search(lookups[at].site)
    lookups[at].distance = found.best.distance
    lookups[at].index = found.best.index
    lookups[at].wasted_comparisons = found.wasted_comparisons
  }
}

pub spec fn Grid.has_looked_up(self, point: Point, lookup: Lookup) -> Bool {
  identical(lookup.site.point, point)
    and @cells.has_site(lookup.site)
    and @is_nearest(lookup.best(), point)
}

// Each pass reads what the one before it asked for.
inline fn Grid.prefetch(self, lookups: [Lookup]) {
  var wanted = [no_cell; max_lookups * max_cells_around], count = 0
  for lookup in lookups {
    wanted[count..count + max_cells_around].copy_from(lookup.site.cells)
    count += lookup.site.cell_count
  }

  for cell in wanted[..count] { @occupants_of.prefetch_tags(cell) }
  for cell in wanted[..count] { @occupants_of.prefetch_slot(cell, will_insert: false) }
  for cell in wanted[..count] {
    match @occupants_of.get(cell) else continue {
      :one(index) => @vertices.prefetch(index)
      :many(crowd) => @crowds.prefetch(crowd)
    }
  }
}

// Makes a site's point the next vertex.
internal inline fn Grid.add(edit self, site: Site) {
  proved require @cells.has_site(site)
  claim identical(@vertices, old @vertices + [site.point])

  index = u32(@vertices.size)
  @vertices.push(site.point)

  // NaNs stay out of the map, since no search would want them.
  if site.point != site.point { return }
  crowd = match @occupants_of.copy_or_insert(site.home, :one(index)) {
    :one(first) if first == index => return
    :one(first) => @crowds.start(@vertices[first], first, proof_only(@vertices))
    :many(others) => others
  }

  @occupants_of.insert(
    site.home,
    :many(@crowds.join(crowd, site.point, index, proof_only(@vertices))),
  )
}

// How many sites apart the steps of loading a cell are.
const lookahead = 12

internal simd fn Grid.add_all(edit self, sites: [Site]) {
  proved require every site in sites { @cells.has_site(site) }
  claim identical(@vertices, old @vertices + sites.map(site => site.point))

  for at, site in sites {
    @prefetch_homes(sites[at..])
    @add(site)
  }
}

inline fn Grid.prefetch_homes(self, upcoming: [Site]) {
  if upcoming.get(3 * lookahead) is some(site) { @occupants_of.prefetch_tags(site.home) }
  if upcoming.get(2 * lookahead) is some(site) {
    @occupants_of.prefetch_slot(site.home, will_insert: true)
  }

  site = upcoming.get(lookahead) else return
  match @occupants_of.get(site.home) else return {
    :one(index) => @vertices.prefetch(index)
    :many(crowd) => @crowds.prefetch_end(crowd)
  }
}
