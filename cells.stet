// Divides space into cubes, so that the points near any one lie in at most eight of them.

import ./fingerprints { Fingerprint, fingerprint_of }
import ./geometry { Point, origin }
import ./hashing { hash_of, mix }
import ./nearness { Tolerance, are_near }

// Cells that have one fingerprint count as one cell, which only costs comparisons.
pub type Cell = Fingerprint

// Rounding can double a point's reach each way, so a narrower cell would let it span three on an
// axis. A wider one would hold more vertices to compare with.
const tolerances_per_cell = 4.0

pub const max_cells_around = 8

// From this many cells out, floats are so far apart that adding the tolerance changes none.
const far = 1 << 24

pub type Cells { pub readonly tolerance: Tolerance, per_unit: F64, hash_state: u64 }
  claim 0.0 < @per_unit <= 1e50

pub fn Cells.new(tolerance: Tolerance, seed: u64) -> Cells {
  claim result.tolerance == tolerance

  prove 1e-45 <= tolerance
  per_unit = 1.0 / (tolerances_per_cell * F64(tolerance))
  Cells { tolerance, per_unit, hash_state: hash_of(0, seed) }
}

// A point, with the cell that it's in, and those that a point near it could be in.
pub data Site { point: Point, home: Cell, cells: [Cell; max_cells_around], cell_count: u8 }
  where cell_count <= max_cells_around

pub inline fn Site.around(self) -> [Cell] { @cells[..@cell_count] }

pub const no_cell = Cell { bits: 0 }

pub const nowhere = Site {
  point: origin,
  home: no_cell,
  cells: [no_cell; max_cells_around],
  cell_count: 0,
}

// Whether a site is filed under its point's cell, and lists the cell of every point near it.
pub spec fn Cells.has_site(self, site: Site) -> Bool {
  opaque

  (site.point != site.point or site.home == @home_of(site.point)) and every other: Point {
    if are_near(site.point, other, @tolerance) { site.around().has(@home_of(other)) }
  }
}

pub spec fn Cells.home_of(self, point: Point) -> Cell {
  opaque

  @cell_of(point)
}

// A point with a NaN has no cells around it.
pub inline fn Cells.site_of(self, point: Point) -> Site {
  claim identical(result.point, point) and @has_site(result)

  var site = Site { ..nowhere, point }
  if point != point { return site }

  site.home = @cell_of(point)
  (xs, ys, zs) = (@layers_around(point.x), @layers_around(point.y), @layers_around(point.z))
  for x in xs.start..xs.end {
    for y in ys.start..ys.end {
      for z in zs.start..zs.end {
        invariant @lists_up_to(site.around(), xs, ys, zs, x, y, z)

        spec before = site.around()
        site.cells[site.cell_count] = @cell_at(x, y, z)
        site.cell_count += 1
        prove site.around() == before + [@named(x, y, z)]
      }
    }
  }

  prove every other: Point {
    if are_near(point, other, @tolerance) { site.around().has(@home_of(other)) }
  } by {
    @surrounds(point, other)
  }

  site
}

inline fn Cells.cell_of(self, point: Point) -> Cell {
  @cell_at(@layer(point.x), @layer(point.y), @layer(point.z))
}

inline fn Cells.cell_at(self, x: Int, y: Int, z: Int) -> Cell {
  fingerprint_of(mix(mix(mix(@hash_state, u64.wrap(x)), u64.wrap(y)), u64.wrap(z)))
}

data Layers { start: Int, end: Int }

inline fn Cells.layers_around(self, coordinate: F32) -> Layers {
  Layers { start: @layer(coordinate - @tolerance), end: @layer(coordinate + @tolerance) + 1 }
}

// Numbers the cells along an axis, in order. Far out, each float has its own. Zero is in the middle
// of one, so that a flat mesh there needs only that layer.
inline fn Cells.layer(self, coordinate: F32) -> Int {
  finite = nearest_finite(coordinate)
  scaled = F64(finite) * @per_unit
  if scaled >= far { return 4 * far + Int(finite.bits()) }
  if scaled > -far { Int(scaled + (far + 0.5)) } else { -Int(finite.bits()) }
}

// A reach can overflow, so an infinity is put in the same layer as the float next to it.
inline fn nearest_finite(coordinate: F32) -> F32 {
  most = F32.max_value()
  if coordinate > most { most } else if coordinate < -most { -most } else { coordinate }
}

spec fn Cells.named(self, x: Int, y: Int, z: Int) -> Cell {
  opaque

  @cell_at(Int.wrap(x), Int.wrap(y), Int.wrap(z))
}

// Whether `listed` has each of a box's cells that come before (x, y, z).
spec fn Cells.lists_up_to(
  self,
  listed: [Cell],
  xs: Layers,
  ys: Layers,
  zs: Layers,
  x: Int,
  y: Int,
  z: Int,
) -> Bool {
  every a in xs.start..xs.end {
    every b in ys.start..ys.end {
      every c in zs.start..zs.end {
        if a < x or (a == x and (b < y or (b == y and c < z))) { listed.has(@named(a, b, c)) }
      }
    }
  }
}

spec fn Layers.has(self, layer: Int) -> Bool { @start <= layer < @end }

proof fn Cells.surrounds(self, point: Point, other: Point) {
  require are_near(point, other, @tolerance)
  claim @layers_around(point.x).has(@layer(other.x))
  claim @layers_around(point.y).has(@layer(other.y))
  claim @layers_around(point.z).has(@layer(other.z))
  claim @home_of(other) == @named(@layer(other.x), @layer(other.y), @layer(other.z))

  @reaches(point.x, other.x)
  @reaches(point.y, other.y)
  @reaches(point.z, other.z)
}

proof fn Cells.reaches(self, from: F32, to: F32) {
  require from - @tolerance <= to <= from + @tolerance
  claim @layers_around(from).has(@layer(to))

  // A reach may be rounded, but the layers keep whatever order the floats have.
  @keeps_order(from - @tolerance, to)
  @keeps_order(to, from + @tolerance)  // The prover can find this one by itself.
}

proof fn Cells.keeps_order(self, low: F32, high: F32) {
  require low <= high
  claim @layer(low) <= @layer(high)

  (u, v) = (nearest_finite(low), nearest_finite(high))
  (p, q) = (F64(u) * @per_unit, F64(v) * @per_unit)
  prove -F32.max_value() <= u <= v <= F32.max_value()
  prove p <= q
  prove if p >= far { u > 0.0 }
  prove if q <= -far { v < 0.0 }
  prove if 0.0 < u { u.bits() <= v.bits() }
  prove if v < 0.0 { u.bits() >= v.bits() }
  prove if -far < p < far { 0 <= Int(p + (far + 0.5)) <= 4 * far }
  prove if -far < q < far { 0 <= Int(q + (far + 0.5)) <= 4 * far }
  prove if -far < p <= q < far { Int(p + (far + 0.5)) <= Int(q + (far + 0.5)) }
}
