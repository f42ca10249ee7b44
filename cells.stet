// Divides space into cubes, so that the points near any one lie in at most eight of them.

import ./fingerprints { Fingerprint, fingerprint_of }
import ./geometry { Point, origin }
import ./hashing { hash_of, mix }
import ./nearness { Tolerance }

// Cells that have one fingerprint count as one cell, which only costs comparisons.
pub type Cell = Fingerprint

// Rounding can double a point's reach each way, so a narrower cell would let it span three on an
// axis. A wider one would hold more vertices to compare with.
const tolerances_per_cell = 4.0

pub const max_cells_around = 8

// From this many cells out, floats are so far apart that adding the tolerance changes none.
const far = 1 << 24

pub type Cells { pub readonly tolerance: Tolerance, per_unit: F64, hash_state: u64 }

pub fn Cells.new(tolerance: Tolerance, seed: u64) -> Cells {
  per_unit = 1.0 / (tolerances_per_cell * F64(tolerance))
  Cells { tolerance, per_unit, hash_state: hash_of(0, seed) }
}

// A point, with the cell that it's in, and those that a point near it could be in.
pub data Site { point: Point, home: Cell, cells: [Cell; max_cells_around], cell_count: u8 }
  where cell_count <= max_cells_around

pub inline fn Site.around(self) -> [Cell] { @cells[..@cell_count] }

pub const no_cell = Cell { bits: 0 }

pub const nowhere = Site {
  point: origin,
  home: no_cell,
  cells: [no_cell; max_cells_around],
  cell_count: 0,
}

// A point with a NaN has no cells around it.
pub inline fn Cells.site_of(self, point: Point) -> Site {
  var site = Site { ..nowhere, point }
  if point != point { return site }

  site.home = @cell_of(point)
  (xs, ys, zs) = (@layers_around(point.x), @layers_around(point.y), @layers_around(point.z))
  for x in xs.start..xs.end {
    for y in ys.start..ys.end {
      for z in zs.start..zs.end {
        site.cells[site.cell_count] = @cell_at(x, y, z)
        site.cell_count += 1
      }
    }
  }

  site
}

inline fn Cells.cell_of(self, point: Point) -> Cell {
  @cell_at(@layer(point.x), @layer(point.y), @layer(point.z))
}

inline fn Cells.cell_at(self, x: Int, y: Int, z: Int) -> Cell {
  fingerprint_of(mix(mix(mix(@hash_state, u64.wrap(x)), u64.wrap(y)), u64.wrap(z)))
}

data Layers { start: Int, end: Int }

inline fn Cells.layers_around(self, coordinate: F32) -> Layers {
  Layers { start: @layer(coordinate - @tolerance), end: @layer(coordinate + @tolerance) + 1 }
}

// Numbers the cells along an axis, in order. Far out, each float has its own. Zero is in the middle
// of one, so that a flat mesh there needs only that layer.
inline fn Cells.layer(self, coordinate: F32) -> Int {
  finite = nearest_finite(coordinate)
  scaled = F64(finite) * @per_unit
  if scaled >= far { return 4 * far + Int(finite.bits()) }
  if scaled > -far { Int(scaled + (far + 0.5)) } else { -Int(finite.bits()) }
}

// A reach can overflow, so an infinity is put in the same layer as the float next to it.
inline fn nearest_finite(coordinate: F32) -> F32 {
  most = F32.max_value()
  if coordinate > most { most } else if coordinate < -most { -most } else { coordinate }
}
