import random
import ./testing/plain
import ./testing/samples { at }

test "a search finds the nearest vertex, also after a clear" (seed: u64) {
  var rng = random.new(seed)
  cells = Cells(samples.any_size(edit rng), seed)
  var grid = Grid(cells)
  for _ in 0..2 {
    points = samples.clusters(edit rng, 60, cells.tolerance)
    vertices = points[..rng.below(61)]
    grid.clear()
    grid.add_all(vertices.map(vertex => cells.site_of(vertex)))

    var lookups = List.filled(points.size, no_lookup)
    grid.look_up(points, edit lookups)
    for n, point in points {
      expect lookups[n].index == plain.nearest_to(point, vertices, cells.tolerance)
    }
  }
}

test "crowds that grow in turn keep all of their vertices, and each miss is counted" {
  (cells, crowd_count) = (Cells(1.0, 0), each(1, 3))
  var grid = Grid(cells)
  steps = [F32(-1.875), -0.625, 0.625, 1.875]
  for n in 0..64 {
    for crowd in 0..crowd_count {
      grid.add(cells.site_of(at(F32(100 * crowd) + steps[n % 4], steps[n / 4 % 4], steps[n / 16])))
    }

    for index, vertex in grid.vertices {
      expect grid.search(cells.site_of(vertex))
        == Found { best: Candidate { index, distance: 0.0 }, wasted_comparisons: n }
    }
  }
}

test "two cells that have one fingerprint keep their vertices apart" {
  cells = Cells(1.0, 0)
  first = cells.site_of(at(0.0, 0.0))
  second = Site { ..first, point: at(100.0, 0.0) }
  var grid = Grid(cells)
  grid.add(first)
  expect grid.search(second) == Found { best: no_candidate(1), wasted_comparisons: 1 }
  grid.add(second)
  expect grid.search(first).best.index == 0 and grid.search(second).best.index == 1
}
