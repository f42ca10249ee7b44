// How much a welder allocates.
import random
import sim
import ./testing/feeding { add_and_flush_batches }
import ./testing/samples { corners_of, triangles_of }
import ./weld { Route, Welder, welder_for }

// Only bytes can be counted, and not calls. Each budget is what the welder's lists and maps take,
// rounded up, so it's overspent by one more byte for each corner, or six for each vertex.
test "the welder allocates nothing for each corner or vertex, beyond its share of the lists" {
  set_time_limit(120s)
  (route, bytes_per_corner) =
    each((Route.one_patch, 39), (Route.patches, 43), (Route.loose, 38), (Route.by_corner, 20))

  var corners = corners_of(samples.sheet(100, 0, 1.0)), rng = random.new(1)
  if route is :loose { rng.shuffle(edit corners) }
  triangles = triangles_of(corners)
  var welder = welder_for(route, 0, 5000)
  bytes = sim.bytes_allocated(() => {
    welder.add(triangles)
    welder.flush()
  })

  expect bytes <= bytes_per_corner * corners.size
}

test "a flush after each triangle allocates nothing, beyond its share of the lists and the map" {
  triangles = samples.sheet(100, 0, 1.0)
  var welder = Welder()
  bytes = sim.bytes_allocated(() => add_and_flush_batches(edit welder, triangles, 1))
  expect bytes <= 32 * 3 * triangles.size
}

// As above, the budget is overspent by one more byte for each corner.
test "a welder with a tolerance allocates nothing for each corner, vertex or cell" {
  set_time_limit(120s)
  (tolerance, bytes_per_corner) = each((F32(1e-4), 89), (F32(0.009), 85), (F32(0.015), 76))
  triangles = samples.sheet(100, 0, 1.0)
  var welder = Welder.within(tolerance)
  bytes = sim.bytes_allocated(() => {
    welder.add(triangles)
    welder.flush()
  })

  expect bytes <= bytes_per_corner * 3 * triangles.size
}
