// Known answers for odd input, such as ties, single points, loops and extreme scales.

import frechet { Point }
import ./helpers { along_x, lies_along, on_grid, path, place }

test "the spot on a part doesn't depend on where the paths are, or on their scale" {
  (x, y, scale) =
    each((0.0, 0.0, 1.0), (400_000.0, 5_000_000.0, 1.0), (0.0, 0.0, 1e200), (0.0, 0.0, 1e-200))
  route = path([(0.0, 0.0), (200.0, 0.0), (202.0, 40.5), (202.0, 0.0)])
  recording = path([(0.0, 0.0), (40.0, 0.0), (50.0, -40.0), (60.0, 0.0), (202.0, 0.0)])
  found = frechet.part_distance(placed(recording, x, y, scale), placed(route, x, y, scale), scale)
  expect (found.part.pairing.leash() / scale).is_near(40.0, 1e-9)
  expect place(found.part.pairing.tautest.person) == (2, 0.0)
}

fn placed(points: [Point], x: F64, y: F64, scale: F64) -> List<Point> {
  points.map(point => Point { x: x + scale * point.x, y: y + scale * point.y })
}

test "of two detours, the spot is at the wider, or at the first if they tie" {
  (second, spot) = each((5.0, 1), (5.5, 3))
  person = path([(0.0, 0.0), (10.0, 5.0), (20.0, 0.0), (30.0, second), (40.0, 0.0)])
  (dog, precision) = (along_x([0.0, 40.0]), each(0.1, 0.001))
  for pairing in [
    frechet.distance(person, dog, precision).pairing,
    frechet.part_distance(person, dog, precision).part.pairing,
  ] {
    expect pairing.leash() == second and pairing.tautest.person.point == person[spot]
  }
}

test "an endless margin widens a single place only if the leash reaches the route's ends" {
  endless = F64.infinity()
  (leash, start, end) = each((50.0, 50.0, 50.0), (51.0, 0.0, 100.0), (endless, 0.0, 100.0))
  expect frechet.part_within(path([(50.0, 3.0)]), along_x([0.0, 100.0]), leash, endless)
      is some(found)
    and lies_along(found, start, end)
}

test "a route of one point is its own part, in every mode" {
  route = [Point { x: 0.0, y: 0.0 }]
  recording = [route[0], Point { x: 2.0, y: 3.0, z: 6.0 }, Point { x: 0.0, y: 0.0, z: 1.0 }]
  for found in [
    frechet.part_distance(recording, route, 0.001).part,
    frechet.vertex_part_distance(recording, route),
  ] {
    expect found.pairing.leash().is_near(7.0, 1e-12) and found.pairing.pairs.size == 3
    expect place(found.start) == (0, 0.0) and place(found.end) == (0, 0.0)
    expect place(found.pairing.tautest.person) == (1, 0.0)
  }

  exact = frechet.grid_part_distance(on_grid(recording), on_grid(route))
  expect exact.pairing.squared_leash() == 49 and exact.pairing.pairs.size == 3
  expect exact.start == 0 and exact.end == 0 and exact.pairing.tautest.person == 1
}

test "a loop that's begun at the opposite corner only matches a part of two laps" {
  lap = path([(0.0, 0.0), (10.0, 0.0), (10.0, 10.0), (0.0, 10.0)])
  (route, recording) = (lap + lap[..1], lap[2..] + lap[..3])
  expect frechet.distance(recording, route, 0.001).pairing.leash().is_near(14.142, 0.001)
  expect frechet.grid_distance(on_grid(recording), on_grid(route)).squared_leash() == 200

  found = frechet.part_distance(recording, lap + route, 0.001).part
  expect found.pairing.leash() == 0.0 and lies_along(found, 20.0, 60.0)
}

test "an empty path is blamed first, then the person's point, and only then the length" {
  person = along_x([0.0, F64.nan()])
  (dog, error) = each(
    (along_x([]), frechet.InputError.empty_path(:dog)),
    (along_x([F64.nan()]), frechet.InputError.bad_point(:person, 1)),
  )

  expect frechet.within(person, dog, -1.0) fails error
  expect frechet.distance(person, dog, -1.0) fails error
  expect frechet.vertex_within(person, dog, -1.0) fails error
  expect frechet.part_within(person, dog, -1.0) fails error
  expect frechet.part_distance(person, dog, -1.0) fails error
  expect frechet.vertex_part_within(person, dog, -1.0) fails error
}
