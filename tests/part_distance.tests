import frechet { Part, Point }
import math { tau }
import random
import ./helpers {
  along_x, awkward_paths, drifting_path, expect_no_better_cut, expect_sound_part, lattice_path,
  lies_along, path, sampled, slanted_paths,
}
import ./model { some_part_works }

// Checks all that the bounds promise. The model has no rounding, so there's no tolerance.
fn checked_part(recording: [Point], route: [Point], precision: F64 = 1e-6) -> Part {
  bounds = frechet.part_distance(recording, route, precision)
  expect bounds.high - bounds.low <= precision
  expect 0.0 <= bounds.low <= bounds.part.pairing.leash() <= bounds.high
  expect some_part_works(recording, route, bounds.high)
  expect bounds.low == 0.0 or not some_part_works(recording, route, bounds.low)
  expect_sound_part(recording, route, bounds.part)
  bounds.part
}

fn finest_part(recording: [Point], route: [Point]) -> Part {
  checked_part(recording, route, frechet.rounding(recording, route))
}

fn is_match(found: Part, distance: F64, start: F64, end: F64) -> Bool {
  found.pairing.leash().is_near(distance, 1e-6) and lies_along(found, start, end)
}

test "a part may start and end in mid-segment" {
  route = path([(0.0, 0.0), (100.0, 0.0), (100.0, 100.0)])
  recording = path([(40.0, 3.0), (100.0, 0.0), (104.0, 50.0)])
  found = checked_part(recording, route)
  expect is_match(found, 4.0, 40.0, 150.0) and found.pairing.pairs.last() == found.pairing.tautest
  expect found.start.vertex == 0 and found.start.fraction.is_near(0.4, 1e-12)
  expect found.end.vertex == 1 and found.end.fraction.is_near(0.5, 1e-12)
  expect frechet.distance(recording, route, 1e-6).pairing.leash().is_near(50.160, 0.001)
}

test "if one of the recording's ends sets the distance, any precision finds it" {
  recording = each(path([(2.0, 3.0), (7.0, 1.0)]), path([(2.0, 1.0), (7.0, 3.0)]))
  bounds = frechet.part_distance(recording, along_x([0.0, 10.0]), F64.infinity())
  expect bounds.low.is_near(3.0, 1e-12) and bounds.high.is_near(3.0, 1e-12)
}

test "a part never runs backward" {
  expect is_match(checked_part(along_x([70.0, 30.0]), along_x([0.0, 100.0])), 20.0, 50.0, 50.0)
}

test "the recording's direction tells the way back from the way out" {
  found = checked_part(path([(70.0, 1.0), (30.0, 1.0)]), along_x([0.0, 100.0, 0.0]))
  expect is_match(found, 1.0, 130.0, 170.0)
}

test "the first lap that fits is chosen, and a part may cross into the next" {
  lap = path([(0.0, 0.0), (10.0, 0.0), (10.0, 10.0), (0.0, 10.0)])
  route = lap + lap + lap[..1]
  expect is_match(checked_part(path([(10.0, 2.0), (10.0, 8.0)]), route), 0.0, 12.0, 18.0)

  corner = path([(0.0, 5.0), (0.0, 0.0), (5.0, 0.0)])
  expect is_match(checked_part(corner, route), 0.0, 35.0, 45.0)

  // One lap doesn't wrap around.
  expect checked_part(corner, lap + lap[..1]).pairing.leash() > 3.0
}

test "a single point is matched to the nearest place" {
  found = checked_part(path([(4.0, 3.0)]), path([(0.0, 0.0), (10.0, 0.0), (10.0, 10.0)]))
  expect is_match(found, 3.0, 4.0, 4.0) and found.pairing.pairs.size == 1
  expect found.start.point == Point { x: 4.0, y: 0.0 }
}

test "lattice paths get true bounds, and the best choice for the pairing's leash" (seed: u32) {
  var rng = random.new(seed)
  (recording, route) = (lattice_path(edit rng, 5), lattice_path(edit rng, 7))
  rounding = frechet.rounding(recording, route)
  for precision in [rounding, 0.3, F64.infinity()] {
    found = checked_part(recording, route, precision)
    expect_no_better_cut(recording, route, max(found.pairing.leash() - rounding, 0.0), found)
  }
}

test "on any precision, an end that's loosened is still the best choice" {
  recording = along_x([5.0, 6.0]).map(point => Point { ..point, z: 1.0 }) + along_x([0.0, 2.0, 2.0])
  route = path([(6.0, 1.0), (4.0, 0.0), (0.0, 1.0), (6.0, 1.0), (4.0, 3.0), (0.0, 0.0)])
  found = checked_part(recording, route, each(0.3, 1e300, F64.infinity()))
  expect_no_better_cut(recording, route, found.pairing.leash() - 1e-12, found)
}

test "so is the end when the start is loosened, and the leash is then the least" {
  recording = [
    Point { x: 1.0, y: 1.0, z: 1.0 },
    Point { x: 0.0, y: 0.0 },
    Point { x: 5.0, y: 2.0, z: 1.0 },
    Point { x: 4.0, y: 1.0 },
    Point { x: 3.0, y: 2.0, z: 1.0 },
  ]

  route = [
    Point { x: 1.0, y: 3.0, z: 1.0 },
    Point { x: 5.0, y: 1.0, z: 1.0 },
    Point { x: 3.0, y: 4.0 },
  ]
  found = checked_part(recording, route, each(100.0, 1e300, F64.infinity()))
  expect_no_better_cut(recording, route, found.pairing.leash() - 1e-12, found)
  expect found.pairing.leash().is_near((10.8).sqrt(), 1e-12)
}

test "longer paths get true bounds" (seed: u32) {
  var rng = random.new(seed)
  _ = finest_part(drifting_path(edit rng, 12), drifting_path(edit rng, 40))
}

test "so do awkward and slanted ones" (seed: u32) {
  var rng = random.new(seed)
  for (recording, route) in [awkward_paths(edit rng, 6), slanted_paths(edit rng, 6)] {
    _ = finest_part(recording, route)
  }
}

test "laps of the very same points tie, in both float modes" (seed: u32) {
  var rng = random.new(seed)
  lap = List.filled_by(12, k => {
    angle = F64(k) * tau / 12.0
    Point { x: 100.0 * angle.cos() + rng.normal(), y: 100.0 * angle.sin(), z: rng.normal() }
  })

  recording = lap[3..8].map(point => Point { ..point, y: point.y + rng.normal() })
  route = lap + lap + lap
  expect finest_part(recording, route).end.vertex < lap.size
  expect frechet.vertex_part_distance(recording, route).end.vertex == 7
}

test "the finest precision is reached across a whole cube" {
  far = each(1e-310, 1.0, frechet.max_coordinate)
  (corner, opposite) = (Point { x: far, y: far, z: far }, Point { x: -far, y: -far, z: -far })
  _ = finest_part([corner, opposite, corner], [corner])
  _ = finest_part([corner, opposite, corner], [opposite, corner])
}

// Vertex-only mode has its own search, which knows nothing of cells or turns.
test "hopping along finely cut paths comes close to the distance" (seed: u32) {
  var rng = random.new(seed)
  (recording, route) = (lattice_path(edit rng, 5), lattice_path(edit rng, 7))
  bounds = frechet.part_distance(recording, route, 1e-9)
  hopped = frechet.vertex_part_distance(sampled(recording, 32), sampled(route, 32))
  longest_piece = (53.0).sqrt() / 32.0
  expect bounds.low <= hopped.pairing.leash() <= bounds.high + longest_piece
}

test "the finest precision is that of the two whole paths" {
  (recording, route) = (along_x([0.0, 1.0]), along_x([0.0, 1.0, 1e6]))
  finest = frechet.rounding(recording, route)
  expect frechet.part_distance(recording, route, finest) succeeds
  expect frechet.part_distance(
    recording,
    route,
    each(finest.nextafter(0.0), 0.0, F64.nan()),
  ) fails :bad_precision(finest)
}
