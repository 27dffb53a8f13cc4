import frechet { GridPair, GridPart, GridPoint }
import random
import ./grid_helpers { hops, path, plain_distance, plain_gap, wander, with_stops }

// Measures every part, and ranks them by README.md's two rules. Returns the squared distance, the
// start and the end.
fn plain_choice(recording: [GridPoint], route: [GridPoint]) -> (i128, Int, Int) {
  if recording == route { return (0, 0, route.size - 1) }

  var parts = List<(i128, Int, Int)>()
  for end in 0..route.size {
    for start in 0..=end {
      parts.push((plain_distance(recording, route[start..=end]), start, end))
    }
  }

  (first, last) = (recording[0], recording[recording.size - 1])
  parts.min_by(((distance, start, end)) => {
    (distance, plain_gap(last, route[end]), end, plain_gap(first, route[start]), -start)
  }) else panic("a route has a part")
}

fn summary(found: GridPart) -> (i128, Int, Int) {
  (found.pairing.squared_leash(), found.start, found.end)
}

fn expect_plain_choice(recording: [GridPoint], route: [GridPoint]) {
  found = frechet.grid_part_distance(recording, route)
  expect summary(found) == plain_choice(recording, route)

  distance = found.pairing.squared_leash()
  for squared_leash in [distance, distance + 7, i128.max_value()] {
    expect frechet.grid_part_within(recording, route, squared_leash) == found
  }

  expect distance == 0 or frechet.grid_part_within(recording, route, distance - 1) is none

  // The pairing is the one that cutting the route by hand gives, with the whole route's indexes.
  by_hand = frechet.grid_distance(recording, route[found.start..=found.end])
  expect found.pairing.pairs
    == by_hand.pairs.map(pair => GridPair { ..pair, dog: found.start + pair.dog })
  expect found.pairing.pairs.first_where(pair => pair.squared_gap == distance)
    == found.pairing.tautest
}

test "a part leaves out the repeats of its first and last points" {
  route = path([(0, 0), (10, 0), (10, 0), (20, 0), (30, 0), (30, 0), (40, 0)])
  recording = path([(11, 2), (29, 1)])
  found = frechet.grid_part_distance(recording, route)
  expect summary(found) == (82, 2, 4)
  expect frechet.grid_part_within(recording, route, 81) is none
  expect frechet.grid_part_within(recording, route, 1000) == found
}

test "a recording that equals the route gets all of it" {
  route =
    each(path([(0, 0), (10, 0), (10, 10), (0, 10), (0, 0)]), path([(1, 1), (1, 1), (5, 1), (5, 1)]))

  found = frechet.grid_part_distance(route, route)
  expect summary(found) == (0, 0, route.size - 1)
  expect hops(found.pairing) == List.filled_by(route.size, k => (Int(k), Int(k)))
  expect frechet.grid_part_within(route, route, each(0, 1000)) == found
}

test "the choice of part is exact where a float would round" {
  far = 1_000_000_000_000_000_000
  route = path([(far, 1), (-far, 0), (far, 0)])
  expect summary(frechet.grid_part_distance(path([(0, 0)]), route)) == (i128(far) * far, 1, 1)

  (corner, opposite) =
    (GridPoint { x: far, y: far, z: far }, GridPoint { x: -far, y: -far, z: -far })
  expect_plain_choice([corner], [opposite, opposite])
}

test "a squared leash below 0 is refused" {
  dot = path([(0, 0)])
  expect frechet.grid_part_within(dot, dot, -1) fails :bad_leash
}

test "any paths get the plain choice" (
  a: GridPoint,
  b: GridPoint,
  more_a: [GridPoint],
  more_b: [GridPoint],
) {
  expect_plain_choice([a] + more_a.first_items(8), [b] + more_b.first_items(12))
}

test "so does a route of two laps and a way back, where ties are common" (seed: u32) {
  var rng = random.new(seed)
  lap = wander(edit rng, rng.between(1, 6))
  expect_plain_choice(wander(edit rng, rng.between(1, 6)), lap + lap + lap.reversed())
}

test "so do paths with stops" (seed: u32) {
  var rng = random.new(seed)
  (recording, route) = (wander(edit rng, rng.between(1, 4)), wander(edit rng, rng.between(1, 6)))
  expect_plain_choice(with_stops(edit rng, recording), with_stops(edit rng, route))
}
