// A path that's compared with itself is paired point by point, in every mode.

import frechet { GridPoint, Pairing, Part, Point }
import random
import ./helpers { along_x, expect_sound, expect_sound_part, lattice_path, path }

// This looks at indexes, since a repeated point has the same coordinates as the one before it.
fn expect_in_step(points: [Point]) {
  var pairings: List<Pairing> = [frechet.vertex_distance(points, points)]
  for precision in [frechet.rounding(points, points), F64.infinity()] {
    bounds = frechet.distance(points, points, precision)
    expect bounds.low == 0.0 and bounds.high == 0.0
    pairings.push(bounds.pairing)
  }

  for leash in [0.0, 2.0, F64.infinity()] {
    pairings.push(frechet.within(points, points, leash) else panic("any leash is enough"))
    pairings.push(frechet.vertex_within(points, points, leash) else panic("any leash is enough"))
  }

  // The part that it's matched to is the whole path, so those pairings are the same.
  var parts: List<Part> = [frechet.vertex_part_distance(points, points)]
  for precision in [frechet.rounding(points, points), F64.infinity()] {
    bounds = frechet.part_distance(points, points, precision)
    expect bounds.low == 0.0 and bounds.high == 0.0
    parts.push(bounds.part)
  }

  for leash in [0.0, 1000.0, F64.infinity()] {
    parts.push(frechet.part_within(points, points, leash) else panic("any leash is enough"))
    parts.push(frechet.vertex_part_within(points, points, leash) else panic("any leash is enough"))
  }

  for found in parts {
    expect_sound_part(points, points, found)
    pairings.push(found.pairing)
  }

  for pairing in pairings {
    expect_sound(points, points, pairing)
    expect pairing.leash() == 0.0 and pairing.pairs.size == points.size
    for k, pair in pairing.pairs {
      expect pair.person.vertex == k and pair.person.fraction == 0.0 and pair.dog == pair.person
    }
  }
}

test "a repeated point is paired with itself, and not with its twin" {
  expect_in_step(path([(2.0, 2.0), (2.0, 2.0), (4.0, 1.0)]))
  expect_in_step(path([(2.0, 2.0), (4.0, 1.0), (4.0, 1.0), (4.0, 1.0)]))
  expect_in_step(path([(2.0, 2.0), (2.0, 2.0), (2.0, 2.0)]))
}

test "so is a loop, whose last point is also its first" {
  square = path([(0.0, 0.0), (10.0, 0.0), (10.0, 10.0), (0.0, 10.0), (0.0, 0.0)])
  expect_in_step(square)
  expect frechet.vertex_part_distance(square, square).end_along == 40.0
}

test "so are points that are too close for the search to tell apart" {
  expect_in_step(along_x([1.0, 1e-200, 0.0, 2e-200, 1.0]))
}

test "any lattice path is paired with itself point by point" (seed: u32) {
  var rng = random.new(seed)
  expect_in_step(lattice_path(edit rng, 12))
}

test "any integer path is paired with itself point by point" (first: GridPoint, more: [GridPoint]) {
  points = [first, first] + more
  pairing = frechet.grid_distance(points, points)
  expect pairing.pairs.size == points.size
  for k, pair in pairing.pairs { expect pair.person == k and pair.dog == k }
  expect frechet.grid_within(points, points, each(0, 4, i128.max_value())) == pairing
}
