import frechet { GridPair, GridPoint }
import random
import ./grid_helpers { hops, path, plain_distance, plain_gap, wander, with_stops }

fn expect_plain_answer(person: [GridPoint], dog: [GridPoint]) {
  distance = plain_distance(person, dog)
  pairing = frechet.grid_distance(person, dog)
  expect pairing.squared_leash() == distance
  expect frechet.grid_within(person, dog, distance) == pairing
  expect distance == 0 or frechet.grid_within(person, dog, distance - 1) is none

  pairs = hops(pairing)
  expect pairs.first() == (0, 0) and pairs.last() == (person.size - 1, dog.size - 1)
  for k in 1..pairs.size {
    expect (pairs[k].0 - pairs[k - 1].0, pairs[k].1 - pairs[k - 1].1) is (0, 1) | (1, 0) | (1, 1)
  }

  for pair in pairing.pairs {
    expect pair.squared_gap == plain_gap(person[pair.person], dog[pair.dog])
    expect pair.squared_gap <= distance
  }

  expect pairing.pairs.first_where(pair => pair.squared_gap == distance) == pairing.tautest
}

test "only the points count, and not the segments between them" {
  pairing = frechet.grid_distance(path([(0, 0), (8, 0)]), path([(0, 1), (3, 1), (8, 1)]))
  expect hops(pairing) == [(0, 0), (0, 1), (1, 2)]
  expect pairing.tautest == GridPair { person: 0, dog: 1, squared_gap: 10 }
}

test "direction matters" {
  there = path([(0, 0), (5, 0), (10, 0)])
  expect frechet.grid_distance(there, there).squared_leash() == 0
  expect frechet.grid_distance(there, there.reversed()).squared_leash() == 100
}

test "the answer is exact where a float would round" {
  far = 1_000_000_000_000_000_000
  corner = GridPoint { x: far, y: far, z: far }
  opposite = GridPoint { x: -far, y: -far, z: 1 - far }
  expect frechet.grid_distance([corner], [corner, opposite, corner]).squared_leash()
    == 11_999_999_999_999_999_996_000_000_000_000_000_001
}

test "the leash is slack past a lesser detour" {
  person = List.filled_by(200, x => GridPoint { x, y: 0 })
  var dog = copy person
  dog[20].y = 50
  dog[150].y = 30
  expect hops(frechet.grid_distance(person, dog)) == List.filled_by(200, i => (Int(i), Int(i)))
}

test "any leash from 0 up gets a verdict" {
  dot = path([(0, 0)])
  expect frechet.grid_within(dot, dot, each(0, i128.max_value())) is not none
  expect frechet.grid_within(dot, dot, -1) fails :bad_leash
}

test "any paths get the plain answer" (
  a: GridPoint,
  b: GridPoint,
  more_a: [GridPoint],
  more_b: [GridPoint],
) {
  expect_plain_answer([a] + more_a, [b] + more_b)
}

test "paths that wander near each other get the plain answer" (seed: u32) {
  var rng = random.new(seed)
  person = wander(edit rng, rng.between(1, 40))
  expect_plain_answer(person, wander(edit rng, rng.between(1, 40)))
}

test "so do paths with stops" (seed: u32) {
  var rng = random.new(seed)
  (person, dog) = (wander(edit rng, rng.between(1, 15)), wander(edit rng, rng.between(1, 15)))
  expect_plain_answer(with_stops(edit rng, person), with_stops(edit rng, dog))
}
