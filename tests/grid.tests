import frechet { Coordinate, GridPair, GridPairing, GridPoint }
import random

pub fn path(points: [(Coordinate, Coordinate)]) -> List<GridPoint> {
  points.map(((x, y)) => GridPoint { x, y })
}

pub fn plain_gap(a: GridPoint, b: GridPoint) -> i128 {
  [a.x - b.x, a.y - b.y, a.z - b.z].sum(side => i128(side) * side)
}

// Fills the whole table, as a textbook does.
pub fn plain_distance(person: [GridPoint], dog: [GridPoint]) -> i128 {
  var costs = Map<(Int, Int), i128>()
  for i, a in person {
    for j, b in dog {
      before = [(i - 1, j), (i, j - 1), (i - 1, j - 1)].filter_map(cell => costs.get(cell))
      costs[(i, j)] = max(before.min() else 0, plain_gap(a, b))
    }
  }

  costs.get((person.size - 1, dog.size - 1)) else panic("neither path is empty")
}

fn expect_plain_answer(person: [GridPoint], dog: [GridPoint]) {
  distance = plain_distance(person, dog)
  pairing = frechet.grid_distance(person, dog)
  expect pairing.squared_leash() == distance
  expect frechet.grid_within(person, dog, distance) == pairing
  expect distance == 0 or frechet.grid_within(person, dog, distance - 1) is none

  pairs = hops(pairing)
  expect pairs.first() == (0, 0) and pairs.last() == (person.size - 1, dog.size - 1)
  for k in 1..pairs.size {
    expect (pairs[k].0 - pairs[k - 1].0, pairs[k].1 - pairs[k - 1].1) is (0, 1) | (1, 0) | (1, 1)
  }

  for pair in pairing.pairs {
    expect pair.squared_gap == plain_gap(person[pair.person], dog[pair.dog])
    expect pair.squared_gap <= distance
  }

  expect pairing.pairs.first_where(pair => pair.squared_gap == distance) == pairing.tautest
}

pub fn hops(pairing: GridPairing) -> List<(Int, Int)> {
  pairing.pairs.map(pair => (Int(pair.person), Int(pair.dog)))
}

pub fn wander(edit rng: random.Rng, size: Int) -> List<GridPoint> {
  var x = 0, y = 0
  List.filled_by(size, _ => {
    x += rng.between(-2, 3)
    y += rng.between(-2, 2)
    GridPoint { x, y }
  })
}

// Repeats some of a path's points.
pub fn with_stops(edit rng: random.Rng, points: [GridPoint]) -> List<GridPoint> {
  points.flat_map(point => List.filled([1, 1, 2, 4][rng.below(4)], point))
}

test "only the points count, and not the segments between them" {
  pairing = frechet.grid_distance(path([(0, 0), (8, 0)]), path([(0, 1), (3, 1), (8, 1)]))
  expect hops(pairing) == [(0, 0), (0, 1), (1, 2)]
  expect pairing.tautest == GridPair { person: 0, dog: 1, squared_gap: 10 }
}

test "direction matters" {
  there = path([(0, 0), (5, 0), (10, 0)])
  expect frechet.grid_distance(there, there).squared_leash() == 0
  expect frechet.grid_distance(there, there.reversed()).squared_leash() == 100
}

test "the answer is exact where a float would round" {
  far = 1_000_000_000_000_000_000
  corner = GridPoint { x: far, y: far, z: far }
  opposite = GridPoint { x: -far, y: -far, z: 1 - far }
  expect frechet.grid_distance([corner], [corner, opposite, corner]).squared_leash()
    == 11_999_999_999_999_999_996_000_000_000_000_000_001
}

test "the leash is slack past a lesser detour" {
  person = List.filled_by(200, x => GridPoint { x, y: 0 })
  var dog = copy person
  dog[20].y = 50
  dog[150].y = 30
  expect hops(frechet.grid_distance(person, dog)) == List.filled_by(200, i => (Int(i), Int(i)))
}

test "any leash from 0 up gets a verdict" {
  dot = path([(0, 0)])
  expect frechet.grid_within(dot, dot, each(0, i128.max_value())) is not none
  expect frechet.grid_within(dot, dot, -1) fails :bad_leash
}

test "any paths get the plain answer" (
  a: GridPoint,
  b: GridPoint,
  more_a: [GridPoint],
  more_b: [GridPoint],
) {
  expect_plain_answer([a] + more_a, [b] + more_b)
}

test "paths that wander near each other get the plain answer" (seed: u32) {
  var rng = random.new(seed)
  person = wander(edit rng, rng.between(1, 40))
  expect_plain_answer(person, wander(edit rng, rng.between(1, 40)))
}

test "so do paths with stops" (seed: u32) {
  var rng = random.new(seed)
  (person, dog) = (wander(edit rng, rng.between(1, 15)), wander(edit rng, rng.between(1, 15)))
  expect_plain_answer(with_stops(edit rng, person), with_stops(edit rng, dog))
}
