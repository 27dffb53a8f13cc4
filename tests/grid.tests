import frechet { Coordinate, GridPoint }
import random

fn path(points: [(Coordinate, Coordinate)]) -> List<GridPoint> {
  points.map(((x, y)) => GridPoint { x, y })
}

fn plain_gap(a: GridPoint, b: GridPoint) -> i128 {
  [a.x - b.x, a.y - b.y, a.z - b.z].sum(side => i128(side) * side)
}

// Fills the whole table, as a textbook does.
fn plain_distance(person: [GridPoint], dog: [GridPoint]) -> i128 {
  var costs = Map<(Int, Int), i128>()
  for i, a in person {
    for j, b in dog {
      before = [(i - 1, j), (i, j - 1), (i - 1, j - 1)].filter_map(cell => costs.get(cell))
      costs[(i, j)] = max(before.min() else 0, plain_gap(a, b))
    }
  }

  costs.get((person.size - 1, dog.size - 1)) else panic("neither path is empty")
}

fn expect_plain_answer(person: [GridPoint], dog: [GridPoint]) {
  expect frechet.grid_distance(person, dog) == plain_distance(person, dog)
}

fn wander(edit rng: random.Rng, size: Int) -> List<GridPoint> {
  var x = 0, y = 0
  List.filled_by(size, _ => {
    x += rng.between(-2, 3)
    y += rng.between(-2, 2)
    GridPoint { x, y }
  })
}

test "only the points count, and not the segments between them" {
  expect frechet.grid_distance(path([(0, 0), (8, 0)]), path([(0, 1), (3, 1), (8, 1)])) == 10
}

test "direction matters" {
  there = path([(0, 0), (5, 0), (10, 0)])
  expect frechet.grid_distance(there, there) == 0
  expect frechet.grid_distance(there, there.reversed()) == 100
}

test "the answer is exact where a float would round" {
  far = 1_000_000_000_000_000_000
  corner = GridPoint { x: far, y: far, z: far }
  opposite = GridPoint { x: -far, y: -far, z: 1 - far }
  expect frechet.grid_distance([corner], [corner, opposite, corner])
    == 11_999_999_999_999_999_996_000_000_000_000_000_001
}

test "an empty path is refused" {
  expect frechet.grid_distance([], path([(0, 0)])) fails :empty_path(:person)
  expect frechet.grid_distance(path([(0, 0)]), []) fails :empty_path(:dog)
}

test "any paths get the plain answer" (
  a: GridPoint,
  b: GridPoint,
  more_a: [GridPoint],
  more_b: [GridPoint],
) {
  expect_plain_answer([a] + more_a, [b] + more_b)
}

test "paths that wander near each other get the plain answer" (seed: u32) {
  var rng = random.new(seed)
  person = wander(edit rng, rng.between(1, 40))
  expect_plain_answer(person, wander(edit rng, rng.between(1, 40)))
}
