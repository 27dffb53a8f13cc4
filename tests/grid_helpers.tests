// What the tests of integer points share, including their slow model.

import frechet { Coordinate, GridPairing, GridPoint }
import random

pub fn path(points: [(Coordinate, Coordinate)]) -> List<GridPoint> {
  points.map(((x, y)) => GridPoint { x, y })
}

pub fn wander(edit rng: random.Rng, size: Int) -> List<GridPoint> {
  var x = 0, y = 0
  List.filled_by(size, _ => {
    x += rng.between(-2, 3)
    y += rng.between(-2, 2)
    GridPoint { x, y }
  })
}

// Repeats some of a path's points.
pub fn with_stops(edit rng: random.Rng, points: [GridPoint]) -> List<GridPoint> {
  points.flat_map(point => List.filled([1, 1, 2, 4][rng.below(4)], point))
}

pub fn hops(pairing: GridPairing) -> List<(Int, Int)> {
  pairing.pairs.map(pair => (Int(pair.person), Int(pair.dog)))
}

pub fn plain_gap(a: GridPoint, b: GridPoint) -> i128 {
  [a.x - b.x, a.y - b.y, a.z - b.z].sum(side => i128(side) * side)
}

// Fills the whole table, as a textbook does.
pub fn plain_distance(person: [GridPoint], dog: [GridPoint]) -> i128 {
  var costs = Map<(Int, Int), i128>()
  for i, a in person {
    for j, b in dog {
      before = [(i - 1, j), (i, j - 1), (i - 1, j - 1)].filter_map(cell => costs.get(cell))
      costs[(i, j)] = max(before.min() else 0, plain_gap(a, b))
    }
  }

  costs.get((person.size - 1, dog.size - 1)) else panic("neither path is empty")
}
