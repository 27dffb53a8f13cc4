// Points with integer coordinates, whose squared distances are exact.

// This is the limit at which a squared distance still fits in an i128, with room to double a leash.
pub const max_coordinate = 1_000_000_000_000_000_000
pub const max_squared_gap: i128 = 12 * i128(max_coordinate) * max_coordinate

pub type Coordinate = Int where -max_coordinate <= it <= max_coordinate
pub data GridPoint { x: Coordinate, y: Coordinate, z: Coordinate = 0 }

pub fn squared_gap(a: GridPoint, b: GridPoint) -> i128 {
  claim result == exact_gap(a, b) and 0 <= result <= max_squared_gap

  square(a.x - b.x) + square(a.y - b.y) + square(a.z - b.z)
}

fn square(n: Int) -> i128 { i128(n) * n }

// The square of the Euclidean distance, in arithmetic that has no limits.
pub spec fn exact_gap(a: GridPoint, b: GridPoint) -> Int {
  (a.x - b.x) * (a.x - b.x) + (a.y - b.y) * (a.y - b.y) + (a.z - b.z) * (a.z - b.z)
}

expect squared_gap(GridPoint { x: 1, y: 2, z: 3 }, GridPoint { x: 3, y: -1, z: 9 }) == 49
