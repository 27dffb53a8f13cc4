// Points, the positions between them, and pairings of those positions.

import vectors { Vec3, vec3 }

// Leave out z for a point in the plane.
pub data Point { x: F64, y: F64, z: F64 = 0.0 }

pub type Fraction = F64 where 0.0 <= it <= 1.0
pub type Length = F64 where it >= 0.0

// A place on a path, which is `fraction` of the way from the point at index `vertex` to the next
// one. The fraction is less than 1. `point` has the place's coordinates.
pub data Position { vertex: Size, fraction: Fraction, point: Point }

// Where the two are at one moment, and the distance between them.
pub data Pair { person: Position, dog: Position, gap: Length }

// A walk along both paths, in order. Between one pair and the next, each walker stays on one
// segment. `tautest` is the first pair with the widest gap.
pub data Pairing { pairs: List<Pair>, tautest: Pair }

// The length of leash that this pairing needs.
pub fn Pairing.leash(self) -> F64 { @tautest.gap }

pub fn pairing_of(take pairs: List<Pair>) -> Pairing {
  tautest = pairs.max_by(pair => pair.gap) else panic("a pairing has a first pair")
  Pairing { pairs, tautest }
}

pub fn at_vertex(path: [Point], vertex: Size) -> Position {
  Position { vertex, fraction: 0.0, point: path[vertex] }
}

pub fn pair_of(person: Position, dog: Position) -> Pair {
  gap = offset(person.point, dog.point)
  Pair { person, dog, gap: gap.x.hypot(gap.y).hypot(gap.z) }
}

pub fn offset(from: Point, to: Point) -> Vec3<F64> {
  vec3(to.x - from.x, to.y - from.y, to.z - from.z)
}
