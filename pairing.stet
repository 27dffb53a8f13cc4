// Points, the positions between them, and pairings of those positions.

import vectors { Vec3, vec3 }

// Leave out z for a point in the plane.
pub data Point { x: F64, y: F64, z: F64 = 0.0 }

pub type Fraction = F64 where 0.0 <= it <= 1.0
pub type Length = F64 where it >= 0.0

// A place on a path, which is `fraction` of the way from the point at index `vertex` to the next
// one. The fraction is less than 1. `point` has the place's coordinates.
pub data Position { vertex: Size, fraction: Fraction, point: Point }

// Where the two are at one moment, and the distance between them.
pub data Pair { person: Position, dog: Position, gap: Length }

// A walk along both paths, in order. Between one pair and the next, each walker stays on one
// segment. `tautest` is the first pair with the widest gap.
pub data Pairing { pairs: List<Pair>, tautest: Pair }

// The length of leash that this pairing needs.
pub fn Pairing.leash(self) -> F64 { @tautest.gap }

pub fn pairing_of(take pairs: List<Pair>) -> Pairing {
  tautest = pairs.max_by(pair => pair.gap) else panic("a pairing has a first pair")
  Pairing { pairs, tautest }
}

pub fn at_vertex(path: [Point], vertex: Size) -> Position {
  Position { vertex, fraction: 0.0, point: path[vertex] }
}

// The end of a segment is given as the vertex that's there, so each place has one spelling.
pub fn on_segment(path: [Point], segment: Size, fraction: Fraction) -> Position {
  if fraction == 0.0 or path.size == 1 { return at_vertex(path, segment) }
  if fraction == 1.0 { return at_vertex(path, segment + 1) }

  (start, along) = (path[segment], offset(path[segment], path[segment + 1]) * fraction)
  point = Point { x: start.x + along.x, y: start.y + along.y, z: start.z + along.z }
  Position { vertex: segment, fraction, point }
}

// The gap isn't taken from the positions' points, which are rounded coarsely far from the origin.
pub fn pair_of(person_path: [Point], dog_path: [Point], person: Position, dog: Position) -> Pair {
  gap = offset(person_path[person.vertex], dog_path[dog.vertex])
    + past_vertex(dog_path, dog)
    - past_vertex(person_path, person)
  Pair { person, dog, gap: gap.x.hypot(gap.y).hypot(gap.z) }
}

fn past_vertex(path: [Point], position: Position) -> Vec3<F64> {
  if position.fraction == 0.0 { return Vec3.zero() }
  offset(path[position.vertex], path[position.vertex + 1]) * position.fraction
}

pub fn offset(from: Point, to: Point) -> Vec3<F64> {
  vec3(to.x - from.x, to.y - from.y, to.z - from.z)
}
