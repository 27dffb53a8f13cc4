// Points, the positions between them, and pairings of those positions.

import vectors { Vec3, vec3 }

// Leave out z for a point in the plane.
pub data Point { x: F64, y: F64, z: F64 = 0.0 }

pub type Fraction = F64 where 0.0 <= it <= 1.0
pub type Length = F64 where it >= 0.0

// A place on a path, which is `fraction` of the way from the point at index `vertex` to the next
// one. The fraction is less than 1. `point` has the place's coordinates.
pub data Position { vertex: Size, fraction: Fraction, point: Point }

// Where the two are at one moment, and the distance between them.
pub data Pair { person: Position, dog: Position, gap: Length }

// A walk along both paths, in order. Between one pair and the next, each walker stays on one
// segment. `tautest` is the first pair with the widest gap.
pub data Pairing { pairs: List<Pair>, tautest: Pair }

// The length of leash that this pairing needs.
pub fn Pairing.leash(self) -> F64 { @tautest.gap }

// The pairing leads from both beginnings to both ends, and the leash is nowhere tauter than at
// `tautest`.
pub spec fn Pairing.is_sound(self, person: [Point], dog: [Point]) -> Bool {
  is_walk(person, dog, @pairs)
    and (any pair in @pairs { identical(pair, @tautest) })
    and @tautest.gap == @leash()
    and every pair in @pairs { pair.gap <= @leash() }
}

pub spec fn is_walk(person: [Point], dog: [Point], pairs: [Pair]) -> Bool {
  goes_forward(pairs)
    and pairs[pairs.size - 1].person.is_at(person.size - 1)
    and pairs[pairs.size - 1].dog.is_at(dog.size - 1)
}

pub spec fn goes_forward(pairs: [Pair]) -> Bool {
  pairs.size > 0
    and pairs[0].person.is_at(0)
    and pairs[0].dog.is_at(0)
    and every k in 1..pairs.size {
      pairs[k - 1].person.leads_to(pairs[k].person) and pairs[k - 1].dog.leads_to(pairs[k].dog)
    }
}

pub spec fn Position.is_at(self, vertex: Int) -> Bool { @vertex == vertex and @fraction == 0.0 }

pub spec fn Position.is_on(self, path: [Point], segment: Int) -> Bool {
  @vertex < path.size
    and (@is_at(segment) or @is_at(segment + 1) or (@vertex == segment and path.size > 1))
}

pub spec fn Position.is_same(self, other: Position) -> Bool {
  @vertex == other.vertex and @fraction == other.fraction
}

// `next` is no earlier than this, and no later than the next vertex.
pub spec fn Position.leads_to(self, next: Position) -> Bool {
  (next.vertex == @vertex and @fraction <= next.fraction) or next.is_at(@vertex + 1)
}

pub fn pairing_of(take pairs: List<Pair>) -> Pairing {
  tautest = pairs.max_by(pair => pair.gap) else panic("a pairing has a first pair")
  Pairing { pairs, tautest }
}

pub fn at_vertex(path: [Point], vertex: Size) -> Position {
  Position { vertex, fraction: 0.0, point: path[vertex] }
}

// The end of a segment is given as the vertex that's there, so each place has one spelling.
pub fn on_segment(path: [Point], segment: Size, fraction: Fraction) -> Position {
  if fraction == 0.0 or path.size == 1 { return at_vertex(path, segment) }
  if fraction == 1.0 { return at_vertex(path, segment + 1) }

  (start, along) = (path[segment], offset(path[segment], path[segment + 1]) * fraction)
  point = Point { x: start.x + along.x, y: start.y + along.y, z: start.z + along.z }
  Position { vertex: segment, fraction, point }
}

// The gap isn't taken from the positions' points, which are rounded coarsely far from the origin.
pub fn pair_of(person_path: [Point], dog_path: [Point], person: Position, dog: Position) -> Pair {
  gap = offset(person_path[person.vertex], dog_path[dog.vertex])
    + past_vertex(dog_path, dog)
    - past_vertex(person_path, person)
  Pair { person, dog, gap: gap.x.hypot(gap.y).hypot(gap.z) }
}

fn past_vertex(path: [Point], position: Position) -> Vec3<F64> {
  if position.fraction == 0.0 { return Vec3.zero() }
  offset(path[position.vertex], path[position.vertex + 1]) * position.fraction
}

pub fn offset(from: Point, to: Point) -> Vec3<F64> {
  vec3(to.x - from.x, to.y - from.y, to.z - from.z)
}
