// Points, the positions between them, and pairings of those positions.

import vectors { Vec3, vec3 }

// Leave out z for a point in the plane.
pub data Point { x: F64, y: F64, z: F64 = 0.0 }

pub type Fraction = F64 where 0.0 <= it <= 1.0
pub type Length = F64 where it >= 0.0

// A place on a path, which is `fraction` of the way from the point at index `vertex` to the next
// one. The fraction is less than 1. `point` has the place's coordinates.
pub data Position { vertex: Size, fraction: Fraction, point: Point }

// Where the two are at one moment, and the distance between them.
pub data Pair { person: Position, dog: Position, gap: Length }

// A walk along both paths, in order. Between one pair and the next, each walker stays on one
// segment. `tautest` is the first pair with the widest gap.
pub data Pairing { pairs: List<Pair>, tautest: Pair }

// The length of leash that this pairing needs.
pub fn Pairing.leash(self) -> F64 { @tautest.gap }

// Where the dog starts and finishes.
pub fn dog_start(pairing: Pairing) -> Position { pairing.pairs[0].dog }
pub fn dog_end(pairing: Pairing) -> Position { pairing.pairs[pairing.pairs.size - 1].dog }

// The pairing leads from both beginnings to both ends, its points and gaps are those of the paths,
// and the leash is nowhere tauter than at `tautest`.
pub spec fn Pairing.is_sound(self, person: [Point], dog: [Point]) -> Bool {
  @is_sound_for_part(person, dog)
    and @pairs[0].dog.is_at(0)
    and @pairs[@pairs.size - 1].dog.is_at(dog.size - 1)
}

// The same, except that the dog may start and finish anywhere on its path.
pub spec fn Pairing.is_sound_for_part(self, person: [Point], dog: [Point]) -> Bool {
  goes_forward(@pairs)
    and @pairs[@pairs.size - 1].person.is_at(person.size - 1)
    and are_measured(person, dog, @pairs)
    and @tautest.gap == @leash()
    and is_first_widest(@pairs, @tautest)
}

// Nobody stops between two points. So in a sound pairing, each step is a single hop.
pub spec fn Pairing.is_at_vertices(self) -> Bool {
  every pair in @pairs { pair.person.fraction == 0.0 and pair.dog.fraction == 0.0 }
}

// The two are always at vertices with the same index.
pub spec fn Pairing.is_in_step(self) -> Bool {
  @is_at_vertices() and every pair in @pairs { pair.person.vertex == pair.dog.vertex }
}

pub spec fn is_first_widest(pairs: [Pair], tautest: Pair) -> Bool {
  (every pair in pairs { pair.gap <= tautest.gap }) and any k in 0..pairs.size {
    identical(pairs[k], tautest) and every earlier in 0..k { pairs[earlier].gap < tautest.gap }
  }
}

pub spec fn goes_forward(pairs: [Pair]) -> Bool {
  pairs.size > 0
    and pairs[0].person.is_at(0)
    and every k in 1..pairs.size { pairs[k - 1].leads_to(pairs[k]) }
}

// Neither walker goes back or skips a point, and at least one of them moves.
pub spec fn Pair.leads_to(self, next: Pair) -> Bool {
  @person.leads_to(next.person)
    and @dog.leads_to(next.dog)
    and not (@person.is_same(next.person) and @dog.is_same(next.dog))
}

pub spec fn Position.is_at(self, vertex: Int) -> Bool { @vertex == vertex and @fraction == 0.0 }

pub spec fn Position.is_on(self, path: [Point], segment: Int) -> Bool {
  @vertex < path.size
    and (@is_at(segment) or @is_at(segment + 1) or (@vertex == segment and path.size > 1))
}

// For a position that's on the segment, says that it's no more than a fraction of the way along.
pub spec fn Position.is_no_later(self, segment: Int, fraction: F64) -> Bool {
  fraction == 1.0 or (@vertex == segment and @fraction <= fraction)
}

pub spec fn Position.is_same(self, other: Position) -> Bool {
  @vertex == other.vertex and @fraction == other.fraction
}

// `next` is no earlier than this, and no later than the next vertex.
pub spec fn Position.leads_to(self, next: Position) -> Bool {
  (next.vertex == @vertex and @fraction <= next.fraction) or next.is_at(@vertex + 1)
}

pub spec fn are_measured(person: [Point], dog: [Point], pairs: [Pair]) -> Bool {
  every pair in pairs { pair.is_measured(person, dog) }
}

// Each position is on its own path, and the gap is the distance between them, worked out in floats.
pub spec fn Pair.is_measured(self, person: [Point], dog: [Point]) -> Bool {
  opaque

  if not (@person.lies_on(person) and @dog.lies_on(dog)) { return false }

  (from, to) = (person[@person.vertex], dog[@dog.vertex])
  (person_past, dog_past) = (@person.beyond_vertex(person), @dog.beyond_vertex(dog))
  x = to.x - from.x + dog_past.x - person_past.x
  y = to.y - from.y + dog_past.y - person_past.y
  z = to.z - from.z + dog_past.z - person_past.z
  @gap == x.hypot(y).hypot(z)
}

// `point` is the place that `vertex` and `fraction` name.
pub spec fn Position.lies_on(self, path: [Point]) -> Bool {
  if @fraction == 0.0 {
    return @vertex < path.size and identical(@point, path[@vertex])
  }

  if @fraction >= 1.0 or @vertex + 1 >= path.size { return false }

  (from, past) = (path[@vertex], @beyond_vertex(path))
  identical(@point, Point { x: from.x + past.x, y: from.y + past.y, z: from.z + past.z })
}

pub spec fn Position.beyond_vertex(self, path: [Point]) -> Point {
  require @fraction == 0.0 or @vertex + 1 < path.size

  if @fraction == 0.0 { return Point { x: 0.0, y: 0.0, z: 0.0 } }

  (from, to) = (path[@vertex], path[@vertex + 1])
  Point {
    x: (to.x - from.x) * @fraction,
    y: (to.y - from.y) * @fraction,
    z: (to.z - from.z) * @fraction,
  }
}

pub fn pairing_of(take pairs: List<Pair>) -> Pairing {
  claim identical(result.pairs, old pairs) and is_first_widest(result.pairs, result.tautest)

  tautest = pairs.max_by(pair => pair.gap) else panic("a pairing has a first pair")
  Pairing { pairs, tautest }
}

pub fn at_vertex(path: [Point], vertex: Size) -> Position {
  Position { vertex, fraction: 0.0, point: path[vertex] }
}

// The end of a segment is given as the vertex that's there, so each place has one spelling.
pub fn on_segment(path: [Point], segment: Size, fraction: Fraction) -> Position {
  claim result.lies_on(path)

  if fraction == 0.0 or path.size == 1 { return at_vertex(path, segment) }
  if fraction == 1.0 { return at_vertex(path, segment + 1) }

  (start, along) = (path[segment], offset(path[segment], path[segment + 1]) * fraction)
  point = Point { x: start.x + along.x, y: start.y + along.y, z: start.z + along.z }
  Position { vertex: segment, fraction, point }
}

// The gap isn't taken from the positions' points, which are rounded coarsely far from the origin.
pub fn pair_of(person_path: [Point], dog_path: [Point], person: Position, dog: Position) -> Pair {
  proved require person.lies_on(person_path), dog.lies_on(dog_path)
  claim result.is_measured(person_path, dog_path)

  gap = offset(person_path[person.vertex], dog_path[dog.vertex])
    + past_vertex(dog_path, dog)
    - past_vertex(person_path, person)
  Pair { person, dog, gap: gap.x.hypot(gap.y).hypot(gap.z) }
}

fn past_vertex(path: [Point], position: Position) -> Vec3<F64> {
  if position.fraction == 0.0 { return Vec3.zero() }
  offset(path[position.vertex], path[position.vertex + 1]) * position.fraction
}

pub fn offset(from: Point, to: Point) -> Vec3<F64> {
  vec3(to.x - from.x, to.y - from.y, to.z - from.z)
}
