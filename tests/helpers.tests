import frechet { Pairing, Part, Point, Position }
import math { tau }
import random

pub fn path(points: [(F64, F64)]) -> List<Point> { points.map(((x, y)) => Point { x, y }) }

pub fn along_x(xs: [F64]) -> List<Point> { xs.map(x => Point { x, y: 0.0 }) }

// A path on a small lattice, where ties, repeated points and straight runs are common.
pub fn lattice_path(edit rng: random.Rng, max_size: Int) -> List<Point> {
  (height, depth) = (rng.between(0, 4), rng.between(0, 1))
  List.filled_by(rng.between(1, max_size), _ => Point {
    x: F64(rng.between(0, 6)),
    y: F64(rng.between(0, height)),
    z: F64(rng.between(0, depth)),
  })
}

// A path that drifts along and now and then jumps, so that the map has open parts and islands.
pub fn drifting_path(edit rng: random.Rng, max_size: Int) -> List<Point> {
  var x = 0.0, y = 0.0
  List.filled_by(rng.between(1, max_size), _ => {
    step = if rng.chance(0.05) { 3.0 } else { 0.3 }
    (x, y) = (0.95 * x + step * rng.normal(), 0.95 * y + step * rng.normal())
    Point { x, y }
  })
}

// Each coordinate is nudged by anything from 1 to less than an epsilon, which makes very short
// segments, near ties and near misses.
fn nudged(edit rng: random.Rng, points: [Point], shift: F64, scale: F64) -> List<Point> {
  points.map(point => {
    size = (1.0).ldexp(-rng.between(0, 60))
    Point {
      x: (point.x + size * rng.normal() + shift) * scale,
      y: (point.y + size * rng.normal()) * scale,
      z: point.z * scale,
    }
  })
}

// Two nudged lattice paths, at any scale and place. Half the time they're nearly the same path.
pub fn awkward_paths(edit rng: random.Rng, max_size: Int) -> (List<Point>, List<Point>) {
  scale = [1.0, 0.1, 1e-150, 1e-300, 1e-320, 1e150, 1e298][rng.below(7)]
  shift = if rng.chance(0.5) { 0.0 } else { 5e6 }
  a = lattice_path(edit rng, max_size)
  b = if rng.chance(0.5) { a } else { lattice_path(edit rng, max_size) }
  (nudged(edit rng, a, shift, scale), nudged(edit rng, b, shift, scale))
}

// Two lattice paths that are turned together through space, so that every coordinate is rounded and
// their ties become near ties. Half the time they share their ends, so the distance is set on the
// way.
pub fn slanted_paths(edit rng: random.Rng, max_size: Int) -> (List<Point>, List<Point>) {
  (a, b) = (lattice_path(edit rng, max_size), lattice_path(edit rng, max_size))
  other = if rng.chance(0.5) { b } else { a.first_items(1) + b + a.last_items(1) }
  (yaw, pitch) = (rng.float() * tau, rng.float() * tau)
  (a.map(point => turned(point, yaw, pitch)), other.map(point => turned(point, yaw, pitch)))
}

fn turned(point: Point, yaw: F64, pitch: F64) -> Point {
  ahead = point.x * yaw.cos() - point.y * yaw.sin()
  Point {
    x: ahead * pitch.cos() - point.z * pitch.sin(),
    y: point.x * yaw.sin() + point.y * yaw.cos(),
    z: ahead * pitch.sin() + point.z * pitch.cos(),
  }
}

// Narrows two leashes down to the neighboring floats of which only the second works. If even a
// leash of 0 works, both are 0.
pub fn threshold(below: F64, above: F64, works: fn(F64) -> Bool) -> (F64, F64) {
  var short = max(below, 0.0).bits(), enough = above.bits()
  expect works(above)
  if short == 0 and works(0.0) { return (0.0, 0.0) }

  expect not works(F64.from_bits(short))
  while enough - short > 1 {
    middle = short + (enough - short) / 2
    if works(F64.from_bits(middle)) { enough = middle } else { short = middle }
  }

  (F64.from_bits(short), F64.from_bits(enough))
}

pub fn plain_gap(a: Point, b: Point) -> F64 { (a.x - b.x).hypot(a.y - b.y).hypot(a.z - b.z) }

// Checks all that a pairing promises, apart from how long its leash is.
pub fn expect_sound(person: [Point], dog: [Point], pairing: Pairing) {
  expect_paired(person, dog, pairing, (0, 0.0), (dog.size - 1, 0.0))
}

// The same for a part, whose pairing has to cover just what it says.
pub fn expect_sound_part(recording: [Point], route: [Point], found: Part) {
  expect_paired(recording, route, found.pairing, place(found.start), place(found.end))
  expect found.start_along <= found.end_along

  zero = Point { x: 0.0, y: 0.0 }
  for (position, along) in [(found.start, found.start_along), (found.end, found.end_along)] {
    expect position.point == locate(route, position, zero)

    passed = route[..=position.vertex]
    rest = plain_gap(zero, locate(route, position, route[position.vertex]))
    expected =
      List.filled_by(passed.size - 1, k => plain_gap(passed[k], passed[k + 1])).sum() + rest
    expect along == expected or along.is_near(expected, frechet.rounding(recording, route))
  }
}

pub fn place(position: Position) -> (Int, F64) { (position.vertex, position.fraction) }

fn expect_paired(
  person: [Point],
  dog: [Point],
  pairing: Pairing,
  start: (Int, F64),
  end: (Int, F64),
) {
  expect_forward_walk(
    person,
    pairing.pairs.map(pair => pair.person),
    (0, 0.0),
    (person.size - 1, 0.0),
  )
  expect_forward_walk(dog, pairing.pairs.map(pair => pair.dog), start, end)
  for k in 1..pairing.pairs.size { expect pairing.pairs[k - 1] != pairing.pairs[k] }

  rounding = frechet.rounding(person, dog)
  for pair in pairing.pairs {
    gap = plain_gap(locate(person, pair.person, dog[0]), locate(dog, pair.dog, dog[0]))
    expect (pair.gap - gap).abs() <= rounding / 10.0
    expect pair.gap <= pairing.leash()
  }

  expect pairing.pairs.first_where(pair => pair.gap == pairing.leash()) == pairing.tautest
}

fn expect_forward_walk(points: [Point], walk: [Position], start: (Int, F64), end: (Int, F64)) {
  places = walk.map(place)
  expect places.first() == start and places.last() == end
  for k in 1..places.size {
    expect places[k - 1] <= places[k] <= (places[k - 1].0 + 1, 0.0)
  }

  zero = Point { x: 0.0, y: 0.0 }
  for position in walk {
    expect position.fraction < 1.0
    expect position.point == locate(points, position, zero)
  }
}

// Returns a position's coordinates, as seen from an origin.
fn locate(points: [Point], position: Position, origin: Point) -> Point {
  (from, share) = (points[position.vertex], position.fraction)
  to = if share == 0.0 { from } else { points[position.vertex + 1] }
  Point {
    x: from.x - origin.x + (to.x - from.x) * share,
    y: from.y - origin.y + (to.y - from.y) * share,
    z: from.z - origin.z + (to.z - from.z) * share,
  }
}
