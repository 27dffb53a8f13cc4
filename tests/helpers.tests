// What several files of tests share: ways to make paths, and checks on the answers. The geometry
// here is the tests' own, so that a slip in the package's can't hide itself.

import frechet { GridPoint, Pairing, Part, Point, Position }
import math { tau }
import random
import ../test/road { Road }
import ./model { leash_works }

pub fn path(points: [(F64, F64)]) -> List<Point> { points.map(((x, y)) => Point { x, y }) }

pub fn along_x(xs: [F64]) -> List<Point> { xs.map(x => Point { x, y: 0.0 }) }

pub fn on_grid(points: [Point]) -> List<GridPoint> {
  points.map(point => GridPoint { x: whole(point.x), y: whole(point.y), z: whole(point.z) })
}

fn whole(n: F64) -> Int { n.to_int() else panic("it's on the lattice") }

// Moves a path far from the origin and scales it, without any rounding.
pub fn moved(points: [Point], exponent: Int) -> List<Point> {
  points.map(point => Point {
    x: point.x.ldexp(exponent),
    y: (point.y + 1e9).ldexp(exponent),
    z: point.z.ldexp(exponent),
  })
}

// Cuts each segment into equal pieces.
pub fn sampled(points: [Point], pieces: Int) -> List<Point> {
  var samples: List<Point> = [points[0]]
  for k in 1..points.size {
    (a, b) = (points[k - 1], points[k])
    for piece in 1..=pieces {
      t = F64(piece) / F64(pieces)
      samples.push(Point {
        x: a.x + (b.x - a.x) * t,
        y: a.y + (b.y - a.y) * t,
        z: a.z + (b.z - a.z) * t,
      })
    }
  }

  samples
}

// Each point is moved by up to `noise` along each axis.
pub fn noisy(edit rng: random.Rng, points: [Point], noise: F64) -> List<Point> {
  points.map(point => Point {
    x: point.x + noise * (2.0 * rng.float() - 1.0),
    y: point.y + noise * (2.0 * rng.float() - 1.0),
  })
}

// A path on a small lattice, where ties, repeated points and straight runs are common.
pub fn lattice_path(edit rng: random.Rng, max_size: Int) -> List<Point> {
  (height, depth) = (rng.between(0, 4), rng.between(0, 1))
  List.filled_by(rng.between(1, max_size), _ => Point {
    x: F64(rng.between(0, 6)),
    y: F64(rng.between(0, height)),
    z: F64(rng.between(0, depth)),
  })
}

// A path that drifts along and now and then jumps, so that the map has open parts and islands.
pub fn drifting_path(edit rng: random.Rng, max_size: Int) -> List<Point> {
  var x = 0.0, y = 0.0
  List.filled_by(rng.between(1, max_size), _ => {
    step = if rng.chance(0.05) { 3.0 } else { 0.3 }
    (x, y) = (0.95 * x + step * rng.normal(), 0.95 * y + step * rng.normal())
    Point { x, y }
  })
}

// Each coordinate is nudged by anything from 1 to less than an epsilon, which makes very short
// segments, near ties and near misses.
fn nudged(edit rng: random.Rng, points: [Point], shift: F64, scale: F64) -> List<Point> {
  points.map(point => {
    size = (1.0).ldexp(-rng.between(0, 60))
    Point {
      x: (point.x + size * rng.normal() + shift) * scale,
      y: (point.y + size * rng.normal()) * scale,
      z: point.z * scale,
    }
  })
}

// Two nudged lattice paths, at any scale and place. Half the time they're nearly the same path.
pub fn awkward_paths(edit rng: random.Rng, max_size: Int) -> (List<Point>, List<Point>) {
  scale = [1.0, 0.1, 1e-150, 1e-300, 1e-320, 1e150, 1e298][rng.below(7)]
  shift = if rng.chance(0.5) { 0.0 } else { 5e6 }
  a = lattice_path(edit rng, max_size)
  b = if rng.chance(0.5) { a } else { lattice_path(edit rng, max_size) }
  (nudged(edit rng, a, shift, scale), nudged(edit rng, b, shift, scale))
}

// Two lattice paths that are turned together through space, so that every coordinate is rounded and
// their ties become near ties. Half the time they share their ends, so the distance is set on the
// way.
pub fn slanted_paths(edit rng: random.Rng, max_size: Int) -> (List<Point>, List<Point>) {
  (a, b) = (lattice_path(edit rng, max_size), lattice_path(edit rng, max_size))
  other = if rng.chance(0.5) { b } else { a.first_items(1) + b + a.last_items(1) }
  (yaw, pitch) = (rng.float() * tau, rng.float() * tau)
  (a.map(point => turned(point, yaw, pitch)), other.map(point => turned(point, yaw, pitch)))
}

fn turned(point: Point, yaw: F64, pitch: F64) -> Point {
  ahead = point.x * yaw.cos() - point.y * yaw.sin()
  Point {
    x: ahead * pitch.cos() - point.z * pitch.sin(),
    y: point.x * yaw.sin() + point.y * yaw.cos(),
    z: ahead * pitch.sin() + point.z * pitch.cos(),
  }
}

pub fn slanted_or_awkward_paths(edit rng: random.Rng, max_size: Int) -> (List<Point>, List<Point>) {
  if rng.chance(0.5) {
    slanted_paths(edit rng, max_size)
  } else {
    awkward_paths(edit rng, max_size)
  }
}

// Returns a road that's 1,000 long, with a point every meter or so, and a route that has all or
// just some of those points.
pub fn road_and_route(edit rng: random.Rng) -> (List<Point>, List<Point>) {
  (bend, stride) = [(0.0, 1), (0.0, 999), (0.01, 1), (0.03, 3), (0.01, 27)][rng.below(5)]
  road = Road { bend }.points(edit rng, 1000)
  (road, List.filled_by(999 / stride + 1, k => road[k * stride]))
}

// Narrows two leashes down to the neighboring floats of which only the second works. If even a
// leash of 0 works, both are 0.
pub fn threshold(below: F64, above: F64, works: fn(F64) -> Bool) -> (F64, F64) {
  var short = max(below, 0.0).bits(), enough = above.bits()
  expect works(above)
  if short == 0 and works(0.0) { return (0.0, 0.0) }

  expect not works(F64.from_bits(short))
  while enough - short > 1 {
    middle = short + (enough - short) / 2
    if works(F64.from_bits(middle)) { enough = middle } else { short = middle }
  }

  (F64.from_bits(short), F64.from_bits(enough))
}

pub fn plain_gap(a: Point, b: Point) -> F64 { (a.x - b.x).hypot(a.y - b.y).hypot(a.z - b.z) }

// Checks all that a pairing promises, apart from how long its leash is.
pub fn expect_sound(person: [Point], dog: [Point], pairing: Pairing) {
  expect_paired(person, dog, pairing, (0, 0.0), (dog.size - 1, 0.0))
}

// The same for a part, whose pairing has to cover just what it says.
pub fn expect_sound_part(recording: [Point], route: [Point], found: Part) {
  expect_paired(recording, route, found.pairing, place(found.start), place(found.end))
  expect found.start_along <= found.end_along

  zero = Point { x: 0.0, y: 0.0 }
  for (position, along) in [(found.start, found.start_along), (found.end, found.end_along)] {
    expect position.point == locate(route, position, zero)

    passed = route[..=position.vertex]
    rest = plain_gap(zero, locate(route, position, route[position.vertex]))
    expected =
      List.filled_by(passed.size - 1, k => plain_gap(passed[k], passed[k + 1])).sum() + rest
    expect along == expected or along.is_near(expected, frechet.rounding(recording, route))
  }
}

pub fn place(position: Position) -> (Int, F64) { (position.vertex, position.fraction) }

fn expect_paired(
  person: [Point],
  dog: [Point],
  pairing: Pairing,
  start: (Int, F64),
  end: (Int, F64),
) {
  expect_forward_walk(
    person,
    pairing.pairs.map(pair => pair.person),
    (0, 0.0),
    (person.size - 1, 0.0),
  )
  expect_forward_walk(dog, pairing.pairs.map(pair => pair.dog), start, end)
  for k in 1..pairing.pairs.size { expect pairing.pairs[k - 1] != pairing.pairs[k] }

  rounding = frechet.rounding(person, dog)
  for pair in pairing.pairs {
    gap = plain_gap(locate(person, pair.person, dog[0]), locate(dog, pair.dog, dog[0]))
    expect (pair.gap - gap).abs() <= rounding / 10.0
    expect pair.gap <= pairing.leash()
  }

  expect pairing.pairs.first_where(pair => pair.gap == pairing.leash()) == pairing.tautest
}

fn expect_forward_walk(points: [Point], walk: [Position], start: (Int, F64), end: (Int, F64)) {
  places = walk.map(place)
  expect places.first() == start and places.last() == end
  for k in 1..places.size {
    expect places[k - 1] <= places[k] <= (places[k - 1].0 + 1, 0.0)
  }

  zero = Point { x: 0.0, y: 0.0 }
  for position in walk {
    expect position.fraction < 1.0
    expect position.point == locate(points, position, zero)
  }
}

// Returns a position's coordinates, as seen from an origin.
fn locate(points: [Point], position: Position, origin: Point) -> Point {
  (from, share) = (points[position.vertex], position.fraction)
  to = if share == 0.0 { from } else { points[position.vertex + 1] }
  Point {
    x: from.x - origin.x + (to.x - from.x) * share,
    y: from.y - origin.y + (to.y - from.y) * share,
    z: from.z - origin.z + (to.z - from.z) * share,
  }
}

pub fn lies_along(found: Part, start: F64, end: F64) -> Bool {
  found.start_along.is_near(start, 0.001) and found.end_along.is_near(end, 0.001)
}

// A place is a vertex and a fraction.
fn point_at(route: [Point], place: (Int, F64)) -> Point {
  (from, to, share) = (route[place.0], route[min(place.0 + 1, route.size - 1)], place.1)
  Point {
    x: from.x + (to.x - from.x) * share,
    y: from.y + (to.y - from.y) * share,
    z: from.z + (to.z - from.z) * share,
  }
}

pub fn cut(route: [Point], start: (Int, F64), end: (Int, F64)) -> List<Point> {
  [point_at(route, start)] + route[start.0 + 1..end.0 + 1] + [point_at(route, end)]
}

// Cuts a lattice route by hand at every quarter of a segment, and checks that no such part both
// fits the leash and comes before the one that was chosen.
pub fn expect_no_better_cut(recording: [Point], route: [Point], leash: F64, found: Part) {
  if recording == route { return }

  cuts = List.filled_by(4 * route.size - 3, k => (Int(k / 4), F64(k % 4) / 4.0))
  (first, last) = (recording[0], recording[recording.size - 1])
  (start, end) = (place(found.start), place(found.end))
  for other in cuts {
    if comes_before(route, last, other, end, tie_goes_to: -1.0) {
      expect not cuts.any(from => {
        from <= other and leash_works(recording, cut(route, from, other), leash)
      })
    }

    if other <= end and comes_before(route, first, other, start, tie_goes_to: 1.0) {
      expect not leash_works(recording, cut(route, other, end), leash)
    }
  }
}

// Whether a is nearer to the point than b is, or as near and further in the given direction.
fn comes_before(
  route: [Point],
  point: Point,
  a: (Int, F64),
  b: (Int, F64),
  tie_goes_to: F64,
) -> Bool {
  nearer_by = plain_gap(point, point_at(route, b)) - plain_gap(point, point_at(route, a))
  ahead_by = F64(a.0 - b.0) + a.1 - b.1
  nearer_by > 1e-12 or (nearer_by > -1e-14 and ahead_by * tie_goes_to > 1e-6)
}

// Returns the pairings for the whole paths, for a part, and for the whole paths when they're
// swapped. That one is swapped back, so the recording is the person in all three.
pub fn pairings(recording: [Point], route: [Point], precision: F64) -> List<Pairing> {
  whole = frechet.distance(recording, route, precision).pairing
  part = frechet.part_distance(recording, route, precision).part
  other = frechet.distance(route, recording, precision).pairing
  expect_sound(recording, route, whole)
  expect_sound_part(recording, route, part)
  expect_sound(route, recording, other)
  [
    whole,
    part.pairing,
    Pairing { pairs: other.pairs.map(swapped), tautest: swapped(other.tautest) },
  ]
}

fn swapped(pair: frechet.Pair) -> frechet.Pair {
  frechet.Pair { ..pair, person: pair.dog, dog: pair.person }
}
