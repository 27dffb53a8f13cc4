// The continuous mode, in which the two may be anywhere along their segments.

import ./pairing { Pair, Pairing, Point, Position, at_vertex, on_segment, pair_of, pairing_of }
import ./space/reach { Reach }
import ./space/route
import ./space/scene { Scene }
import ./space/segment { segment_at }
import ./space/stops

// The true distance is at least `low` and at most `high`, rounding included. So is the pairing's
// `leash()`, which is the best single estimate.
pub data Bounds { low: F64, high: F64, pairing: Pairing }

pub fn pair_within(person: [Point], dog: [Point], scene: Scene, leash: F64) -> Pairing? {
  reached = try reach.explore(scene, leash)
  walk(person, dog, scene, route.trace(scene, reached))
}

// The precision has to be no finer than the scene's rounding.
pub fn bounds(person: [Point], dog: [Point], scene: Scene, precision: F64) -> Bounds {
  // The rest of the precision is for the padding of the search, and of the upper bound.
  goal = precision - scene.rounding() / 2.0
  at_ends = max(first_pair(person, dog).gap, last_pair(person, dog).gap)
  var bracket = first_bracket(scene, at_ends, goal)
  while bracket.enough - bracket.low > goal {
    leash = bracket.low + (bracket.enough - bracket.low) / 2.0
    match reach.explore(scene, leash) {
      some(reached) => bracket = Bracket { low: bracket.low, enough: leash, reached }
      none => bracket.low = leash
    }
  }

  pairing = walk(person, dog, scene, route.trace(scene, bracket.reached))
  Bounds { low: bracket.low, high: pairing.leash() + scene.padding(), pairing }
}

// The distance is at least `low`, and the search got through with the leash `enough`.
data Bracket { low: F64, enough: F64, reached: Reach }

// Doubles the leash that the ends need until it's enough. A long leash reaches more of the map, so
// it's cheaper to come up from below.
fn first_bracket(scene: Scene, at_ends: F64, goal: F64) -> Bracket {
  var low = max(at_ends - scene.padding(), 0.0), leash = at_ends
  loop {
    if reach.explore(scene, leash) is some(reached) {
      return Bracket { low, enough: leash, reached }
    }

    (low, leash) = (leash, max(2.0 * leash, goal))
  }
}

// Turns a route into a pairing, with a pair for each vertex that's passed. The walkers take turns
// to pass as many vertices as they can while the other stays on one segment.
fn walk(person: [Point], dog: [Point], scene: Scene, dog_segments: [Size]) -> Pairing {
  var pairs: List<Pair> = [first_pair(person, dog)]
  var i = 0, j = 0  // The segments that the person and the dog are on.
  loop {
    if dog_segments[i] > j {
      for stop in stops.choose(segment_at(scene.person, i), scene.dog[j + 1..dog_segments[i] + 1]) {
        j += 1
        move_to(edit pairs, pair_of(person, dog, on_segment(person, i, stop), at_vertex(dog, j)))
      }
    }

    if i == dog_segments.size - 1 { break }

    var last = i + 1
    while last < dog_segments.size - 1 and dog_segments[last] == j { last += 1 }
    for stop in stops.choose(segment_at(scene.dog, j), scene.person[i + 1..last + 1]) {
      i += 1
      move_to(edit pairs, pair_of(person, dog, at_vertex(person, i), on_segment(dog, j, stop)))
    }
  }

  move_to(edit pairs, last_pair(person, dog))
  pairing_of(pairs)
}

// Two vertices that are passed at the same moment make just one pair.
fn move_to(edit pairs: List<Pair>, pair: Pair) {
  if pairs.last() != pair { pairs.push(pair) }
}

fn first_pair(person: [Point], dog: [Point]) -> Pair {
  pair_of(person, dog, at_vertex(person, 0), at_vertex(dog, 0))
}

fn last_pair(person: [Point], dog: [Point]) -> Pair {
  pair_of(person, dog, at_vertex(person, person.size - 1), at_vertex(dog, dog.size - 1))
}
