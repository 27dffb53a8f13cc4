// The continuous mode, in which the two may be anywhere along their segments.

import ./pairing { Pair, Pairing, Point, Position, at_vertex, on_segment, pair_of, pairing_of }
import ./space/reach
import ./space/route
import ./space/scene { Scene }
import ./space/segment { segment_at }
import ./space/stops

pub fn pair_within(person: [Point], dog: [Point], scene: Scene, leash: F64) -> Pairing? {
  reached = try reach.explore(scene, leash)
  walk(person, dog, scene, route.trace(scene, reached))
}

// Turns a route into a pairing, with a pair for each vertex that's passed. The walkers take turns
// to pass as many vertices as they can while the other stays on one segment.
fn walk(person: [Point], dog: [Point], scene: Scene, dog_segments: [Size]) -> Pairing {
  var pairs: List<Pair> = [pair_of(person, dog, at_vertex(person, 0), at_vertex(dog, 0))]
  var i = 0, j = 0  // The segments that the person and the dog are on.
  loop {
    if dog_segments[i] > j {
      for stop in stops.choose(segment_at(scene.person, i), scene.dog[j + 1..dog_segments[i] + 1]) {
        j += 1
        move_to(edit pairs, pair_of(person, dog, on_segment(person, i, stop), at_vertex(dog, j)))
      }
    }

    if i == dog_segments.size - 1 { break }

    var last = i + 1
    while last < dog_segments.size - 1 and dog_segments[last] == j { last += 1 }
    for stop in stops.choose(segment_at(scene.dog, j), scene.person[i + 1..last + 1]) {
      i += 1
      move_to(edit pairs, pair_of(person, dog, at_vertex(person, i), on_segment(dog, j, stop)))
    }
  }

  ends = pair_of(person, dog, at_vertex(person, person.size - 1), at_vertex(dog, dog.size - 1))
  move_to(edit pairs, ends)
  pairing_of(pairs)
}

// Two vertices that are passed at the same moment make just one pair.
fn move_to(edit pairs: List<Pair>, pair: Pair) {
  if pairs.last() != pair { pairs.push(pair) }
}
