// Turns a way through the map into a pairing.

import ../pairing {
  Fraction, Pair, Pairing, Point, are_measured, at_vertex, goes_forward, on_segment, pair_of,
  pairing_of,
}
import ../space/scene { Scene }
import ../space/segment { position_of, segment_at, segment_count }
import ../space/stops
import ../space/ways { Way }

// The pairing keeps every rule, and covers as much of the dog's path as the scene asks for.
pub spec fn is_sound_in_scope(person: [Point], dog: [Point], scene: Scene, found: Pairing) -> Bool {
  match scene.scope {
    :whole_path => found.is_sound(person, dog)
    :any_part => found.is_sound_for_part(person, dog)
  }
}

// Pairs two equal paths point by point. A search goes by distances, so it can't tell a repeated
// point from its twin, and could let one walker get ahead there.
pub fn in_step(person: [Point], dog: [Point]) -> Pairing {
  pairing_of(List.filled_by(person.size, k => {
    pair_of(person, dog, at_vertex(person, k), at_vertex(dog, k))
  }))
}

// Turns a way into a pairing, with a pair for each vertex that's passed. The walkers take turns to
// pass as many vertices as they can while the other stays on one segment.
pub fn walk(person: [Point], dog: [Point], scene: Scene, way: Way) -> Pairing {
  proved require scene.has_sizes(person.size, dog.size), way.goes_forward(scene)
  require way.start.segment <= way.dog_segments[0], way.end.segment < segment_count(scene.dog)
  require way.start.segment < way.end.segment or way.start.fraction <= way.end.fraction
  claim result.is_sound_for_part(person, dog)
  claim result.pairs[0].dog.is_same(position_of(dog, way.start))
  claim latest(result.pairs).dog.is_same(position_of(dog, way.end))

  Way { start, end, dog_segments } = way
  var pairs: List<Pair> = [pair_of(person, dog, at_vertex(person, 0), position_of(dog, start))]
  var i = 0, j: Int = start.segment  // The segments that the person and the dog are on.
  loop {
    // Every pair comes from `pair_of`, on positions that lie on the paths.
    invariant are_measured(person, dog, pairs)
    invariant 0 <= i < dog_segments.size and start.segment <= j <= dog_segments[i]
    invariant pairs.size > 0 and pairs[0].dog.is_same(position_of(dog, start))
    invariant goes_forward(pairs) and latest(pairs).person.is_at(i)
    invariant latest(pairs).dog.is_on(dog, j)
    invariant j < end.segment or latest(pairs).dog.is_no_later(j, end.fraction)
    invariant i == dog_segments.size - 1
      or j < dog_segments[i]
      or (j == start.segment and pairs.size == 1)

    spec from = j
    spec before = pairs
    person_stops = stops.choose(segment_at(scene.person, i), scene.dog[j + 1..dog_segments[i] + 1])
    for k, stop in person_stops {
      invariant pairs.size > 0 and identical(pairs[0], before[0])
      invariant j == from + k and goes_forward(pairs) and are_measured(person, dog, pairs)
      invariant if k == 0 {
        identical(pairs, before)
      } else {
        latest(pairs).dog.is_at(j)
          and latest(pairs).person.is_same(on_segment(person, i, person_stops[k - 1]))
      }

      j += 1
      move_to(edit pairs, pair_of(person, dog, on_segment(person, i, stop), at_vertex(dog, j)))
    }

    if i == dog_segments.size - 1 { break }

    var last = i + 1
    while last < dog_segments.size - 1 and dog_segments[last] == j { last += 1 }

    spec first = i
    spec middle = pairs
    low = if j == start.segment { start.fraction } else { 0.0 }
    high = if j == end.segment { end.fraction } else { 1.0 }
    dog_stops =
      stops.choose_between(segment_at(scene.dog, j), scene.person[i + 1..last + 1], low, high)
    for k, stop in dog_stops {
      invariant pairs.size > 0 and identical(pairs[0], middle[0])
      invariant i == first + k and goes_forward(pairs) and are_measured(person, dog, pairs)
      invariant if k == 0 {
        identical(pairs, middle)
      } else {
        latest(pairs).person.is_at(i)
          and latest(pairs).dog.is_same(on_segment(dog, j, dog_stops[k - 1]))
      }

      i += 1
      move_to(edit pairs, pair_of(person, dog, at_vertex(person, i), on_segment(dog, j, stop)))
    }
  }

  person_end = at_vertex(person, person.size - 1)
  move_to(edit pairs, pair_of(person, dog, person_end, position_of(dog, end)))
  pairing_of(pairs)
}

// Two vertices that are passed at the same moment make just one pair.
fn move_to(edit pairs: List<Pair>, pair: Pair) {
  if places(pairs[pairs.size - 1]) != places(pair) { pairs.push(pair) }
}

fn places(pair: Pair) -> (Size, Fraction, Size, Fraction) {
  (pair.person.vertex, pair.person.fraction, pair.dog.vertex, pair.dog.fraction)
}

spec fn latest(pairs: [Pair]) -> Pair {
  require pairs.size > 0

  pairs[pairs.size - 1]
}
