// The continuous mode, in which the two may be anywhere along their segments. The scene's scope
// says whether the dog has to walk its whole path, or any part will do.
//
// A verdict takes one search of the map, and walks the way that it finds. Bounds take a bracket
// around the distance, and then a pairing whose spot is a real bottleneck.

import ./continuous/brackets { gap_for_ends, is_ruled_out, narrow_bracket }
import ./continuous/spot
import ./continuous/walking { in_step, is_sound_in_scope, walk }
import ./pairing { Pairing, Point, Position, at_vertex, dog_end, dog_start, pair_of }
import ./space/choice
import ./space/map { is_blocked }
import ./space/padding
import ./space/reach
import ./space/scene { Scene }
import ./space/segment { place_of }
import ./space/ways

// The true distance is at least `low` and at most `high`, rounding included. So is the pairing's
// `leash()`, which is the best single estimate.
pub data Bounds { low: F64, high: F64, pairing: Pairing }

pub fn pair_within(person: [Point], dog: [Point], scene: Scene, leash: F64) -> Pairing? {
  proved require scene.has_sizes(person.size, dog.size)
  claim if result is some(found) {
    is_sound_in_scope(person, dog, scene, found)
  } else {
    is_blocked(scene, leash)
  }

  claim if person == dog { result is some(found) and found.is_in_step() }

  if person == dog { return in_step(person, dog) }

  reached = try reach.explore(scene, leash)
  walk(person, dog, scene, choice.way_through(scene, leash, reached))
}

// Like `pair_within`, for the one part of the dog's path that leads from `start` to `end`.
pub fn pair_between(
  person: [Point],
  dog: [Point],
  scene: Scene,
  leash: F64,
  start: Position,
  end: Position,
) -> Pairing? {
  proved require scene.has_sizes(person.size, dog.size), start.lies_on(dog), end.lies_on(dog)
  claim if result is some(found) {
    found.is_sound_for_part(person, dog)
      and dog_start(found).is_same(start)
      and dog_end(found).is_same(end)
  }

  // The start or the end may be at the very limit of the leash that it was chosen on.
  padded = padding.as_chosen(scene, leash)
  first = pair_of(person, dog, at_vertex(person, 0), start)
  last = pair_of(person, dog, at_vertex(person, person.size - 1), end)
  if max(first.gap, last.gap) > padding.as_searched(scene, padded) { return none }

  (from, to) = (place_of(dog, start), place_of(dog, end))
  reached = try reach.explore_from(scene, padded, from)
  earliest = try reached.last.low_on(to.segment)
  if earliest > to.fraction { return none }

  walk(person, dog, scene, ways.trace(scene, reached, from, to))
}

// The precision has to be no finer than the scene's rounding. A part is chosen from those that fit
// a leash that's no shorter than its pairing's, so it's also the choice for that.
pub fn bounds(person: [Point], dog: [Point], scene: Scene, precision: F64) -> Bounds {
  proved require scene.has_sizes(person.size, dog.size)
  claim is_sound_in_scope(person, dog, scene, result.pairing)
    and is_ruled_out(scene, gap_for_ends(person, dog, scene), result.low)
  claim if person == dog { result.pairing.is_in_step() }

  if person == dog {
    return Bounds { low: 0.0, high: 0.0, pairing: in_step(person, dog) }
  }

  bracket = narrow_bracket(scene, gap_for_ends(person, dog, scene), padding.goal(scene, precision))
  pairing = spot.pairing_for(person, dog, scene, bracket, precision)
  Bounds { low: bracket.low, high: padding.upper_bound(scene, pairing.leash()), pairing }
}
