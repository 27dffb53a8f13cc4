// The continuous mode, in which the two may be anywhere along their segments.

import ./continuous/brackets { gap_at_ends, gap_to_reach_ends, is_ruled_out, narrow_bracket }
import ./continuous/spot {
  eased, may_be_held_by_an_end, walk_eased_whole, walk_loosened_part, with_sure_spot,
}
import ./continuous/walking { in_step, walk, walk_part, walk_whole }
import ./pairing { Pairing, Point, Position, at_vertex, dog_end, dog_start, pair_of }
import ./space/map { is_blocked }
import ./space/padding
import ./space/reach
import ./space/scene { Scene }
import ./space/segment { place_of }
import ./space/ways

// The true distance is at least `low` and at most `high`, rounding included. So is the pairing's
// `leash()`, which is the best single estimate.
pub data Bounds { low: F64, high: F64, pairing: Pairing }

pub fn pair_within(person: [Point], dog: [Point], scene: Scene, leash: F64) -> Pairing? {
  proved require scene.has_sizes(person.size, dog.size)
  claim if result is some(found) { found.is_sound(person, dog) } else { is_blocked(scene, leash) }
  claim if person == dog { result is some(found) and found.is_in_step() }

  if person == dog { return in_step(person, dog) }

  reached = try reach.explore(scene, leash)
  walk_whole(person, dog, scene, reached)
}

// Like `pair_within`, for a scene in which any part of the dog's path will do.
pub fn pair_part_within(person: [Point], dog: [Point], scene: Scene, leash: F64) -> Pairing? {
  proved require scene.has_sizes(person.size, dog.size)
  claim if result is some(found) {
    found.is_sound_for_part(person, dog)
  } else {
    is_blocked(scene, leash)
  }

  claim if person == dog { result is some(found) and found.is_in_step() }

  if person == dog { return in_step(person, dog) }

  walk_part(person, dog, scene, leash, try reach.explore(scene, leash))
}

// Like `pair_within`, for the one part of the dog's path that leads from `start` to `end`.
pub fn pair_between(
  person: [Point],
  dog: [Point],
  scene: Scene,
  leash: F64,
  start: Position,
  end: Position,
) -> Pairing? {
  proved require scene.has_sizes(person.size, dog.size), start.lies_on(dog), end.lies_on(dog)
  claim if result is some(found) {
    found.is_sound_for_part(person, dog)
      and dog_start(found).is_same(start)
      and dog_end(found).is_same(end)
  }

  // The start or the end may be at the very limit of the leash that it was chosen on.
  padded = padding.as_chosen(scene, leash)
  first = pair_of(person, dog, at_vertex(person, 0), start)
  last = pair_of(person, dog, at_vertex(person, person.size - 1), end)
  if max(first.gap, last.gap) > padding.as_searched(scene, padded) { return none }

  (from, to) = (place_of(dog, start), place_of(dog, end))
  reached = try reach.explore_from(scene, padded, from)
  earliest = try reached.last.low_on(to.segment)
  if earliest > to.fraction { return none }

  walk(person, dog, scene, ways.trace(scene, reached, from, to))
}

// The precision has to be no finer than the scene's rounding.
pub fn bounds(person: [Point], dog: [Point], scene: Scene, precision: F64) -> Bounds {
  proved require scene.has_sizes(person.size, dog.size)
  claim result.pairing.is_sound(person, dog)
    and is_ruled_out(scene, gap_at_ends(person, dog), result.low)
  claim if person == dog { result.pairing.is_in_step() }

  if person == dog {
    return Bounds { low: 0.0, high: 0.0, pairing: in_step(person, dog) }
  }

  goal = padding.goal(scene, precision)
  bracket = narrow_bracket(scene, gap_at_ends(person, dog), goal)
  found = walk_eased_whole(person, dog, scene, bracket)
  pairing = with_sure_spot(person, dog, scene, bracket, precision, found)
    else walk_eased_whole(person, dog, scene, bracket.finest(scene))
  Bounds { low: bracket.low, high: padding.upper_bound(scene, pairing.leash()), pairing }
}

// Like `bounds`, for a scene in which any part of the dog's path will do. The part is chosen from
// those that fit a leash that's no shorter than its pairing's, so it's also the choice for that.
pub fn part_bounds(person: [Point], dog: [Point], scene: Scene, precision: F64) -> Bounds {
  proved require scene.has_sizes(person.size, dog.size)
  claim result.pairing.is_sound_for_part(person, dog)
    and is_ruled_out(scene, gap_to_reach_ends(scene), result.low)
  claim if person == dog { result.pairing.is_in_step() }

  if person == dog {
    return Bounds { low: 0.0, high: 0.0, pairing: in_step(person, dog) }
  }

  goal = padding.goal(scene, precision)
  bracket = narrow_bracket(scene, gap_to_reach_ends(scene), goal)
  too_short = bracket.too_short(scene)
  chosen = walk_part(person, dog, scene, bracket.enough, bracket.reached)
  found = eased(person, dog, scene, too_short, chosen)
  pairing = match take with_sure_spot(person, dog, scene, bracket, precision, found) {
    some(sure) if not may_be_held_by_an_end(sure, too_short) => sure
    else => walk_loosened_part(person, dog, scene, bracket.finest(scene))
  }

  Bounds { low: bracket.low, high: padding.upper_bound(scene, pairing.leash()), pairing }
}
