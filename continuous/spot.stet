// Mends a pairing, so that its tautest spot is a real bottleneck.

import ../pairing { Pair, Pairing, Point, Position, dog_end, dog_start, offset }
import ../space/choice
import ../space/ends
import ../space/padding
import ../space/reach
import ../space/scene { Scene, Vector }
import ../space/segment { cut, place_of }
import ../space/shortcuts
import ../space/ways
import ./brackets { Bracket }
import ./walking { walk, walk_whole }

pub fn walk_eased_whole(person: [Point], dog: [Point], scene: Scene, bracket: Bracket) -> Pairing {
  proved require scene.has_sizes(person.size, dog.size)
  claim result.is_sound(person, dog)

  found = walk_whole(person, dog, scene, bracket.reached)
  eased(person, dog, scene, bracket.too_short(scene), found)
}

// Returns a pairing with the same start and end that's tautest at a real bottleneck, which is a
// place that the leash `too_short` has no way around.
pub fn eased(
  person: [Point],
  dog: [Point],
  scene: Scene,
  too_short: F64,
  take found: Pairing,
) -> Pairing {
  proved require scene.has_sizes(person.size, dog.size), found.is_sound_for_part(person, dog)
  claim result.is_sound_for_part(person, dog)
  claim dog_start(result).is_same(dog_start(old found))
  claim dog_end(result).is_same(dog_end(old found))

  // Some place needs more than that leash, so if only one has more, it's that one.
  if too_short <= 0.0 or not has_several_taut(found, too_short) { return found }

  with_shortcuts(person, dog, scene, too_short, found)
}

// Returns a pairing with the same start and end, which keeps within the leash where there's a way.
fn with_shortcuts(
  person: [Point],
  dog: [Point],
  scene: Scene,
  leash: F64,
  take found: Pairing,
) -> Pairing {
  proved require scene.has_sizes(person.size, dog.size), found.is_sound_for_part(person, dog)
  claim result.is_sound_for_part(person, dog)
  claim dog_start(result).is_same(dog_start(old found))
  claim dog_end(result).is_same(dog_end(old found))

  way = shortcuts.slackened(person, dog, scene, leash, found) else return found
  prove dog_start(found).lies_on(dog) and dog_end(found).lies_on(dog)
  walk(person, dog, scene, way)
}

fn has_several_taut(found: Pairing, too_short: F64) -> Bool {
  found.pairs.count(pair => pair.gap > too_short) > 1
}

// Takes an eased pairing, and returns none if a better way of walking may have its spot elsewhere.
//
// A bottleneck that every way has to pass is taut in this one too. So the spot is sure if nothing
// else is taut, or if this is a best way.
pub fn with_sure_spot(
  person: [Point],
  dog: [Point],
  scene: Scene,
  bracket: Bracket,
  precision: F64,
  take found: Pairing,
) -> Pairing? {
  proved require scene.has_sizes(person.size, dog.size), found.is_sound_for_part(person, dog)
  claim if result is some(sure) {
    sure.is_sound_for_part(person, dog)
      and dog_start(sure).is_same(dog_start(old found))
      and dog_end(sure).is_same(dog_end(old found))
  }

  // On a leash that's no longer than the precision, no place can stand out by more than that.
  if found.leash() <= precision { return found }

  is_best = found.leash() - bracket.low <= scene.rounding()
  if is_best or not has_several_taut(found, bracket.too_short(scene)) { return found }

  // A wide detour has several taut pairs too, but there a small change usually makes a best way.
  improved = match leash_around_spot(person, dog, scene, bracket, found) {
    some(leash) => with_shortcuts(person, dog, scene, leash, found)
    none => found
  }

  shorter = padding.just_short_of(scene, improved.leash())
  if reach.explore(scene, shorter) is not none { return none }

  eased(person, dog, scene, padding.too_short(scene, shorter), improved)
}

// Returns the leash that the piece of the pairing around the spot needs, if it's less than it has.
fn leash_around_spot(
  person: [Point],
  dog: [Point],
  scene: Scene,
  bracket: Bracket,
  found: Pairing,
) -> F64? {
  (from, to) = try piece_around_spot(found, bracket.too_short(scene))
  piece = scene.with_whole_paths(
    cut(scene.person, place_of(person, from.person), place_of(person, to.person)),
    cut(scene.dog, place_of(dog, from.dog), place_of(dog, to.dog)),
  )

  shorter = padding.just_short_of(scene, found.leash())
  reached = try reach.explore(piece, shorter)
  finest = Bracket { low: bracket.low, enough: shorter, reached }.finest(piece)
  padding.as_searched(scene, finest.enough)
}

// Returns the nearest slack pair on each side of the spot at which both walkers are a leash's
// length from it, or none if so much of the pairing lies between them that it would save little
// time.
fn piece_around_spot(found: Pairing, too_short: F64) -> (Pair, Pair)? {
  (pairs, spot) = (found.pairs[..], found.tautest)
  at = pairs.find(spot) else panic("the spot is one of the pairs")
  first = pairs[..at].find_last_where(pair => is_clear_of(spot, too_short, pair)) else 0
  steps =
    pairs[at..].find_where(pair => is_clear_of(spot, too_short, pair)) else pairs.size - 1 - at
  if at + steps - first > pairs.size / 3 { none } else { (pairs[first], pairs[at + steps]) }
}

fn is_clear_of(spot: Pair, too_short: F64, pair: Pair) -> Bool {
  pair.gap <= too_short
    and apart(pair.person, spot.person) > spot.gap
    and apart(pair.dog, spot.dog) > spot.gap
}

fn apart(a: Position, b: Position) -> F64 {
  step = offset(a.point, b.point)
  step.x.hypot(step.y).hypot(step.z)
}

// The leash is tautest while the dog waits at its start or end, and nearly as taut somewhere else.
pub fn may_be_held_by_an_end(found: Pairing, too_short: F64) -> Bool {
  spot = found.tautest
  is_waiting = (spot.dog == dog_start(found) and spot != found.pairs[0])
    or (spot.dog == dog_end(found) and spot != found.pairs[found.pairs.size - 1])
  is_waiting and found.pairs.any(pair => pair.gap > too_short and pair.dog != spot.dog)
}

// Chooses the part for the finest bracket, and then takes the strain off its start and end. They
// move by so little that they're still the rules' choice, up to rounding.
pub fn walk_loosened_part(
  person: [Point],
  dog: [Point],
  scene: Scene,
  bracket: Bracket,
) -> Pairing {
  proved require scene.has_sizes(person.size, dog.size)
  claim result.is_sound_for_part(person, dog)

  too_short = bracket.too_short(scene)
  chosen = choice.choose(scene, bracket.enough, bracket.reached)
  tight = walk(person, dog, scene, chosen)

  start =
    ends.loosened_start(scene, too_short, chosen.start, passed(scene, tight, dog_start(tight)))
  end = ends.loosened_end(scene, too_short, chosen.end, passed(scene, tight, dog_end(tight)))
  var dog_segments = chosen.dog_segments
  dog_segments[dog_segments.size - 1] = end.segment
  found = walk(person, dog, scene, ways.pieced_together(scene, start, end, dog_segments))
  eased(person, dog, scene, too_short, found)
}

// Returns the person's vertices at which the dog is at one position.
fn passed(scene: Scene, found: Pairing, dog: Position) -> List<Vector> {
  waiting = found.pairs.filter(pair => pair.dog == dog and pair.person.fraction == 0.0)
  waiting.map(pair => scene.person[pair.person.vertex])
}
