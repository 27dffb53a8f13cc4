// Finds the pairing that comes with bounds. The rule is that its spot is a real bottleneck.
//
// `best_pairing` keeps that rule by itself, and needs all three of its steps to do so:
//  1. It takes a way from the finest bracket, which only the best ways get through.
//  2. For a part, `loosened` takes the strain off the start and the end.
//  3. `eased` goes around each place that's taut for no good reason.
//
// But the finest bracket takes many searches. So `quick_pairing` is tried first, just to save time:
//  1. `first_pairing` takes a way from the bracket that's at hand, and eases it.
//  2. `with_sure_spot` gives up if a better way may have its spot elsewhere. Before it does, it
//     tightens the piece around the spot to `leash_around_spot`, which may make this a best way.
//  3. For a part, it gives up if the spot `may_be_held_by_an_end`.
// The rule needs it to give up in both those cases. Giving up in others would only cost time.

import ../pairing { Pair, Pairing, Point, Position, dog_end, dog_start, offset }
import ../space/choice
import ../space/ends
import ../space/padding
import ../space/reach
import ../space/scene { Scene, Vector }
import ../space/segment { cut, place_of }
import ../space/shortcuts
import ../space/ways { Way }
import ./brackets { Bracket }
import ./walking { is_sound_in_scope, walk }

// The piece around the spot has to be small enough to fit in the pairing this many times. Narrowing
// its bracket takes about as many searches as for the whole map, and they're wasted if the spot
// stays in doubt. So it only pays for a small piece. The exact share is a rule of thumb.
const fewest_pieces = 3

pub fn pairing_for(
  person: [Point],
  dog: [Point],
  scene: Scene,
  bracket: Bracket,
  precision: F64,
) -> Pairing {
  proved require scene.has_sizes(person.size, dog.size)
  claim is_sound_in_scope(person, dog, scene, result)

  quick_pairing(person, dog, scene, bracket, precision)
    else best_pairing(person, dog, scene, bracket.finest(scene))
}

fn best_pairing(person: [Point], dog: [Point], scene: Scene, finest: Bracket) -> Pairing {
  proved require scene.has_sizes(person.size, dog.size)
  claim is_sound_in_scope(person, dog, scene, result)

  too_short = finest.too_short(scene)
  way = choice.way_through(scene, finest.enough, finest.reached)
  var found = walk(person, dog, scene, way)
  if scene.scope is :any_part {
    found = walk(person, dog, scene, loosened(scene, too_short, way, found))
  }

  eased(person, dog, scene, too_short, found)
}

// Takes the strain off a part's start and end, given the pairing that its way makes. They move by
// so little that they're still the rules' choice, up to rounding.
fn loosened(scene: Scene, too_short: F64, take way: Way, tight: Pairing) -> Way {
  claim result.goes_forward(scene)

  start = ends.loosened_start(scene, too_short, way.start, passed(scene, tight, dog_start(tight)))
  end = ends.loosened_end(scene, too_short, way.end, passed(scene, tight, dog_end(tight)))
  var dog_segments = take way.dog_segments
  dog_segments[dog_segments.size - 1] = end.segment
  ways.pieced_together(scene, start, end, dog_segments)
}

// Returns the person's vertices at which the dog is at one position.
fn passed(scene: Scene, found: Pairing, dog: Position) -> List<Vector> {
  waiting = found.pairs.filter(pair => pair.dog == dog and pair.person.fraction == 0.0)
  waiting.map(pair => scene.person[pair.person.vertex])
}

// Returns a pairing with the same start and end that's tautest at a real bottleneck, which is a
// place that the leash `too_short` has no way around.
fn eased(
  person: [Point],
  dog: [Point],
  scene: Scene,
  too_short: F64,
  take found: Pairing,
) -> Pairing {
  proved require scene.has_sizes(person.size, dog.size), found.is_sound_for_part(person, dog)
  claim result.is_sound_for_part(person, dog)
  claim dog_start(result).is_same(dog_start(old found))
  claim dog_end(result).is_same(dog_end(old found))

  // Some place needs more than that leash, so if only one has more, it's that one.
  if too_short <= 0.0 or not has_several_taut(found, too_short) { return found }

  with_shortcuts(person, dog, scene, too_short, found)
}

// Returns a pairing with the same start and end, which keeps within the leash where there's a way.
fn with_shortcuts(
  person: [Point],
  dog: [Point],
  scene: Scene,
  leash: F64,
  take found: Pairing,
) -> Pairing {
  proved require scene.has_sizes(person.size, dog.size), found.is_sound_for_part(person, dog)
  claim result.is_sound_for_part(person, dog)
  claim dog_start(result).is_same(dog_start(old found))
  claim dog_end(result).is_same(dog_end(old found))

  way = shortcuts.slackened(person, dog, scene, leash, found) else return found
  prove dog_start(found).lies_on(dog) and dog_end(found).lies_on(dog)
  walk(person, dog, scene, way)
}

fn has_several_taut(found: Pairing, too_short: F64) -> Bool {
  found.pairs.count(pair => pair.gap > too_short) > 1
}

// Returns none if its spot is in doubt.
fn quick_pairing(
  person: [Point],
  dog: [Point],
  scene: Scene,
  bracket: Bracket,
  precision: F64,
) -> Pairing? {
  proved require scene.has_sizes(person.size, dog.size)
  claim if result is some(found) { is_sound_in_scope(person, dog, scene, found) }

  first = first_pairing(person, dog, scene, bracket)
  sure = try with_sure_spot(person, dog, scene, bracket, precision, first)
  if scene.scope is :any_part and may_be_held_by_an_end(sure, bracket.too_short(scene)) {
    return none
  }

  sure
}

fn first_pairing(person: [Point], dog: [Point], scene: Scene, bracket: Bracket) -> Pairing {
  proved require scene.has_sizes(person.size, dog.size)
  claim is_sound_in_scope(person, dog, scene, result)

  found = walk(person, dog, scene, choice.way_through(scene, bracket.enough, bracket.reached))
  eased(person, dog, scene, bracket.too_short(scene), found)
}

// Takes an eased pairing, and returns none if a better way of walking may have its spot elsewhere.
//
// A bottleneck that every way has to pass is taut in this one too. So the spot is sure if nothing
// else is taut, or if this is a best way.
fn with_sure_spot(
  person: [Point],
  dog: [Point],
  scene: Scene,
  bracket: Bracket,
  precision: F64,
  take found: Pairing,
) -> Pairing? {
  proved require scene.has_sizes(person.size, dog.size), found.is_sound_for_part(person, dog)
  claim if result is some(sure) {
    sure.is_sound_for_part(person, dog)
      and dog_start(sure).is_same(dog_start(old found))
      and dog_end(sure).is_same(dog_end(old found))
  }

  // On a leash that's no longer than the precision, no place can stand out by more than that.
  if found.leash() <= precision { return found }

  is_best = found.leash() - bracket.low <= scene.rounding()
  if is_best or not has_several_taut(found, bracket.too_short(scene)) { return found }

  // A wide detour has several taut pairs too, but there a small change usually makes a best way.
  improved = match leash_around_spot(person, dog, scene, bracket, found) {
    some(leash) => with_shortcuts(person, dog, scene, leash, found)
    none => found
  }

  // It's a best way if no search gets through on less.
  shorter = padding.just_short_of(scene, improved.leash())
  if reach.explore(scene, shorter) is not none { return none }

  eased(person, dog, scene, padding.too_short(scene, shorter), improved)
}

// Returns the leash that the piece of the pairing around the spot needs, if it's less than it has.
fn leash_around_spot(
  person: [Point],
  dog: [Point],
  scene: Scene,
  bracket: Bracket,
  found: Pairing,
) -> F64? {
  (from, to) = try piece_around_spot(found, bracket.too_short(scene))
  piece = scene.with_whole_paths(
    cut(scene.person, place_of(person, from.person), place_of(person, to.person)),
    cut(scene.dog, place_of(dog, from.dog), place_of(dog, to.dog)),
  )

  shorter = padding.just_short_of(scene, found.leash())
  reached = try reach.explore(piece, shorter)
  finest = Bracket { low: bracket.low, enough: shorter, reached }.finest(piece)
  padding.as_searched(scene, finest.enough)
}

// Returns the nearest slack pair on each side of the spot at which both walkers are a leash's
// length from it, or none if so much of the pairing lies between them that it would save little
// time.
fn piece_around_spot(found: Pairing, too_short: F64) -> (Pair, Pair)? {
  (pairs, spot) = (found.pairs[..], found.tautest)
  at = pairs.find(spot) else panic("the spot is one of the pairs")
  first = pairs[..at].find_last_where(pair => is_clear_of(spot, too_short, pair)) else 0
  steps =
    pairs[at..].find_where(pair => is_clear_of(spot, too_short, pair)) else pairs.size - 1 - at
  is_small = at + steps - first <= pairs.size / fewest_pieces
  if is_small { (pairs[first], pairs[at + steps]) } else { none }
}

fn is_clear_of(spot: Pair, too_short: F64, pair: Pair) -> Bool {
  pair.gap <= too_short
    and apart(pair.person, spot.person) > spot.gap
    and apart(pair.dog, spot.dog) > spot.gap
}

fn apart(a: Position, b: Position) -> F64 {
  step = offset(a.point, b.point)
  step.x.hypot(step.y).hypot(step.z)
}

// The leash is tautest while the dog waits at its start or end, and nearly as taut somewhere else.
fn may_be_held_by_an_end(found: Pairing, too_short: F64) -> Bool {
  spot = found.tautest
  is_waiting = (spot.dog == dog_start(found) and spot != found.pairs[0])
    or (spot.dog == dog_end(found) and spot != found.pairs[found.pairs.size - 1])
  is_waiting and found.pairs.any(pair => pair.gap > too_short and pair.dog != spot.dog)
}
