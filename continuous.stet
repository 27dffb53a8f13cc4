// The continuous mode, in which the two may be anywhere along their segments.

import ./pairing {
  Fraction, Pair, Pairing, Point, Position, are_measured, at_vertex, dog_end, dog_start,
  goes_forward, offset, on_segment, pair_of, pairing_of,
}
import ./space/choice
import ./space/ends
import ./space/map { is_blocked }
import ./space/padding
import ./space/reach { Reach }
import ./space/scene { Scene, Vector }
import ./space/segment {
  Place, beginning, cut, end_of, place_of, position_of, segment_at, segment_count,
  squared_distance_to,
}
import ./space/shortcuts
import ./space/stops
import ./space/ways { Way }

// The finest goal for a bracket is more than 2^-50 of the longest distance. So it never takes this
// many doublings to get from the one to the other, or this many halvings to get back.
const max_tries = 64

// The true distance is at least `low` and at most `high`, rounding included. So is the pairing's
// `leash()`, which is the best single estimate.
pub data Bounds { low: F64, high: F64, pairing: Pairing }

pub fn pair_within(person: [Point], dog: [Point], scene: Scene, leash: F64) -> Pairing? {
  proved require scene.has_sizes(person.size, dog.size)
  claim if result is some(found) { found.is_sound(person, dog) } else { is_blocked(scene, leash) }
  claim if person == dog { result is some(found) and found.is_in_step() }

  if person == dog { return in_step(person, dog) }

  reached = try reach.explore(scene, leash)
  walk_whole(person, dog, scene, reached)
}

// Like `pair_within`, for a scene in which any part of the dog's path will do.
pub fn pair_part_within(person: [Point], dog: [Point], scene: Scene, leash: F64) -> Pairing? {
  proved require scene.has_sizes(person.size, dog.size)
  claim if result is some(found) {
    found.is_sound_for_part(person, dog)
  } else {
    is_blocked(scene, leash)
  }

  claim if person == dog { result is some(found) and found.is_in_step() }

  if person == dog { return in_step(person, dog) }

  walk_part(person, dog, scene, leash, try reach.explore(scene, leash))
}

// Like `pair_within`, for the one part of the dog's path that leads from `start` to `end`.
pub fn pair_between(
  person: [Point],
  dog: [Point],
  scene: Scene,
  leash: F64,
  start: Position,
  end: Position,
) -> Pairing? {
  proved require scene.has_sizes(person.size, dog.size), start.lies_on(dog), end.lies_on(dog)
  claim if result is some(found) {
    found.is_sound_for_part(person, dog)
      and dog_start(found).is_same(start)
      and dog_end(found).is_same(end)
  }

  // The start or the end may be at the very limit of the leash that it was chosen on.
  padded = padding.as_chosen(scene, leash)
  first = pair_of(person, dog, at_vertex(person, 0), start)
  last = pair_of(person, dog, at_vertex(person, person.size - 1), end)
  if max(first.gap, last.gap) > padding.as_searched(scene, padded) { return none }

  (from, to) = (place_of(dog, start), place_of(dog, end))
  reached = try reach.explore_from(scene, padded, from)
  earliest = try reached.last.low_on(to.segment)
  if earliest > to.fraction { return none }

  walk(person, dog, scene, ways.trace(scene, reached, from, to))
}

// The precision has to be no finer than the scene's rounding.
pub fn bounds(person: [Point], dog: [Point], scene: Scene, precision: F64) -> Bounds {
  proved require scene.has_sizes(person.size, dog.size)
  claim result.pairing.is_sound(person, dog)
    and is_ruled_out(scene, gap_at_ends(person, dog), result.low)
  claim if person == dog { result.pairing.is_in_step() }

  if person == dog {
    return Bounds { low: 0.0, high: 0.0, pairing: in_step(person, dog) }
  }

  goal = padding.goal(scene, precision)
  bracket = narrow_bracket(scene, gap_at_ends(person, dog), goal)
  found = walk_eased_whole(person, dog, scene, bracket)
  pairing = with_sure_spot(person, dog, scene, bracket, precision, found)
    else walk_eased_whole(person, dog, scene, bracket.finest(scene))
  Bounds { low: bracket.low, high: padding.upper_bound(scene, pairing.leash()), pairing }
}

// Like `bounds`, for a scene in which any part of the dog's path will do. The part is chosen from
// those that fit a leash that's no shorter than its pairing's, so it's also the choice for that.
pub fn part_bounds(person: [Point], dog: [Point], scene: Scene, precision: F64) -> Bounds {
  proved require scene.has_sizes(person.size, dog.size)
  claim result.pairing.is_sound_for_part(person, dog)
    and is_ruled_out(scene, gap_to_reach_ends(scene), result.low)
  claim if person == dog { result.pairing.is_in_step() }

  if person == dog {
    return Bounds { low: 0.0, high: 0.0, pairing: in_step(person, dog) }
  }

  goal = padding.goal(scene, precision)
  bracket = narrow_bracket(scene, gap_to_reach_ends(scene), goal)
  too_short = bracket.too_short(scene)
  chosen = walk_part(person, dog, scene, bracket.enough, bracket.reached)
  found = eased(person, dog, scene, too_short, chosen)
  pairing = match take with_sure_spot(person, dog, scene, bracket, precision, found) {
    some(sure) if not may_be_held_by_an_end(sure, too_short) => sure
    else => walk_loosened_part(person, dog, scene, bracket.finest(scene))
  }

  Bounds { low: bracket.low, high: padding.upper_bound(scene, pairing.leash()), pairing }
}

// `low` is 0, or what the ends alone need less the padding, or a leash that no way gets through
// on.
pub spec fn is_ruled_out(scene: Scene, at_ends: F64, low: F64) -> Bool {
  low == 0.0 or identical(low, at_ends - scene.padding()) or is_blocked(scene, low)
}

// Every pairing needs this much, since it has both beginnings and both ends.
pub fn gap_at_ends(person: [Point], dog: [Point]) -> F64 {
  claim every pairing: Pairing {
    if pairing.is_sound(person, dog) { result <= pairing.leash() }
  }

  first = pair_of(person, dog, at_vertex(person, 0), at_vertex(dog, 0))
  last = pair_of(person, dog, at_vertex(person, person.size - 1), at_vertex(dog, dog.size - 1))
  max(first.gap, last.gap)
}

// Every part needs this much, since the dog has to be somewhere when the person starts and
// finishes.
pub fn gap_to_reach_ends(scene: Scene) -> F64 {
  to_first = squared_distance_to(scene.dog, scene.person[0])
  to_last = squared_distance_to(scene.dog, scene.person[scene.person.size - 1])
  scene.unscaled(max(to_first, to_last).sqrt())
}

// Returns what a stray point needs just to reach the other path, which is often the distance. A
// point that's far off is at an end of its path's longest segment.
fn gap_at_stray_point(scene: Scene) -> F64 {
  person = squared_gap_at_longest(scene.person, scene.dog)
  dog = if scene.scope is :any_part { 0.0 } else { squared_gap_at_longest(scene.dog, scene.person) }
  scene.unscaled(max(person, dog).sqrt())
}

fn squared_gap_at_longest(path: [Vector], other: [Vector]) -> F64 {
  var longest = segment_at(path, 0)
  for index in 1..segment_count(path) {
    run = segment_at(path, index)
    if run.squared_length() > longest.squared_length() { longest = run }
  }

  max(squared_distance_to(other, longest.start), squared_distance_to(other, longest.end))
}

// The distance is at least `low`, and the search got through with the leash `enough`.
data Bracket { low: F64, enough: F64, reached: Reach }

// Returns a leash that's within the precision of the distance, but still too short once a search
// has added its padding.
fn Bracket.too_short(self, scene: Scene) -> F64 { padding.too_short(scene, @low) }

// Returns a bracket that's narrower than the rounding, so only the best ways get through.
fn Bracket.finest(self, scene: Scene) -> Bracket {
  goal = padding.finest_goal(scene)

  // A coarse precision can leave `enough` far too long, or infinite, so that starts from below.
  if @enough > 2.0 * @low { narrow_bracket(scene, @low, goal) } else { halved(scene, self, goal) }
}

fn narrow_bracket(scene: Scene, at_ends: F64, goal: F64) -> Bracket {
  claim is_ruled_out(scene, at_ends, result.low)

  halved(scene, first_bracket(scene, at_ends, goal), goal)
}

// Halves a bracket until it's no wider than the goal.
fn halved(scene: Scene, take bracket: Bracket, goal: F64) -> Bracket {
  claim identical(result.low, (old bracket).low) or is_blocked(scene, result.low)

  for _ in 0..max_tries {
    if bracket.enough - bracket.low <= goal { break }
    leash = bracket.low + (bracket.enough - bracket.low) / 2.0
    match reach.explore(scene, leash) {
      some(reached) => bracket = Bracket { low: bracket.low, enough: leash, reached }
      none => bracket.low = leash
    }
  }

  bracket
}

// Doubles the leash that the ends need until it's enough. A long leash reaches more of the map, so
// it's cheaper to come up from below. It skips to just short of what a stray point needs, and then
// tries that, which usually leaves nothing to halve.
fn first_bracket(scene: Scene, at_ends: F64, goal: F64) -> Bracket {
  claim is_ruled_out(scene, at_ends, result.low)

  // On paths with no stray point, a few doublings get as far as the guess does.
  guess = gap_at_stray_point(scene)
  stray = if guess > 8.0 * max(at_ends, goal) { guess } else { 0.0 }
  var low = max(padding.lower_bound(scene, at_ends), 0.0), leash = at_ends
  for _ in 0..max_tries {
    if reach.explore(scene, leash) is some(reached) {
      return Bracket { low, enough: leash, reached }
    }

    low = leash
    leash = if low < stray - goal {
      stray - goal / 2.0
    } else if low < stray {
      stray
    } else {
      max(2.0 * low, goal)
    }
  }

  panic("a leash that spans both paths is enough")
}

// Pairs two equal paths point by point. A search goes by distances, so it can't tell a repeated
// point from its twin, and could let one walker get ahead there.
fn in_step(person: [Point], dog: [Point]) -> Pairing {
  pairing_of(List.filled_by(person.size, k => {
    pair_of(person, dog, at_vertex(person, k), at_vertex(dog, k))
  }))
}

fn walk_whole(person: [Point], dog: [Point], scene: Scene, reached: Reach) -> Pairing {
  proved require scene.has_sizes(person.size, dog.size)
  claim result.is_sound(person, dog)

  walk(person, dog, scene, ways.trace(scene, reached, beginning, end_of(scene.dog)))
}

fn walk_eased_whole(person: [Point], dog: [Point], scene: Scene, bracket: Bracket) -> Pairing {
  proved require scene.has_sizes(person.size, dog.size)
  claim result.is_sound(person, dog)

  found = walk_whole(person, dog, scene, bracket.reached)
  eased(person, dog, scene, bracket.too_short(scene), found)
}

fn walk_part(person: [Point], dog: [Point], scene: Scene, leash: F64, reached: Reach) -> Pairing {
  proved require scene.has_sizes(person.size, dog.size)
  claim result.is_sound_for_part(person, dog)

  walk(person, dog, scene, choice.choose(scene, leash, reached))
}

// The leash is tautest while the dog waits at its start or end, and nearly as taut somewhere else.
fn may_be_held_by_an_end(found: Pairing, too_short: F64) -> Bool {
  spot = found.tautest
  is_waiting = (spot.dog == dog_start(found) and spot != found.pairs[0])
    or (spot.dog == dog_end(found) and spot != found.pairs[found.pairs.size - 1])
  is_waiting and found.pairs.any(pair => pair.gap > too_short and pair.dog != spot.dog)
}

// Chooses the part for the finest bracket, and then takes the strain off its start and end. They
// move by so little that they're still the rules' choice, up to rounding.
fn walk_loosened_part(person: [Point], dog: [Point], scene: Scene, bracket: Bracket) -> Pairing {
  proved require scene.has_sizes(person.size, dog.size)
  claim result.is_sound_for_part(person, dog)

  too_short = bracket.too_short(scene)
  chosen = choice.choose(scene, bracket.enough, bracket.reached)
  tight = walk(person, dog, scene, chosen)

  start =
    ends.loosened_start(scene, too_short, chosen.start, passed(scene, tight, dog_start(tight)))
  end = ends.loosened_end(scene, too_short, chosen.end, passed(scene, tight, dog_end(tight)))
  var dog_segments = chosen.dog_segments
  dog_segments[dog_segments.size - 1] = end.segment
  found = walk(person, dog, scene, ways.pieced_together(scene, start, end, dog_segments))
  eased(person, dog, scene, too_short, found)
}

// Returns the person's vertices at which the dog is at one position.
fn passed(scene: Scene, found: Pairing, dog: Position) -> List<Vector> {
  waiting = found.pairs.filter(pair => pair.dog == dog and pair.person.fraction == 0.0)
  waiting.map(pair => scene.person[pair.person.vertex])
}

// Takes an eased pairing, and returns none if a better way of walking may have its spot elsewhere.
//
// A bottleneck that every way has to pass is taut in this one too. So the spot is sure if nothing
// else is taut, or if this is a best way.
fn with_sure_spot(
  person: [Point],
  dog: [Point],
  scene: Scene,
  bracket: Bracket,
  precision: F64,
  take found: Pairing,
) -> Pairing? {
  proved require scene.has_sizes(person.size, dog.size), found.is_sound_for_part(person, dog)
  claim if result is some(sure) {
    sure.is_sound_for_part(person, dog)
      and dog_start(sure).is_same(dog_start(old found))
      and dog_end(sure).is_same(dog_end(old found))
  }

  // On a leash that's no longer than the precision, no place can stand out by more than that.
  if found.leash() <= precision { return found }

  is_best = found.leash() - bracket.low <= scene.rounding()
  if is_best or not has_several_taut(found, bracket.too_short(scene)) { return found }

  // A wide detour has several taut pairs too, but there a small change usually makes a best way.
  improved = match leash_around_spot(person, dog, scene, bracket, found) {
    some(leash) => with_shortcuts(person, dog, scene, leash, found)
    none => found
  }

  shorter = padding.just_short_of(scene, improved.leash())
  if reach.explore(scene, shorter) is not none { return none }

  eased(person, dog, scene, padding.too_short(scene, shorter), improved)
}

// Returns the leash that the piece of the pairing around the spot needs, if it's less than it has.
fn leash_around_spot(
  person: [Point],
  dog: [Point],
  scene: Scene,
  bracket: Bracket,
  found: Pairing,
) -> F64? {
  (from, to) = try piece_around_spot(found, bracket.too_short(scene))
  piece = scene.with_whole_paths(
    cut(scene.person, place_of(person, from.person), place_of(person, to.person)),
    cut(scene.dog, place_of(dog, from.dog), place_of(dog, to.dog)),
  )

  shorter = padding.just_short_of(scene, found.leash())
  reached = try reach.explore(piece, shorter)
  finest = Bracket { low: bracket.low, enough: shorter, reached }.finest(piece)
  padding.as_searched(scene, finest.enough)
}

// Returns the nearest slack pair on each side of the spot at which both walkers are a leash's
// length from it, or none if so much of the pairing lies between them that it would save little
// time.
fn piece_around_spot(found: Pairing, too_short: F64) -> (Pair, Pair)? {
  (pairs, spot) = (found.pairs[..], found.tautest)
  at = pairs.find(spot) else panic("the spot is one of the pairs")
  first = pairs[..at].find_last_where(pair => is_clear_of(spot, too_short, pair)) else 0
  steps =
    pairs[at..].find_where(pair => is_clear_of(spot, too_short, pair)) else pairs.size - 1 - at
  if at + steps - first > pairs.size / 3 { none } else { (pairs[first], pairs[at + steps]) }
}

fn is_clear_of(spot: Pair, too_short: F64, pair: Pair) -> Bool {
  pair.gap <= too_short
    and apart(pair.person, spot.person) > spot.gap
    and apart(pair.dog, spot.dog) > spot.gap
}

fn apart(a: Position, b: Position) -> F64 {
  step = offset(a.point, b.point)
  step.x.hypot(step.y).hypot(step.z)
}

fn has_several_taut(found: Pairing, too_short: F64) -> Bool {
  found.pairs.count(pair => pair.gap > too_short) > 1
}

// Returns a pairing with the same start and end that's tautest at a real bottleneck, which is a
// place that the leash `too_short` has no way around.
fn eased(
  person: [Point],
  dog: [Point],
  scene: Scene,
  too_short: F64,
  take found: Pairing,
) -> Pairing {
  proved require scene.has_sizes(person.size, dog.size), found.is_sound_for_part(person, dog)
  claim result.is_sound_for_part(person, dog)
  claim dog_start(result).is_same(dog_start(old found))
  claim dog_end(result).is_same(dog_end(old found))

  // Some place needs more than that leash, so if only one has more, it's that one.
  if too_short <= 0.0 or not has_several_taut(found, too_short) { return found }

  with_shortcuts(person, dog, scene, too_short, found)
}

// Returns a pairing with the same start and end, which keeps within the leash where there's a way.
fn with_shortcuts(
  person: [Point],
  dog: [Point],
  scene: Scene,
  leash: F64,
  take found: Pairing,
) -> Pairing {
  proved require scene.has_sizes(person.size, dog.size), found.is_sound_for_part(person, dog)
  claim result.is_sound_for_part(person, dog)
  claim dog_start(result).is_same(dog_start(old found))
  claim dog_end(result).is_same(dog_end(old found))

  way = shortcuts.slackened(person, dog, scene, leash, found) else return found
  prove dog_start(found).lies_on(dog) and dog_end(found).lies_on(dog)
  walk(person, dog, scene, way)
}

// Turns a way into a pairing, with a pair for each vertex that's passed. The walkers take turns to
// pass as many vertices as they can while the other stays on one segment.
fn walk(person: [Point], dog: [Point], scene: Scene, way: Way) -> Pairing {
  proved require scene.has_sizes(person.size, dog.size), way.goes_forward(scene)
  require way.start.segment <= way.dog_segments[0], way.end.segment < segment_count(scene.dog)
  require way.start.segment < way.end.segment or way.start.fraction <= way.end.fraction
  claim result.is_sound_for_part(person, dog)
  claim result.pairs[0].dog.is_same(position_of(dog, way.start))
  claim latest(result.pairs).dog.is_same(position_of(dog, way.end))

  Way { start, end, dog_segments } = way
  var pairs: List<Pair> = [pair_of(person, dog, at_vertex(person, 0), position_of(dog, start))]
  var i = 0, j: Int = start.segment  // The segments that the person and the dog are on.
  loop {
    // Every pair comes from `pair_of`, on positions that lie on the paths.
    invariant are_measured(person, dog, pairs)
    invariant 0 <= i < dog_segments.size and start.segment <= j <= dog_segments[i]
    invariant pairs.size > 0 and pairs[0].dog.is_same(position_of(dog, start))
    invariant goes_forward(pairs) and latest(pairs).person.is_at(i)
    invariant latest(pairs).dog.is_on(dog, j)
    invariant j < end.segment or latest(pairs).dog.is_no_later(j, end.fraction)
    invariant i == dog_segments.size - 1
      or j < dog_segments[i]
      or (j == start.segment and pairs.size == 1)

    spec from = j
    spec before = pairs
    person_stops = stops.choose(segment_at(scene.person, i), scene.dog[j + 1..dog_segments[i] + 1])
    for k, stop in person_stops {
      invariant pairs.size > 0 and identical(pairs[0], before[0])
      invariant j == from + k and goes_forward(pairs) and are_measured(person, dog, pairs)
      invariant if k == 0 {
        identical(pairs, before)
      } else {
        latest(pairs).dog.is_at(j)
          and latest(pairs).person.is_same(on_segment(person, i, person_stops[k - 1]))
      }

      j += 1
      move_to(edit pairs, pair_of(person, dog, on_segment(person, i, stop), at_vertex(dog, j)))
    }

    if i == dog_segments.size - 1 { break }

    var last = i + 1
    while last < dog_segments.size - 1 and dog_segments[last] == j { last += 1 }

    spec first = i
    spec middle = pairs
    low = if j == start.segment { start.fraction } else { 0.0 }
    high = if j == end.segment { end.fraction } else { 1.0 }
    dog_stops =
      stops.choose_between(segment_at(scene.dog, j), scene.person[i + 1..last + 1], low, high)
    for k, stop in dog_stops {
      invariant pairs.size > 0 and identical(pairs[0], middle[0])
      invariant i == first + k and goes_forward(pairs) and are_measured(person, dog, pairs)
      invariant if k == 0 {
        identical(pairs, middle)
      } else {
        latest(pairs).person.is_at(i)
          and latest(pairs).dog.is_same(on_segment(dog, j, dog_stops[k - 1]))
      }

      i += 1
      move_to(edit pairs, pair_of(person, dog, at_vertex(person, i), on_segment(dog, j, stop)))
    }
  }

  person_end = at_vertex(person, person.size - 1)
  move_to(edit pairs, pair_of(person, dog, person_end, position_of(dog, end)))
  pairing_of(pairs)
}

// Two vertices that are passed at the same moment make just one pair.
fn move_to(edit pairs: List<Pair>, pair: Pair) {
  if places(pairs[pairs.size - 1]) != places(pair) { pairs.push(pair) }
}

fn places(pair: Pair) -> (Size, Fraction, Size, Fraction) {
  (pair.person.vertex, pair.person.fraction, pair.dog.vertex, pair.dog.fraction)
}

spec fn latest(pairs: [Pair]) -> Pair {
  require pairs.size > 0

  pairs[pairs.size - 1]
}
