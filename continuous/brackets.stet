// Closes in on the distance, by searching the map with one leash after another.

import ../pairing { Pairing, Point, at_vertex, pair_of }
import ../space/map { is_blocked }
import ../space/padding
import ../space/reach { Reach }
import ../space/scene { Scene, Vector }
import ../space/segment { segment_at, segment_count, squared_distance_to }

// The finest goal for a bracket is more than 2^-50 of the longest distance. So it never takes this
// many doublings to get from the one to the other, or this many halvings to get back.
const max_tries = 64

// A stray point has to need this many times the leash that the doubling starts from. A wrong guess
// wastes two searches, and three doublings get this far anyway, so ordinary paths go without.
const worth_a_guess = 8.0

// The distance is at least `low`, and the search got through with the leash `enough`.
pub data Bracket { low: F64, enough: F64, reached: Reach }

// Returns a leash that's within the precision of the distance, but still too short once a search
// has added its padding.
pub fn Bracket.too_short(self, scene: Scene) -> F64 { padding.too_short(scene, @low) }

// Returns a bracket that's narrower than the rounding, so only the best ways get through.
pub fn Bracket.finest(self, scene: Scene) -> Bracket {
  goal = padding.finest_goal(scene)

  // A coarse precision can leave `enough` far too long, or infinite, so that starts from below.
  if @enough > 2.0 * @low { narrow_bracket(scene, @low, goal) } else { halved(scene, self, goal) }
}

// `low` is 0, or what the ends alone need less the padding, or a leash that no way gets through
// on.
pub spec fn is_ruled_out(scene: Scene, at_ends: F64, low: F64) -> Bool {
  low == 0.0 or identical(low, at_ends - scene.padding()) or is_blocked(scene, low)
}

// Returns the leash that the ends alone need, which is where the search for a bracket starts.
pub fn gap_for_ends(person: [Point], dog: [Point], scene: Scene) -> F64 {
  match scene.scope {
    :whole_path => gap_at_ends(person, dog)
    :any_part => gap_to_reach_ends(scene)
  }
}

// Every pairing needs this much, since it has both beginnings and both ends.
pub fn gap_at_ends(person: [Point], dog: [Point]) -> F64 {
  claim every pairing: Pairing {
    if pairing.is_sound(person, dog) { result <= pairing.leash() }
  }

  first = pair_of(person, dog, at_vertex(person, 0), at_vertex(dog, 0))
  last = pair_of(person, dog, at_vertex(person, person.size - 1), at_vertex(dog, dog.size - 1))
  max(first.gap, last.gap)
}

// Every part needs this much, since the dog has to be somewhere when the person starts and
// finishes.
pub fn gap_to_reach_ends(scene: Scene) -> F64 {
  to_first = squared_distance_to(scene.dog, scene.person[0])
  to_last = squared_distance_to(scene.dog, scene.person[scene.person.size - 1])
  scene.unscaled(max(to_first, to_last).sqrt())
}

pub fn narrow_bracket(scene: Scene, at_ends: F64, goal: F64) -> Bracket {
  claim is_ruled_out(scene, at_ends, result.low)

  halved(scene, first_bracket(scene, at_ends, goal), goal)
}

// Halves a bracket until it's no wider than the goal.
fn halved(scene: Scene, take bracket: Bracket, goal: F64) -> Bracket {
  claim identical(result.low, (old bracket).low) or is_blocked(scene, result.low)

  for _ in 0..max_tries {
    if bracket.enough - bracket.low <= goal { break }
    leash = bracket.low + (bracket.enough - bracket.low) / 2.0
    match reach.explore(scene, leash) {
      some(reached) => bracket = Bracket { low: bracket.low, enough: leash, reached }
      none => bracket.low = leash
    }
  }

  bracket
}

// Tries what the ends need and any guesses, and then doubles the leash until it's enough. A long
// leash reaches more of the map, so it's cheaper to come up from below.
fn first_bracket(scene: Scene, at_ends: F64, goal: F64) -> Bracket {
  claim is_ruled_out(scene, at_ends, result.low)

  first_tries = [at_ends] + stray_point_guesses(scene, at_ends, goal)
  var low = max(padding.lower_bound(scene, at_ends), 0.0)
  for attempt in 0..max_tries {
    leash = first_tries.get(attempt) else max(2.0 * low, goal)
    if reach.explore(scene, leash) is some(reached) {
      return Bracket { low, enough: leash, reached }
    }

    low = leash
  }

  panic("a leash that spans both paths is enough")
}

// Returns a leash that's just short of what a stray point needs, and then that leash itself. This
// only saves time: it skips the doublings in between, and usually leaves nothing to halve.
fn stray_point_guesses(scene: Scene, at_ends: F64, goal: F64) -> List<F64> {
  stray = gap_at_stray_point(scene)
  if stray > worth_a_guess * max(at_ends, goal) { [stray - goal / 2.0, stray] } else { [] }
}

// Returns what a stray point needs just to reach the other path, which is often the distance. A
// point that's far off is at an end of its path's longest segment.
fn gap_at_stray_point(scene: Scene) -> F64 {
  person = squared_gap_at_longest(scene.person, scene.dog)
  dog = if scene.scope is :any_part { 0.0 } else { squared_gap_at_longest(scene.dog, scene.person) }
  scene.unscaled(max(person, dog).sqrt())
}

fn squared_gap_at_longest(path: [Vector], other: [Vector]) -> F64 {
  var longest = segment_at(path, 0)
  for index in 1..segment_count(path) {
    run = segment_at(path, index)
    if run.squared_length() > longest.squared_length() { longest = run }
  }

  max(squared_distance_to(other, longest.start), squared_distance_to(other, longest.end))
}
