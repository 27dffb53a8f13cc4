// Widens a part to the first or last point of its route, if that's within a margin.
//
// Usually the person can just wait while the dog walks what's added. If that would break the leash,
// the wider part may still fit with another pairing, so that's searched for. If there's none, the
// start or end stays, since an accepted leash has to be respected.

import ./continuous { pair_between }
import ./pairing {
  Length, Pair, Pairing, Point, Position, at_vertex, dog_end, dog_start, pair_of, pairing_of,
}
import ./route_part { along, remaining }
import ./space/padding
import ./space/scene { Scene }

// `chosen` is the pairing for a part that fits the leash. So is the result.
pub fn widened(
  recording: [Point],
  route: [Point],
  scene: Scene,
  leash: F64,
  margin: F64,
  take chosen: Pairing,
) -> Pairing {
  proved require scene.has_sizes(recording.size, route.size)
  proved require chosen.is_sound_for_part(recording, route)
  spec start = dog_start(old chosen)
  spec end = dog_end(old chosen)
  claim result.is_sound_for_part(recording, route)
    and is_widened(route, scene, margin, old chosen, result)
  claim if start.is_at(0) and end.is_at(route.size - 1) {
    identical(result.pairs, (old chosen).pairs)
  }

  // What's within the margin does move, at least where the person can wait for the dog.
  claim if margin > 0.0
      and along(route, start) - scene.rounding() <= margin
      and reaches_back(recording, route, start, leash + scene.padding()) {
    dog_start(result).is_at(0)
  }

  claim if margin > 0.0
      and remaining(route, end) - scene.rounding() <= margin
      and reaches_on(recording, route, end, leash + scene.padding()) {
    dog_end(result).is_at(route.size - 1)
  }

  // Even a start that has only repeats of the first point before it stays.
  if margin == 0.0 { return chosen }

  is_start_near = is_within(scene, along(route, dog_start(chosen)), margin)
  is_end_near = is_within(scene, remaining(route, dog_end(chosen)), margin)

  // If the part fits with both ends moved, it fits with either, so they can move one at a time.
  var found = chosen
  if is_start_near {
    found = from_first_point(recording, route, scene, leash, found)
  }

  if is_end_near { found = to_last_point(recording, route, scene, leash, found) }
  found
}

// The start and the end have each stayed, or moved to an end of the route that's within the margin.
pub spec fn is_widened(
  route: [Point],
  scene: Scene,
  margin: F64,
  chosen: Pairing,
  found: Pairing,
) -> Bool {
  if margin == 0.0 { return identical(found, chosen) }

  (start, end) = (dog_start(chosen), dog_end(chosen))
  is_start_right = dog_start(found).is_same(start)
    or (dog_start(found).is_at(0) and along(route, start) - scene.rounding() <= margin)
  is_end_right = dog_end(found).is_same(end)
    or (dog_end(found).is_at(route.size - 1) and remaining(route, end) - scene.rounding() <= margin)
  is_start_right and is_end_right
}

// From the recording's first point, the leash reaches each of the route's up to `start`.
spec fn reaches_back(recording: [Point], route: [Point], start: Position, leash: F64) -> Bool {
  every k in 0..start.vertex + 1 { vertex_pair(recording, route, 0, k).gap <= leash }
}

// From its last point, the leash reaches each of the route's after `end`.
spec fn reaches_on(recording: [Point], route: [Point], end: Position, leash: F64) -> Bool {
  every k in end.vertex + 1..route.size {
    vertex_pair(recording, route, recording.size - 1, k).gap <= leash
  }
}

// Adding the rounding to a huge margin instead could make it infinite.
fn is_within(scene: Scene, length: Length, margin: F64) -> Bool {
  length - scene.rounding() <= margin
}

// Moves the start back to the route's first point, if the leash allows it.
fn from_first_point(
  recording: [Point],
  route: [Point],
  scene: Scene,
  leash: F64,
  take found: Pairing,
) -> Pairing {
  proved require scene.has_sizes(recording.size, route.size)
  proved require found.is_sound_for_part(recording, route)
  claim result.is_sound_for_part(recording, route)
  claim dog_end(result).is_same(dog_end(old found))
  claim dog_start(result).is_at(0) or identical(result, old found)
  claim if dog_start(old found).is_at(0) { identical(result.pairs, (old found).pairs) }
  claim if reaches_back(recording, route, dog_start(old found), leash + scene.padding()) {
    dog_start(result).is_at(0)
  }

  start = dog_start(found)
  skipped = if start.fraction == 0.0 { start.vertex } else { start.vertex + 1 }
  added = waiting_at(recording, route, 0, from: 0, to: skipped)
  if fit(scene, added, leash) { return pairing_of(added + found.pairs) }

  pair_between(recording, route, scene, leash, at_vertex(route, 0), dog_end(found)) else found
}

// Moves the end on to the route's last point, if the leash allows it.
fn to_last_point(
  recording: [Point],
  route: [Point],
  scene: Scene,
  leash: F64,
  take found: Pairing,
) -> Pairing {
  proved require scene.has_sizes(recording.size, route.size)
  proved require found.is_sound_for_part(recording, route)
  claim result.is_sound_for_part(recording, route)
  claim dog_start(result).is_same(dog_start(old found))
  claim dog_end(result).is_at(route.size - 1) or identical(result, old found)
  claim if dog_end(old found).is_at(route.size - 1) { identical(result.pairs, (old found).pairs) }
  claim if reaches_on(recording, route, dog_end(old found), leash + scene.padding()) {
    dog_end(result).is_at(route.size - 1)
  }

  end = dog_end(found)
  added = waiting_at(recording, route, recording.size - 1, from: end.vertex + 1, to: route.size)
  if fit(scene, added, leash) { return pairing_of(found.pairs + added) }

  last = at_vertex(route, route.size - 1)
  pair_between(recording, route, scene, leash, dog_start(found), last) else found
}

// The person waits at a vertex while the dog passes those in `from..to`.
fn waiting_at(
  recording: [Point],
  route: [Point],
  vertex: Size,
  from: Size,
  to: Size,
) -> List<Pair> {
  List.filled_by(to - from, k => vertex_pair(recording, route, vertex, from + k))
}

fn vertex_pair(recording: [Point], route: [Point], person: Size, dog: Size) -> Pair {
  pair_of(recording, route, at_vertex(recording, person), at_vertex(route, dog))
}

fn fit(scene: Scene, pairs: [Pair], leash: F64) -> Bool {
  pairs.all(pair => pair.gap <= padding.as_searched(scene, leash))
}
