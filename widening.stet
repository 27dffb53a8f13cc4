// Widens a part to the first or last point of its route, if that's within a margin.
//
// Usually the person can just wait while the dog walks what's added. If that would break the leash,
// the wider part may still fit with another pairing, so that's searched for. If there's none, the
// start or end stays, since an accepted leash has to be respected.

import ./continuous { pair_between }
import ./pairing {
  Length, Pair, Pairing, Point, at_vertex, dog_end, dog_start, pair_of, pairing_of,
}
import ./route_part { along, remaining }
import ./space/scene { Scene }

// `chosen` is the pairing for a part that fits the leash. So is the result.
pub fn widened(
  recording: [Point],
  route: [Point],
  scene: Scene,
  leash: F64,
  margin: F64,
  take chosen: Pairing,
) -> Pairing {
  // Even a start that has only repeats of the first point before it stays.
  if margin == 0.0 { return chosen }

  // If the part fits with both ends moved, it fits with either, so they can move one at a time.
  var found = chosen
  if is_within(scene, along(route, dog_start(found)), margin) {
    found = from_first_point(recording, route, scene, leash, found)
  }

  if is_within(scene, remaining(route, dog_end(found)), margin) {
    found = to_last_point(recording, route, scene, leash, found)
  }

  found
}

// Adding the rounding to a huge margin instead could make it infinite.
fn is_within(scene: Scene, length: Length, margin: F64) -> Bool {
  length - scene.rounding() <= margin
}

// Moves the start back to the route's first point, if the leash allows it.
fn from_first_point(
  recording: [Point],
  route: [Point],
  scene: Scene,
  leash: F64,
  take found: Pairing,
) -> Pairing {
  start = dog_start(found)
  skipped = if start.fraction == 0.0 { start.vertex } else { start.vertex + 1 }
  added = waiting_at(recording, route, 0, from: 0, to: skipped)
  if fit(scene, added, leash) { return pairing_of(added + found.pairs) }

  pair_between(recording, route, scene, leash, at_vertex(route, 0), dog_end(found)) else found
}

// Moves the end on to the route's last point, if the leash allows it.
fn to_last_point(
  recording: [Point],
  route: [Point],
  scene: Scene,
  leash: F64,
  take found: Pairing,
) -> Pairing {
  end = dog_end(found)
  added = waiting_at(recording, route, recording.size - 1, from: end.vertex + 1, to: route.size)
  if fit(scene, added, leash) { return pairing_of(found.pairs + added) }

  last = at_vertex(route, route.size - 1)
  pair_between(recording, route, scene, leash, dog_start(found), last) else found
}

// The person waits at a vertex while the dog passes those in `from..to`.
fn waiting_at(
  recording: [Point],
  route: [Point],
  vertex: Size,
  from: Size,
  to: Size,
) -> List<Pair> {
  List.filled_by(to - from, k => {
    pair_of(recording, route, at_vertex(recording, vertex), at_vertex(route, from + k))
  })
}

fn fit(scene: Scene, pairs: [Pair], leash: F64) -> Bool {
  pairs.all(pair => pair.gap <= leash + scene.padding())
}
