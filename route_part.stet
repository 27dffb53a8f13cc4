// The part of a route that a recording is matched to.

import ./pairing { Length, Pairing, Point, Position, dog_end, dog_start, offset }

// The route from `start` to `end`, and its pairing with the whole recording. Positions count in
// the whole route's points. `start_along` and `end_along` are lengths along the route from its
// first point, and are infinite if they're too large for a float.
pub data Part {
  start: Position,
  end: Position,
  start_along: Length,
  end_along: Length,
  pairing: Pairing,
}

// The pairing leads from the beginnings of the recording and this part to their ends, and keeps
// every other rule for pairings.
pub spec fn Part.is_sound(self, recording: [Point], route: [Point]) -> Bool {
  @pairing.is_sound_for_part(recording, route)
    and identical(@start, @pairing.pairs[0].dog)
    and identical(@end, @pairing.pairs[@pairing.pairs.size - 1].dog)
}

// It's the whole route, and the two are always at vertices with the same index.
pub spec fn Part.is_in_step_with(self, route: [Point]) -> Bool {
  @start.is_at(0) and @end.is_at(route.size - 1) and @pairing.is_in_step()
}

// The least distance to any part is at least `low` and at most `high`, rounding included. So is the
// `leash()` of this part's pairing.
pub data PartBounds { low: F64, high: F64, part: Part }

// Returns the part that the dog covers in a pairing.
pub fn part_of(route: [Point], take pairing: Pairing) -> Part {
  (start, end) = (dog_start(pairing), dog_end(pairing))
  Part { start, end, start_along: along(route, start), end_along: along(route, end), pairing }
}

// Returns the length of the route before a position.
pub fn along(route: [Point], position: Position) -> Length {
  var length = 0.0
  for segment in 0..position.vertex { length += segment_length(route, segment) }
  if position.fraction == 0.0 { return length }
  length + position.fraction * segment_length(route, position.vertex)
}

// Returns the length of the route after a position. Taking `along` from the whole length would
// lose a short one in the rounding of a long route.
pub fn remaining(route: [Point], position: Position) -> Length {
  var length = 0.0
  for segment in position.vertex..route.size - 1 {
    share = if segment == position.vertex { 1.0 - position.fraction } else { 1.0 }
    length += share * segment_length(route, segment)
  }

  length
}

fn segment_length(route: [Point], segment: Size) -> F64 {
  step = offset(route[segment], route[segment + 1])
  step.x.hypot(step.y).hypot(step.z)
}
