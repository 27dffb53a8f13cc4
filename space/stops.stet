// Chooses where one walker stands on a segment while the other passes a run of vertices.
//
// The search's own positions are at the very end of the leash, so a pairing made of those would be
// taut everywhere. These are as close as they can be, whatever leash was asked about.

import ../pairing { Fraction }
import ./scene { Vector, longest_leash }
import ./segment { Segment }

// This narrows the longest leash to less than an epsilon.
const halvings = 56

// Returns a fraction for each vertex. They never decrease.
pub fn choose(segment: Segment, vertices: [Vector]) -> List<Fraction> {
  claim result.size == vertices.size
  claim every k in 1..result.size { result[k - 1] <= result[k] }

  var stops: List<Fraction> = vertices.map(vertex => segment.nearest(vertex))
  if stops.is_sorted() { return stops }

  // Each stretch in which the vertices double back is settled by itself, so that a small one
  // doesn't take up the leash that a larger one needs.
  least_ahead = held_back(stops)
  var start = 0, furthest = 0.0
  for end in 1..=stops.size {
    furthest = max(furthest, stops[end - 1])
    if end < stops.size and furthest > least_ahead[end] { continue }
    if end - start > 1 {
      push_forward(segment, vertices[start..end], edit stops[start..end])
    }

    start = end
  }

  held_back(stops)
}

// Like `choose`, for a walker who has to stay from `low` to `high`. What's in range of a vertex is
// all in one piece, so if any of that is allowed, a stop is still in range when it's moved in.
pub fn choose_between(
  segment: Segment,
  vertices: [Vector],
  low: Fraction,
  high: Fraction,
) -> List<Fraction> {
  require low <= high
  claim result.size == vertices.size
  claim every k in 1..result.size { result[k - 1] <= result[k] }
  claim every stop in result { low <= stop <= high }

  choose(segment, vertices).map(stop => min(max(stop, low), high))
}

// Lowers each stop that's beyond a later one.
fn held_back(take stops: List<Fraction>) -> List<Fraction> {
  claim result.size == (old stops).size
  claim every k in 1..result.size { result[k - 1] <= result[k] }

  var lowered = stops
  for k in reverse 1..lowered.size { lowered[k - 1] = min(lowered[k - 1], lowered[k]) }
  lowered
}

// Raises each stop to where the earlier vertices have pulled the walker, on the shortest leash that
// gets past them all.
fn push_forward(segment: Segment, vertices: [Vector], edit stops: [Fraction]) {
  var too_short = 0.0, enough = longest_leash
  for _ in 0..halvings {
    leash = (too_short + enough) / 2.0
    if can_pass(segment, vertices, leash) { enough = leash } else { too_short = leash }
  }

  var at = 0.0
  for k, vertex in vertices {
    at = segment.first_near(vertex, enough * enough, at) else panic("this leash was enough")
    stops[k] = max(stops[k], at)
  }
}

fn can_pass(segment: Segment, vertices: [Vector], leash: F64) -> Bool {
  var at = 0.0
  for vertex in vertices {
    at = segment.first_near(vertex, leash * leash, at) else return false
  }

  true
}
