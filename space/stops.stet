// Chooses where one walker stands on a segment while the other passes a run of vertices.
//
// The search's own positions are at the very end of the leash, so a pairing made of those would be
// taut everywhere. These are as close as they can be, whatever leash was asked about.

import ../pairing { Fraction }
import ./scene { Vector }
import ./segment { Segment }

// This narrows a segment to less than an epsilon.
const halvings = 56

// Returns a fraction for each vertex. They never decrease.
pub fn choose(segment: Segment, vertices: [Vector]) -> List<Fraction> {
  claim result.size == vertices.size
  claim every k in 1..result.size { result[k - 1] <= result[k] }

  var stops: List<Fraction> = vertices.map(vertex => segment.nearest(vertex))
  settle(segment, vertices, edit stops, 0.0, 1.0, halvings)
  stops
}

// Like `choose`, for a walker who has to stay from `low` to `high`. What's in range of a vertex is
// all in one piece, so if any of that is allowed, a stop is still in range when it's moved in.
pub fn choose_between(
  segment: Segment,
  vertices: [Vector],
  low: Fraction,
  high: Fraction,
) -> List<Fraction> {
  require low <= high
  claim result.size == vertices.size
  claim every k in 1..result.size { result[k - 1] <= result[k] }
  claim every stop in result { low <= stop <= high }

  choose(segment, vertices).map(stop => min(max(stop, low), high))
}

// Moves the stops to between `low` and `high`, and puts them in order by halving that range. A stop
// only leaves its nearest place if its vertex and another double back, and then its gap is no wider
// than those two need. So a lesser turn never takes up the leash that a greater one needs.
fn settle(
  segment: Segment,
  vertices: [Vector],
  edit stops: [Fraction],
  low: Fraction,
  high: Fraction,
  halvings_left: Size,
) {
  require low <= high, vertices.size == stops.size
  decreases halvings_left
  claim every stop in stops { low <= stop <= high }
  claim every k in 1..stops.size { stops[k - 1] <= stops[k] }

  for edit stop in stops { stop = min(max(stop, low), high) }
  if stops.is_sorted() { return }
  if halvings_left == 0 {
    stops.fill(low)
    return
  }

  // Most turns are of just two vertices, and the walker stands as far from one as from the other.
  if vertices is [ahead, behind] and segment.halfway(behind, ahead) is some(stop) {
    stops.fill(min(max(stop, stops[1]), stops[0]))
    return
  }

  middle = (low + high) / 2.0
  split = count_before(segment, vertices, stops, middle)

  // allow(deep-input): the depth is at most `halvings`.
  settle(segment, vertices[..split], edit stops[..split], low, middle, halvings_left - 1)
  settle(segment, vertices[split..], edit stops[split..], middle, high, halvings_left - 1)
}

// Returns how many of the vertices to pass before the walker goes beyond `middle`. Where an early
// one pulls forward and a late one pulls back, the one that's further away gets its side.
fn count_before(segment: Segment, vertices: [Vector], stops: [Fraction], middle: F64) -> Size {
  claim result <= stops.size

  place = segment.at(middle)
  var first = 0, end = stops.size
  while first < end {
    decreases end - first

    if stops[first] <= middle {
      first += 1
    } else if stops[end - 1] >= middle {
      end -= 1
    } else if (vertices[first] - place).length_squared()
        <= (vertices[end - 1] - place).length_squared() {
      first += 1
    } else {
      end -= 1
    }
  }

  first
}
