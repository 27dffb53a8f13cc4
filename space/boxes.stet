// Boxes around runs of a path's segments, so that a search can cross a wide open part of the map in
// a few steps.

import ./scene { Vector }
import ./segment { Segment }

// Each box holds this many of the level below.
const fan = 4

data Bounding { low: Vector, high: Vector }

// `levels[n]` has a box for each whole run of fan^(n + 1) segments.
pub type Boxes { levels: List<List<Bounding>> = [] }

pub fn Boxes.new(path: [Vector]) -> Boxes {
  var boxes = Boxes {}
  var level = List.filled_by(path.size - 1, k => {
    Bounding { low: path[k].min(path[k + 1]), high: path[k].max(path[k + 1]) }
  })

  while level.size >= fan {
    level = List.filled_by(level.size / fan, k => around(level[k * fan..(k + 1) * fan]))
    boxes.levels.push(level)
  }

  boxes
}

fn around(parts: [Bounding]) -> Bounding {
  var box = parts[0]
  for part in parts {
    box = Bounding { low: box.low.min(part.low), high: box.high.max(part.high) }
  }

  box
}

// Returns how many segments from `first` on are known to be within the leash of all of `other`.
// It may return fewer than there are, or 0.
pub fn Boxes.count_near(self, first: Size, other: Segment, squared_leash: F64) -> Size {
  // This climbs to the largest box that starts at `first`, and comes down until one is in range.
  var depth = 0, index = first, count = 1
  while depth < @levels.size and index % fan == 0 and index / fan < @levels[depth].size {
    (depth, index, count) = (depth + 1, index / fan, count * fan)
  }

  for level in reverse 0..depth {
    box = @levels[level][index]
    if max(box.furthest(other.start), box.furthest(other.end)) <= squared_leash { return count }
    (index, count) = (index * fan, count / fan)
  }

  0
}

// Returns the squared distance to the furthest corner. Even with rounding, that's no less than what
// `Segment.span_near` works out for a vertex in the box, so the way back agrees with the search.
fn Bounding.furthest(self, point: Vector) -> F64 {
  (point - @low).max(@high - point).length_squared()
}
