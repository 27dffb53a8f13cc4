// Boxes around runs of a path's segments, so that a search can cross a wide open part of the map in
// a few steps.

import ./scene { Vector }
import ./segment { Segment }

// Each box holds this many of the level below.
const fan = 4

data Bounding { low: Vector, high: Vector }

// `levels[n]` has a box for each whole run of fan^(n + 1) segments.
pub type Boxes { levels: List<List<Bounding>> = [] }

pub fn Boxes.new(path: [Vector]) -> Boxes {
  var boxes = Boxes {}
  var level = List.filled_by(path.size - 1, k => {
    Bounding { low: path[k].min(path[k + 1]), high: path[k].max(path[k + 1]) }
  })

  while level.size >= fan {
    level = List.filled_by(level.size / fan, k => around(level[k * fan..(k + 1) * fan]))
    boxes.levels.push(level)
  }

  boxes
}

fn around(parts: [Bounding]) -> Bounding {
  var box = parts[0]
  for part in parts {
    box = Bounding { low: box.low.min(part.low), high: box.high.max(part.high) }
  }

  box
}

// Returns how many segments from `first` on are known to be within the leash of all of `other`.
// It may return fewer than there are, or 0.
pub fn Boxes.count_near(self, first: Size, other: Segment, squared_leash: F64) -> Size {
  var count = 0, index = first
  for level in @levels {
    if index % fan != 0 { break }
    index /= fan
    box = level.get(index) else break
    if max(box.furthest(other.start), box.furthest(other.end)) > squared_leash { break }
    count = max(count, 1) * fan
  }

  count
}

// Returns the squared distance to the furthest corner. Even with rounding, that's no less than what
// `Segment.span_near` works out for a vertex in the box, so the way back agrees with the search.
fn Bounding.furthest(self, point: Vector) -> F64 {
  (point - @low).max(@high - point).length_squared()
}
