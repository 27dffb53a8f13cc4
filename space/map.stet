// What it means for a leash to get through the map. Only claims use this, and it says nothing of
// how the map is searched.

import ./scene { Scene, Vector }
import ./segment { Span, segment_at, segment_count }

// The moment at which a way comes into a cell. The person is a fraction of the way along their
// segment `row`, and the dog along its segment `column`.
pub data Entry { row: Size, column: Size, person: F64, dog: F64 }

// No forward way stays within the leash, which is in the caller's units.
pub spec fn is_blocked(scene: Scene, leash: F64) -> Bool {
  every way: List<Entry> {
    not gets_through(scene, scene.padded(leash) * scene.padded(leash), way)
  }
}

// The way leads a cell at a time from the person's beginning to their end. The dog goes from its
// own beginning to its end too, unless any part of its path will do.
pub spec fn gets_through(scene: Scene, squared_leash: F64, way: [Entry]) -> Bool {
  way.size > 0
    and way[0].row == 0
    and way[0].person == 0.0
    and way[0].column < segment_count(scene.dog)
    and is_in(span_near(scene.dog, way[0].column, scene.person, 0, squared_leash), way[0].dog)
    and (every k in 1..way.size { is_crossing(scene, squared_leash, way[k - 1], way[k]) })
    and way[way.size - 1].row == segment_count(scene.person)
    and (scene.scope is :any_part or spans_whole_path(scene, way[0], way[way.size - 1]))
}

pub spec fn spans_whole_path(scene: Scene, first: Entry, last: Entry) -> Bool {
  first.column == 0
    and first.dog == 0.0
    and last.column == segment_count(scene.dog) - 1
    and last.dog == 1.0
}

// One walker passes a vertex. The other hasn't backed up, and is within the leash of that vertex.
pub spec fn is_crossing(scene: Scene, squared_leash: F64, from: Entry, to: Entry) -> Bool {
  if from.row >= segment_count(scene.person) or to.column >= segment_count(scene.dog) {
    return false
  }

  if to.row == from.row + 1 and to.column == from.column {
    to.person == 0.0
      and from.dog <= to.dog
      and is_in(span_near(scene.dog, to.column, scene.person, to.row, squared_leash), to.dog)
  } else {
    to.row == from.row
      and to.column == from.column + 1
      and to.dog == 0.0
      and from.person <= to.person
      and is_in(span_near(scene.person, to.row, scene.dog, to.column, squared_leash), to.person)
  }
}

// The part of a path's segment that's within the leash of a vertex of the other path. This is the
// search's own geometry, which is only tested. A path of one point starts and ends at that point.
pub spec fn span_near(
  path: [Vector],
  index: Int,
  other: [Vector],
  vertex: Int,
  squared_leash: F64,
) -> Span? {
  opaque

  if not (0 <= index < path.size and 0 <= vertex and other.size > 0) { return none }
  segment_at(path, index).span_near(other[min(vertex, other.size - 1)], squared_leash)
}

pub spec fn is_in(span: Span?, fraction: F64) -> Bool {
  span is some(part) and part.low <= fraction <= part.high
}

// If a slip above left no way that could get through, every leash would count as blocked, and the
// claims that use this would say nothing. Here's one in which each walker passes a vertex.
pub proof fn is_not_always_blocked(scene: Scene, squared_leash: F64) {
  require scene.has_sizes(2, 3)
  require every a in scene.person {
    every b in scene.dog {
      (a - b).length_squared() <= squared_leash and (b - a).length_squared() <= squared_leash
    }
  }

  claim gets_through(scene, squared_leash, [
    Entry { row: 0, column: 0, person: 0.0, dog: 0.0 },
    Entry { row: 0, column: 1, person: 0.5, dog: 0.0 },
    Entry { row: 1, column: 1, person: 0.0, dog: 1.0 },
  ])
}

// And here's one along a part, which is in the middle of the dog's second segment.
pub proof fn is_not_always_blocked_for_parts(scene: Scene, squared_leash: F64) {
  require scene.has_sizes(2, 4), scene.scope is :any_part
  require every a in scene.person {
    every b in scene.dog[1..3] { (a - b).length_squared() <= squared_leash }
  }

  claim gets_through(scene, squared_leash, [
    Entry { row: 0, column: 1, person: 0.0, dog: 0.25 },
    Entry { row: 1, column: 1, person: 0.0, dog: 0.75 },
  ])
}
