// Why a search that gives up has missed no way through the map.

part of reach

// How early on its segment `j` the dog can be when the person is at vertex `i`, worked out cell by
// cell with no shortcuts.
spec fn earliest_dog(scene: Scene, squared_leash: F64, i: Int, j: Int) -> F64? {
  decreases max(i + j, 0)
  claim if result is some(low) { low >= 0.0 and 0 <= j < segment_count(scene.dog) }

  if not (i >= 0 and 0 <= j < segment_count(scene.dog)) { return none }
  if i == 0 and scene.scope is :any_part {
    return first_in(span_near(scene.dog, j, scene.person, 0, squared_leash), 0.0)
  }

  if i == 0 {
    return if j == 0 { 0.0 } else { none }
  }

  from = if earliest_person(scene, squared_leash, i - 1, j) is none {
    earliest_dog(scene, squared_leash, i - 1, j)
  } else {
    0.0
  }

  first_in(span_near(scene.dog, j, scene.person, i, squared_leash), from)
}

// How early on their segment `i` the person can be when the dog is at vertex `j`.
spec fn earliest_person(scene: Scene, squared_leash: F64, i: Int, j: Int) -> F64? {
  decreases max(i + j, 0)
  claim if result is some(low) { low >= 0.0 }

  if not (i >= 0 and j > 0) { return none }

  from = if earliest_dog(scene, squared_leash, i, j - 1) is none {
    earliest_person(scene, squared_leash, i, j - 1)
  } else {
    0.0
  }

  first_in(span_near(scene.person, i, scene.dog, j, squared_leash), from)
}

spec fn first_in(span: Span?, from: F64?) -> F64? {
  if span is some(part) and from is some(at) and at <= part.high and part.low <= part.high {
    if at < part.low { part.low } else { at }
  } else {
    none
  }
}

// None stands for never.
spec fn is_no_later(a: F64?, b: F64?) -> Bool {
  if b is some(late) { a is some(early) and early <= late } else { true }
}

// The stretches are in order, and don't overlap.
spec fn Row.is_ordered(self) -> Bool {
  (every stretch in @stretches { stretch.first <= stretch.last })
    and every a in 0..@stretches.size {
      every b in a + 1..@stretches.size { @stretches[a].last < @stretches[b].first }
    }
}

spec fn Row.ends_before(self, column: Int) -> Bool {
  every stretch in @stretches { stretch.last < column }
}

spec fn Stretch.covers(self, column: Int, fraction: F64) -> Bool {
  @first <= column <= @last and (if column == @first { @low } else { 0.0 }) <= fraction
}

spec fn Row.covers(self, column: Int, fraction: F64) -> Bool {
  any stretch in @stretches { stretch.covers(column, fraction) }
}

spec fn Row.has_room_for(self, stretch: Stretch) -> Bool {
  @is_ordered() and @ends_before(stretch.first) and stretch.first <= stretch.last
}

// The row has all that it had before, the new stretch, and nothing else.
spec fn Row.is_extended(self, before: Row, stretch: Stretch) -> Bool {
  @is_ordered() and @ends_before(stretch.last + 1) and every j in 0..stretch.last + 1 {
    every fraction: F64 {
      @covers(j, fraction) == (before.covers(j, fraction) or stretch.covers(j, fraction))
    }
  }
}

// Up to the column `end`, the row has everywhere that the dog can be.
spec fn Row.misses_nothing(self, scene: Scene, squared_leash: F64, end: Int) -> Bool {
  every j in 0..end {
    if earliest_dog(scene, squared_leash, @vertex, j) is some(low) { @covers(j, low) }
  }
}

spec fn Row.is_complete(self, scene: Scene, squared_leash: F64) -> Bool {
  @is_ordered() and @misses_nothing(scene, squared_leash, segment_count(scene.dog))
}

// Along cells that can't be entered from the row before, the person only gets later.
proof fn no_way_in(scene: Scene, squared_leash: F64, i: Int, from: Int, to: Int) {
  require 0 <= i, 0 <= from <= to
  require every j in from..to { earliest_dog(scene, squared_leash, i, j) is none }
  decreases to - from
  claim is_no_later(
    earliest_person(scene, squared_leash, i, from),
    earliest_person(scene, squared_leash, i, to),
  )
  claim if earliest_person(scene, squared_leash, i, from) is none {
    every j in from..to { earliest_dog(scene, squared_leash, i + 1, j) is none }
  }

  if from < to { no_way_in(scene, squared_leash, i, from, to - 1) }
}

// No way comes into a cell earlier than the earliest.
proof fn no_head_start(scene: Scene, squared_leash: F64, way: [Entry], k: Int) {
  require gets_through(scene, squared_leash, way), 0 <= k < way.size
  decreases k

  spec at = way[k]
  claim if k == 0 or way[k - 1].column == at.column {
    at.person == 0.0 and is_no_later(earliest_dog(scene, squared_leash, at.row, at.column), at.dog)
  } else {
    at.dog == 0.0
      and is_no_later(earliest_person(scene, squared_leash, at.row, at.column), at.person)
  }

  if k > 0 { no_head_start(scene, squared_leash, way, k - 1) }
}

// No way comes to a row in which the dog can't be anywhere.
proof fn stays_before(scene: Scene, squared_leash: F64, way: [Entry], k: Int, i: Int) {
  require gets_through(scene, squared_leash, way), 0 <= k < way.size, i > 0
  require every j in 0..segment_count(scene.dog) {
    earliest_dog(scene, squared_leash, i, j) is none
  }

  decreases k
  claim way[k].row < i

  if k > 0 {
    stays_before(scene, squared_leash, way, k - 1, i)
    no_head_start(scene, squared_leash, way, k)
  }
}

proof fn none_gets_past(scene: Scene, squared_leash: F64, i: Int) {
  require 0 < i <= segment_count(scene.person)
  require every j in 0..segment_count(scene.dog) {
    earliest_dog(scene, squared_leash, i, j) is none
  }

  claim every way: List<Entry> {
    if gets_through(scene, squared_leash, way) { false }
  } by {
    stays_before(scene, squared_leash, way, way.size - 1, i)
  }
}

proof fn ends_in_last_cell(scene: Scene, squared_leash: F64) {
  require scene.scope is :whole_path

  spec last =
    earliest_dog(scene, squared_leash, segment_count(scene.person), segment_count(scene.dog) - 1)
  claim every way: List<Entry> {
    if gets_through(scene, squared_leash, way) { last is not none }
  } by {
    no_head_start(scene, squared_leash, way, way.size - 1)
  }
}
