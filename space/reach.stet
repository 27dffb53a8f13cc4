// The map of which positions are close enough, and the search for a forward way through it.
//
// The map has a cell for each segment of the person's and each of the dog's. The part of a cell
// that's within the leash is convex, so only its edges matter. The search takes the person's
// vertices in order, and visits just the cells that can be reached.

part proofs/reach

import ./map { Entry, gets_through, is_blocked, span_near }
import ./scene { Scene }
import ./segment { Place, Span, beginning, segment_at, segment_count }

// A run of the dog's segments that can be reached. The first can be reached from the fraction `low`
// on, and the others from their starts, in each case for as far as the leash goes.
data Stretch { first: Size, low: F64, last: Size }

fn Stretch.low_on(self, segment: Size) -> F64? {
  if segment == @first { @low } else if @first < segment <= @last { 0.0 } else { none }
}

// Everywhere that the dog can be when the person is at one vertex, in order.
pub type Row { pub readonly vertex: Size, stretches: List<Stretch> }

// The first row, for a dog that starts at one place.
fn Row.starting_at(start: Place) -> Row {
  stretch = Stretch { first: start.segment, low: start.fraction, last: start.segment }
  Row { vertex: 0, stretches: [stretch] }
}

// The first row, for a dog that may start anywhere in range.
fn Row.starting_anywhere(scene: Scene, squared_leash: F64) -> Row {
  proved require scene.scope is :any_part
  claim result.vertex == 0 and result.is_complete(scene, squared_leash)

  var row = Row { vertex: 0, stretches: [] }
  for column in 0..segment_count(scene.dog) {
    invariant row.vertex == 0 and row.is_ordered() and row.ends_before(column)
    invariant row.misses_nothing(scene, squared_leash, column)

    if segment_at(scene.dog, column).span_near(scene.person[0], squared_leash) is some(span) {
      row.add(Stretch { first: column, low: span.low, last: column })
    }
  }

  row
}

// Returns the first fraction of one of the dog's segments that can be reached.
pub fn Row.low_on(self, segment: Size) -> F64? {
  claim if @is_ordered() and result is none {
    every stretch in @stretches { not (stretch.first <= segment <= stretch.last) }
  }

  @stretches.get(@stretches.partition_point(stretch => stretch.last < segment))?.low_on(segment)
}

// For a place that's in range, says whether it can be reached.
pub fn Row.has(self, place: Place) -> Bool {
  @low_on(place.segment) is some(low) and low <= place.fraction
}

// Returns the first of the dog's segments that can be reached, from this one on.
pub fn Row.first_from(self, segment: Size) -> Size? {
  stretch = try @stretches.get(@stretches.partition_point(stretch => stretch.last < segment))
  max(stretch.first, segment)
}

fn Row.add(edit self, stretch: Stretch) {
  claim @vertex == old @vertex
  claim if (old self).has_room_for(stretch) { @is_extended(old self, stretch) }

  if edit @stretches.last() is some(before)
      and before.last + 1 == stretch.first
      and stretch.low == 0.0 {
    before.last = stretch.last
  } else {
    @stretches.push(stretch)
  }
}

// Returns the row for the person's next vertex.
pub fn Row.next(self, scene: Scene, squared_leash: F64) -> Row {
  spec is_complete = @is_complete(scene, squared_leash)
  claim result.vertex == @vertex + 1
  claim if is_complete { result.is_complete(scene, squared_leash) }

  walked = segment_at(scene.person, @vertex)
  var row = Row { vertex: @vertex + 1, stretches: [] }
  var column = 0, ahead = 0  // `ahead` is the first stretch that doesn't end before `column`.

  // How early on `walked` the person can be when the dog starts the segment `column`.
  var person_low: F64? = none

  while column < segment_count(scene.dog) {
    // The search only moves forward, through the columns and through this row's stretches.
    invariant row.vertex == @vertex + 1 and 0 <= column and 0 <= ahead <= @stretches.size

    // So a stretch that it has left behind can't lead into any later column.
    invariant every k in 0..ahead { @stretches[k].last < column }
    invariant if is_complete { row.is_ordered() and row.ends_before(column) }
    invariant if is_complete { row.misses_nothing(scene, squared_leash, column) }
    invariant if is_complete {
      is_no_later(person_low, earliest_person(scene, squared_leash, @vertex, column))
    }

    while ahead < @stretches.size and @stretches[ahead].last < column { ahead += 1 }
    stretch = @stretches.get(ahead)

    // Before this column, no cell can be entered from this row, so skipping them loses nothing.
    spec next_entry = if stretch is some(entry) {
      max(column, entry.first)
    } else {
      segment_count(scene.dog)
    }

    proof if is_complete { no_way_in(scene, squared_leash, @vertex, column, next_entry) }
    if person_low is none { column = max(column, stretch?.first else break) }

    // Where nothing is out of range, the dog can run on while the person finishes the segment.
    open = if person_low is none {
      0
    } else {
      scene.dog_boxes.count_near(column, walked, squared_leash)
    }

    if open > 0 {
      proof if is_complete and (stretch is none or column + open <= next_entry) {
        no_way_in(scene, squared_leash, @vertex, column, column + open)
      }

      row.add(Stretch { first: column, low: 0.0, last: column + open - 1 })
      column += open
      if stretch is some(entry) and entry.first < column { person_low = 0.0 }
      continue
    }

    // Someone who starts a segment in this cell can go to any part of it that's close enough.
    dog_low = stretch?.low_on(column)
    prove if is_complete {
      is_no_later(dog_low, earliest_dog(scene, squared_leash, @vertex, column))
    }

    dog_from = if person_low is none { dog_low } else { 0.0 }
    person_from = if dog_low is none { person_low } else { 0.0 }

    run = segment_at(scene.dog, column)
    if dog_from is some(from) and run.first_near(walked.end, squared_leash, from) is some(low) {
      row.add(Stretch { first: column, low, last: column })
    }

    person_low = if person_from is some(from) {
      walked.first_near(run.end, squared_leash, from)
    } else {
      none
    }

    column += 1
  }

  row
}

// What a search leaves behind when it gets through. The whole map may not fit in memory, so only
// one row in each stride is kept, and the others can be worked out again from those.
pub type Reach {
  pub readonly squared_leash: F64,
  pub readonly kept: List<Row>,
  pub readonly last: Row,
}

// Returns none unless a forward way leads from both beginnings to both ends, of the dog's whole
// path or of any part, as the scene says. The leash is in the caller's units.
pub fn explore(scene: Scene, leash: F64) -> Reach? {
  claim if result is none { is_blocked(scene, leash) }

  squared_leash = scene.squared_padded(leash)
  if scene.scope is :any_part {
    return sweep(scene, squared_leash, Row.starting_anywhere(scene, squared_leash), _ => false)
  }

  last_column = segment_count(scene.dog) - 1
  person_end = scene.person[scene.person.size - 1]
  at_start = try segment_at(scene.dog, 0).span_near(scene.person[0], squared_leash)
  at_end = try segment_at(scene.dog, last_column).span_near(person_end, squared_leash)
  if at_start.low > 0.0 or at_end.high < 1.0 { return none }

  reached = try sweep(scene, squared_leash, Row.starting_at(beginning), _ => false)
  proof ends_in_last_cell(scene, squared_leash)
  if reached.last.low_on(last_column) is none { return none }
  reached
}

// Like `explore`, for a dog that starts at a place that's in range, and may finish anywhere.
pub fn explore_from(scene: Scene, leash: F64, start: Place) -> Reach? {
  sweep(scene, scene.squared_padded(leash), Row.starting_at(start), _ => false)
}

// Like `explore_from`, for a person who sets out from any vertex, and only goes as far as the first
// row that will do.
pub fn explore_until(
  scene: Scene,
  leash: F64,
  vertex: Size,
  start: Place,
  will_do: pure fn(Row) -> Bool,
) -> Reach? {
  first = Row { ..Row.starting_at(start), vertex }
  reached = try sweep(scene, scene.squared_padded(leash), first, will_do)
  if will_do(reached.last) { reached } else { none }
}

// Takes the person from the first row to their last vertex, or to an earlier row that's far enough.
// Returns none if the dog can't keep up.
fn sweep(
  scene: Scene,
  squared_leash: F64,
  take first: Row,
  is_far_enough: pure fn(Row) -> Bool,
) -> Reach? {
  spec is_complete = (old first).vertex == 0 and (old first).is_complete(scene, squared_leash)
  claim if is_complete {
    match result {
      some(reached) => reached.last.is_complete(scene, squared_leash)
        and (reached.last.vertex == segment_count(scene.person) or is_far_enough(reached.last))
      none => every way: List<Entry> { not gets_through(scene, squared_leash, way) }
    }
  }

  row_count = segment_count(scene.person)
  (stride, steps) = (row_count.isqrt(), row_count - first.vertex)
  var row = first, kept = List<Row>()
  for step in 0..steps {
    invariant if is_complete { row.vertex == step and row.is_complete(scene, squared_leash) }

    if step % stride == 0 { kept.push(row) }
    row = row.next(scene, squared_leash)
    if row.stretches.is_empty() {
      proof if is_complete { none_gets_past(scene, squared_leash, row.vertex) }
      return none
    }

    if is_far_enough(row) { break }
  }

  Reach { squared_leash, kept, last: row }
}
