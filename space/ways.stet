// Picks one way through the map, by going back from its end through what the search reached.
//
// A way says in which order the two pass their vertices. Walking it makes a pairing, which also
// says where each stands meanwhile. A route is always the user's path, of which a part is sought.

import ./guide { Guide }
import ./reach { Reach, Row }
import ./scene { Scene, Vector }
import ./segment { Place, segment_at, segment_count }

// How many segments a choice of way looks at. One isn't enough to see past a recording's jitter.
const lookback = 4

// The dog goes from `start` to `end`. For each of the person's segments, `dog_segments` has the one
// that the dog is on when it's finished.
pub data Way { start: Place, end: Place, dog_segments: List<Size> }

pub spec fn Way.goes_forward(self, scene: Scene) -> Bool {
  @dog_segments.size == segment_count(scene.person)
    and @dog_segments[@dog_segments.size - 1] == @end.segment
    and (every segment in @dog_segments { segment <= @end.segment })
    and every k in 1..@dog_segments.size { @dog_segments[k - 1] <= @dog_segments[k] }
}

// The search has to have set out from `start`, and reached `end`.
pub fn trace(scene: Scene, reach: Reach, start: Place, end: Place) -> Way {
  claim result.goes_forward(scene) and identical((result.start, result.end), (start, end))

  places = places_between(scene, reach, 0, segment_count(scene.person), end)
  Way { start, end, dog_segments: places.map(place => place.segment) }
}

// For a way that comes from several searches. That it goes forward is checked here, and not proved.
pub fn pieced_together(
  scene: Scene,
  start: Place,
  end: Place,
  take dog_segments: List<Size>,
) -> Way {
  require dog_segments.size == segment_count(scene.person)
  require dog_segments.is_sorted(), dog_segments.last() == end.segment
  claim result.goes_forward(scene) and identical((result.start, result.end), (start, end))

  Way { start, end, dog_segments }
}

// The same for a search from the person's vertex `first` to `last`. Returns the furthest that the
// dog can be along its segment, at each vertex after the first.
pub fn places_between(
  scene: Scene,
  reach: Reach,
  first: Size,
  last: Size,
  end: Place,
) -> List<Place> {
  require first < last
  claim result.size == last - first and result[result.size - 1].segment == end.segment
  claim every place in result { place.segment <= end.segment }
  claim every k in 1..result.size { result[k - 1].segment <= result[k].segment }

  var at = end, places: List<Place> = [end], guide = Guide(end.segment)

  // The rows that the search didn't keep are filled in as they're needed, and dropped once used.
  var rows = copy reach.kept
  for vertex in reverse first + 1..last {
    invariant places[places.size - 1].segment == at.segment

    while rows[rows.size - 1].vertex < vertex {
      decreases vertex - rows[rows.size - 1].vertex

      rows.push(rows[rows.size - 1].next(scene, reach.squared_leash))
    }

    row = rows.pop() else panic("the first row is always kept")
    walked = segment_at(scene.person, vertex)
    guide.follow(scene.dog, walked, reach.squared_leash)
    at = step_back(scene, reach.squared_leash, row, at, guide)
    guide.rejoin(scene.dog, walked, reach.squared_leash, at.segment)
    places.push(at)
  }

  places.reverse()
  places
}

// Takes the person back to the row's vertex from the next one, and the dog back with them.
//
// The dog goes back a segment at a time. Any place that it finds on the way would be a right
// answer, so only the last stop below is needed. The other two choose a place at which the leash is
// slack.
fn step_back(scene: Scene, squared_leash: F64, row: Row, from: Place, guide: Guide) -> Place {
  claim result.segment <= from.segment

  walked = segment_at(scene.person, row.vertex)
  goal = row.first_from(guide.segment) else guide.segment
  var found: Place? = none, person_limit = 1.0
  for column in reverse 0..from.segment + 1 {
    run = segment_at(scene.dog, column)
    dog_limit = if column == from.segment { from.fraction } else { 1.0 }
    if row.low_on(column) is some(low) and low <= dog_limit {
      span = run.span_near(walked.start, squared_leash) else panic("what's reached is in range")
      found = Place { segment: column, fraction: min(dog_limit, span.high) }

      // By choice: the dog is beside the person, and going further back wouldn't be slacker.
      is_beside = column <= goal or guide.is_usual(run.squared_distance(walked.start))
      if is_beside and should_stay(scene, row.vertex, column, has_moved: column < from.segment) {
        break
      }
    }

    // By choice: the dog has passed the guide's segment. Otherwise it could run on to the end of
    // the leash, which may span all the rest of its path, and would be looked at in row after row.
    if found is not none and column < goal { break }

    // Needed: for the dog to go back past this vertex, the person has to be within the leash of it,
    // and no further on than they were for the last one.
    person_limit = walked.last_near(run.start, squared_leash, person_limit) else break
  }

  found else panic("what's reached in one row was reached from the row before")
}

// A tie goes to whoever didn't move last, which keeps two equal paths in step.
fn should_stay(scene: Scene, i: Size, j: Size, has_moved: Bool) -> Bool {
  lead = dog_lead(scene, i, j)
  lead > 0.0 or (lead == 0.0 and has_moved)
}

// Compares the two orders in which a vertex of each path can be passed. It's positive if the leash
// is slacker when the dog goes first. Judged by one vertex alone, one walker would run on while the
// other put off a detour.
fn dog_lead(scene: Scene, i: Size, j: Size) -> F64 {
  (person, dog) = (scene.person[i], scene.dog[j])
  dog_first =
    nearest_before(scene.person, i, dog) + segment_at(scene.dog, j).squared_distance(person)
  person_first =
    nearest_before(scene.dog, j, person) + segment_at(scene.person, i).squared_distance(dog)
  person_first - dog_first
}

// Returns the squared distance from a point to the last few segments before a vertex.
fn nearest_before(path: [Vector], vertex: Size, point: Vector) -> F64 {
  var nearest = (point - path[vertex]).length_squared()
  for index in max(vertex - lookback, 0)..vertex {
    nearest = min(nearest, segment_at(path, index).squared_distance(point))
  }

  nearest
}
