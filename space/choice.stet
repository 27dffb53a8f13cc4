// Chooses a way from what a search reached. If any part of the dog's path will do, that means
// choosing among the parts that fit the leash.

import ./padding
import ./reach { Reach, Row }
import ./scene { Scene, Vector }
import ./segment { Place, beginning, end_of, mirrored, segment_at, segment_count }
import ./ways { Way }

// `reached` is from a search of this scene, with this leash.
pub fn way_through(scene: Scene, leash: F64, reached: Reach) -> Way {
  claim result.goes_forward(scene)
  claim if scene.scope is :whole_path {
    identical((result.start, result.end), (beginning, end_of(scene.dog)))
  }

  match scene.scope {
    :whole_path => ways.trace(scene, reached, beginning, end_of(scene.dog))
    :any_part => choose_part(scene, leash, reached)
  }
}

// The search's last row has every end. The starts that go with one of those are found by walking
// both paths backward from it.
fn choose_part(scene: Scene, leash: F64, reached: Reach) -> Way {
  claim result.goes_forward(scene)

  end = nearest(scene, closest_places(scene, reached.last))

  // The segments beyond the end are left out, or a generous leash would have the trace look at all
  // of them in every row.
  backward = scene.reversed(dog_size: end.segment + 2)
  from = mirrored(backward.dog, end)

  // The end may be at the very limit of the first search's leash, and going back rounds
  // differently.
  reached_back = reach.explore_from(backward, padding.as_searched(scene, leash), from)
    else panic("an end that was reached has a start")

  // The end itself comes first if it's a start too, so that a part of one place has no length.
  var starts = closest_places(backward, reached_back.last)
  if reached_back.last.low_on(0) == from.fraction { starts.insert(0, from) }
  to = nearest(backward, starts)

  // Mirroring a fraction twice can round it.
  start = if to == from { end } else { mirrored(backward.dog, to) }

  // A way has the dog's segment at each of the person's vertices but the one they set out from.
  traced = ways.trace(backward, reached_back, from, to).dog_segments
  dog_segments: List<Size> = List.filled_by(traced.size, k => {
    if k == traced.size - 1 { end.segment } else { end.segment - traced[traced.size - 2 - k] }
  })

  Way { start, end, dog_segments }
}

// Returns, in order, the places in the last row where the dog comes closest to the person.
fn closest_places(scene: Scene, row: Row) -> List<Place> {
  var places = List<Place>()
  for segment in 0..segment_count(scene.dog) {
    low = row.low_on(segment) else continue
    fraction = max(segment_at(scene.dog, segment).nearest(person_end(scene)), low)

    // A vertex that the dog can pass is left to the next segment. Otherwise it could win a tie
    // with a place just beyond it, which is nearer by less than the rounding.
    if fraction == 1.0 and row.low_on(segment + 1) == 0.0 { continue }
    places.push(Place { segment, fraction })
  }

  places
}

fn nearest(scene: Scene, places: [Place]) -> Place {
  distances = places.map(place => {
    segment_at(scene.dog, place.segment).offset_from(place.fraction, person_end(scene)).length()
  })

  places[scene.first_nearest(distances)]
}

fn person_end(scene: Scene) -> Vector { scene.person[scene.person.size - 1] }
