// Takes a way around the places where it's taut for no good reason.
//
// A way that just fits the leash may use all of it where much less would do. So each taut stretch
// is searched again, on a leash that's a little too short for the distance. If nothing leads from
// earlier on the way to later on it, the stretch is a real bottleneck, and otherwise it's
// replaced.

import vectors { Vec3 }
import ../pairing { Pairing, Point, dog_end, dog_start }
import ./reach
import ./scene { Scene, Vector }
import ./segment { Place, Segment, place_of, point_at, segment_count }
import ./ways { Way }

// A search for a way past a taut waypoint starts this many waypoints before it, which is enough to
// get past a recording's jitter.
const first_run_up = 8

// If that fails, the next starts about this many times as far back. At a real bottleneck every try
// fails, so this is large, to keep their number and their total cost down. Whatever these two are,
// the last try starts as early as it can, so they don't decide whether a way is found.
const run_up_growth = 16

type Tension = slack | taut | tautest

// Where the two are at one moment. A search may leave the way there or come back to it, if it's
// slack.
data Waypoint { person: Place, dog: Place, tension: Tension = :slack }

fn Waypoint.is_taut(self) -> Bool { @tension is not :slack }

fn Waypoint.gap(self, scene: Scene) -> Vector {
  point_at(scene.dog, @dog) - point_at(scene.person, @person)
}

// Returns a way with the same start and end as the pairing, or none if there's nothing to change.
pub fn slackened(person: [Point], dog: [Point], scene: Scene, leash: F64, found: Pairing) -> Way? {
  claim if result is some(way) {
    way.goes_forward(scene)
      and identical(way.start, place_of(dog, dog_start(found)))
      and identical(way.end, place_of(dog, dog_end(found)))
  }

  var points = waypoints(person, dog, scene, leash, found)

  // With a vertex at each waypoint, a search has a row for each.
  finer = scene.with_person(points.map(point => point_at(scene.person, point.person)))
  var earliest = 0, is_changed = false  // A search can't start before the latest real bottleneck.
  for at in 0..points.size {
    if not points[at].is_taut() { continue }
    if at > earliest and bypass(finer, leash, edit points, earliest, at) {
      is_changed = true
      continue
    }

    // The spot was right as it was.
    if points[at].tension is :tautest and not is_changed { break }
    earliest = at + 1
  }

  if not is_changed { return none }

  (start, end) = (place_of(dog, dog_start(found)), place_of(dog, dog_end(found)))
  ways.pieced_together(scene, start, end, dog_segments(scene, points))
}

// Replaces a taut waypoint and those around it, if the leash has a way past. Most ways are short,
// so it starts close by, and then further and further back.
fn bypass(scene: Scene, leash: F64, edit points: [Waypoint], earliest: Size, taut: Size) -> Bool {
  var from: Int = taut
  while from > earliest {
    decreases from

    from = max(taut - first_run_up - run_up_growth * (taut - from), earliest)
    reached = reach.explore_until(scene, leash, from, points[from].dog, row => {
      back_at = points[row.vertex]
      row.vertex > taut and not back_at.is_taut() and row.has(back_at.dog)
    }) else continue

    to = reached.last.vertex
    for k, dog in ways.places_between(scene, reached, from, to, points[to].dog) {
      points[from + 1 + k] = Waypoint { ..points[from + 1 + k], dog, tension: :slack }
    }

    return true
  }

  false
}

// Returns the pairs at which the person is at a vertex or the leash is taut, and the moments
// between pairs at which it goes taut or slack.
fn waypoints(
  person: [Point],
  dog: [Point],
  scene: Scene,
  leash: F64,
  found: Pairing,
) -> List<Waypoint> {
  squared_leash = scene.scaled(leash) * scene.scaled(leash)
  var points = List<Waypoint>(), previous: Waypoint? = none
  for k, pair in found.pairs {
    var now = Waypoint { person: place_of(person, pair.person), dog: place_of(dog, pair.dog) }
    if now.gap(scene).length_squared() > squared_leash {
      now.tension = if pair == found.tautest { :tautest } else { :taut }
    }

    if previous is some(before) and (before.is_taut() or now.is_taut()) {
      // Both move in straight lines, so the gap from one to the other does too.
      gaps = Segment { start: before.gap(scene), end: now.gap(scene) }
      if gaps.span_near(Vec3.zero(), squared_leash) is some(slack) {
        if before.is_taut() { points.push(slack_between(before, now, slack.low)) }
        if now.is_taut() { points.push(slack_between(before, now, slack.high)) }
      }
    }

    if now.is_taut() or now.person.fraction == 0.0 or k == found.pairs.size - 1 { points.push(now) }
    previous = now
  }

  points
}

fn slack_between(from: Waypoint, to: Waypoint, share: F64) -> Waypoint {
  person = toward(from.person, to.person, share)
  Waypoint { person, dog: toward(from.dog, to.dog, share) }
}

// `to` is on the same segment, or at the start of the next.
fn toward(from: Place, to: Place, share: F64) -> Place {
  end = if to.segment == from.segment { to.fraction } else { 1.0 }
  Place { ..from, fraction: min(from.fraction + (end - from.fraction) * share, end) }
}

fn dog_segments(scene: Scene, points: [Waypoint]) -> List<Size> {
  var segments = List.filled(segment_count(scene.person), points[points.size - 1].dog.segment)
  for point in points {
    if point.person.fraction == 0.0 and point.person.segment > 0 {
      segments[point.person.segment - 1] = point.dog.segment
    }
  }

  segments
}
