// Takes a way around the places where it's taut for no good reason.
//
// A way that just fits the leash may use all of it where much less would do. So each taut stretch
// is searched again, on a leash that's a little too short for the distance. If nothing leads from
// earlier on the way to later on it, the stretch is a real bottleneck, and otherwise it's
// replaced.

import vectors { Vec3 }
import ./reach
import ./scene { Scene }
import ./segment { Place, Segment, point_at, segment_count }
import ./ways

// Where the two are at one moment.
pub data Moment { person: Place, dog: Place, is_tautest: Bool }

type Tension = slack | taut | tautest

// A moment at which a search may leave the way or come back to it, if it's slack.
data Waypoint { person: Place, dog: Place, tension: Tension }

// Between two moments, each walker stays on one segment. Returns the `dog_segments` of a way with
// the same start and end, or none if there's nothing to change.
pub fn slackened(scene: Scene, leash: F64, moments: [Moment]) -> List<Size>? {
  var points = waypoints(scene, leash, moments)

  // With a vertex at each waypoint, a search has a row for each.
  finer = scene.with_person(points.map(point => point_at(scene.person, point.person)))
  var earliest = 0, is_changed = false  // A search can't start before the latest real bottleneck.
  for at in 0..points.size {
    if points[at].tension is :slack { continue }
    if at > earliest and bypass(finer, leash, edit points, earliest, at) {
      is_changed = true
      continue
    }

    // The spot was right as it was.
    if points[at].tension is :tautest and not is_changed { break }
    earliest = at + 1
  }

  if is_changed { dog_segments(scene, points) } else { none }
}

// Replaces a taut waypoint and those around it, if the leash has a way past. Most ways are short,
// so it starts close by, and then further and further back.
fn bypass(scene: Scene, leash: F64, edit points: [Waypoint], earliest: Size, taut: Size) -> Bool {
  var from: Int = taut
  while from > earliest {
    decreases from

    from = max(taut - 8 - 16 * (taut - from), earliest)
    reached = reach.explore_until(scene, leash, from, points[from].dog, row => {
      back_at = points[row.vertex]
      row.vertex > taut and back_at.tension is :slack and row.has(back_at.dog)
    }) else continue

    to = reached.last.vertex
    for k, dog in ways.places_between(scene, reached, from, to, points[to].dog) {
      points[from + 1 + k] = Waypoint { ..points[from + 1 + k], dog, tension: :slack }
    }

    return true
  }

  false
}

// Returns the moments at which the person is at a vertex or the leash is taut, and those at which
// it goes taut or slack.
fn waypoints(scene: Scene, leash: F64, moments: [Moment]) -> List<Waypoint> {
  squared_leash = scene.scaled(leash) * scene.scaled(leash)
  gaps = moments.map(now => point_at(scene.dog, now.dog) - point_at(scene.person, now.person))
  var points = List<Waypoint>(), was_taut = false
  for k, now in moments {
    is_taut = gaps[k].length_squared() > squared_leash

    // Both move in straight lines, so the gap from one to the other does too.
    if k > 0
        and (was_taut or is_taut)
        and Segment { start: gaps[k - 1], end: gaps[k] }.span_near(Vec3.zero(), squared_leash)
          is some(slack) {
      if was_taut { points.push(slack_between(moments[k - 1], now, slack.low)) }
      if is_taut { points.push(slack_between(moments[k - 1], now, slack.high)) }
    }

    if is_taut or now.person.fraction == 0.0 or k == moments.size - 1 {
      tension: Tension = if not is_taut {
        :slack
      } else if now.is_tautest {
        :tautest
      } else {
        :taut
      }

      points.push(Waypoint { person: now.person, dog: now.dog, tension })
    }

    was_taut = is_taut
  }

  points
}

fn slack_between(from: Moment, to: Moment, share: F64) -> Waypoint {
  person = toward(from.person, to.person, share)
  Waypoint { person, dog: toward(from.dog, to.dog, share), tension: :slack }
}

// `to` is on the same segment, or at the start of the next.
fn toward(from: Place, to: Place, share: F64) -> Place {
  end = if to.segment == from.segment { to.fraction } else { 1.0 }
  Place { ..from, fraction: min(from.fraction + (end - from.fraction) * share, end) }
}

fn dog_segments(scene: Scene, points: [Waypoint]) -> List<Size> {
  var segments = List.filled(segment_count(scene.person), points[points.size - 1].dog.segment)
  for point in points {
    if point.person.fraction == 0.0 and point.person.segment > 0 {
      segments[point.person.segment - 1] = point.dog.segment
    }
  }

  segments
}
