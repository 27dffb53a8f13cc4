// The pairing that comes with bounds is tautest at a real bottleneck, and slack elsewhere.

import frechet { Pairing, Point }
import ./helpers { expect_sound, expect_sound_part, plain_gap }

const line: List<Point> = List.filled_by(1000, k => Point { x: F64(k), y: 0.0 })

// This stays within 9 of the line, but goes back and forth along it.
const walk: List<Point> =
  List.filled_by(1000, k => Point { x: F64(k - 9 + 2 * k * k % 19), y: 0.0 })

fn changed(points: [Point], index: Size, x: F64, y: F64) -> List<Point> {
  var edited = copy points
  edited[index] = Point { x, y }
  edited
}

fn swapped(pair: frechet.Pair) -> frechet.Pair {
  frechet.Pair { ..pair, person: pair.dog, dog: pair.person }
}

// Returns the pairings for the whole paths, for a part, and for the whole paths when they're
// swapped. That one is swapped back, so the recording is the person in all three.
fn pairings(recording: [Point], route: [Point], precision: F64) -> List<Pairing> {
  whole = frechet.distance(recording, route, precision).pairing
  part = frechet.part_distance(recording, route, precision).part
  other = frechet.distance(route, recording, precision).pairing
  expect_sound(recording, route, whole)
  expect_sound_part(recording, route, part)
  expect_sound(route, recording, other)
  [
    whole,
    part.pairing,
    Pairing { pairs: other.pairs.map(swapped), tautest: swapped(other.tautest) },
  ]
}

test "a noisy walk is tautest at its detour, and slack away from it" {
  (at, precision) = (each(900, 100), each(1.0, 0.01, 0.000_001))
  recording = changed(walk, at, F64(at), 100.0)
  for pairing in pairings(recording, line, precision) {
    expect 100.0 <= pairing.leash() <= 100.0 + precision
    expect plain_gap(pairing.tautest.person.point, recording[at]) <= 2.0
    expect pairing.pairs.all(pair => (pair.person.vertex - at).abs() <= 200 or pair.gap <= 30.0)
  }
}

test "a detour that's nearly as far off isn't the spot" {
  recording = changed(changed(walk, 300, 300.0, 99.0), 900, 900.0, 100.0)
  for pairing in pairings(recording, line, 0.01) {
    expect plain_gap(pairing.tautest.person.point, recording[900]) <= 2.0
  }
}

test "a walk that turns back is tautest at one end of the way back" {
  for pairing in pairings(changed(walk, 900, 700.0, 0.0), line, 0.01) {
    expect pairing.leash().is_near(102.5, 0.01)
    expect 896 <= pairing.tautest.person.vertex <= 900 and pairing.tautest.person.fraction == 0.0
    expect pairing.tautest.dog.point.x.is_near(802.5, 1.0)
  }
}
