// The pairing that comes with bounds is tautest at a real bottleneck, and slack elsewhere.

import frechet { Pairing, Point }
import random
import ./helpers {
  cut, drifting_path, expect_sound_part, lattice_path, noisy, pairings, path, place, plain_gap,
  road_and_route, slanted_paths,
}
import ./model { leash_works }

const line: List<Point> = List.filled_by(1000, k => Point { x: F64(k), y: 0.0 })

// This stays within 9 of the line, but goes back and forth along it.
const walk: List<Point> =
  List.filled_by(1000, k => Point { x: F64(k - 9 + 2 * k * k % 19), y: 0.0 })

fn changed(points: [Point], index: Size, x: F64, y: F64) -> List<Point> {
  var edited = copy points
  edited[index] = Point { x, y }
  edited
}

test "a noisy walk is tautest at its detour, and slack away from it" {
  (at, precision) = (each(900, 100), each(1.0, 0.01, 0.000_001))
  recording = changed(walk, at, F64(at), 100.0)
  for pairing in pairings(recording, line, precision) {
    expect 100.0 <= pairing.leash() <= 100.0 + precision
    expect plain_gap(pairing.tautest.person.point, recording[at]) <= 2.0
    expect pairing.pairs.all(pair => (pair.person.vertex - at).abs() <= 200 or pair.gap <= 30.0)
  }
}

test "a detour that's nearly as far off isn't the spot" {
  recording = changed(changed(walk, 300, 300.0, 99.0), 900, 900.0, 100.0)
  for pairing in pairings(recording, line, 0.01) {
    expect plain_gap(pairing.tautest.person.point, recording[900]) <= 2.0
  }
}

test "a walk that turns back is tautest at one end of the way back" {
  for pairing in pairings(changed(walk, 900, 700.0, 0.0), line, 0.01) {
    expect pairing.leash().is_near(102.5, 0.01)
    expect 896 <= pairing.tautest.person.vertex <= 900 and pairing.tautest.person.fraction == 0.0
    expect pairing.tautest.dog.point.x.is_near(802.5, 1.0)
  }
}

test "turning back beside one long segment takes only the leash that it needs" {
  recording = path([(0.0, 0.0), (500.0, 0.0), (440.0, 100.0), (380.0, 0.0), (999.0, 0.0)])
  for pairing in pairings(recording, [line[0], line[999]], 0.01) {
    expect pairing.pairs.map(pair => pair.gap.round_to(6)) == [0.0, 60.0, 100.0, 60.0, 0.0]
  }
}

// Cuts out each piece of the pairing that has the spot in it. If the exact model can walk one on a
// leash that's shorter by the precision, the spot only shows how the two happened to be paired.
fn expect_no_way_around(person: [Point], dog: [Point], pairing: Pairing, precision: F64) {
  shorter = pairing.leash() - precision
  spot = pairing.pairs.find(pairing.tautest) else panic("the spot is one of the pairs")
  for from in pairing.pairs[..spot].filter(pair => pair.gap <= shorter) {
    for to in pairing.pairs[spot + 1..].filter(pair => pair.gap <= shorter) {
      walked = cut(person, place(from.person), place(to.person))
      expect not leash_works(walked, cut(dog, place(from.dog), place(to.dog)), shorter)
    }
  }
}

test "no other way of walking gets around the spot" (seed: u32) {
  var rng = random.new(seed)
  (a, b) = match rng.below(3) {
    0 => (lattice_path(edit rng, 9), lattice_path(edit rng, 9))
    1 => slanted_paths(edit rng, 7)
    else => (drifting_path(edit rng, 12), drifting_path(edit rng, 12))
  }

  // With the same ends, the distance is set on the way.
  dog = a.first_items(1) + b + a.last_items(1)
  for precision in [0.000_001, 0.3, 1.0] {
    for pairing in pairings(a, dog, precision) { expect_no_way_around(a, dog, pairing, precision) }
  }
}

fn any_precision(edit rng: random.Rng) -> F64 { [2.0, 0.01, 0.000_001][rng.below(3)] }

test "any noisy recording is tautest at its one detour, and slack away from it" (seed: u32) {
  var rng = random.new(seed)
  (road, route) = road_and_route(edit rng)
  var recording = noisy(edit rng, road, 7.0)
  at = rng.below(1000)
  recording[at].z = 100.0
  other = noisy(edit rng, route, [0.0, 0.0, 2.0][rng.below(3)])
  for pairing in pairings(recording, other, any_precision(edit rng)) {
    expect pairing.tautest.person.point.z > 97.0
    expect pairing.pairs.all(pair => (pair.person.vertex - at).abs() <= 100 or pair.gap <= 30.0)
  }
}

// One point is up to 180 ahead or behind. The dog can wait halfway, so that needs less than the
// detour. But a dog that kept close to one end would be further from the other.
test "turning back isn't the spot if a detour needs more" (seed: u32) {
  var rng = random.new(seed)
  (road, route) = road_and_route(edit rng)
  var recording = noisy(edit rng, road, [0.0, 3.0][rng.below(2)])
  (turn, at) = [(200, 700), (750, 300)][rng.below(2)]
  recording[turn] = road[turn + rng.between(-180, 180)]
  recording[at].z = 100.0
  for pairing in pairings(recording, route, any_precision(edit rng)) {
    expect pairing.tautest.person.point.z > 97.0
  }
}

// The nearest start or end that fits is then at the very limit of the leash.
test "nor is turning back at the start or end of a part" (seed: u32) {
  var rng = random.new(seed)
  (road, route) = road_and_route(edit rng)
  var recording = noisy(edit rng, road[10..990], [0.0, 3.0][rng.below(2)])
  if rng.chance(0.7) { recording[0] = road[10 + rng.between(100, 180)] }
  if rng.chance(0.7) { recording[979] = road[989 - rng.between(100, 180)] }
  recording[500].z = 100.0
  found = frechet.part_distance(recording, route, any_precision(edit rng)).part
  expect_sound_part(recording, route, found)
  expect found.pairing.tautest.person.point.z > 97.0
}
