// The spot stays at the bottleneck when another way of walking, or another part, is nearly as good.

import frechet { Point, Position }
import random
import ./helpers {
  along_x, expect_sound, expect_sound_part, lies_along, noisy, pairings, path, plain_gap, sampled,
}

const three_legs: List<Point> = along_x([0.0, 60.0, 0.0, 60.0])

fn is_by(position: Position, point: Point) -> Bool { plain_gap(position.point, point) <= 1.0 }

// Returns where the recording is at the spot.
fn spot_on_part(recording: [Point], route: [Point], precision: F64, distance: F64) -> Position {
  bounds = frechet.part_distance(recording, route, precision)
  expect bounds.low <= distance <= bounds.high
  expect_sound_part(recording, route, bounds.part)
  bounds.part.pairing.tautest.person
}

// The same for the whole paths, with the recording as the person and then as the dog.
fn spots_on_whole(
  recording: [Point],
  route: [Point],
  precision: F64,
  distance: F64,
) -> List<Position> {
  bounds = frechet.distance(recording, route, precision)
  swapped = frechet.distance(route, recording, precision)
  expect bounds.low <= distance <= bounds.high and swapped.low <= distance <= swapped.high
  expect_sound(recording, route, bounds.pairing)
  expect_sound(route, recording, swapped.pairing)
  [bounds.pairing.tautest.person, swapped.pairing.tautest.dog]
}

test "a spur that the best part leaves out isn't the spot" {
  route = path([(0.0, 0.0), (200.0, 0.0), (202.0, 40.5), (202.0, 0.0)])
  recording = path([(0.0, 0.0), (40.0, 0.0), (50.0, -40.0), (60.0, 0.0), (202.0, 0.0)])
  precision = each(10.0, 1.0, 0.01)
  expect is_by(spot_on_part(recording, route, precision, 40.0), recording[2])
  expect is_by(spot_on_part(recording.reversed(), route.reversed(), precision, 40.0), recording[2])
}

test "nor is a turn that's only taut on a shorter part" {
  recording = path([(0.0, 0.0), (60.0, 0.0), (0.0, 0.0), (20.0, 35.0), (60.0, 0.0)])
  expect is_by(spot_on_part(recording, three_legs, each(10.0, 1.0, 0.01), 35.0), recording[3])
}

test "nor is a corner that's only taut if one walker is a lap behind" {
  lap = path([(0.0, 0.0), (40.0, 0.0), (40.0, 10.0), (0.0, 10.0)])
  detour = Point { x: 10.0, y: -25.0 }
  (recording, route) = (lap + [detour] + lap + lap[..1], lap + lap + lap[..1])
  for spot in spots_on_whole(recording, route, each(10.0, 1.0, 0.01), 25.0) {
    expect is_by(spot, detour)
  }
}

test "nor is a place where both paths double back" {
  route = path([(60.0, 40.0), (0.0, 10.0), (40.0, 30.0), (10.0, 10.0)])
  detour = Point { x: 15.0, y: 50.0 }
  recording = route[..3] + [detour] + route[3..]
  for spot in spots_on_whole(recording, route, each(1.0, 0.01), (845.0).sqrt()) {
    expect is_by(spot, detour)
  }
}

test "if two parts tie, the rules choose, and the spot is a bottleneck of either" {
  recording = path([(0.0, 0.0), (60.0, 0.0), (0.0, 0.0), (30.0, 30.0), (60.0, 0.0)])
  found = frechet.part_distance(recording, three_legs, each(1.0, 0.01)).part
  expect lies_along(found, 0.0, 60.0)
  expect recording[1..4].any(point => is_by(found.pairing.tautest.person, point))
}

// A route in the plane that wanders, goes round laps, goes out and back, or has a spur at each end.
fn tangled_route(edit rng: random.Rng) -> List<Point> {
  corners = List.filled_by(rng.between(2, 4), _ => {
    Point { x: 60.0 * rng.float(), y: 60.0 * rng.float() }
  })

  (first, last) = (corners.first_items(1), corners.last_items(1))
  match rng.below(4) {
    0 => corners + noisy(edit rng, corners, 20.0)
    1 => corners + corners + first
    2 => corners + corners.reversed() + corners
    else => first + noisy(edit rng, first, 40.0) + corners + noisy(edit rng, last, 40.0) + last
  }
}

// The recording is within 3 of its route, but for a detour that goes straight up and down again. So
// every way needs the detour's height at its top, and the best way needs no more. The place is as
// wide as the precision.
test "on any tangled route, the spot is at the recording's one detour" (seed: u32) {
  var rng = random.new(seed)
  route = sampled(tangled_route(edit rng), [1, 1, 2, 6][rng.below(4)])
  beside = noisy(edit rng, route, [0.0, 2.0][rng.below(2)])
  for _ in 0..5 {
    (at, height) = (rng.below(route.size), 15.0 + 25.0 * rng.float())
    detour = [beside[at], Point { ..route[at], z: height }, beside[at]]
    recording = beside[..at] + sampled(detour, [1, 1, 8][rng.below(3)]) + beside[at + 1..]
    for precision in [height - 3.0, 10.0, 1.0, 0.01] {
      for pairing in pairings(recording, route, precision) {
        expect pairing.tautest.person.point.z >= height - precision
      }
    }
  }
}
