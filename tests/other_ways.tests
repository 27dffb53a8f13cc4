// The spot stays at the bottleneck when another way of walking, or another part, is nearly as good.

import frechet { Point, Position }
import ./helpers { along_x, expect_sound, expect_sound_part, path, plain_gap }
import ./part_leash { lies_along }

const three_legs: List<Point> = along_x([0.0, 60.0, 0.0, 60.0])

fn is_by(position: Position, point: Point) -> Bool { plain_gap(position.point, point) <= 1.0 }

// Returns where the recording is at the spot.
fn spot_on_part(recording: [Point], route: [Point], precision: F64, distance: F64) -> Position {
  bounds = frechet.part_distance(recording, route, precision)
  expect bounds.low <= distance <= bounds.high
  expect_sound_part(recording, route, bounds.part)
  bounds.part.pairing.tautest.person
}

// The same for the whole paths, with the recording as the person and then as the dog.
fn spots_on_whole(
  recording: [Point],
  route: [Point],
  precision: F64,
  distance: F64,
) -> List<Position> {
  bounds = frechet.distance(recording, route, precision)
  swapped = frechet.distance(route, recording, precision)
  expect bounds.low <= distance <= bounds.high and swapped.low <= distance <= swapped.high
  expect_sound(recording, route, bounds.pairing)
  expect_sound(route, recording, swapped.pairing)
  [bounds.pairing.tautest.person, swapped.pairing.tautest.dog]
}

test "a spur that the best part leaves out isn't the spot" {
  route = path([(0.0, 0.0), (200.0, 0.0), (202.0, 40.5), (202.0, 0.0)])
  recording = path([(0.0, 0.0), (40.0, 0.0), (50.0, -40.0), (60.0, 0.0), (202.0, 0.0)])
  precision = each(10.0, 1.0, 0.01)
  expect is_by(spot_on_part(recording, route, precision, 40.0), recording[2])
  expect is_by(spot_on_part(recording.reversed(), route.reversed(), precision, 40.0), recording[2])
}

test "nor is a turn that's only taut on a shorter part" {
  recording = path([(0.0, 0.0), (60.0, 0.0), (0.0, 0.0), (20.0, 35.0), (60.0, 0.0)])
  expect is_by(spot_on_part(recording, three_legs, each(10.0, 1.0, 0.01), 35.0), recording[3])
}

test "nor is a corner that's only taut if one walker is a lap behind" {
  lap = path([(0.0, 0.0), (40.0, 0.0), (40.0, 10.0), (0.0, 10.0)])
  detour = Point { x: 10.0, y: -25.0 }
  (recording, route) = (lap + [detour] + lap + lap[..1], lap + lap + lap[..1])
  for spot in spots_on_whole(recording, route, each(10.0, 1.0, 0.01), 25.0) {
    expect is_by(spot, detour)
  }
}

test "nor is a place where both paths double back" {
  route = path([(60.0, 40.0), (0.0, 10.0), (40.0, 30.0), (10.0, 10.0)])
  detour = Point { x: 15.0, y: 50.0 }
  recording = route[..3] + [detour] + route[3..]
  for spot in spots_on_whole(recording, route, each(1.0, 0.01), (845.0).sqrt()) {
    expect is_by(spot, detour)
  }
}

test "if two parts tie, the rules choose, and the spot is a bottleneck of either" {
  recording = path([(0.0, 0.0), (60.0, 0.0), (0.0, 0.0), (30.0, 30.0), (60.0, 0.0)])
  found = frechet.part_distance(recording, three_legs, each(1.0, 0.01)).part
  expect lies_along(found, 0.0, 60.0)
  expect recording[1..4].any(point => is_by(found.pairing.tautest.person, point))
}
