// README.md's test for whether a recording did the whole route.

import frechet { Point }
import random
import ./helpers { lattice_path, lies_along, path, sampled }

// This is README.md's function.
fn did_whole_route(recording: [Point], route: [Point]) -> Bool {
  frechet.within(recording, route, 30.0) is not none
}

fn part_lies_along(recording: [Point], route: [Point], start: F64, end: F64) -> Bool {
  frechet.part_within(recording, route, 30.0, margin: 10.0) is some(found)
    and lies_along(found, start, end)
}

test "a route may end in a spur, though that keeps a part from its end" {
  route = path([(0.0, 0.0), (100.0, 0.0), (100.0, 15.0), (100.0, 0.0)])
  recording = path([(0.0, 0.0), (50.0, 0.0), (100.0, 0.0), (100.0, 15.0), (100.0, 0.0)])
  expect did_whole_route(recording, route)
  expect part_lies_along(recording, route, 0.0, 100.0)
}

test "a route may start with jitter, though that keeps a part from its start" {
  recording = path([(0.0, 0.0), (100.0, 0.0)])
  route = List.filled_by(12, k => Point { x: 0.0, y: F64(k % 2) }) + recording
  expect did_whole_route(recording, route)
  expect part_lies_along(recording, route, 12.0, 112.0)
}

test "a recording may miss what's within the leash, but no more" {
  route = path([(0.0, 0.0), (100.0, 0.0), (100.0, 100.0)])
  expect did_whole_route(path([(3.0, 4.0), (100.0, 0.0), (106.0, 92.0)]), route)
  expect not did_whole_route(path([(3.0, 4.0), (100.0, 0.0)]), route)
  expect did_whole_route(path([(0.0, 0.0), (100.0, 0.0), (100.0, 80.0)]), route)
}

// A lattice path is full of spurs, loops and pauses, at its ends too.
test "following any route counts as doing it, and leaving off its end doesn't" (seed: u32) {
  var rng = random.new(seed)
  scale = [1.0, 5.0, 100.0][rng.below(3)]
  route = lattice_path(edit rng, 12).map(point => Point { x: scale * point.x, y: scale * point.y })
  noise = [0.0, 3.0, 29.0][rng.below(3)]
  recording = sampled(route, 3).map(point => Point { ..point, z: noise * rng.float() })
  expect did_whole_route(recording, route)

  beyond = Point { ..route[route.size - 1], z: -31.0 }
  expect not did_whole_route(recording, route + [beyond])
}
