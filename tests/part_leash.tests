import frechet { Part, Point }
import random
import ./helpers {
  along_x, expect_no_better_cut, expect_sound_part, lattice_path, lies_along, path, place,
  slanted_or_awkward_paths, slanted_paths, threshold,
}
import ./model { some_part_works }

// Also checks the part that comes with an accepted leash.
fn verdict(recording: [Point], route: [Point], leash: F64) -> Part? {
  found = try frechet.part_within(recording, route, leash)
  expect_sound_part(recording, route, found)
  expect found.pairing.leash() <= leash + frechet.rounding(recording, route)
  found
}

fn part_for(recording: [Point], route: [Point], leash: F64) -> Part {
  verdict(recording, route, leash) else panic("the leash was refused")
}

test "a generous leash doesn't blur where the recording joined and left" {
  route = path([(0.0, 0.0), (100.0, 0.0), (100.0, 100.0)])
  recording = path([(40.0, 3.0), (100.0, 0.0), (104.0, 50.0)])
  expect verdict(recording, route, 3.9) is none

  found = part_for(recording, route, each(4.0, 30.0, F64.infinity()))
  expect lies_along(found, 40.0, 150.0)
  expect found.start.vertex == 0 and found.start.fraction.is_near(0.4, 1e-12)
  expect found.end.vertex == 1 and found.end.fraction.is_near(0.5, 1e-12)
}

test "a recording that goes the wrong way gets a single place" {
  found = part_for(along_x([70.0, 30.0]), along_x([0.0, 100.0]), 25.0)
  expect lies_along(found, 45.0, 45.0) and found.start == found.end
}

test "a single point gets a single pair, wherever it is" (seed: u32) {
  var rng = random.new(seed)
  (a, route) = slanted_paths(edit rng, 7)
  expect part_for(a[..1], route, 100.0).pairing.pairs.size == 1
}

test "a part leaves out the repeats of its first and last points" {
  route = along_x([0.0, 10.0, 10.0, 10.0, 30.0, 30.0, 30.0, 40.0])
  found = part_for(along_x([10.0, 30.0]), route, each(0.0, 50.0))
  expect place(found.start) == (3, 0.0) and place(found.end) == (4, 0.0)
}

test "the way out ties with the way back, though they round differently" {
  (home, turn) = (Point { x: 0.1, y: 0.7 }, Point { x: 9.3, y: 3.1, z: 0.2 })
  last = Point { x: F64(each(10..80)) / 10.0, y: 0.3 }
  expect part_for([home, last], [home, turn, home], 20.0).end.vertex == 0
  expect part_for(
    [last, Point { x: -5.0, y: 0.0 }],
    [home, turn, home, Point { x: -5.0, y: 0.0 }],
    20.0,
  ).start.vertex == 1
}

test "a vertex doesn't take the place of an end that's just beyond it" {
  found = part_for(path([(0.0, 0.0), (10.004, 900.0)]), along_x([0.0, 10.0, 1e6]), 1000.0)
  expect lies_along(found, 0.0, 10.004)
}

test "a leash that isn't a length is refused" {
  dot = along_x([0.0])
  expect frechet.part_within(dot, dot, each(-1.0, F64.nan())) fails :bad_leash
}

test "the verdict is the exact model's, and no cut by hand is a better choice" (seed: u32) {
  var rng = random.new(seed)
  (recording, route) = (lattice_path(edit rng, 5), lattice_path(edit rng, 7))
  rounding = frechet.rounding(recording, route)

  // These leashes are often exactly as long as they need to be.
  for quarters in [0, 1, 4, 8, 9, 16, 25, 36, 64, 400] {
    leash = F64(quarters).sqrt() / 2.0
    if verdict(recording, route, leash) is some(found) {
      expect some_part_works(recording, route, leash + rounding)
      expect_no_better_cut(recording, route, leash, found)
    } else {
      expect not some_part_works(recording, route, leash)
    }
  }
}

test "the shortest float that any part fits is accepted, at any scale and slant" (seed: u32) {
  var rng = random.new(seed)
  (recording, route) = slanted_or_awkward_paths(edit rng, 5)
  rounding = frechet.rounding(recording, route)
  ceiling = frechet.vertex_distance(recording, route).leash() + rounding
  (short, enough) = threshold(0.0, ceiling, leash => some_part_works(recording, route, leash))
  expect verdict(recording, route, enough) is not none
  expect short < rounding or verdict(recording, route, short - rounding) is none

  // These may get either verdict. They're where the two searches could disagree.
  for step in 1..20 {
    _ = verdict(recording, route, max(short - F64(step) * rounding / 64.0, 0.0))
  }
}
